# bestfew

A small storage engine that finds the best few products by a weighted mix of measures, without
scoring them all. Each measure has its own sorted index on disk. A query reads those in step, keeps
an upper and a lower bound for each product that it has partly seen, and stops once nothing else
could displace its winners.

## Using it

Build it with `stet build -o tmp/bestfew`, and put that on your PATH.

```sh
bestfew shop create rating freshness discount
bestfew shop load - <<END
id,rating,freshness,discount
1,48,90,10
2,45,85,30
3,30,20,0
4,49,10,5
5,20,40,15
6,35,30,0
7,10,5,0
END
bestfew shop put 5 discount=25
bestfew shop top rating=3 freshness=1 discount=2 -n 2
```
```text
winner id=2 score=280
winner id=1 score=254
bound unseen id=3 score=240
bound seen id=4 score=167
work reads=7/21 lookups=0
```
A score is the sum of each weight times its value, and a tie goes to the lower identifier. Weights
may be negative. The two `bound` lines justify stopping. They give the best place that a product
could have if it was never seen, or was seen and lost, and neither is ahead of a winner. `none`
means that there's no such product. A bound is a limit and not a product: its identifier only says
how a tie would go.

| `bestfew STORE …` | What it does |
|-|-|
| `create MEASURE...` | Makes a store in a new or empty folder |
| `put ID MEASURE=VALUE...` | Adds a product, or changes some of its values |
| `load FILE` | Does the same for each line of a CSV file (`-` for standard input), as one edit |
| `remove ID...` | Removes products, as one edit |
| `get ID`, `dump` | Prints one product, or all that match a filter as CSV |
| `top MEASURE=WEIGHT...` | Prints the best 20, or `-n` of them. `--lookup-cost N` says how many index entries cost as much as one direct lookup (20), which changes the work but never the winners. `--brief` prints only the `pinned` and `winner` lines |
| `check` | Verifies every page in use, and that each index matches the products |
| `compact` | Reclaims the space of old pages. Edits do this too, when over half the file is garbage or they rewrite every product |

It exits with 1 for a refused request, 2 for a bad command line, 3 for a failed read or write, and 4
for a damaged store.

A CSV file needs no final line ending. So **one that's cut off inside its last number loads the
shorter number**, with no error. Check that a download or an export is whole before you load it.

If a file's size or modification time changes while `load` reads it, the load exits with 3 and saves
nothing. That goes for `load - < FILE` too. **It can miss:**
- A change that keeps the size and the time. That's one within a tick of the disk's clock since the
  last (a few milliseconds, or 2 s on FAT), one that puts the old time back as `cp -p` can, or a
  write through a memory mapping. A network disk may also report a change late.
- A file that's already half written when the load opens it, if its writer is paused for the whole
  load, or is in the middle of one long write.
- Any change behind a pipe, as in `cat FILE | bestfew shop load -`.
- Without /dev/stdin, a change to standard input that's partly read or is open for writing too.

So have an export write to another name, and then `mv` it into place. A load that's running goes on
with the file that it opened.

### Filters

`top` and `dump` take any number of conditions, and keep to the products that pass them all.

```sh
bestfew shop top rating=3 freshness=1 discount=2 --where discount=5.. --except id=2,7 -n 2 --brief
```
```text
winner id=1 score=254
winner id=4 score=167
```
`--where NAME=SET` passes a product whose value is in the set, and `--except NAME=SET` one whose
value isn't. NAME is `id` or any measure. SET has commas between its items, each of which is a
number (`7`) or a range that includes its ends (`10..50`, `-9..-3`, `10..`, `..50`). A filter
changes no score, and the `bound` lines cover just the matching products.

### Pins

`top --pin` puts some products at the head of the page, in the order given, however low they score.

```sh
bestfew shop top rating=3 freshness=1 discount=2 --pin 7,99,1 -n 4 --brief
```
```text
pinned id=7 score=35
pinned id=1 score=254
winner id=2 score=280
winner id=4 score=167
```
It takes identifiers with commas between them, and no ranges. It may be repeated, and an identifier
counts once, where it first appears. Each pinned product takes one of the `-n` places, and the best
of the others fill the rest. A pin is passed over without notice, and takes no place, if it isn't in
the store **or fails the filter**.
There have to be fewer different identifiers than `-n`. The `bound` lines cover
the matching products that aren't on the page, and the `work` line counts the pins' lookups.

### Switching to a rebuilt store

Build the new store beside the live one, as `new`, and switch inside `flock`. Use the first line if
`shop` is a symbolic link, and the second if it's the folder itself:

```sh
flock shop/ ln -sfT new shop && sync  # Switches the link.
flock shop/ sh -c 'mv -T shop old && mv -T new shop' && sync  # Moves the folders.
```

`flock` waits for an edit that's running, and those that are waiting go into the new store. A link
is better, since a command that comes between the two moves finds no store, and exits with 1. Edits
that were saved in the old store aren't carried over. Only remove it after the switch, and never
switch by copying files into the live folder.

Without `flock`, an edit that's running still goes wholly into one store and leaves the other
untouched. But it may finish in the old one, **with exit 0, after you've switched**. Either way, a
query answers from one store or the other. A command that starts just as a link changes may exit
with 3 and "access is denied", and can be run again.

### Copying a store

Copy its whole folder **while no edit is running**. Nothing is promised of a copy that's taken
during a `put`, `load`, `remove` or `compact`, but queries can carry on. Edits lock the folder, so
`flock` waits for one that's running and holds off the rest:

```sh
(to=$PWD/backup; cd ./shop && mkdir -m 700 "$to" && flock . cp -a . "$to" && sync)  # A full copy.
(to=$PWD/trial; cd ./shop && mkdir -m 700 "$to" && flock . cp -al . "$to" && sync)  # A quick one, by hard links.
```

The `cd` makes them copy the store itself if `shop` is a link, and keep to it if that's switched.
The `mkdir` makes them fail, and change nothing, if the destination exists. The copy ends up with
the store's permissions. If `cp` fails, remove what it left.

Either way, the two are separate stores from then on. The first edit to a store whose pages are
still linked copies them to a file of its own, so it needs room for that, and is about as slow as
`cp`. It may print a notice that "a saved file had other names", which is harmless. Until that edit,
the two have the same bytes on the disk, so a `chmod` or a bad block affects both, and so would an
edit by an earlier version of this program. A copy that's made of symbolic links can't be opened.

## How it works

- **Indexes.** Beside its own value, an entry has a one-byte code for each of the product's other
  measures, which stands for a narrow range (`sketch.stet`). So one entry gives close upper and lower
  bounds, and few products need a lookup. With over eight measures, the codes are kept apart.
- **Queries.** `race.stet` gives each round to the segment that could have the best unseen product.
  `executor.stet` then reads each of its weighed indexes, and takes the longest stride in the one
  that lowers the unseen bound fastest. `sieve.stet` rules out most entries with vector
  instructions, `standings.stet` keeps the bounds of the rest, and `answer.stet` checks that they
  justify the answer.
- **Filters.** A weighed index skips the values that fail (`lane.stet`). A product that could win is
  looked up to see if it matches, until it's cheaper to rule rows out in bulk from the filtered
  measure's index (`screen.stet`). If only a few rows are left, about 4,000 of a million, they're
  all looked up and the search ends. `dump` reads every product, whatever its filter.
- **Pins.** They're looked up first (`head.stet`). Their rows are then ruled out, and the search is
  only for the places that are left.
- **Storage.** A store has a few segments, each with some products and their indexes, in one file of
  checksummed pages. An edit (`draft.stet`, `editor.stet`) lists the old rows as dead, adds a
  segment, syncs it, and replaces a small manifest that names them all. Small segments are merged as
  they build up. The last few hundred products to be edited wait in the manifest itself, and every
  query scores them. Edits take turns, and queries read a snapshot, with no lock and no writes. A command holds
  the store's folder open, and finds each file in that and not by its path.
- **Old stores.** One that was written with B+ trees still opens, but every command reads all of its
  products until an edit or `compact` converts it. The earlier program can't read it after that.

`python3 bench/day.py tmp/day tmp/bestfew` times a working day on a million products with five
measures. It takes about 1 s, and its queries read 1% of the index entries.

| Command | Time | Memory |
|-|-|-|
| The top 20 | 0.8 ms, of which 0.3 is starting the program | 2 MB |
| The top 1,000 | 3 ms | 2 MB |
| `put` | 1 ms, on a disk with quick syncs | 2 MB |
| Loading 5,000 changes | 9 ms | 2 MB |
| Loading a million products, or a change to each | 250 ms | 27 MB |

With seven measures, a filtered top 20 takes about this long, depending on the weights:

| Filter | Time |
|-|-|
| In stock, or the dearest under a price | 0.5 to 1.5 ms |
| All but 5,000 identifiers | 1 to 1.5 ms, or up to 6 if they're the best 5,000 |
| One seller, or an empty category | 1 ms |
| A list of 1,000 identifiers | 2 to 5 ms |
| In stock, in a price range and in one of 50 categories | 1 to 3 ms, or up to 7 if it ranks last |

With ten pins, those top 20s take about 0.2 ms longer, and a top 1,000 about 0.4 ms.

`dump`, `check` and `compact` hold all the products in memory too. The worst case for a query is
measures that cancel out so that all scores are close. Then nearly everything has to be read, which
takes about 0.5 s, far longer than a plain scan would. Weighing many measures at once is slow too:
about 0.5 s for 20 of them.

The program uses one thread on purpose. With threads, every command takes 0.3 ms longer to start.

## What's proved, and what's tested

The numbers are those of the rules in NOTES.md. The proofs are about the queries and edits that
succeed, and it's only tested that a good request does. Most of them suppose that the files *read
back truly*, which is spelled out under "Where the proofs stop".

**Proved of a query** (rules 1, 2 and 8, on `query.top`), if the files read back truly:
- The pinned products are just those of the pins that are in the store and pass every condition,
  with their true scores and in the order given.
- Each winner is a product of the store that passes every condition and isn't pinned, with its true
  score.
- Every other matching product is no better than one of the two bounds. It only loses if every place
  that the pins left went to a better product that matches.
- No product is on the page twice, if the store has each just once, and the page has no more than
  were asked for.

Those hold for any weights and filter, however the products are spread over segments. The last two
rely on a check in every query, which also makes sure that the winners are in order (see below).

**Proved of an edit** (part of rule 4, on `Editor.put`, `remove`, `compact` and `commit`), if the
files read back truly and the store had each product just once:
- In what it sets out to save, each product is still there just once. The changed ones have their
  new values, the removed ones are gone, and every other value is as it was.
- The new manifest names every segment that the edit kept. The other products are in the manifest
  itself, or in a new segment whose products and indexes are all written from the same rows.

**Proved whatever the files hold:**
- Each value is within the range of its one-byte code, and packing a list of numbers in memory
  changes none of them.
- Once a query has ruled out a segment's unseen products, none of them becomes a contender again,
  however much more it reads (part of rule 3).
- An edit is saved by replacing the manifest just once, and only after all that it wrote to the
  pages file is synced (part of rules 4 and 5). A compaction that follows counts as another edit.
- A read from the pages file only succeeds if its checksum is right (part of rule 6), apart from the
  copying of a linked file, which keeps the old checksums. The manifest's checksum is only tested.
- Apart from a load's input, files are only read and written through a folder that's held open, and
  a command opens no folder once it has read a manifest (part of rule 7).

**Where the proofs stop.** They don't look inside the pages file, so **that the files read back
truly is only tested**. It means that:
- An index gives every matching row in order, with its true value and codes.
- A lookup gives the right product, and looking up the pins finds just those that are in the store.
- The rows that a condition rules out in bulk are just those that fail it.
- The rows that are marked as dead are just those of changed or removed products.

The tests ask those same conditions of segments that were really written. In the code they're
`are_query_reads_true` (source.stet), `are_edit_reads_true` (draft.stet),
`is_true_recent` (query.stet) and `are_gets_true`
(proofs/snapshot.stet). The claims track them with a flag, `is_faithful`, and it's proved that true reads keep
it true. No proof would notice if a condition were reworded to ask too much.

These are only tested too:
- Sorting an index, writing and finding its pages, and saving the list of dead rows.
- Finding where a set's ranges start and end, in an index or among the identifiers.
- That the next command reads back what an edit set out to save.
- That edits take turns, and write and remove the right files.
- Turning a command line or a CSV file into a query or an edit, which includes reading its
  conditions and pins, and sorting its lines and joining them into packed lists.
- Printing the answer, and the counts in the `work` line.

**Checked at run time,** with a panic if it fails:
- On every query, that the winners are in order, with ties by identifier, and are no more than were
  asked for. Unless both bounds are `none`, every place is filled and neither is ahead of a winner.
  The entries that it examines have to come in order too. That a query always passes these checks,
  and always ends, is only tested.
- On a `put` or a `load`, that the changes are in order of identifier. Whenever a segment is
  written, that each measure's codes are in order of value.

**Only tested:**
- That no read is needless (rule 3). Within a segment, the search stops at the same entry as one
  that asks before every entry, with dead rows, filters and other segments' leaders too. A segment
  gets no further round once the bounds in the whole store shut it out.
- The whole path from the files to the winners. Queries are compared with scoring every product, on
  random catalogs, after random edits, and on a million products, with filters or pins and without.
  So are `get` and `dump` with a model.
- That both bounds are `none` if too few products match, and that filters and pins take little work.
  Their times are only measured by hand.
- That an edit is whole and durable (rules 4 and 5). The tests simulate a kill, a power cut and a
  failing disk at each file operation. They also run queries, edits and compactions at the same
  time, on a store with several segments.
- That a damaged file gives every command an error or the right answer, and that no edit or
  compaction copies the damage under a fresh checksum (rule 6).
- That stores which share files by hard links act as separate ones (rule 7). After random copies and
  edits, each answers just as a full copy does. No edit changes a byte of another's files, even if
  it's killed or the disk fails, and they can be edited at the same time.
- That a command keeps to one store, and doesn't call a sound one damaged (rules 6 and 7). The
  tests switch the store before each file operation of each command, and also remove the old one.
  An edit that's waiting goes into the new store.
- That a load which sees its file change saves nothing (rule 9). The tests rewrite the file before
  each file operation, and pause real loads by name and from standard input.
- That the lines above for switching and copying work. A test runs them as they're printed.
- That an edit keeps the files' permissions, and gives its room back if the disk fills up.
- That the fast CSV parser agrees with the library's, and that an old store reads as it did.
