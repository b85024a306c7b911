# bestfew

bestfew chooses the products for a marketplace's homepage. That page needs the best twenty by a
weighted mix of *measures*, such as rating, freshness and discount, and the weights change with
every experiment, so the ranking can't be worked out in advance.

The program keeps the products in a *store*, which is a folder with a sorted index for each measure.
A query reads those indexes from their best ends, and stops as soon as no other product could beat
its winners. You get the same page as if every product had been scored, usually in about a
millisecond for a million products.

## Ranking a page

Build the program with `stet build -o tmp/bestfew`, and put that file on your PATH. These commands
make a store in the folder `shop`, load seven products, change one, and ask for the best two.

```sh
bestfew shop create rating freshness discount
bestfew shop load - <<END
id,rating,freshness,discount
1,48,90,10
2,45,85,30
3,30,20,0
4,49,10,5
5,20,40,15
6,35,30,0
7,10,5,0
END
bestfew shop put 5 discount=25
bestfew shop top rating=3 freshness=1 discount=2 -n 2
```
```text
winner id=2 score=280
winner id=1 score=254
bound unseen id=3 score=240
bound seen id=4 score=167
work reads=7/21 lookups=0
```
A score is the sum of each weight times its value, so product 2 has 3 × 45 + 85 + 2 × 30 = 280.
Weights may be negative, and a tie goes to the lower identifier.

The two `bound` lines show why it was safe to stop. No product that the query never saw can score
over 240, and none that it saw and left out can score over 167, so neither kind could displace a
winner. A bound is a limit and not a product: its identifier only says how a tie would go. It's
`none` if there's no product of that kind. The `work` line says that the query read 7 of the 21
index entries, and didn't have to look up any product's values directly.

## Commands

| `bestfew STORE …` | What it does |
|-|-|
| `create MEASURE...` | Makes a store in a new or empty folder |
| `put ID MEASURE=VALUE...` | Adds a product, or changes some of its values |
| `load FILE` | Does the same for each line of a CSV file (`-` for standard input), as one edit |
| `remove ID...` | Removes products, as one edit |
| `get ID`, `dump` | Prints one product, or all that match a filter as CSV |
| `top MEASURE=WEIGHT...` | Prints the best 20, or `-n` of them. `--lookup-cost N` says how many index entries cost as much as one direct lookup (20), which changes the work but never the winners. `--brief` prints only the `pinned` and `winner` lines |
| `check` | Verifies all the data in use, and that each index matches the products |
| `compact` | Reclaims the space of old data. Edits do this too, when over half the file is garbage or they rewrite every product |

The program exits with 1 for a refused request, 2 for a bad command line, 3 for a failed read or
write, and 4 for a damaged store.

### Filters

`top` and `dump` take any number of conditions, and keep to the products that pass them all.

```sh
bestfew shop top rating=3 freshness=1 discount=2 --where discount=5.. --except id=2,7 -n 2 --brief
```
```text
winner id=1 score=254
winner id=4 score=167
```
`--where NAME=SET` passes a product whose value is in the set, and `--except NAME=SET` one whose
value isn't. NAME is `id` or any measure. SET has commas between its items, each of which is a
number (`7`) or a range that includes its ends (`10..50`, `-9..-3`, `10..`, `..50`). A filter
changes no score, and the `bound` lines cover just the matching products.

### Pins

`top --pin` puts some products, such as paid placements, at the head of the page. They come in the
order given, however low they score.

```sh
bestfew shop top rating=3 freshness=1 discount=2 --pin 7,99,1 -n 4 --brief
```
```text
pinned id=7 score=35
pinned id=1 score=254
winner id=2 score=280
winner id=4 score=167
```
`--pin` takes identifiers with commas between them, and no ranges. It may be repeated, and an
identifier counts once, where it first appears. There have to be fewer different identifiers than
`-n`. Each pinned product takes one of those places, and the best of the others fill the rest.

A pin is passed over without notice, and takes no place, if it isn't in the store **or fails the
filter**, since a sold-out product mustn't lead the page. The `bound` lines cover the matching
products that aren't on the page, and the `work` line counts the pins' lookups.

### Loading a CSV file safely

A CSV file needs no final line ending. So **one that's cut off inside its last number loads the
shorter number**, with no error. Check that a download or an export is whole before you load it.

If a file's size or modification time changes while `load` reads it, the load exits with 3 and saves
nothing. That goes for `load - < FILE` too. **It can miss:**
- A change that keeps the size and the time. That's one within a tick of the disk's clock since the
  last (a few milliseconds, or 2 s on FAT), one that puts the old time back as `cp -p` can, or a
  write through a memory mapping. A network disk may also report a change late.
- A file that's already half written when the load opens it, if its writer is paused for the whole
  load, or is in the middle of one long write.
- Any change behind a pipe, as in `cat FILE | bestfew shop load -`.
- Without /dev/stdin, a change to standard input that's partly read or is open for writing too.

So have an export write to another name, and then `mv` it into place. A load that's running goes on
with the file that it opened.

## Looking after a store

The lines of shell in this section need `flock` and the GNU versions of `cp`, `ln` and `mv`.

### Switching to a rebuilt store

Build the new store beside the live one, as `new`, and switch inside `flock`. Use the first line if
`shop` is a symbolic link, and the second if it's the folder itself:

```sh
flock shop/ ln -sfT new shop && sync  # Switches the link.
flock shop/ sh -c 'mv -T shop old && mv -T new shop' && sync  # Moves the folders.
```

`flock` waits for an edit that's running, and those that are waiting go into the new store. A link
is better, since a command that comes between the two moves finds no store, and exits with 1. Edits
that were saved in the old store aren't carried over. Only remove it after the switch, and never
switch by copying files into the live folder.

Without `flock`, an edit that's running still goes wholly into one store and leaves the other
untouched. But it may finish in the old one, **with exit 0, after you've switched**. Either way, a
query answers from one store or the other. A command that starts just as a link changes may exit
with 3 and "access is denied", and can be run again.

### Copying a store

Copy its whole folder **while no edit is running**. Nothing is promised of a copy that's taken
during a `put`, `load`, `remove` or `compact`, but queries can carry on. Edits lock the folder, so
`flock` waits for one that's running and holds off the rest:

```sh
(to=$PWD/backup; cd ./shop && mkdir -m 700 "$to" && flock . cp -a . "$to" && sync)  # A full copy.
(to=$PWD/trial; cd ./shop && mkdir -m 700 "$to" && flock . cp -al . "$to" && sync)  # A quick one, by hard links.
```

The `cd` makes them copy the store itself if `shop` is a link, and keep to it if that's switched.
The `mkdir` makes them fail, and change nothing, if the destination exists. The copy ends up with
the store's permissions. If `cp` fails, remove what it left.

Either way, the two are separate stores from then on. The first edit to a store whose data is
still linked copies it to a file of its own, so it needs room for that, and is about as slow as
`cp`. It may print a notice that "a saved file had other names", which is harmless. Until that edit,
the two have the same bytes on the disk, so a `chmod` or a bad block affects both, and so would an
edit by an earlier version of this program. A copy that's made of symbolic links can't be opened.

## Speed

`python3 bench/day.py tmp/day tmp/bestfew` times a working day on a million products with five
measures. It takes about 1 s, and its queries read 1% of the index entries.

| Command | Time | Memory |
|-|-|-|
| The top 20 | 0.8 ms, of which 0.3 is starting the program | 2 MB |
| The top 1,000 | 3 ms | 2 MB |
| `put` | 1 ms, on a disk with quick syncs | 2 MB |
| Loading 5,000 changes | 9 ms | 2 MB |
| Loading a million products, or a change to each | 250 ms | 27 MB |

With seven measures, a filtered top 20 takes about this long, depending on the weights:

| Filter | Time |
|-|-|
| In stock, or the dearest under a price | 0.5 to 1.5 ms |
| All but 5,000 identifiers | 1 to 1.5 ms, or up to 6 if they're the best 5,000 |
| One seller, or an empty category | 1 ms |
| A list of 1,000 identifiers | 2 to 5 ms |
| In stock, in a price range and in one of 50 categories | 1 to 3 ms, or up to 7 if it ranks last |

With ten pins, those top 20s take about 0.2 ms longer, and a top 1,000 about 0.4 ms.

**Some queries are far slower.** If the measures cancel out, so that all the scores are close,
nearly every entry has to be read, which takes much longer than a plain scan would. Weighing many
measures is slow too, and the time goes on growing with their number. These are top 20s of a million
products:

| Measures that are weighed | Time |
|-|-|
| 2 that cancel out | 0.4 to 0.7 s |
| 8 that cancel out in pairs | 3 to 4 s |
| 20 that cancel out in pairs | 18 to 25 s |
| 20 that are unrelated | 0.7 to 1.2 s |

`dump`, `check` and `compact` hold all the products in memory. The program uses one thread on
purpose, since with threads every command takes 0.3 ms longer to start.

## How it works

- **Storage.** A store's products are split among a few *segments*, each with its own indexes, in
  one *pages file* that's covered by checksums. A small file, the *manifest*, lists the segments.
  The last few hundred products to be edited wait in the manifest itself, and every query scores
  them. A command holds the store's folder open, and finds each file in that and not by its path.
- **Edits.** An edit marks the old copies of the products that it changes as dead, adds a segment if
  it needs one, syncs that to the disk, and then replaces the manifest. Small segments are merged as
  they build up. Edits take turns, while a query reads the store as it was at one moment, with no
  lock and no writes.
- **Indexes.** Beside its own value, an entry has a one-byte *code* for each of the product's other
  measures, which stands for a narrow range. So one entry gives close upper and lower bounds on a
  score, and few products need a lookup. With over eight measures, the codes are kept apart.
- **Queries.** A query works in rounds, and gives each to the segment that could have the best
  unseen product. There it reads every weighed index, and goes furthest in the one that lowers the
  unseen bound fastest. Vector instructions rule out most entries, and it keeps bounds for the rest.
- **Filters.** A weighed index skips the values that fail. A product that could win is looked up to
  see if it matches, until it's cheaper to rule products out in bulk from the filtered measure's
  index. If only a few are left, about 4,000 of a million, they're all looked up and the search
  ends. `dump` reads every product, whatever its filter.
- **Pins.** The pinned products are looked up first. The search then leaves them out, and is only
  for the places that are left.
- **Old stores.** One that an earlier version wrote with B+ trees still works, but every command
  reads all of its products until an edit or `compact` converts it. The earlier version can't read
  it after that.

| To read about | Start in src/ at |
|-|-|
| The command line | `main.stet` |
| A query | `query.stet`, then `head.stet` for pins, `race.stet` for rounds and `executor.stet` for one segment |
| An edit | `editor.stet`, then `draft.stet` |
| The files | `store.stet`, `snapshot.stet`, `manifest.stet` and `segment.stet` |
| What the proofs suppose of the files | `source.stet`, `draft.stet`, `proofs/snapshot.stet` and `query.stet` |
| The tests of whole commands | `commands/`, which has a file for each subject |

## What's proved, and what's tested

`stet prove` proves some of the program's rules for every input. `stet test --scripts` runs the
tests, which include the scripts in test/ that try the built program on a real disk. The rule
numbers below are those in NOTES.md.

In short, it's proved that a query picks the right page from what it reads, and that an edit sets
out to save the right products. **That the files give back what was written is only tested.** The
proofs are also just about the queries and edits that succeed, and it's only tested that a good
request does.

### Proved, if the files read back truly

These hold of a query, for any weights and filter, and however the products are spread over segments
(rules 1, 2 and 8):
- The pinned products are just those of the pins that are in the store and pass every condition.
  They have their true scores, and come in the order given.
- Each winner is a product of the store that passes every condition and isn't pinned, and it has its
  true score.
- Every other matching product is no better than one of the two bounds. It only loses if every place
  that the pins left went to a better product that matches.
- No product is on the page twice, if the store has each just once, and the page has no more than
  were asked for.

The last two rely on a check that every query makes of its own answer, which is described below.

These hold of an edit or a compaction, if the store had each product just once (part of rule 4):
- In what it sets out to save, each product is still there just once. The changed ones have their
  new values, the removed ones are gone, and every other value is as it was.
- The new manifest names every segment that the edit kept. The other products are in the manifest
  itself, or in a new segment whose products and indexes are all written from the same data.

The proofs don't look inside the pages file. They suppose that it *reads back truly*, which means
four things:
- An index gives every matching product in order, with its true value and codes.
- A lookup gives the right product, and looking up the pins finds just those that are in the store.
- The products that a condition rules out in bulk are just those that fail it.
- The copies that are marked as dead are just those of changed or removed products.

The tests ask those same things of segments that were really written. No proof would notice if one
of them were reworded to ask too much.

### Proved whatever the files hold

- Each value is within the range of its one-byte code, and packing a list of numbers into fewer bits
  in memory changes none of them.
- Once a query has ruled out a segment's unseen products, none of them becomes a contender again,
  however much more it reads (part of rule 3).
- An edit is saved by replacing the manifest just once, and only after all that it wrote to the
  pages file is synced (part of rules 4 and 5). A compaction that follows counts as another edit.
- A read from the pages file only succeeds if its checksum is right (part of rule 6). The exception
  is copying a hard-linked file, which keeps the old checksums. The manifest's checksum is only
  tested.
- Apart from a load's input, files are only read and written through a folder that's held open, and
  a command opens no folder once it has read a manifest (part of rule 7).

### Checked as the program runs

The program stops with a panic if one of these checks fails. That it always passes them, and that a
query always ends, is only tested.
- A query checks that its winners are in order, with ties by identifier, and are no more than were
  asked for. Unless both bounds are `none`, every place has to be filled, and neither bound may be
  ahead of a winner. The entries that it examines have to come in order too.
- A `put` or a `load` checks that its changes are in order of identifier. Whatever writes a segment
  checks that each measure's codes are in order of value.

### Only tested

- **The whole path from the files to the page.** Queries are compared with scoring every product, on
  random products, after random edits, and on a million products, with filters or pins and without.
  `get` and `dump` are compared with a simple model. Both bounds have to be `none` if too few
  products match.
- **Input and output.** No proof covers turning a command line or a CSV file into a query or an
  edit, which includes reading the conditions and pins, and sorting and packing the lines. Nor does
  one cover printing the answer, or the counts in the `work` line. The fast CSV parser is compared
  with the library's.
- **The work on the files.** No proof covers sorting an index, writing and finding its pages, saving
  the list of dead copies, or finding where a filter's ranges start and end. Nor is it proved that
  edits take turns, that they write and remove the right files, or that the next command reads back
  what an edit set out to save.
- **No read is needless** (rule 3). Within a segment, the search stops at the same entry as a slow
  one that asks before every entry, even with dead copies, filters and other segments' leaders. A
  segment gets no further round once the bounds in the whole store shut it out. Filters and pins
  take little work, though their times are only measured by hand.
- **An edit is whole and durable** (rules 4 and 5). The tests simulate a kill, a power cut and a
  failing disk at each file operation. They also run queries, edits and compactions at the same
  time, on a store with several segments.
- **A damaged file gives every command an error or the right answer** (rule 6). No edit or
  compaction copies the damage under a fresh checksum.
- **Stores that share files by hard links act as separate ones** (rule 7). After random copies and
  edits, each answers just as a full copy does. No edit changes a byte of another's files, even if
  it's killed or the disk fails, and they can be edited at the same time.
- **A command keeps to one store, and doesn't call a sound one damaged** (rules 6 and 7). The tests
  switch the store before each file operation of each command, and also remove the old one. An edit
  that's waiting goes into the new store.
- **A load that sees its file change saves nothing** (rule 9). The tests rewrite the file before
  each file operation, and pause real loads by name and from standard input.
- **An edit keeps the files' permissions,** and gives its room back if the disk fills up.
- **A store in the old format reads as it did.**
- **This page's examples work,** and so do its lines for switching and copying. Tests run them as
  they're printed.
