# Reviews

Bugs 1 to 5 below have since been fixed, and the question on pins and filters is settled in NOTES.md.

## 2027-01-09, at c95935f

Two bugs, both when a store is replaced while it's in use. I found no wrong winner, score or bound.

### 1. An edit that's running when its store is replaced destroys the new store

Rebuild a catalog beside the live one, and switch to it while a routine load is running:

```sh
rows() { echo id,a,b; seq $1 $2 | awk '{print $1 "," $1 % 1000 "," $1 % 777}'; }
bestfew old create a b; rows 1 1000000 | bestfew old load -
bestfew new create a b; rows 2000001 3200000 | bestfew new load -
ln -s old shop
rows 1 50000 > changes.csv
bestfew shop load changes.csv &
while flock -n shop true; do :; done  # Until the load has begun its edit.
ln -sfn new shop
wait $!            # Exits with 0.
bestfew new check  # Should print "ok: 1,200,000 products".
```

**Right:** the load goes wholly into one of the two stores, or fails, and the other is untouched.
Rule 7 says that an edit to one store never changes or damages another, and rule 5 that a saved
edit is never lost. README.md warns against *copying* a store during an edit, but not against this.

**Seen** (5 runs of 5): the load exits with 0, and `check` and `dump` on `new` exit with 4: "the page
at byte 0 of new/pages-0 has the wrong checksum". Its 1,200,000 products can't be got out.

It's the same with no link, by `mv shop old; mv new shop`, as in restoring a backup. There:

| The running edit | Exit | The store that was moved in, afterward | Runs |
|-|-|-|-|
| That load | 0 | Damaged. Its pages file went from 15,023,187 bytes to 12,928,861 | 5 of 5 |
| A load of `rows 1 1000000` | 0 | **Wiped with no warning.** `check` says "ok: 1,000,000 products", and `get 2000001` says that there's no such product | 5 of 5 |
| `compact` | 4 | Damaged: "pages-1 is missing" | 4 of 5 |

Doing the two moves inside `flock shop` lost nothing in 10 runs.

### 2. A query during such a switch calls a sound store damaged

Make `old`, `new` and the link `shop` as above, and run no edit. Keep switching the link between
them by an atomic rename, while running `bestfew shop top a=1 b=1 -n 1 --brief`.

**Right:** one store's winner or the other's. At worst it's a failed read (3), since 4 is for a
damaged store and neither is damaged.

**Seen:** with the link switched as fast as possible, 135 of 400 queries exited with 4, "the store
is damaged: the page at byte …", and 41 with 3. The rest were right, and nothing was lost.

### For the owner to decide

README.md or NOTES.md names each of these, so I don't count them as bugs.

- **Should a pin that's passed over be reported?** `top price=1 --where price=100.. --pin 2` leaves
  out product 2 if it fails the filter, with exit 0 and nothing on standard error. So a paid
  placement can vanish unnoticed. Whether a pin should override a filter is still open in NOTES.md.
- **Should pins that are gone count toward `-n`?** With 20 pins, none of them in the store, a top 20
  exits with 2 and prints no page, though all its places are free. The ticket reads that way.
- **A cut-off CSV file still loads a wrong number.** A last line of `2,2499` that's cut to `2,24`
  sets that price to 24, with exit 0. You accepted this before.
- **How soon should a killed edit's room come back?** NOTES.md says "a later edit". After a `kill -9`
  of `compact`, its 6 MB file was still beside a 13 MB store after 600 puts and a load of 50,000.

### What I tried, and found nothing in

- 1,143 random stores and 72,576 queries, compared with scoring every product: pins, filters, both
  bounds, `get` and `dump`. They had 1 to 12 measures, loads of up to 60,000 lines, ties, 64-bit
  extremes and weights that cancel out, with puts, removals and compactions between the queries.
- A million products, fresh and after loads of five sizes. Ten pins usually added 0.1 to 0.2 ms. The
  slowest query took 1.7 s, and printed every product. 30,000 `--pin`s took 0.1 s.
- 900 damaged stores (narrow, wide and old-format), with a file flipped, zeroed, cut, doubled or
  overwritten from elsewhere. Each query gave exit 4 or the right answer, before and after an edit.
- 200 loads killed at random moments, some on linked copies; 30 copies taken around a load; and four
  writers at once, with compactions and pinned queries.
- Odd CSV files, identifiers and pin lists, `dump` piped into `load`, a store inside another, and one
  that's reached through a link.

I didn't try a real power cut, a second user, or the limit of 2^32 products.

## 2027-01-09, a second look, at 507b11d

The code hasn't changed, so the two bugs above are still open. I found three more, all at the edges:
the input file, the advice on copying, and the store's path. I found no wrong winner, score or bound.

### 3. A CSV file that's overwritten during its load saves numbers that were never in it

Every value is 1999 in one export, and 2000 in the next:

```sh
rows() { echo id,a,b; seq 1000000 | sed "s/$/,$1,$1/"; }
rows 1999 > feed.csv; rows 2000 > new.csv
bestfew shop create a b
bestfew shop load feed.csv &
sleep 0.005; dd if=new.csv of=feed.csv bs=1M conv=notrunc  # Overwrites it in place.
wait $!  # Exits with 0.
bestfew shop dump | cut -d, -f2- | sort | uniq -c
```

**Right:** all of one export, or an error and no change. A load is one edit, and no product should
get a value that nobody gave it. README.md warns of a file that's cut off, but both of these are
whole.

**Seen** (20 runs of 20): exit 0, no warning, and part of each export. In 7 runs a product also had a
value from neither: **1000, 1900, 1990 or 2999**. Such a product can lead every page, and `check`
says ok.

A plain `cp new.csv feed.csv` was caught in 60 runs of 60, with exit 3 and "it's busy". But if the
load was paused during the `cp` (`kill -STOP`, then `-CONT`), it mixed the two in 20 runs of 20.
Replacing the file by `mv` was safe in 30 runs.

### 4. README.md's way to copy a store makes no copy, if the store is reached through a link

```sh
bestfew v1 create a; bestfew v1 put 1 a=5; ln -s v1 shop
flock shop cp -a shop backup && sync  # These two lines are README.md's.
flock shop cp -al shop trial && sync
bestfew trial remove 1
bestfew shop get 1; bestfew backup get 1
```

**Right:** `a=5` twice, or else `trial` is refused. README.md says "the two are separate stores from
then on", and that a copy made of symbolic links can't be opened.

**Seen:** "there's no product 1" twice. `backup` and `trial` are only links to `v1`, so the
experiment changed the live store, and there's no backup, though `bestfew backup check` says ok.

The same lines also mislead when they're run a second time, with no link. The new copy lands in
`backup/shop`, and `bestfew backup` goes on giving the old values. Both are how `cp` works, so the
fault is in the advice.

### 5. A store that's named as `shop/.` can be read, but not edited

**Right:** `bestfew shop/. put 1 a=7` works, as it does with `.`, `shop/` and `shop/./`.

**Seen:** `put`, `load`, `remove`, `compact` and `create` exit with 3: "(an invalid path, such as one
with a name that's empty, . or .., or contains a slash)". `get`, `dump`, `top` and `check` work on
that same path. Nothing is lost.

### For the owner to decide

**Is the slowest query acceptable?** README.md names both of these cases, but gives "about 0.5 s"
for the worst. These are top 20s of a million random products, with every weight 1. The time for
`dump` shows what reading every product takes.

| Measures weighed | `top` | `dump` |
|-|-|-|
| 8, in pairs that cancel out | 3.8 s | 0.1 s |
| 20, in pairs that cancel out | 26 s | 0.3 s |
| 20, 50, 100 and 200 unrelated ones, in a store of 200 | 1, 3, 7 and 40 s | 2.9 s |

### What I tried, and found nothing in

- 7,174 random stores and 428,208 queries, compared with scoring every product. They had
  `--page-entries` from 3, and `--lookup-cost` from 1, each up to 2^63 - 1. There were up to 40
  measures, and removals of an index's best products. The B+ tree program, built from d476f62, wrote
  the first edits of 1,802 of the stores.
- 10,324 runs in which `strace` made one real system call fail, or killed the command there, on
  plain, linked and old-format stores. Each edit was whole or absent, and worked when it was run
  again. The only panics came from failing the runtime's opening check of its standard streams.
- 100 million products in a 6 GB pages file: `load`, `dump`, `top`, edits, `check` and `compact`.
  Also stores with 3,000 and 20,000 measures, and `-n 100000` over several segments.
- 32 writers and 16 readers at once for 90 s, through 10,000 changes of pages file. Also an edit
  that was waiting for the lock while its store was swapped inside `flock`.
- Closed and non-blocking standard streams, a limit on file size, named pipes, lone CRs in a CSV
  file, odd folder names, odd spellings of numbers, and 100,000 arguments.

I didn't try a real power cut, a second user, or the limit of 2^32 products either.
