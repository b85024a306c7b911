# Reviews

## 2027-01-09, at c95935f

Two bugs, both when a store is replaced while it's in use. I found no wrong winner, score or bound.

### 1. An edit that's running when its store is replaced destroys the new store

Rebuild a catalog beside the live one, and switch to it while a routine load is running:

```sh
rows() { echo id,a,b; seq $1 $2 | awk '{print $1 "," $1 % 1000 "," $1 % 777}'; }
bestfew old create a b; rows 1 1000000 | bestfew old load -
bestfew new create a b; rows 2000001 3200000 | bestfew new load -
ln -s old shop
rows 1 50000 > changes.csv
bestfew shop load changes.csv &
while flock -n shop true; do :; done  # Until the load has begun its edit.
ln -sfn new shop
wait $!            # Exits with 0.
bestfew new check  # Should print "ok: 1,200,000 products".
```

**Right:** the load goes wholly into one of the two stores, or fails, and the other is untouched.
Rule 7 says that an edit to one store never changes or damages another, and rule 5 that a saved
edit is never lost. README.md warns against *copying* a store during an edit, but not against this.

**Seen** (5 runs of 5): the load exits with 0, and `check` and `dump` on `new` exit with 4: "the page
at byte 0 of new/pages-0 has the wrong checksum". Its 1,200,000 products can't be got out.

It's the same with no link, by `mv shop old; mv new shop`, as in restoring a backup. There:

| The running edit | Exit | The store that was moved in, afterward | Runs |
|-|-|-|-|
| That load | 0 | Damaged. Its pages file went from 15,023,187 bytes to 12,928,861 | 5 of 5 |
| A load of `rows 1 1000000` | 0 | **Wiped with no warning.** `check` says "ok: 1,000,000 products", and `get 2000001` says that there's no such product | 5 of 5 |
| `compact` | 4 | Damaged: "pages-1 is missing" | 4 of 5 |

Doing the two moves inside `flock shop` lost nothing in 10 runs.

### 2. A query during such a switch calls a sound store damaged

Make `old`, `new` and the link `shop` as above, and run no edit. Keep switching the link between
them by an atomic rename, while running `bestfew shop top a=1 b=1 -n 1 --brief`.

**Right:** one store's winner or the other's. At worst it's a failed read (3), since 4 is for a
damaged store and neither is damaged.

**Seen:** with the link switched as fast as possible, 135 of 400 queries exited with 4, "the store
is damaged: the page at byte …", and 41 with 3. The rest were right, and nothing was lost.

### For the owner to decide

README.md or NOTES.md names each of these, so I don't count them as bugs.

- **Should a pin that's passed over be reported?** `top price=1 --where price=100.. --pin 2` leaves
  out product 2 if it fails the filter, with exit 0 and nothing on standard error. So a paid
  placement can vanish unnoticed. Whether a pin should override a filter is still open in NOTES.md.
- **Should pins that are gone count toward `-n`?** With 20 pins, none of them in the store, a top 20
  exits with 2 and prints no page, though all its places are free. The ticket reads that way.
- **A cut-off CSV file still loads a wrong number.** A last line of `2,2499` that's cut to `2,24`
  sets that price to 24, with exit 0. You accepted this before.
- **How soon should a killed edit's room come back?** NOTES.md says "a later edit". After a `kill -9`
  of `compact`, its 6 MB file was still beside a 13 MB store after 600 puts and a load of 50,000.

### What I tried, and found nothing in

- 1,143 random stores and 72,576 queries, compared with scoring every product: pins, filters, both
  bounds, `get` and `dump`. They had 1 to 12 measures, loads of up to 60,000 lines, ties, 64-bit
  extremes and weights that cancel out, with puts, removals and compactions between the queries.
- A million products, fresh and after loads of five sizes. Ten pins usually added 0.1 to 0.2 ms. The
  slowest query took 1.7 s, and printed every product. 30,000 `--pin`s took 0.1 s.
- 900 damaged stores (narrow, wide and old-format), with a file flipped, zeroed, cut, doubled or
  overwritten from elsewhere. Each query gave exit 4 or the right answer, before and after an edit.
- 200 loads killed at random moments, some on linked copies; 30 copies taken around a load; and four
  writers at once, with compactions and pinned queries.
- Odd CSV files, identifiers and pin lists, `dump` piped into `load`, a store inside another, and one
  that's reached through a link.

I didn't try a real power cut, a second user, or the limit of 2^32 products.
