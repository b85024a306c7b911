# bestfew

A small storage engine that finds the best few products by a weighted mix of measures, without
scoring them all. Each measure has its own sorted index on disk. A query reads those in step, keeps
an upper and a lower bound for each product that it has partly seen, and stops once nothing else
could displace its winners.

## Using it

Build it with `stet build -o tmp/bestfew`, and put that on your PATH.

```sh
bestfew shop create rating freshness discount
bestfew shop load - <<END
id,rating,freshness,discount
1,48,90,10
2,45,85,30
3,30,20,0
4,49,10,5
5,20,40,15
6,35,30,0
7,10,5,0
END
bestfew shop put 5 discount=25
bestfew shop top rating=3 freshness=1 discount=2 -n 2
```
```text
winner id=2 score=280
winner id=1 score=254
bound unseen id=3 score=240
bound seen id=4 score=167
work reads=7/21 lookups=0
```
A score is the sum of each weight times its value, and a tie goes to the lower identifier. Weights
may be negative. The two `bound` lines justify stopping. They give the best place that a product
could have if it was never seen, or was seen and lost, and neither is ahead of a winner. `none`
means that there's no such product.

| `bestfew STORE …` | What it does |
|-|-|
| `create MEASURE...` | Makes a store in a new or empty folder |
| `put ID MEASURE=VALUE...` | Adds a product, or changes some of its values |
| `load FILE` | Does the same for each line of a CSV file (`-` for standard input), as one edit |
| `remove ID...` | Removes products, as one edit |
| `get ID`, `dump` | Prints one product, or all of them as CSV |
| `top MEASURE=WEIGHT...` | Prints the best 20, or `-n` of them. `--lookup-cost N` says how many index entries cost as much as one direct lookup (20), which changes the work but never the winners |
| `check` | Verifies every page in use, and that each index matches the products |
| `compact` | Reclaims the space of old pages. Edits do this too, when over half the file is garbage or they rewrite every product |

It exits with 1 for a refused request, 2 for a bad command line, 3 for a failed read or write, and 4
for a damaged store.

## How it works

- **Indexes.** Beside its own value, an entry has a one-byte code for each of the product's other
  measures, which stands for a narrow range (`sketch.stet`). So one entry gives close upper and lower
  bounds, and few products need a lookup. With over eight measures, the codes are kept apart.
- **Queries.** `executor.stet` reads every weighed index in each round, and takes the longest stride
  in the one that lowers the unseen bound fastest. `sieve.stet` rules out most entries with vector
  instructions, `standings.stet` keeps the bounds of the rest, and `answer.stet` checks that they
  justify the answer.
- **Storage.** A store has a few segments, each with some products and their indexes, in one file of
  checksummed pages. An edit (`editor.stet`) lists the old rows as dead, adds a segment, syncs it,
  and replaces a small manifest that names them all. Small segments are merged as they build up. The
  last few hundred products to be edited wait in the manifest itself, and every query scores them.
  Edits take turns, and queries read a snapshot without a lock.
- **Old stores.** One that was written with B+ trees still opens, but every command reads all of its
  products until an edit or `compact` converts it. The earlier program can't read it after that.

`python3 bench/day.py tmp/day tmp/bestfew` times a working day on a million products with five
measures. It takes about 1 s, and its queries read 1% of the index entries.

| Command | Time | Memory |
|-|-|-|
| The top 20 | 0.8 ms, of which 0.3 is starting the program | 2 MB |
| The top 1,000 | 3 ms | 2 MB |
| `put` | 1 ms, on a disk with quick syncs | 2 MB |
| Loading 5,000 changes | 9 ms | 2 MB |
| Loading a million products, or a change to each | 250 ms | 27 MB |

`dump`, `check` and `compact` hold all the products in memory too. The worst case for a query is
measures that cancel out so that all scores are close. Then nearly everything has to be read, which
takes about 0.5 s, far longer than a plain scan would.

The program uses one thread on purpose. With threads, every command takes 0.3 ms longer to start.

## What's proved, and what's tested

**Proved:**
- In any answer, the winners are in order with ties by identifier, and neither bound is ahead of a
  winner. A product that lost and is within one of the bounds lost only because every place went to
  a better one. That the winners' scores are true, and that the bounds cover every other product, is
  only tested.
- A weight times a value is exact, and a range of values gives a range of points that holds them all.
- Saving an edit replaces the manifest at most once, and doesn't succeed otherwise. If it opened the
  pages file to add to it, it has synced that first.

**Checked on every query:** that the search has read enough for its bounds to shut out the rest. Its
answer has to pass the proved check, or it would panic. Each page's checksum is checked as it's read.

**Only tested:**
- That every product's score is within the bounds that are kept for it, seen or not, and so that the
  winners are the right ones. Queries are compared with scoring every product, on random catalogs,
  after random edits, and on a million products.
- That the search always reaches an answer, and stops at the same entry as one that examines every
  entry in turn.
- That the fast CSV parser agrees with the library's, and that an old store reads as it did.
- That an edit reaches every index, and is whole and durable. The tests simulate a kill, a power cut
  and a failing disk at each file operation, and run commands at the same time.
- That a damaged file gives an error and never a wrong answer.
