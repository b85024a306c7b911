# bestfew

A small storage engine that finds the best few products by a weighted mix of measures, without
scoring them all. Each measure has its own sorted index on disk. A query reads those in step, keeps
an upper and a lower bound for each product that it has partly seen, and stops once nothing else
could displace its winners.

## Using it

Build it with `stet build -o tmp/bestfew`, and put that on your PATH.

```sh
bestfew shop create rating freshness discount
bestfew shop load - <<END
id,rating,freshness,discount
1,48,90,10
2,45,85,30
3,30,20,0
4,49,10,5
5,20,40,15
6,35,30,0
7,10,5,0
END
bestfew shop put 5 discount=25
bestfew shop top rating=3 freshness=1 discount=2 -n 2
```
```text
winner id=2 score=280
winner id=1 score=254
bound unseen id=5 score=195
bound seen id=5 score=225
work reads=9/21 lookups=0
```
A score is the sum of each weight times its value, and a tie goes to the lower identifier. Weights
may be negative. The two `bound` lines justify stopping. They give the best place that a product
could have if it was never seen, or was seen and lost, and neither is ahead of a winner. `none`
means that there's no such product.

| `bestfew STORE …` | What it does |
|-|-|
| `create MEASURE...` | Makes a store in a new or empty folder |
| `put ID MEASURE=VALUE...` | Adds a product, or changes some of its values |
| `load FILE` | Does the same for each line of a CSV file (`-` for standard input), as one edit |
| `remove ID...` | Removes products, as one edit |
| `get ID`, `dump` | Prints one product, or all of them as CSV |
| `top MEASURE=WEIGHT...` | Prints the best 20, or `-n` of them. `--lookup-cost N` says how many index entries cost as much as one direct lookup (20), which changes the work but never the winners |
| `check` | Verifies every page in use, and that each index matches the products |
| `compact` | Reclaims the space of old pages. Edits do this too, when over half the file is garbage |

It exits with 1 for a refused request, 2 for a bad command line, 3 for a failed read or write, and 4
for a damaged store.

## How it works

- **Queries.** `search.stet` spends about as much on lookups as on reading, and gives them to the
  products with the highest upper bounds. `evidence.stet` keeps the bounds, `answer.stet` decides
  whether they justify an answer, and `query.stet` does the I/O.
- **Storage.** The products and the indexes are copy-on-write B+ trees (`tree.stet`) in one file of
  checksummed pages. An edit (`editor.stet`) adds pages, syncs them, and replaces a small manifest
  that names every root. Edits take turns, and queries read a snapshot without a lock.

With a million products and three independent measures, the top 20 take about 60 ms and 3% of the
index entries. Loading them takes 0.7 s and 350 MB, and one edit takes a few milliseconds plus the
disk's syncs. The worst case is measures that cancel out so that all scores are close. Then nearly
everything has to be read, which takes 2.5 s, far longer than a plain scan would.

## What's proved, and what's tested

**Proved,** provided that the executor is given each index's true range, all of its entries in order
as far as it reads, and true lookups:
- Every product's score is within the bounds that are kept for it, seen or not.
- In any answer, the winners have their exact scores, and are in order with ties by identifier. A
  product is left out only if every place went to a better one. It's then no better than one of the
  two bounds, and neither of those is ahead of a winner.

It's also proved that an edit replaces the manifest at most once, only after it has synced the pages
file, and doesn't report success otherwise.

**Checked on every query:** that the search has read enough. Its answer has to pass the proved
check, or it would panic. Each page's checksum is checked as it's read.

**Only tested:**
- That the trees give the executor the right data, and that the command prints its answer. Queries
  are compared with scoring every product, on random catalogs and on a million products.
- That the search always reaches an answer, and reads nothing after the winners are settled.
- That an edit reaches every index, and is whole and durable. The tests simulate a kill, a power cut
  and a failing disk at each file operation, and run commands at the same time.
- That a damaged file gives an error and never a wrong answer.
