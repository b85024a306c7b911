# Notes

## Open questions
None.

## Rules that must always hold
1. I get the same winners, with the same scores and in the same order, as if every product that matches my filter and isn't pinned had been scored. They fill the places that my pins leave. A filter or a pin never changes a score, and of two that tie, the lower identifier comes first.
2. Reading never stops while an unseen or partly seen product that matches could displace a winner, and no matching product that isn't on the page is better than the bound that I'm shown.
3. Once nothing that could still match can displace a winner, by the bounds that the query keeps, no index is read any deeper.
4. My edit reaches every index or none, whatever fails or crashes. No query sees half of it: its scores, its filter and its pins all see the same moment of the store.
5. An edit that I was told is saved is never lost, even to a power cut or to someone else's edit.
6. A damaged file gives me an error, and never a wrong answer. I'm told that a store is damaged only if it is.
7. A command reads and changes just one store, even if that shares files with another, or is moved or replaced while the command runs.
8. No product is on a page twice, and a page never has more than `-n` products.
9. A load that sees its file change saves none of it.

## Other rules

### Products
- Identifiers and values are whole numbers of 64 bits, and weights have 32, all signed. A score is never rounded.
- A store's measures are fixed when it's created. Their names use ASCII letters, digits and `_`, and `id` is taken.
- Every product has a value for every measure, so a new one needs them all.
- A CSV file's first column is `id`. The others are any of the measures, in any order. If an identifier repeats, its last line counts. If one line is wrong, none is applied.
- A load's file is watched for changes until it has been parsed, and not while the load waits its turn or saves. A change is reported ahead of a wrong line.
- Removing a product that isn't there succeeds, so a removal can safely be run again.
- A segment holds under 2^32 products, so a store with more than that can't be compacted, checked or dumped.

### Queries
- A measure that a query leaves out has the weight 0. If all weights are 0, the lowest matching identifiers win.
- If fewer products match than were asked for, they're all on the page, and both bounds are `none`. No match isn't an error, even if the conditions contradict each other.
- A condition with an unknown name exits with 1. One with no `=` or a bad set exits with 2, which comes first: the set is empty, has an empty item or `..`, a range that runs backward, or a number that doesn't fit. Neither prints anything to standard output.
- A pin that's passed over still counts toward the limit on pins. Too many pins, or a bad list of them, is reported before the store is opened, and the message for a bad list quotes all of it.

### The `bound` and `work` lines
- They depend on how the store's edits have been merged, so two stores with the same products may print different ones.
- A tie between segments, or an entry that was set aside as a loser's, may cost extra reads. Queries aren't slowed to save them.
- `--lookup-cost` has no say in when a filtered measure's index is read, or in whether the few products that a filter or the pins leave are all looked up.
- Both numbers in `reads` include the old entries of products that were changed or removed, until their segment is rewritten. If all weights are 0, they count rows, which are read until each segment has given `-n` live ones that match.
- The reads and lookups that a filter causes are counted, but not seeking where a range starts or ends, nor the entries that this skips. The total in `reads` takes in the index of each filtered measure once, weighed or not, even if all weights are 0. `id` has no index.
- `lookups` counts the products whose values were fetched, and not those of which only the identifier was. A pin counts once if it's in the store, even if it fails the filter, and not at all if it isn't.

### Files
- `shop`, `shop/` and `shop/.` are the same store to every command, even if the folder isn't there yet.
- Every command, even a query, needs permission to list the store's folder. The store's own files can't be symbolic links.
- An edit keeps the permissions and the group of the store's files, and their owner too if root runs it.
- If the old store is removed after a switch, a command that had begun on it may exit with 3.
- An edit that fails with a disk error may have been made, but never in part. If it wasn't, it gives back the room that it took.
- An edit that's killed keeps the room that it took, and when that comes back depends on what it left:
  - A new pages file, such as a `compact` writes, isn't removed by an ordinary put or load. It goes when an edit next starts a new file: a compaction, whether asked for or automatic, an edit that rewrites every product, or the first edit after a copy by hard links.
  - Pages at the end of the current file go with the next edit that writes pages, which a small `put` or `remove` seldom does.
  - The old pages file, if the edit was killed after it was saved, goes with the next edit.
- An edit that's saved exits with 0 even if reclaiming space then fails. It prints a warning, and the next edit tries again.
- A `remove` that can't print its count exits with 3, though the products are gone.
