# Notes

## Open questions
None.

## Rules that must always hold
1. I get the same winners, with the same scores and in the same order, as if every product had been scored in a store that holds only the ones that match my filter. They're the best of those that I didn't pin, for the places that my pins leave. One that fails my filter never wins, and never costs a matching product its place. Of two that tie, the lower identifier comes first.
2. Reading never stops while an unseen or partly seen product that matches could displace a winner, and no matching product that isn't on the page is better than the bound that I'm shown.
3. Once nothing that could still match can displace a winner, by the bounds that the query keeps, no index is read any deeper.
4. My edit reaches every index or none, whatever fails or crashes, and no query sees half of it.
5. An edit that I was told is saved is never lost, even to a power cut or to someone else's edit.
6. A damaged file gives me an error, and never a wrong answer.
7. An edit to one store never changes or damages another, even if they share files.
8. No product is on a page twice, and a page never has more than `-n` products.
9. A pin never changes a score, or the order of the winners among themselves.
10. A command reads and changes just one store, even if that store is moved or replaced while it runs.
11. I'm told that a store is damaged only if it is.
12. A load that sees its file change saves none of it.

## Other rules
- Identifiers are whole numbers. They and the values have 64 bits, and weights have 32, all signed. A score is never rounded.
- A store's measures are fixed when it's created. Their names use ASCII letters, digits and `_`, and `id` is taken.
- Every product has a value for every measure, so a new one needs them all. If one line of a load is wrong, none of it is applied.
- A CSV file's first column is `id`. The others are any of the measures, in any order. If an identifier repeats, its last line counts.
- A CSV file needs no final line ending.
- A file that changes during its load exits with 3, even if what was read also has a wrong line. It's watched until it has been parsed, and not while the load waits its turn or saves.
- Removing a product that isn't there succeeds, so a removal can safely be run again.
- A measure that a query leaves out has the weight 0. If all weights are 0, the lowest matching identifiers win.
- If fewer products match than were asked for, they're all on the page, and both bounds are `none`. No match isn't an error, even if the conditions contradict each other.
- Filters and pins see the same moment of the store as the scores do. They work on a store of any format or width, and write nothing.
- A condition with an unknown name exits with 1. One with no `=` or a bad set exits with 2, which comes first: the set is empty, has an empty item or `..`, a range that runs backward, or a number that doesn't fit. Neither prints anything to standard output.
- A pin doesn't override a filter, since a sold-out product mustn't lead the page. It's passed over without notice, and takes no place.
- A pin that's passed over still counts toward the limit of fewer different identifiers than `-n`, which is 20 if it's not given. That limit and a bad list of pins are reported before the store is opened, and the message for a bad list quotes all of it.
- Indexes may be read at unequal paces. The last few hundred edited products, and those of a store in the old format, may be scored outright.
- If a filter or the pins leave only a few of a segment's products, they may all be looked up. `--lookup-cost` has no say in that, or in when a filtered measure's index is read.
- A tie between segments, or an entry that was set aside as a loser's, may cost extra reads. Queries aren't slowed to save them.
- A bound is a limit and not a product: its identifier only says how a tie would go.
- The `bound` and `work` lines depend on how the store's edits have been merged, so two stores with the same products may print different ones. The winners never differ.
- Both numbers in `reads` include the old entries of products that were changed or removed, until their segment is rewritten. If all weights are 0, they count rows, which are read until each segment has given `-n` live ones that match.
- The `work` line counts the reads and lookups that a filter causes. The total in `reads` takes in the index of each filtered measure once, weighed or not. `id` has no index. If all weights are 0, those indexes add to the rows. Seeking where a range starts or ends isn't counted, nor are the entries that it skips.
- `lookups` counts the products whose values were fetched. Fetching only a winner's identifier isn't counted. A pin counts once if it's in the store, even if it fails the filter, and not at all if it isn't.
- A segment holds under 2^32 products, so a store with more than that can't be compacted, checked or dumped.
- A store that's copied by hard links is separate from then on, unless an edit was running. One edit to each may take as long as a `compact`.
- An edit goes into the store that its path names when it gets the lock, and stays there if that's then moved. One that's waiting during a switch goes into the new store, or exits with 1 if there's none just then.
- If the old store is removed after a switch, a command that had begun on it may exit with 3.
- `shop`, `shop/` and `shop/.` are the same store to every command, even if the folder isn't there yet.
- Every command needs permission to list the store's folder, and the store's own files can't be symbolic links.
- An edit keeps the permissions and the group of the store's files, and their owner too if root runs it.
- An edit that fails with a disk error may have been made, but never in part. If it wasn't, it gives back the room that it took. One that's killed leaves that to a later edit.
- An edit that's saved exits with 0 even if reclaiming space then fails. It prints a warning, and the next edit tries again.
- A `remove` that can't print its count exits with 3, though the products are gone.
