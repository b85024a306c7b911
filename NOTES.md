# Notes

## Open questions
- **What is an identifier?** Here it's a whole number, and the lower one wins a tie. A shop with text SKUs has to number them.
- **How large are the whole numbers?** The spec doesn't say. Identifiers and values have 64 bits and weights have 32, all signed, so a score always fits in 128 bits and is never rounded.
- **Can a product lack a measure?** Here it can't. A "missing value" is taken to mean one that the query hasn't read yet.
- **Does "in step" mean at the same pace?** Here it doesn't. Each round reads from every weighed index of one segment, but much further in the one that helps most. It goes to the segment that could have the best unseen product.
- **May a few products be scored outright?** Here the last few hundred to be edited are, until they're indexed together. So are all the products of a store in the old format, until its next edit.
- **How soon must a query see that nothing can displace a winner?** Here it goes by the bounds that it keeps, at every entry. Two things can make it read further than one that knew more. A tie between segments needs identifiers, which are only fetched between rounds. And an entry that's set aside as a loser's doesn't narrow that product's bounds, so a query that reads on to spare itself lookups may reach the end and still have to look that product up. That's rare, and takes a very high `--lookup-cost` or measures that nearly cancel out. Ruling it out would mean checking the row of every entry, which would slow all queries.
- **May two stores share their files by hard links,** as after `cp -al`? Here they may not, and nothing checks. An edit to one cuts off the pages that the other has added since, which loses that store's edit and leaves it damaged. An edit could look for a second link, and rewrite the store in a file of its own.
- **Should a CSV file have to end with a line ending?** Here it needn't, as is usual. So one that's cut off inside its very last number is loaded with the shorter number.

## Rules that must always hold
1. I get the same winners, with the same scores and in the same order, as if every product had been scored. Of two that tie, the lower identifier comes first.
2. Reading never stops while an unseen or partly seen product could displace a winner, and no product that lost is better than the bound that I'm shown.
3. Once nothing can displace a winner, no index is read any deeper.
4. My edit reaches every index or none, whatever crashes, and no query sees half of it.
5. An edit that I was told is saved is never lost, even to a power cut or to someone else's edit.
6. A damaged file gives me an error, and never a wrong answer.

## Other rules
- A store's measures are fixed when it's created. Their names use ASCII letters, digits and `_`, and `id` is taken.
- A new product needs a value for every measure. If one line of a load is wrong, none of it is applied.
- A CSV file's first column is `id`. The others are any of the measures, in any order. If an identifier repeats, its last line counts.
- Removing a product that isn't there succeeds, so a removal can safely be run again.
- A measure that a query leaves out has the weight 0. If all weights are 0, the lowest identifiers win.
- With fewer products than were asked for, they all win.
- A bound is a limit and not a product: its identifier only says how a tie would go.
- The `bound` and `work` lines depend on how the store's edits have been merged, so two stores with the same products may print different ones. The winners never differ.
- Both numbers in `reads` include the old entries of products that were changed or removed, until their segment is rewritten. If all weights are 0, they count rows, and up to `-n` live ones are read from each segment.
- `lookups` counts the products whose values were fetched. Fetching only a winner's identifier isn't counted.
- A segment holds under 2^32 products, so a store with more than that can't be compacted, checked or dumped.
- An edit keeps the permissions and the group of the store's files, and their owner too if root runs it.
- An edit that fails with a disk error may have been made, but never in part. If it wasn't, it gives back the room that it took. One that's killed leaves that to a later edit.
- An edit that's saved exits with 0 even if reclaiming space then fails. It prints a warning, and the next edit tries again.
- A `remove` that can't print its count exits with 3, though the products are gone.
