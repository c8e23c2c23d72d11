# Notes

## Open questions about the spec
- **Does an entry hold more than its label?** The spec doesn't say. Here it also holds a value of the user's type, which relabeling keeps. A map that needs none stores `()`.
- **Can two entries share a key?** It's a map, so no: adding under a key that's in use replaces that entry, and returns it. A log whose events can share a time needs a key such as `(time, sequence)`.
- **How fast must counting be?** The spec bounds the work for each label that's reported. Here counting has the same bound as listing, so it also grows with the number of labels.
- **Must every edit be quick, or edits on average?** The spec only bounds a query's work. Here an edit is logarithmic on average, and a rare one takes time for each label under the branch that it splits or merges. With nearly two million different labels, one `put` took 0.15 s. To avoid that, a recount would have to be spread over later edits.
- **Should a burst of labels slow later listings for good?** A label that arrives while 1,024 others fill the tallies' lists is hashed for as long as it has an entry, and listing hundreds of those takes five or six times as long. That's within the spec's bound. The alternative is to renumber labels when places come free, which would make some removals take time for every entry of another label.

## Rules that must always hold
1. The map holds what I stored. Adding, removing or relabeling one entry changes no other.
2. A query reports every label that's in the range, once, and no label that isn't.
3. Labels come in order of their first appearance in the range.
4. Each label's first key, last key and count are those of its entries in the range.
5. The counts add up to the number of entries in the range.
6. The work is logarithmic for each label reported, however often labels repeat, and whatever order the entries came in.

## Other rules
- A range that ends before it starts is empty, and isn't an error.
- The map forgets a label once its last entry is gone, so labels that come and go don't pile up.
- A `put` or `relabel` that finds the map full may panic, even if it adds no label. README.md gives the limits.
- `get` and `each_in` lend the stored entry, so a value needn't be one that can be copied.
