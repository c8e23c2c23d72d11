# Notes

## Open questions about the spec
None.

## Rules that must always hold
1. The map holds what I stored. Adding, removing, relabeling or moving one entry changes no other.
2. A listing reports every label that's in the range and no other, once each, in order of first appearance there.
3. Each label's first key, last key and count are those of its entries in the range, so the counts add up to the number of entries in it.
4. Summarizing, visiting, relabeling or removing one label's matches deals with exactly the entries in the range that have that label, up to a visit's limit or failure. After such an edit, every query answers as if I had edited them one at a time.
5. A moved entry keeps its label and its value. Every query finds it at its new key, and no longer at its old one.
6. The work is logarithmic for each label reported, each match dealt with and, on average, each move. Beyond that logarithm, none of them pays for repeated labels, for the other entries in its range or between its keys, for the order that entries came in, or for what the map held before.
7. My choice of key, label or value doesn't stop my release, apart from any limit that README.md names.
8. An emptied map keeps no memory for the entries and labels that it once had.

## Other rules
- An edit that brings a new label to a map that's full of labels panics, even if it would take another's last entry. Relabeling matches doesn't panic on a map that only becomes full as it goes.
- A range that ends before it starts is empty, and isn't an error.
- `get` and both kinds of visit lend the stored entry, and no edit copies a value, so a value needn't be one that can be copied.
