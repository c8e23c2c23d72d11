# Notes

## Open questions about the spec
None.

## Rules that must always hold
1. The map holds what I stored. Adding, removing, relabeling or moving one entry changes no other.
2. A query reports every label that's in the range, once, and no label that isn't.
3. Labels come in order of their first appearance in the range.
4. Each label's first key, last key and count are those of its entries in the range.
5. The counts add up to the number of entries in the range.
6. The work is logarithmic for each label reported, however often labels repeat, and whatever order the entries came in.
7. Summarizing, visiting, relabeling or removing one label's matches deals with exactly the entries in the range that have that label, up to a visit's limit or failure. No other entry is shown, counted, changed or removed.
8. After relabeling or removing matches, every query answers as if I had edited them one at a time.
9. Following one label never pays for the other entries in the range, beyond the logarithm.
10. A moved entry keeps its label and its value.
11. Every listing, count, summary and visit finds a moved entry at its new key, and no longer at its old one.
12. A move's work is logarithmic on average, however many entries lie between the two keys, and whatever the map held before.
13. My choice of key, label or value doesn't stop my release, apart from any limit that README.md names.
14. An emptied map keeps no memory for the entries and labels that it once had.

## Other rules
- A range that ends before it starts is empty, and isn't an error. Nor is following a label that the map doesn't hold.
- With no matches nothing changes, and the map keeps no trace of either label.
- Moving from a key that has no entry changes nothing, and isn't an error. It's not a move even if the two keys are the same. Moving an entry to the key that it already has changes nothing, and counts as moved.
- The map forgets a label once its last entry is gone, so labels that come and go don't pile up.
- An edit that brings a new label to a map that's full of labels panics, even if it would take another's last entry. Relabeling matches doesn't panic on a map that only becomes full as it goes, and a move doesn't panic on any map. README.md gives the limits.
- `get` and both kinds of visit lend the stored entry, and no edit copies a value, so a value needn't be one that can be copied.
