# Notes

## Open questions about the spec
- **A lone unique line can mislead.** The spec keeps the longest in-order set of unique lines as
  anchors, whatever lies between them. If a file is nearly all repeated lines, and its only unique
  line moves from the top to the bottom, that line is the anchor and all the rest is reported as
  changed (and as moved). The report is still right, but long. We follow the spec.

## Rules that must always hold
1. Applying the report to the old file gives me the new file, byte for byte.
2. Two lines are only called the same if all their bytes agree, whatever their hashes are.
3. The same two files give me the same report, however many threads I use.
4. The anchors are lines that occur once in each file, and no longer set of them stays in order.
5. A block that's pointed out as moved was removed at one place and added, unchanged, at the other.
6. A damaged report, or the wrong old file, is refused, and nothing is written.
