# Notes

## Open questions about the spec
- **May regions overlap?** The spec doesn't say. Here they never do: the one with the higher score
  keeps the shared items, and what's left of the other is searched again. So a repeat inside another
  repeat's unit isn't listed. A caller can find it by searching that unit.
- **What is the error limit?** Here it's a percentage of the region's items, which the caller sets.
  Each substituted, inserted or deleted item is one error.
- **What if a multiple explains a region slightly better?** A long unit can always absorb a few
  chance errors. Here the multiple is reported only if its score is higher, so it has to save more
  than one edit for every three items that it adds to the unit.

## Rules that must always hold
1. If I apply the listed edits to the repeated unit, I get exactly the items in the region.
2. Every region holds at least two full copies of its unit.
3. No region has more errors than I allowed.
4. If a period and its multiple explain a region equally well, I'm only told of the shorter.
5. No item is reported twice, and regions come in the order of my input.
6. A clear repeat isn't missed, and its unit is the one that most copies agree on.
