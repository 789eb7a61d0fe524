# Notes

## Open questions about the spec
- **May regions overlap?** The spec doesn't say. Here they never do: the one with the higher score
  keeps the shared items, and what's left of the other is searched again. So a repeat inside another
  repeat's unit isn't listed. A caller can find it by searching that unit.
- **What is the error limit?** Here it's a percentage of the region's items, which the caller sets.
  Each substituted, inserted or deleted item is one error.
- **What if a multiple explains a region slightly better?** A long unit can always absorb a few
  chance errors. Here the multiple is reported only if it saves more than a quarter of the edits,
  plus one edit for every three items that it adds to the unit.

## Rules that must always hold
1. If I apply the listed edits to the repeated unit, I get exactly the items in the region.
2. Every region holds at least two full copies of its unit.
3. No region has more errors than I allowed.
4. If a period and its multiple explain a region equally well, I'm only told of the shorter.
5. No item is reported twice, and regions come in the order of my input.
6. A clear repeat isn't missed, and its unit is the one that most copies agree on.

## Other rules that a user would notice
- A region begins and ends with an item that matches its unit.
- Of two stretches with the same score, the longer is reported. Of two overlapping regions with the
  same score, the shorter period wins, and then the earlier start.
- A region goes on through a neighboring repeat with a similar unit, if that doesn't lower its score
  or break the error limit. The neighbor's differences are then listed as edits.
- An interruption splits a region in two if it's longer than a few items in a small repeat, or about
  24 in a large one.
- Items between two copies are listed as insertions at the start of the later one.
- If the copies are split evenly over an item, the unit may have either reading.
- An option outside its range is a panic. `ErrorPercent.of`, `Score.of` and `CopyCount.of` test a
  number that comes from outside.
