# Notes

## Open questions about the spec
- **May answers with a minimum of two copies change, to meet rules 6 and 9?** The owner asked that
  they all stay, so they do. That leaves two rare exceptions, which higher minimums don't have:
  - An exact repeat can be missed beside a long one with a similar unit. In `aaiaghffg` ten times
    and then `aaiagh` eleven times, only the first is reported.
  - To complete its second copy, a region goes on to an item that matches. So a cut that leaves two
    copies and ends with an edit can raise its score, as in `abcdefabcdeXbdef` with a 33% limit.
- **Does a repeat that the minimum leaves out keep the items that it shares with a neighbor?** Here
  it doesn't, since that could hide a neighbor that has enough copies. So the neighbor can be longer
  than it is with a lower minimum, at which it loses those items.

## Rules that must always hold
1. If I apply the listed edits to the repeated unit, I get exactly the items in the region.
2. Every region holds at least two full copies of its unit.
3. No region has more errors than I allowed. The limit is a percentage of the region's items, and
   each substituted, inserted or deleted item is one error.
4. If a period and its multiple explain a region equally well, I'm only told of the shorter. The
   multiple has to be clearly better: it has to save more than a quarter of the edits, plus one edit
   for every three items that it adds to the unit.
5. Regions don't overlap, and they come in the order of my input. The one with the higher score
   keeps the shared items, and what's left of the other is searched again. So a repeat inside a
   reported unit isn't listed, and I can find it by searching that unit.
6. A clear repeat that has the copies I ask for isn't missed, and its unit is the one that most
   copies agree on.
7. The minimum number of copies only decides whether a region is reported. A repeat that falls short
   where its score is best is left out.
8. A repeat that the minimum rules out doesn't hide shorter ones inside it.
9. Asking for more copies never stretches a repeat: cutting items off one end of a region never
   raises its score, unless that leaves fewer than two full copies or breaks the error limit.

## Other rules that a user would notice
- A region begins and ends with an item that matches its unit.
- Of two stretches with the same score, the longer is reported. Of two overlapping regions with the
  same score, the shorter period wins, and then the earlier start.
- A region goes on through a neighboring repeat with a similar unit, if that doesn't lower its score
  or break the error limit. The neighbor's differences are then listed as edits.
- Where a repeat is left out for too few copies, a lower-scoring one in the same place is left out
  with it, unless that one is exact or its unit is at most half as long.
- An interruption splits a region in two if it's longer than a few items in a small repeat, or about
  24 in a large one.
- Items between two copies are listed as insertions at the start of the later one.
- If the copies are split evenly over an item, the unit may have either reading.
- An option outside its range is a panic. `ErrorPercent.of`, `Score.of` and `CopyCount.of` test a
  number that comes from outside.
