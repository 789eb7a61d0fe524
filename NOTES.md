# Notes

## Open questions about the spec
- **What if my spelling would break a rule that the ticket doesn't name?** Here the rule is kept,
  and the region isn't respelled (rule 24). That includes my minimum of copies and of score. So with
  a minimum of 21, a tract with 21 copies of `AGC` but only 20 of `CAG` is still reported, as `AGC`.
- **Does a later unit in the list get a turn then?** Here it doesn't. The first that fits wins, even
  if the region can't take it.
- **What if the given-up items leave an exact repeat outside every region?** Rule 10 forbids that.
  Here the region is respelled and the repeat is reported too, so a list can add regions (rule 25).
  At a minimum score of 1, `GG` and then `TTAGGG` 10 times gives two with the list `TTAGGG`.

## Rules that must always hold
1. If I apply the listed edits to the repeated unit, I get exactly the items in the region.
2. Every region holds at least two full copies of its unit.
3. No region has more errors than I allowed. The limit is a percentage of the region's items, and
   each substituted, inserted or deleted item is one error.
4. If a period and its multiple explain a region equally well, I'm only told of the shorter. The
   multiple has to be clearly better: it has to save more than a quarter of the edits, plus one edit
   for every three items that it adds to the unit. When a multiple gives way to a shorter period, a
   clearly better period between them that this rule allows isn't passed over. A shorter period
   that breaks my options doesn't count. It's enough that all this nearly always holds, so long as
   README.md says how often it doesn't.
5. Regions don't overlap, and they come in the order of my input. The one with the higher score
   keeps the shared items, and what's left of the other is searched again. So a repeat inside a
   reported unit isn't listed, and I can find it by searching that unit.
6. A clear repeat that has the copies I ask for isn't missed, and its unit is the one that most
   copies agree on.
7. The minimum number of copies only decides whether a region is reported. A repeat that falls short
   where its score is best is left out.
8. A repeat that's left out for too few copies keeps no items. So it doesn't hide shorter ones
   inside it, and its neighbor can be longer than it is with a lower minimum.
9. Asking for more copies never stretches a repeat: cutting items off one end of a region never
   raises its score, unless that leaves fewer than two full copies or breaks the error limit. With a
   minimum of two, a region may still go on to a matching item to complete its second copy, even if
   a cut that ends with an edit would score higher. A cut keeps the edits as they're listed.
10. No exact repeat that meets my options is left wholly outside the reported regions. Nor are two
    exact copies with up to three items between them, if they meet my options.
11. A clear repeat with a few errors isn't lost or cut short because of a neighbor that doesn't keep
    its items. It goes as far as gives it the best score among the items that no other region keeps.
12. A repeat never reaches my minimum of copies on the items of a neighbor that's left out. Only its
    own copies count, and they end at its first edit among those items. If it has enough of them,
    it's reported with all the copies that it goes on through. This comes before rule 11. It's
    enough that it nearly always holds, so long as README.md says how often it doesn't.
    - A loop with too few copies is left out even if a repeat with a higher score goes on through
      it. So `abcde` 20 times and then `abcdexy` 10 times is 30 copies, but only passes a minimum of
      21.
    - In the middle of a repeat, n + 1 edits that recur are only errors if the repeat has n × n
      copies on each side of them. Otherwise they're a neighbor.

Where two of these conflict, rules 4 and 6 come before rule 11: a region isn't widened if its unit
would then be outvoted or a needless multiple, and the right unit wouldn't keep its items. Rule 10
comes before rules 4 and 7: an exact repeat is reported as it stands if its wider or simpler reading
is left out.

### With `split_compounds`
It's off by default, and then none of these applies. With it on, the rules above still hold, except
where these say otherwise.

13. A region is replaced by two or more parts if all of this holds. Of several such splits, I get
    the highest total after the charge, and then the fewest parts. A few noisy splits may be missed,
    so long as README.md says how often.
    - Each part has a different unit from the part before it. A rotation is the same unit.
    - Each part has at least three full copies, and is at least three times as long as the region's
      unit.
    - Each part meets my error limit, minimum score and longest period.
    - The parts' total score beats the region's by more than 3 for each part after the first.
14. Parts are ordinary regions. They may reach past the old region's ends into free items, and may
    leave items out. A part and a region beside it with the same unit become one, unless that
    scores lower. So they do on a tie.
15. Where two regions are at most three items apart, split or not, their border goes where their
    total score is highest, with both still meeting the rules. Of equal totals, I get the most full
    copies between them, and then the earliest border. This replaces rule 5's choice for those
    items.
    - The minimum of copies only chooses between borders with the same total. `abcde` 20 times and
      then `abcdexy` 30 times has its border at 100, but at 105 with a minimum of 21, where both
      have enough. A border with a higher total wins even if one side is then left out.
    - A part stays a part when its border moves. It keeps three copies and three times the old
      region's unit, even where two copies would win the tie.
    - In a very long row of regions with the same unit, a border that ties may not be the earliest.
      It only moves just to be earlier until about as many items as the input has have been aligned
      again for that. Otherwise it would break rule 20.
16. The minimum of copies doesn't decide whether a region is split, and each part is counted on its
    own. A repeat with too few copies is left out and keeps no items, but a neighbor that would be
    split from it doesn't go on through it. That neighbor takes and counts the items that it
    matches, and stops at its first edit there. This comes before rule 11.
17. Two exact repeats side by side that these rules would split are never reported as one region.
18. With a minimum of two copies, turning the option on never lowers the total score of the regions.
19. A single repeat with a tenth of its items wrong at random is hardly ever split.
20. A million items take about twice as long at most as with the option off.

### With a list of my units
With no list, or an empty one, none of these applies. Respelling comes last, after any splitting.
The rules on how far a region reaches, on borders, on its own copies and on total scores apply
before it, and so do those on parts. The others still hold after it.

21. A region whose unit is a rotation of one of mine is respelled. If several fit, the first in the
    list wins. An empty unit fits none, and nor does one that's an exact repeat of a shorter one.
    - Its unit becomes mine. It starts at its first item that matches the first item of my unit, as
      its edits are listed, and gives up the items and edits before that.
    - It keeps its end and its other edits. Its copies, offsets, counts and score are then those of
      my spelling.
22. A region that ends just where the given-up items begin goes on into them for as long as they
    match its unit. Otherwise, a region that isn't respelled stays as it is.
23. A list never loses me a region. Each one that I get without it is still there, respelled or not,
    and ends no earlier.
24. A region isn't respelled if it would then break my options or rules 2 to 4, or if its copies
    would outvote its unit. The items that it gains by rule 22 count toward that, and it only gains
    them on the same terms.
25. If giving up items leaves a repeat that rule 10 protects, the free items from that repeat on are
    searched again. What's found there is reported, and respelled in its turn.
26. A list of a thousand units hardly slows a search of a million items.

## Other rules that a user would notice
- A region begins and ends with an item that matches its unit.
- Two copies with other items between them are a repeat, and each of those items is an insertion.
  Up to three don't hide it, however long the unit, even if the copies have a few errors. More may.
- Of two stretches with the same score, the longer is reported. Of two overlapping regions with the
  same score, the shorter period wins, and then the earlier start.
- A region goes on through a neighboring repeat with a similar unit, if that doesn't lower its score
  or break the error limit. The neighbor's differences are then listed as edits. That may depend on
  which comes first. `calw` 35 times and then `castlw` 20 times is one region, but the other way
  round it's two, since one would begin with a long stretch over the error limit. With
  `split_compounds`, it's two either way.
- Where a repeat is left out for too few copies, a lower-scoring one in the same place is left out
  with it, unless that one is exact or its unit is at most half as long. What it has outside that
  place is searched again, and if that's reported, it only goes back in where that raises its score.
- A neighbor under rule 12 has to meet my other options. A repeat with a unit at least twice as long
  isn't one if the shorter meets the error limit inside it, since rule 8 keeps that loop in a loop.
- An interruption splits a region in two if it's longer than a few items in a small repeat, or about
  36 in a large one.
- Items between two copies are listed as insertions at the start of the later one.
- If the copies are split evenly over an item, the unit may have either reading.
- Items that most copies insert stay listed as insertions if the longest period has no room for
  them. A repeat whose unit is a little too long may be reported that way, or left out if rule 10
  allows.
- A shorter period that replaces its multiple can have a lower score, and cover fewer of the items.
- With `split_compounds`:
  - A part may be split again, by its own unit's size.
  - A part may take items from a region beside it that scores less than the old region and is too
    small to be a part, if the total doesn't fall. What's left of that one is searched again.
  - A part's unit is no longer than the old region less its unit, and it shares items with that
    region.
  - A loop inside a repeat that's left out is still reported, and isn't split into stretches of that
    repeat. It doesn't join a part beside it that had to stop there, even with the same unit.
- An option outside its range is a panic. `ErrorPercent.of`, `Score.of` and `CopyCount.of` test a
  number that comes from outside.
