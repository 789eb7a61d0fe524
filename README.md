# tandem

Finds stretches where an unknown unit repeats back to back, with errors: retry loops in logs,
stutters in transcripts, repeats in genes. For each one it gives the consensus unit, the full and
partial copies, and how each copy departs from the unit.

Add it to your project with `stet add PATH/TO/THIS/FOLDER local/tandem`, and then:

```stet
import local/tandem { Options }

fn main() {
  gene = "GGATTACAGTTACAGTACAGTTACAGTTCCAGTTACAGTTAGGC"

  // With only four letters, short repeats turn up by chance, so ask for a higher score.
  for region in tandem.find(gene.char_list(), Options { min_score: 20 }) {
    Console.print("{region.start}..{region.end}: {region.copy_count()} copies of {region.unit}")
    for piece in region.copies {
      for step in piece.edits { Console.print("  {step.change} at {step.position}") }
    }
  }
}
```
```text
3..41: 6.5 copies of ['T', 'T', 'A', 'C', 'A', 'G']
  delete at 16
  substitute('C') at 28
```

The items can be anything that can be a Map's key, such as `text.bytes`, `text.words().list()` or
`log.lines()`. They're compared exactly, so strip a log's timestamps first. demo/main.stet searches
a log, a transcript and a gene.

## Results
`find(items, options, units)` returns regions in the input's order, and they never overlap. Only the
items are required. All positions are indexes into them, and an `end` is one past the last item.

| Type | What it has |
|-|-|
| `Region` | `start`, `end`, `unit` and `copies`. The unit begins where the region does, so only the last copy can be partial. Its methods are `size`, `period`, `full_copies`, `partial_copy`, `copy_count`, `edit_count`, `score`, `covered` and `rebuild`, which applies the edits to the repeated unit. |
| `UnitCopy` | `start`, `end`, `edits`, and `covers`, which is how many of the unit's items it stands for. |
| `Edit` | An `offset` in the unit, a `position` in the input, and a `change`. That's `:substitute(item)` or `:delete` for the unit's item at that offset, or `:insert(item)` just before it. |

A region's **score** is its size, less its unit's size, less 3 for each edit. A region extends as
far as gives it the best score within the error limit, among the items that no other region keeps.
It may give up some score to complete its second copy, though, since that's what makes it a repeat
at all. Where two would overlap, the higher score wins. A longer period only replaces a shorter one
if it pays for its size and saves a quarter of the edits too.

A period has to beat each of its divisors in that way. Where that rules out each longer period in
turn, the shortest stays, even if the longest is clearly better than it. So `TTTTTTATTTTTTC` three
times has the unit `T`: 14 isn't clearly better than 7, and 7 isn't clearly better than 1.

Two copies with other items between them are a repeat, as in "I want to uh I want to". Those items
are insertions at the start of the second copy, so an exact phrase of p items with k between scores
p − 2k. Up to three don't hide the repeat, and more may. A longer unit that takes in a flank often
has the same score, and then the shorter one wins.

`min_copies` never stretches a region. A repeat that has too few copies where its score is best is
left out. It then takes no items, so shorter repeats inside it and its neighbors are still found.

Only a repeat's own copies count toward `min_copies`. A region may go on through a similar neighbor
that has too few, but its own copies end at its first edit there. So `abcdexy` 18 times and then
`abcde` 20 times is 38 copies of `abcde` with a minimum of 20, and nothing with a minimum of 21.

| Option | Default | Meaning |
|-|-|-|
| `max_error_percent` | 20 | The most edits, as a percentage of the region's size, from 0 to 33. |
| `min_score` | 1 | The lowest score. 1 suits words and lines, and about 20 suits letters and genes. |
| `min_copies` | 2 | The fewest full copies, from 2 up. |
| `max_period` | none | The longest unit. |
| `split_compounds` | false | Whether to split a repeat where its unit changes, as below. |

With only two kinds of item, almost anything is within 20% of a repeat, so lower the error limit
too.

## Splitting compound repeats
A region goes on through a neighbor with a similar unit, and lists the differences as edits. With
`split_compounds`, it's split where its unit changes:

```stet
gene = "CAG".repeat(20) + "CCG".repeat(20)
for region in tandem.find(gene.bytes, Options { min_score: 20, split_compounds: true }) {
  unit = region.unit.utf8_lossy()
  Console.print("{region.start}..{region.end}: {region.copy_count()} copies of {unit}")
}
```
```text
0..60: 20 copies of CAG
60..120: 20 copies of CCG
```
Without the option, that's 0..118, as 39.3 copies of CAG with 19 edits.

A region is replaced by two or more **parts** if all of this holds:
- Each part has a different unit from the one before it. A rotation is the same unit, so an
  interruption alone splits nothing.
- Each part has three full copies, and is three times as long as the region's unit, at least.
- Each part meets the error limit, `min_score` and `max_period`.
- Their total score beats the region's by more than 3 for each part after the first.

The highest total after that charge wins, and then the fewest parts. Parts are ordinary regions.
They may reach past the old region's ends and may leave items out. A part and a region beside it
with the same unit become one, unless that scores lower.

Where two regions are at most three items apart, split or not, their **border** goes where their
total score is highest. Of equal totals, it takes the most full copies, and then the earliest place.

`min_copies` doesn't decide whether a region is split, and each part is counted on its own. A part
with too few is left out. Its neighbor then takes the items that it matches there, and stops at its
first edit. So `abcde` 20 times and then `abcdexy` 18 times is two regions with a minimum of 18,
just 21 copies of `abcde` with a minimum of 19 to 21, and nothing with a minimum of 22.

## Your own spelling of a unit
A unit is spelled from wherever its region happens to begin, so a CAG tract can come back as AGC.
Give `find` a list of `units`, and a region whose unit is a rotation of one of them is respelled:

```stet
gene = "TTAG" + "CAG".repeat(20) + "CATT"
units = ["CAG".char_list(), "TTAGGG".char_list()]
for region in tandem.find(gene.char_list(), Options { min_score: 20 }, units) {
  Console.print("{region.start}..{region.end}: {region.full_copies()} full copies of {region.unit}")
}
```
```text
4..66: 20 full copies of ['C', 'A', 'G']
```
Without the list, that's 2..66, with 21 full copies of AGC.

- The region starts at its first item that matches the first item of your unit, as its edits are
  listed, and gives up the items and edits before that. It keeps its end and its other edits. Its
  copies, offsets, counts and score are those of your spelling.
- A region that ends just where the given-up items begin goes on into them for as long as they match
  its unit.
- If several of your units fit, the first in the list wins. An empty unit fits none, and nor does an
  exact repeat of a shorter one, such as CAGCAG.

This comes last, after any splitting. What's said above about how far a region reaches, borders,
parts, own copies and total scores applies before it.

A list never loses you a region. So **a region isn't respelled if it would then break a rule**: if
it would have too few full copies, too low a score or too many errors, or its unit would be outvoted
or a needless multiple. With `min_copies: 21`, the tract above stays AGC.

A list can add regions. If giving up items leaves an exact repeat that meets your options outside
every region, those items are searched again. So at a `min_score` of 1, `GG` and then `TTAGGG` 10
times is two regions with the list `TTAGGG`.

## How it works
It proposes periods from the spacing of recurring fragments (src/seeds.stet), aligns each stretch
against a unit that wraps around (src/align.stet), and lets the copies vote on the unit
(src/vote.stet) until that stops helping (src/grow.stet). A stretch is also tried as two copies with
other items between them (src/pairs.stet). A region gives way to a shorter period that explains it
about as well (src/multiples.stet), and needs enough copies of its own (src/neighbors.stet). The
items that are left are then searched for exact repeats (src/runs.stet, src/exact.stet), and each
region is widened into them.

With `split_compounds`, those regions are then rearranged (src/layout.stet). Exact copies and edits
that recur hint at other units (src/hints.stet), each of which is followed for as long as it does
better (src/tracks.stet). The best stretches of those become parts (src/plans.stet,
src/splits.stet). Then the borders are settled (src/borders.stet, src/ties.stet), the copies are
counted (src/counted.stet), and any items that were given up are searched again.

Last, each region's unit is looked up among yours (src/units.stet), and the region is respelled
(src/respell.stet).

Time and memory grow about in step with the input, whatever the period. A million letters of a gene
take 1 to 10 seconds and a few hundred MB. Items that are close to many different repeats, such as
two letters at random, can take a minute or more. `split_compounds` mostly adds from nothing to 70%,
and a little more than doubles the time if a huge, noisy part is left out for too few copies.
A list of a thousand units mostly adds under 10%. It added 30% where a quarter of a million items
were given up and searched again.

The search is a heuristic, so it can also miss a noisy repeat, or part of one:
- if its copies differ from each other in about a third of their items or more. That happens with
  long units near the default error limit.
- now and then, if it only just meets the options. So leave some room in `min_score` and the error
  limit.
- now and then, if it has at most a few hundred items and its unit is nearly a repeat itself. The
  shorter period may then be reported in its place.

## What's proved
For every input, every choice of options and every list of units, `find` doesn't panic, and when it
returns:
- A region's copies follow each other from its start to its end, and applying their edits to the
  unit gives exactly the region's items. That's also what `rebuild` returns.
- Each edit's `position` is where it falls among those items, and a substitution changes its item.
- Every region has at least two full copies, meets the error limit, and meets the other options.
- Every region begins and ends with an item that matches its unit.
- No unit is an exact repeat of a shorter one.
- Regions are in order, and share no item.
- Every exact repeat that meets the options shares at least one item with a region. So do any two
  exact copies with up to three items between them, if they meet the options.
- With a minimum of two copies and no list, turning `split_compounds` on never lowers the total
  score.
- For each region that's found without a list, one with it starts among that region's items and ends
  no earlier.

Where the proofs stop:
- They're checked for bytes, Chars, Strs and Ints, and the ones about `rebuild`, the total score
  and what a list keeps for bytes. They take on trust some claims of Stet's own libraries.
- They don't say that anything is split or respelled, where a border goes, or what unit a region has
  with a list.
- They don't say that `find` ends, or how long it takes. Running out of memory doesn't count as a
  panic, and nor does having 2^48 regions.
- They don't say that a noisy repeat is found, or that all of an exact one or of such a pair is.
- The methods of a `Region` that you build or change yourself can panic.

## What's checked on every call
A region that was grown or widened has to pass a last check (src/finish.stet), or else it's dropped
or stays as it was. That's how the options and the matching ends are guaranteed. It's also proved
that every region passes these two parts of the check, but that they're right is only tested:
- At no offset of the unit does another item, or a deletion, have more copies than the unit's item.
  Nor do most copies insert the same items there, unless `max_period` has no room for them.
- No cut at either end raises the score and leaves two full copies within the error limit. With a
  minimum of two, that's only for cuts that end with a match. A cut keeps the edits as they're
  listed. Aligning what's left afresh scores higher in about one drawn text in a million.

Parts, and regions whose borders have moved, pass the same check. Each such change is also checked
before it's made, and is dropped if it would overlap another region or lower the total score.

A region that's respelled, or goes on into given-up items, passes that check too, apart from the
cuts. So with a list, the part about votes is still proved, and the one about cuts isn't.

## What's only tested
The first three are tried on all short texts, and on drawn ones of up to a few thousand items, with
every option set. Those and nearly all the other drawn tests run with `split_compounds` both off and
on.
- That a multiple of a period is only reported if it's clearly better. This is compared with every
  unit of up to five items whose size divides the period, and with longer ones that are cut from the
  unit or the region. **It doesn't always hold**, since finding the best shorter unit is a
  heuristic. It held for half a million short, noisy multiples. In longer and very noisy texts of
  two letters, about 1 in 15,000 had a multiple that was better by too little. More rarely still,
  one was no better at all.
- That the edits are as few as the unit allows.
- That the unit isn't outvoted and no cut is better, by counting each vote and trying each cut.
- That a multiple which is clearly better is reported, on exact repeats on both sides of the margin.
- That when a multiple gives way, a clearly better period between it and the shorter one isn't
  passed over. **This doesn't always hold either.** In drawn loops of loops, one was missed
  in 1 of 100,000 exact ones, and in about 1 of 3,000 with noise, where the search mostly hadn't
  found the multiple at all.
- That of two overlapping repeats, the higher score keeps the shared items, on a few examples.
- That of two similar repeats planted side by side, neither is lost or cut short, even if the
  minimum leaves the other out.
- That a repeat doesn't reach the minimum on a neighbor's items, on drawn pairs of similar loops.
  **With errors near the border, or few kinds of item, this can be wrong either way.** A neighbor
  with the lower score is recognized by three exact copies in a row, so one that has none is missed.
  With 2% of the items wrong, about 1 pair in 200 passed a minimum that was two too high, and 1 in
  1,000 missed one that was two too low. Errors can also look like a neighbor by chance. At a
  `min_score` of 1, about 1 in 150 very noisy repeats in genes failed a minimum of just their own
  copies, and 1 in 15 of those with two letters.
- That repeats planted in random genes are found, with the right unit and ends, and that a higher
  minimum number of copies either reports such a repeat unchanged or leaves it out.
- That two copies with up to three items between them are found whole, with up to three errors of
  their own. About 1 in 1,000 with several errors is missed or cut short, and about 1 in 150 if the
  unit is as long as `max_period`.
- That a unit which is nearly a repeat itself is found whole, and that `max_period` doesn't hide a
  repeat whose unit fits.
- That a million items can be searched, and that nested loops don't take quadratic time.

With `split_compounds`:
- That two exact repeats which the rules would split are never one region, against a slow search for
  their border. That's for all units of up to four letters out of three, and for drawn ones with
  every option set. A part can't count on items that another region keeps, unless that's a scrap
  whose score the split makes up for.
- That noisy repeats are split. **A few are missed.** Of planted pairs with units of up to 8
  letters, that was 1 in 3,000 with 2% of the items wrong, 1 in 250 with 5%, and 1 in 80 with 10%.
  With units of up to 40, it was 1 in 80 with 5% and 1 in 25 with 10%. About as many again are split
  with a lower total than the planted units have, or 1 in 10 of those last ones.
- That a single repeat with a tenth of its items wrong is hardly ever split. With up to 50 copies,
  about 1 in 3,000 was at a `min_score` of 20, and 1 in 300 at a `min_score` of 1. Errors make a
  part by chance more often in a longer one: with 500 to 1,000 copies, it was 1 in 150 and 1 in 30.
- That no other border has a higher total, on drawn noisy repeats. Ties are only tested on examples.
  They go by the edits as they're listed, and in a very long row of regions with the same unit, a
  border that ties may not be the earliest.
- That each part is counted on its own, on drawn pairs of loops. In rows of two to four exact
  repeats, about 1 in 4,000 loses one that has only just the minimum, since a neighbor took an item.
- That a million items can be split, into two parts or into thousands.

With a list of units:
- That regions are respelled and go on into given-up items as described, and stay as they are just
  where a rule would break. That's against a slow model, on short texts and drawn ones.
- That regions are only added where an exact repeat was uncovered, and are respelled too.
- That a respelled region has as few edits as its unit allows, and isn't a needless multiple. **The
  last doesn't always hold**, as above. About 1 in 100,000 searches of short, noisy texts had one.
- That a million items can be searched with a thousand units. The times above were taken by hand.
