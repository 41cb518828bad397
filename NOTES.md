# Notes

## Open questions about the spec
- **Which knots count as "simple"?** Three colors can't prove every knot knotted: the figure-eight
  knot has no such coloring. So only knots that have one are used, and on these pages a loop that
  can't be colored is always a plain loop. That isn't true of loops in general.
- **How similar are "similar crossing counts"?** Any spread could leak a hint, so they're equal.
- **How wide is a "clear gap"?** I took 0.3 mm on each side of the cord on top, which is more than
  three dots at 300 to the inch. Nobody has tried that on paper.
- **May two sheets with one seed share their answers?** With the same seed and count of loops, the
  same numbers are knots on every sheet from 7 to 11 crossings, and likewise from 12 to 20. So the
  key to an easy sheet gives away a harder one.
- **Should more than messiness be hidden?** A reader who counts left- and right-handed crossings,
  and calls the lopsided loops knots, is right about 80% of the time with 7 crossings, and 65% from
  10 up. The hands could be balanced too, which would leave fewer loops to choose from.
- **Are 7 crossings varied enough?** Half of those pages have no curls, and only 23 different loops
  have been seen on them, so they repeat from sheet to sheet.
- **Should pages carry a version?** Changing any of the last three would give a seed other loops,
  which rule 6 forbids unless the new pages have another name and footer. A new toolchain could do
  it too: a change in the last digit of a sine gave other loops on 2 of 658 pages.

## Rules that must always hold
1. Every loop that the key calls unknotted comes with twists, overlaps and slides that can each be
   undone or made where the key says, and that end in a plain circle.
2. Every loop that the key calls knotted comes with a coloring in which each strand has one color,
   each crossing shows one color or all three, and more than one color is used.
3. No loop could be given both answers.
4. The picture is the loop that the answer is about, and I can see which cord is on top at every
   crossing.
5. All the loops on a page have the same number of crossings, so messiness gives nothing away.
6. The key that I print belongs to the puzzle that I print, even if a later build makes it. The same
   seed and counts always give the same loops, in the same order.

## Other rules
- About a third to two thirds of a page's loops are knots, and there's always one of each kind. So on
  a page of two, either answer settles the other.
- The loops on a page also change between over and under equally often, and none has a part that
  hangs by two cords, other than a curl.
- With 7 or 8 crossings, every knot is a trefoil. A knot may be either of its mirror images.
- An untangling never adds a crossing, and never swings a cord around the outside of the picture.
  It needn't be the shortest. A plain loop that would need more than that isn't used.
- A file's name and each page's footer give the seed and both counts. Running the same options again
  replaces those files with the same pages, and no other file is touched.
- The key is saved before the puzzle, so a run that fails leaves no new puzzle without its key.
- The exit code is 2 for a wrong option, and 1 if the pages couldn't be made or saved.
