# Notes

## Open questions about the spec
None.

## Rules that must always hold
1. Every loop that the key calls unknotted comes with twists, overlaps and slides that can each be
   undone or made where the key says, and that end in a plain circle.
2. Every loop that the key calls knotted comes with a coloring in which each strand has one color,
   each crossing shows one color or all three, and more than one color is used.
3. No loop could be given both answers.
4. The picture is the loop that the answer is about, and I can see which cord is on top at every
   crossing. On every page and copy, at its own size, a gap is 0.3 mm or more on each side of the cord
   on top, and a cord is 0.5 mm wide or more.
5. All the loops on a page have the same number of crossings, so messiness gives nothing away.
6. The key that I print belongs to the puzzle that I print, even if a later build makes it. The same
   seed and counts always give the same loops in the same order, with the same answers and starts,
   and the same bytes for the puzzle page and each of its copies.
7. A pupil who makes only forced steps from a start, in any order, never gets stuck. On a knot they
   reach the key's coloring, and on a tangle they reach a clash.
8. Nothing on a pupil's page treats knots and tangles differently.
9. A run that's cut short leaves no new page for pupils without all of my pages for it.
10. A copy is the puzzle page, reduced or enlarged as a whole, so one key serves both. The one
    difference is that a reduced copy's cords are drawn thinner where its gaps need that.
11. `--lesson` and `--width` only add pages. Every other page has the same bytes with or without them.
12. In gray, I can tell blue, red, yellow and blank strands apart on every page. Any two are at least
    50 apart in lightness, which is 0.30 × red + 0.59 × green + 0.11 × blue, from 0 to 255.
13. When a copy would be too crowded for rule 4, the run saves nothing and exits with 1. Its message
    names the least width that fits, whichever was asked for, with or without `--lesson`. That width
    works, and so does every larger one up to 280. No smaller one does. A puzzle that can't be made at
    all, or can't have its lesson, gets the message for that instead.

## Other rules
- Only knots that can be three-colored are used. So on these pages a loop that can't be colored is
  always a plain loop, which isn't true of loops in general.
- With 7 or 8 crossings, every knot is a trefoil. A knot may be either of its mirror images.
- A page of two loops has one of each kind, so either answer settles the other.
- An untangling never swings a cord around the outside of the picture, and needn't be the shortest. A
  plain loop that can't be untangled without such a swing, or without adding a crossing, isn't used.
- Each of the three colors is the same on the key, lesson, coloring and worked pages.
- Each page's footer gives the seed and both counts. Pages carry no version.
- Running the same options again replaces that run's files with the same pages.
- Pages are saved and listed in this order: the key, the worked pages, the lesson, the coloring pages,
  the puzzle and its copy.
- The exit code is 2 for a wrong option, and 1 if the pages couldn't be made or saved.
- The lesson uses none of the puzzle's loops.
- Worked pages have four loops each, in order, as coloring pages do. A last page with fewer draws them
  no larger.
- Strands are lettered from A along the cord, in 7-point type or larger. A letter is beside its own
  strand, and touches no strand.
- A strand that passes over its own end, as at a curl, counts once at that crossing. So either of the
  two strands there forces the other to match it.
- Ties between starts are broken by lot. The key always makes a knot's last strand blue, and uses
  yellow before red, so a tangle's start is made to lead that way too, where one can.
- Of the strands that are forced, a worked page takes the first in letter order.
- A worked tangle stops at the first step that makes a clash, and one clashing crossing is ringed.
