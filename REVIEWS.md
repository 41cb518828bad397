# Reviews

## January 2027, at e50a9d0 (after `--width`)
**No bug found.**

### Tried
- About 4,300 runs with random seeds, over all counts of loops and crossings, each with `--width` and
  most with `--lesson`. None panicked. 37 were refused as too narrow, as in item 1 below.
- A separate reader, not committed, rebuilt the loops of the 4,265 saved puzzles from their SVG. It
  checked each untangling move, coloring, letter, start, worked step and ring, one random order of
  forced steps, the gaps between strands, and each copy's height and likeness to its puzzle. All were
  right. It didn't check the knots' names or the shaded patches.
- Widths at and past both limits, badly written, missing and given twice. The least and greatest seeds.
- Odd folder names, a folder reached by a link, one folder inside another, four runs at once in one
  folder, a page cut short and made again, and a folder or a link in a page's place.
- Printing to PDF in Chromium, with its usual margins. The 128 mm copy takes one A5 sheet and the
  277 mm copy one A3 sheet, both at full size. Nothing was tried on paper.

### For the owner to decide
README.md or NOTES.md names each of these gaps. Only the reach of the first is new.
1. **A width that the ticket allows can be refused, and for simpler puzzles than NOTES.md says.** Its
   open question says "about 14 crossings or more". But `--seed 776522 --loops 12 --crossings 12
   --width 128` saves nothing, not even the usual puzzle and key, and exits with 1. It first fits at
   130 mm, which the message doesn't say. With 12 loops at 120 mm, 5 of 365 seeds were refused at 12
   crossings, and 1 of 118 at 11 (seed 783047). With 12 loops of 20 crossings, seeds 1 to 24 were all
   refused at 128 mm. No puzzle with up to 9 loops, or up to 10 crossings, was refused.
2. **An easy sheet's key gives away a harder sheet with the same seed.** With `--seed 42`, loops 1, 2
   and 3 are the knots at 7, 9 and 11 crossings.
3. **A pupil can guess by counting left- and right-handed crossings.** That got 82% of 3,600 loops
   right at 7 crossings, and 67% of 3,600 at the usual 10.
4. **Loops repeat at 7 crossings.** 1,908 loops with no curl were only 23 different ones.
5. **A puzzle that's already handed out may have no lesson.** `--seed 4320 --loops 12 --crossings 20
   --lesson` exits with 1, as the ticket settled. None of about 3,500 other lessons failed that way.
