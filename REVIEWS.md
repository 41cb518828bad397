# Reviews

## January 2027, at e50a9d0 (after `--width`)
**No bug found.**

### Tried
- About 4,300 runs with random seeds, over all counts of loops and crossings, each with `--width` and
  most with `--lesson`. None panicked. 37 were refused as too narrow, as in item 1 below.
- A separate reader, not committed, rebuilt the loops of the 4,265 saved puzzles from their SVG. It
  checked each untangling move, coloring, letter, start, worked step and ring, one random order of
  forced steps, the gaps between strands, and each copy's height and likeness to its puzzle. All were
  right. It didn't check the knots' names or the shaded patches.
- Widths at and past both limits, badly written, missing and given twice. The least and greatest seeds.
- Odd folder names, a folder reached by a link, one folder inside another, four runs at once in one
  folder, a page cut short and made again, and a folder or a link in a page's place.
- Printing to PDF in Chromium, with its usual margins. The 128 mm copy takes one A5 sheet and the
  277 mm copy one A3 sheet, both at full size. Nothing was tried on paper.

### For the owner to decide
README.md or NOTES.md names each of these gaps. Only the reach of the first is new.
1. **A width that the ticket allows can be refused, and for simpler puzzles than NOTES.md says.** Its
   open question says "about 14 crossings or more". But `--seed 776522 --loops 12 --crossings 12
   --width 128` saves nothing, not even the usual puzzle and key, and exits with 1. It first fits at
   130 mm, which the message doesn't say. With 12 loops at 120 mm, 5 of 365 seeds were refused at 12
   crossings, and 1 of 118 at 11 (seed 783047). With 12 loops of 20 crossings, seeds 1 to 24 were all
   refused at 128 mm. No puzzle with up to 9 loops, or up to 10 crossings, was refused.
2. **An easy sheet's key gives away a harder sheet with the same seed.** With `--seed 42`, loops 1, 2
   and 3 are the knots at 7, 9 and 11 crossings.
3. **A pupil can guess by counting left- and right-handed crossings.** That got 82% of 3,600 loops
   right at 7 crossings, and 67% of 3,600 at the usual 10.
4. **Loops repeat at 7 crossings.** 1,908 loops with no curl were only 23 different ones.
5. **A puzzle that's already handed out may have no lesson.** `--seed 4320 --loops 12 --crossings 20
   --lesson` exits with 1, as the ticket settled. None of about 3,500 other lessons failed that way.

## January 2027, at 15f58cc (the same code, where the review above didn't look)
**No bug found.**

### Tried
- 3,084 runs with random seeds, over all counts of loops and crossings, each with `--lesson`. None
  failed. Nor did 1,000 more with 12 loops of 7 crossings, where different loops are scarcest.
- A new reader, not committed, rebuilt the loops of the 3,084 from their SVG. All of the following
  were right, and the reader caught a planted wrong name, caption, patch and green piece.
  - The names of 10,515 knots, by their Jones polynomials, up to 20 crossings. All 10,365 tangles had
    a plain circle's polynomial.
  - 101,116 untangling steps. The shaded patch is the one that the move crosses, the green piece is
    the curl or the cord on top, and no step swings a cord around the outside.
  - Each key's summary and counts of three-colored crossings. Each page's loops have equal numbers of
    curls, overlaps and changes between over and under. None repeats, even mirrored, and none has a
    part that hangs by two cords, other than a curl.
- 208 runs with a full disk, a disk error, denied access or a kill, injected at each open, write, sync
  and rename. None left part of a page under a page's name, or a pupil's page without the teacher's,
  or exited with 0 with a page missing. Running again always completed the set and left no stray file.
- 100 recipes in other builds. The release build saves the same bytes, and the first finished version
  (3f90e25) draws the same loops in the same order. Only one kind of machine was tried.
- The words on 95 pages, measured in Chromium in Liberation Serif and the wider DejaVu Serif. No lines
  overlap or leave the page. Each kind of page prints to PDF on one sheet of A4 or Letter. Georgia,
  the first choice of font, wasn't at hand.
- Seeds written oddly, such as `010`, `1,000` and `0x10`. The first means 10, and the others are refused.
- Other ways to guess, at eight counts of crossings. A picture's size, or its cord's thickness or
  length, got at most 53% right. Counting the slides on offer, or the most cords that one strand passes
  over, got at most 62%, and 55% at the usual 10 crossings. Item 3 above is still the best way found.

### For the owner to decide
The five items above are still open. These two are smaller.
1. **In gray, a yellow strand looks nearly blank.** See strand C of loops 1 and 2 on the first coloring
   page of `--seed 1 --lesson`. A pupil with a photocopy could miss part of the start, though the line
   under the picture names it. This was seen on screen, not on paper.
2. **Sheets with one seed can share loops even when their counts of loops differ.** With `--seed 82`,
   loops 2 and 3 are the same pictures with 6 loops as with 12. That was 1 of 300 such pairs of sheets.
   README.md's advice to use a new seed for each sheet avoids it.

## Since those reviews
The owner has settled all seven items. Yellow is darker, a refusal names the least width that fits,
and the rest are accepted as the limits in README.md.
