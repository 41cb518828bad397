# Knot or Just a Tangle

Makes a printable page of tangled loops of cord. The reader decides which would open into a plain
circle, and which are truly knotted. The key untangles each plain loop a move at a time, and shows
that each of the others is knotted by coloring its strands, so that every crossing has one color or
all three.

    stet build -o tmp/knots
    tmp/knots tmp/pages
    tmp/knots tmp/pages --seed 7 --loops 12 --crossings 8
    tmp/knots tmp/pages --lesson
    tmp/knots tmp/pages --width 128

It saves the puzzle and the key's pages in the folder as SVG, and lists them, with names such as
`knots-7-12x8-puzzle.svg` and `knots-7-12x8-key-01.svg`. Print them from a browser, on A4 or Letter.

| Option | | Default |
|-|-|-|
| `--loops` | how many loops are on the page, from 2 to 12 | 6 |
| `--crossings` | how many crossings each has, from 7 to 20. More is harder | 10 |
| `--seed` | makes the same puzzle again. It's printed at the foot of each page | a new one |
| `--lesson` | also saves a lesson, coloring pages and worked pages | off |
| `--width` | also saves a copy of the puzzle that's this many millimeters wide, from 120 to 280 | no copy |

The usual page takes under a second, and the largest about five.

## Other paper sizes
The pages are 190 mm wide. With `--width`, there's also a copy of the puzzle page at the width that
you choose: **128 suits A5, and 277 suits A3.** Print it at 100%. It has the same loops in the same
places, so one key serves both. Its height is its width × 250 / 190, to a tenth of a millimeter.

The copy is listed last, with a name such as `knots-1-6x10-puzzle-128mm.svg`, and copies of other
widths are left alone. With `--lesson`, only the puzzle is copied. On a small copy, cords may be
drawn thinner, so that you can still see the gaps.

## The lesson
With `--lesson`, pupils can prove a knot themselves. The puzzle and key stay the same, and there are
three more kinds of page.

| Name ends in | For | What's on it |
|-|-|-|
| `lesson.svg` | pupils | The three moves, the coloring rule, and a trefoil colored a strand at a time |
| `color-01.svg` onward | pupils | The puzzle's loops, four to a page, with lettered strands to color |
| `worked-01.svg` onward | you | Each loop's answer and steps, up to a full coloring or a ringed clash |

Each loop has a *start* of a few colored strands. Where just one of a crossing's strands is blank, the
rule forces its color, so nobody has to guess. A knot ends in the key's coloring. A tangle ends in a
*clash*, which is a fully colored crossing with exactly two colors. All of a puzzle's starts have the
same number of each color, and as few strands as that allows.

## Limits
A seed always keeps its loops, so these three stay as they are.
- **Sheets with one seed share answers.** With the same seed and count of loops, the same numbers are
  knots on every sheet from 7 to 11 crossings, and likewise from 12 to 20. Sheets with one seed can
  also share loops, and so their answers, when their counts of loops differ. With `--seed 82`, loops
  2 and 3 are the same with 6 loops as with 12. So use a new seed for each sheet that a class will see.
- **Knots tend to be lopsided.** A reader who counts left- and right-handed crossings, and calls the
  lopsided loops knots, is right about 80% of the time with 7 crossings, and 65% from 10 up.
- **Loops repeat at 7 crossings.** Half of those pages have no curls, and only 23 different loops
  have been seen on them, so they come up again from sheet to sheet.

**A few puzzles can't have a lesson,** because no one mix of colors suits all of their knots. Then
`--lesson` saves nothing and asks for another seed. That happened for 1 of about 170 puzzles of the
largest size (seed 4320), and for none of over 1,000 with fewer crossings.

**The most crowded puzzles don't fit on A5,** because there's no room for both a 0.3 mm gap and a
0.5 mm cord. Then `--width` saves nothing, exits with 1, and names the least width that fits:

    knots: the crossings would be too small to read at 128 mm with seed 776522, so try --width 130 or more, or fewer loops or crossings

In trials, nearly every puzzle with up to 9 loops, or up to 10 crossings, fit at 120 mm. But such a
puzzle can be refused too, and the message then gives the width to use. For example,
`--seed 482800 --loops 9 --crossings 20` first fits at 121 mm. About 99 in 100 with 12 loops of 11 or
12 crossings fit at 120 mm. Those with 12 loops of 20 crossings needed from 129 to 160 mm.

## How it works
A loop starts as a circle, or as a trefoil, granny, square or stevedore knot. It's scrambled with
twists, overlaps and slides (the Reidemeister moves) until it has the same number of crossings,
curls and loose overlaps as the others on its page. Then it's placed on paper and left to settle
like a springy wire.

## Why you can trust the key
The program keeps each loop as a list of its crossings, and draws the picture from that list. No proof
covers reading your options or what the SVG shows, and none says that a page can always be made.

**Proved**, of those lists:
- A loop that's called a tangle has no valid coloring with more than one color.
- A loop that's called a knot can't be untangled by untwisting curls, pulling back overlaps and
  sliding, in any order (src/invariance.stet). That it wouldn't help to add twists or overlaps first
  is a standard theorem, which is only tested here.
- A page has as many loops as you asked for, and each has exactly the crossings that you asked for.
- At least a third of a page's loops are knots, and at least a third are tangles, to the nearest whole
  loop. So a page of four may have just one of either.
- No two loops on a page have the same list. That a repeat is also caught when it's mirrored, or listed
  from another place on the cord, is only tested.
- From a loop's start, forced steps in any order never get stuck. On a knot they keep to the key's
  coloring, with no clash, until it's complete. On a tangle they can go on until there's a clash
  (src/exercise.stet). One order is checked on every run, and it's proved that this settles all the
  others. Working out which strands meet at each crossing, and which has which of the key's colors,
  is only tested.

**Proved**, of saving and copying:
- No page is saved until all have been made, and saving stops at the first page that fails.
- The command does nothing to files but make its folder and save pages.
- `--width` adds one page, which comes last, and the others are made with the same names and bytes as
  without it. That the added page has a name of its own, and so isn't saved over another, is only
  tested.
- The copy's height is worked out correctly, to the nearest tenth of a millimeter.
- The least width that's found for a refused copy does fit, and no smaller one does. That the message
  prints that width is only tested.
- A loop's gaps and cord that meet their limits at one size also meet them at any larger size. That a
  whole copy therefore fits at every larger width, up to 280, is only tested, for two puzzles.

**Checked on every run**, before anything is saved. It's proved that no loop skips the first three.
- Each untangling is replayed. Every move has to be legal, add no crossing and lead to the next
  picture, and the last has to leave no crossings.
- Each coloring has one color on each strand, one or all three at each crossing, and more than one
  color in all.
- The loops on a page have equal numbers of curls, overlaps and changes between over and under.
  Counting those is only tested.
- Each picture's crossings are read back from its drawn line, and have to match its list. Cords have
  to cross at about 45 degrees or more, with room for their gaps, and stay apart elsewhere.
- Each figure is measured at the size that it's printed. Its gaps have to be 0.3 mm or more, with
  its cord drawn thinner if need be, but no thinner than 0.5 mm. The thickness that's chosen for the
  cord is proved to meet both limits, if the measuring is right. The measuring is only tested, and
  assumes printing at 100%. A reduced copy is measured at its own size, and an enlarged one at 190 mm,
  since its gaps only grow.
- Each start has two colors or more and leaves a blank at every crossing, and its forced steps reach
  every strand.
- Each letter is clear of the other letters and the gaps, and every other strand is at least 1.2
  times as far from its center as its own.

**Only tested:**
- That the SVG shows all this. A test reads the saved pages of six recipes, one of the largest size,
  by where their ink falls. It checks each step, coloring, heading, caption, count and gap, and that
  nothing overlaps or runs off the page. The width of text is estimated, since fonts vary.
- That the coloring and worked pages show it too. A test reads those of nine recipes, one of the
  largest size. It checks each letter, start, step and ring, and colors each loop in 20 random
  orders. Another reads the lesson's pictures and captions.
- That blue, red, yellow and blank strands can be told apart on a gray photocopy. On all of the pages
  above, any two are at least 50 apart in lightness, on a scale from 0 to 255.
- That a copy has the size that you asked for, and shows the puzzle's loops, numbers, boxes and words
  in the same places. Tests read the copies of six recipes, one of the largest size, and measure
  their gaps.
- That a puzzle's starts have the same mix of colors, and that no fewer strands would do. A slow model
  tries every smaller start for six recipes.
- That pupils' pages treat knots and tangles alike. They're drawn from the pictures and starts alone.
  Starts are drawn by lot, and where it can, a tangle's copies the key's habits, such as a blue last
  strand. In a trial on 9,000 loops, a program that learned from the starts' letters and colors
  guessed 52% to 57% of the answers.
- That each number and its boxes are under the right loop, for every count of loops.
- That scrambling and the allowed moves keep a knot's type, and that the key prints the right name
  for a knot. Tests compare Jones polynomials with published ones, up to 13 crossings.
- That a seed gives the loops that it always has, so a key can be made long after its puzzle.
  test/same_pages.sh has a record of 16 recipes, and would miss a change that touched only others.
  test/same_starts.sh does the same for the starts of five, and test/same_copies.sh for every byte of
  six puzzle pages and their copies.
- That a crash, a power cut or a failing disk leaves no puzzle without its whole key, that two runs
  can share a folder, and that other files in it are left alone.
- That the key and the worked pages are saved before any page for pupils.
- That no part of a loop hangs by two cords, other than a curl.
- That a page can always be filled and lettered. If not, the command saves nothing and asks for
  another seed. No such seed is known, so no test sees that message.
