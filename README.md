# Knot or Just a Tangle

This command makes a printable puzzle for a math class, with an answer key that you can trust. The
puzzle is a page of tangled loops of cord, and the reader decides which would open into a plain circle
and which are truly knotted. The key untangles each plain loop a move at a time. It shows that each of
the others is knotted by coloring its strands, so that every crossing has one color or all three.

## Making a puzzle
Build the program, and give it a folder to save the pages in.

    stet build -o tmp/knots
    tmp/knots tmp/pages --seed 1

It saves the key and the puzzle as SVG, and lists them.

    tmp/pages/knots-1-6x10-key-01.svg
    tmp/pages/knots-1-6x10-key-02.svg
    tmp/pages/knots-1-6x10-key-03.svg
    tmp/pages/knots-1-6x10-puzzle.svg

Each name gives the seed and the counts of loops and crossings. Print the pages from a browser, on A4
or Letter. Leave out `--seed` to get a new puzzle.

| Option | What it does | Default |
|-|-|-|
| `--loops` | It sets how many loops are on the page, from 2 to 12. | 6 |
| `--crossings` | It sets how many crossings each has, from 7 to 20. More is harder. | 10 |
| `--seed` | It makes the same puzzle again. The seed is at the foot of each page. | a new one |
| `--lesson` | It also saves a lesson, coloring pages and worked pages. | off |
| `--width` | It also saves a copy of the puzzle that's this many millimeters wide, from 120 to 280. | no copy |

The usual page takes under a second. The largest pages, with many loops of 20 crossings, take from
about 4 to 13 seconds, depending on the seed and on your computer.

## Other paper sizes
The pages are 190 mm wide. With `--width`, there's also a copy of the puzzle page at the width that
you choose: **128 suits A5, and 277 suits A3.** Print it at 100%. It has the same loops in the same
places, so one key serves both. Its height is its width × 250 / 190, to a tenth of a millimeter.

The copy is listed last, with a name such as `knots-1-6x10-puzzle-128mm.svg`, and copies of other
widths are left alone. With `--lesson`, only the puzzle is copied. On a small copy, cords may be
drawn thinner, so that you can still see the gaps.

## The lesson
With `--lesson`, pupils can prove a knot themselves. The puzzle and key stay the same, and there are
three more kinds of page.

| Name ends in | For | What's on it |
|-|-|-|
| `lesson.svg` | pupils | It teaches the three moves and the coloring rule, and colors a trefoil. |
| `color-01.svg` onward | pupils | They have the puzzle's loops, four to a page, with lettered strands to color. |
| `worked-01.svg` onward | you | They give each loop's answer and steps, up to a full coloring or a ringed clash. |

Each loop has a *start* of a few colored strands. Where just one of a crossing's strands is blank, the
rule forces its color, so nobody has to guess. A knot ends in the key's coloring. A tangle ends in a
*clash*, which is a fully colored crossing with exactly two colors. All of a puzzle's starts have the
same number of each color, and as few strands as that allows.

## Limits
A seed always keeps its loops, so these three stay as they are.
- **Sheets with one seed share answers.** With the same seed and count of loops, the same numbers are
  knots on every sheet from 7 to 11 crossings, and likewise from 12 to 20. Sheets with one seed can
  also share loops, and so their answers, when their counts of loops differ. With `--seed 82`, loops
  2 and 3 are the same with 6 loops as with 12. So use a new seed for each sheet that a class will see.
- **Knots tend to be lopsided.** A reader who counts left- and right-handed crossings, and calls the
  lopsided loops knots, is right about 80% of the time with 7 crossings, and 65% from 10 up.
- **Loops repeat at 7 crossings.** Half of those pages have no curls, and only 23 different loops
  have been seen on them, so they come up again from sheet to sheet.

**A few puzzles can't have a lesson,** because no one mix of colors suits all of their knots. Then
`--lesson` saves nothing, exits with 1 and asks for another seed. That happened for 1 of about 170
puzzles of the largest size (seed 4320), and for none of over 1,000 with fewer crossings.

**The most crowded puzzles don't fit on A5,** because there's no room for both a 0.3 mm gap and a
0.5 mm cord. Then `--width` saves nothing, exits with 1, and names the least width that fits:

    knots: the crossings would be too small to read at 128 mm with seed 776522, so try --width 130 or more, or fewer loops or crossings

In trials, nearly every puzzle with up to 9 loops, or up to 10 crossings, fit at 120 mm. But such a
puzzle can be refused too, and the message then gives the width to use. For example,
`--seed 482800 --loops 9 --crossings 20` first fits at 121 mm. About 99 in 100 with 12 loops of 11 or
12 crossings fit at 120 mm. Those with 12 loops of 20 crossings needed from 129 to 160 mm.

## How it works
A loop starts as a circle, or as a trefoil, granny, square or stevedore knot. It's scrambled with
twists, overlaps and slides (the Reidemeister moves) until it has the same number of crossings,
curls and loose overlaps as the others on its page. Then it's placed on paper and left to settle
like a springy wire.

## What's proved, and what's only tested
The program keeps each loop as a list of its crossings, and draws the picture from that list. The
proofs about loops are about those lists, and none covers what the SVG shows.

### Proved
- A loop that's called a tangle has no valid coloring with more than one color. One that's called a
  knot can't be untangled by untwisting curls, pulling back overlaps and sliding, in any order.
- A page has the counts of loops and crossings that you asked for, and no two loops have the same
  list. At least a third are knots and a third are tangles, to the nearest whole loop, so a
  page of four may have just one of either.
- From a start, forced steps in any order never get stuck. On a knot they complete the key's coloring
  with no clash, and on a tangle they can go on until there's a clash. The proof rests on one order,
  which is checked on every run.
- The command does nothing to files but make its folder and save pages. It saves none until all are
  made, and stops at the first that fails.
- `--width` adds one page at the end, and the others are made with the same names and bytes. The
  copy's height is worked out correctly, and the width that's found for a refused copy is the least
  that fits.
- Given a figure's measurements, the cord that's chosen is at least 0.5 mm thick and leaves gaps of
  at least 0.3 mm. Measurements that fit at one size also fit at any larger size.

### Checked on every run
Nothing is saved unless these hold. It's proved that no loop skips the first two.
- Each untangling is legal, adds no crossing, matches its pictures and ends in a plain circle. Each
  coloring has one color on each strand, one or all three at each crossing, and more than one in all.
- A page's loops have equal numbers of curls, overlaps and changes between over and under.
- Each drawn line has just the crossings on its list, at about 45 degrees or more, and its cords stay
  apart elsewhere. Its gaps and cord are wide enough when it's printed at 100%.
- Each start has two colors or more and leaves a blank at every crossing. Its forced steps reach every
  strand, if you go on past any clash.
- Each letter is clear of other letters and gaps, and other strands are at least 1.2 times as far off
  as its own.

### Only tested
- **The pages** show all of this, with the right words, numbers and boxes, nothing overlapping, and
  colors that differ in gray. Tests read the lesson, the keys of six puzzles, the coloring and worked
  pages of nine and the copies of six, up to the largest size. They estimate the width of text.
- **The helpers** that the proofs and checks rely on are right. They count curls, overlaps and changes,
  measure gaps, find which strands meet and which color the key gives each, and catch a repeated loop
  that's mirrored or listed from another place.
- **A knot keeps its type** under every move, so adding twists or overlaps wouldn't help to untangle
  it, which is a standard theorem. The key names it correctly. Tests use Jones polynomials, up to 13
  crossings.
- **The starts** have the same mix of colors and as few strands as possible, for six puzzles.
- **Pupils' pages** treat knots and tangles alike. In a trial on 9,000 loops, a program that learned
  from the starts guessed 52% to 57% of the answers. No part of a loop but a curl hangs by two cords.
- **A copy** has a name of its own, the size that you asked for and the puzzle's layout. A refusal
  prints the width that was found. For two puzzles, the whole copy fits at every larger width.
- **A seed** gives what it always has. The scripts in test/ record the loops of 16 puzzles, the starts
  of five and the puzzle page and copy of six, and would miss a change that touched only others.
- **The command** reads your options correctly, and saves the key and worked pages before any for
  pupils. A crash, a power cut or a failing disk leaves no puzzle without its whole key. Two runs can
  share a folder, and other files in it are left alone.
- **A page can be filled and lettered** for every seed that's been tried. If one couldn't, the command
  would save nothing and ask for another seed, but no test sees that message.
