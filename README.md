# Knot or Just a Tangle

Makes a printable page of tangled loops of cord. The reader decides which would open into a plain
circle, and which are truly knotted. The key untangles each plain loop a move at a time, and shows
that each of the others is knotted by coloring its strands, so that every crossing has one color or
all three.

    stet build -o tmp/knots
    tmp/knots tmp/pages
    tmp/knots tmp/pages --seed 7 --loops 12 --crossings 8

It saves the puzzle and the key's pages in the folder as SVG, and lists them, with names such as
`knots-7-12x8-puzzle.svg` and `knots-7-12x8-key-01.svg`. Print them from a browser, on A4 or Letter.

| Option | | Default |
|-|-|-|
| `--loops` | how many loops are on the page, from 2 to 12 | 6 |
| `--crossings` | how many crossings each has, from 7 to 20. More is harder | 10 |
| `--seed` | makes the same puzzle again. It's printed at the foot of each page | a new one |

The usual page takes under a second, and the largest about five.

## How it works
A loop starts as a circle, or as a trefoil, granny, square or stevedore knot. It's scrambled with
twists, overlaps and slides (the Reidemeister moves) until it has the same number of crossings,
curls and loose overlaps as the others on its page. Then it's placed on paper and left to settle
like a springy wire.

## Why you can trust the key
**Proved**, of the list of crossings that each picture is drawn from:
- A loop that's called a tangle has no valid coloring with more than one color, and a loop that's
  called a knot can't be untangled by any list of the key's three moves. (src/invariance.stet
  proves that each of those moves keeps a coloring.)
- A page has as many loops as you asked for, and each has exactly the crossings that you asked for.

**Checked on every run**, before anything is saved. It's proved that no loop skips the first two.
- Each untangling is replayed. Every move has to be legal and lead to the next picture, and the last
  has to leave no crossings.
- Each coloring has one color on each strand, one or all three at each crossing, and more than one
  color in all.
- Each picture's crossings are read back from its drawn line, and have to match its list. Cords have
  to cross at about 45 degrees or more, with room for their gaps, and stay apart elsewhere.

**Only tested:**
- That the SVG shows all this: the gaps, colors, captions and marked cords. A test reads the saved
  pages from their ink alone, and checks each step and each coloring.
- That scrambling and the allowed moves keep a knot's type, and that the key names the right knot.
  Tests compare Jones polynomials.
- That the loops on a page have equal numbers of curls and overlaps, that no two are the same, and
  that both answers appear.
- That a page can always be filled. If not, the command saves nothing and asks for another seed.
