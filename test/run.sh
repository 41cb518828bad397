#!/bin/sh
# Runs the built program, $PROGRAM, in an empty folder.
set -e

"$PROGRAM" --help | grep -q -- --crossings

# Each file that it names is a whole SVG document.
check_files() {
  test -s "$1"
  while read -r path; do
    head -n 1 "$path" | grep -q '^<svg '
    tail -n 1 "$path" | grep -q '</svg>$'
  done < "$1"
}

"$PROGRAM" usual > usual.txt
check_files usual.txt

# The largest page, with the largest seed.
"$PROGRAM" largest --seed 18446744073709551615 --loops 12 --crossings 20 > largest.txt
check_files largest.txt
test "$(grep -c 'class="figure"' largest/*-puzzle.svg)" = 12

# Its lesson adds seven pages, and leaves the others as they were.
"$PROGRAM" lesson --seed 18446744073709551615 --loops 12 --crossings 20 --lesson > lesson.txt
check_files lesson.txt
test "$(wc -l < lesson.txt)" -eq "$(($(wc -l < largest.txt) + 7))"
for path in largest/*; do cmp "$path" "lesson/${path#largest/}"; done

# Its widest copy adds one page, which differs from the puzzle only in its size.
"$PROGRAM" wide --seed 18446744073709551615 --loops 12 --crossings 20 --lesson --width 280 > wide.txt
check_files wide.txt
test "$(wc -l < wide.txt)" -eq "$(($(wc -l < lesson.txt) + 1))"
for path in lesson/*; do cmp "$path" "wide/${path#lesson/}"; done
sed '1s/width="190mm" height="250mm"/width="280mm" height="368.4mm"/' wide/*-puzzle.svg |
  cmp - wide/*-puzzle-280mm.svg

# This puzzle has no room for both its gaps and its cords on A5, so nothing is saved.
status=0
"$PROGRAM" narrow --seed 14 --loops 12 --crossings 20 --width 128 > narrow.txt 2> why.txt || status=$?
test "$status" = 1
test ! -s narrow.txt
test ! -e narrow
grep -qx "knots: the crossings would be too small to read at 128 mm with seed 14, so try --width 144 or more, or fewer loops or crossings" why.txt

# No mix of colors suits all of this puzzle's knots, so nothing is saved. It's also too crowded for
# 120 mm, but a larger width wouldn't help.
for width in "" "--width 120"; do
  status=0
  "$PROGRAM" none --seed 4320 --loops 12 --crossings 20 --lesson $width > none.txt 2> why.txt || status=$?
  test "$status" = 1
  test ! -s none.txt
  test ! -e none
  grep -qx "knots: the loops can't all start with the same colors with seed 4320, so try another" why.txt
done
