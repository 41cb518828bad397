#!/bin/sh
# Runs the built program, $PROGRAM, in an empty folder.
set -e

"$PROGRAM" --help | grep -q -- --crossings

# Each file that it names is a whole SVG document.
check_files() {
  test -s "$1"
  while read -r path; do
    head -n 1 "$path" | grep -q '^<svg '
    tail -n 1 "$path" | grep -q '</svg>$'
  done < "$1"
}

"$PROGRAM" usual > usual.txt
check_files usual.txt

# The largest page, with the largest seed.
"$PROGRAM" largest --seed 18446744073709551615 --loops 12 --crossings 20 > largest.txt
check_files largest.txt
test "$(grep -c 'class="figure"' largest/*-puzzle.svg)" = 12
