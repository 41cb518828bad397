#!/bin/sh
# The puzzle page and its copies keep their bytes, even when other pages change how they look. The
# columns are the seed, the counts of loops and of crossings, the copy's width, and a checksum of the
# puzzle and the copy.
. "$(dirname "$0")/recorded.sh"

check_row() {
  width=$1 old=$2
  save_pages --width "$width"

  if [ "$(cat "$folder"/*-puzzle.svg "$folder"/*mm.svg | checksum)" != "$old" ]; then
    report_change "the puzzle page or its $width mm copy has changed"
  fi
}

check_table <<'TABLE'
1       6 10 128  951609647
5       2  7 120  247679262
7      12  8 277 1939165683
783047 12 11 122 1765840622
776522 12 12 130 3613615940
14     12 20 144 1600283547
TABLE
