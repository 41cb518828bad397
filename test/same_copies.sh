#!/bin/sh
# The puzzle page and its copies keep their bytes, even when other pages change how they look. The
# columns are the seed, the counts of loops and of crossings, the copy's width, and a checksum of the
# puzzle and the copy.
set -e

status=0
while read -r seed loops crossings width old; do
  folder="$seed-$loops-$crossings"
  "$PROGRAM" "$folder" --seed "$seed" --loops "$loops" --crossings "$crossings" --width "$width" > /dev/null

  new=$(cat "$folder"/*-puzzle.svg "$folder"/*mm.svg | cksum | cut -d ' ' -f 1)
  if [ "$new" != "$old" ]; then
    echo "$folder: the puzzle page or its $width mm copy has changed"
    status=1
  fi
done <<'TABLE'
1       6 10 128  951609647
5       2  7 120  247679262
7      12  8 277 1939165683
783047 12 11 122 1765840622
776522 12 12 130 3613615940
14     12 20 144 1600283547
TABLE

exit $status
