#!/bin/sh
# Worked pages may be printed long after their coloring pages, by a later build. So each recipe below
# has to go on giving the starts that it gave when it was recorded. The columns are the seed, the
# counts of loops and of crossings, and a checksum of the starts.
set -e
export LC_ALL=C

status=0
while read -r seed loops crossings old; do
  folder="$seed-$loops-$crossings"
  "$PROGRAM" "$folder" --lesson --seed "$seed" --loops "$loops" --crossings "$crossings" > /dev/null

  new=$(grep -ho 'Start: [^<]*' "$folder"/*-color-*.svg | cksum | cut -d ' ' -f 1)
  if [ "$new" != "$old" ]; then
    echo "$folder: this recipe now gives other starts, so old coloring pages would get wrong answers"
    status=1
  fi
done <<'TABLE'
1  6 10  561106680
5  2  7 2797041976
7 12  8  948028837
6  7 14 3251751566
2  2 20 2359686186
TABLE

exit $status
