#!/bin/sh
# Worked pages may be printed long after their coloring pages, by a later build. So each recipe below
# has to go on giving the starts that it gave when it was recorded. The columns are the seed, the
# counts of loops and of crossings, and a checksum of the starts.
. "$(dirname "$0")/recorded.sh"

check_row() {
  old=$1
  save_pages --lesson

  if [ "$(grep -ho 'Start: [^<]*' "$folder"/*-color-*.svg | checksum)" != "$old" ]; then
    report_change "this recipe now gives other starts, so old coloring pages would get wrong answers"
  fi
}

check_table <<'TABLE'
1  6 10  561106680
5  2  7 2797041976
7 12  8  948028837
6  7 14 3251751566
2  2 20 2359686186
TABLE
