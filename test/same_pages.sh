#!/bin/sh
# A key may be printed long after its puzzle, by a later build. So each recipe below has to go on
# giving what it gave when it was recorded. The table has every count of loops and of crossings, and
# its columns are the seed, those two counts, LOOPS and PAGES.
#
# LOOPS is a checksum of the line of each cord on the puzzle page, and of the answers. Never update
# it: if it changes, a puzzle that's already printed gets the key of another. A change that needs
# other loops has to give their pages another name and footer.
#
# PAGES is a checksum of every saved byte. Update it when you mean to change how the pages look.
. "$(dirname "$0")/recorded.sh"

check_row() {
  old_loops=$1 old_pages=$2
  save_pages

  new_loops=$({
    grep -o "points='[^']*'" "$folder"/*-puzzle.svg
    grep -o 'Knotted: [^<]*' "$folder"/*-key-01.svg
  } | checksum)
  new_pages=$(cat "$folder"/*.svg | checksum)

  if [ "$new_loops" != "$old_loops" ]; then
    report_change "this recipe now gives OTHER LOOPS, so old puzzles would get wrong keys"
  elif [ "$new_pages" != "$old_pages" ]; then
    report_change "the loops are the same, but PAGES is now $new_pages"
  fi
}

check_table <<'TABLE'
0      12  7 3863705484 2047056058
7      12  8 2316978230 3506275748
2      11  9 2866281128  889128153
1       6 10  181674228 1240465940
999999  6 10  183263130 2386263679
3      10 11 2985853662 3201240170
4       9 12 4132435767  413546780
5       8 13 2141840723 3318263463
6       7 14 1458156979  268853740
8       6 15 1853913547 2545046095
9       5 16  148838902 3269192502
10      4 17 1044980877 3640278326
11      3 18 1631340679  193302537
12      2 19 2945469354 3519545342
14     12 20 2861689431  164899609
18446744073709551615  2 10 2732340260  651035343
TABLE
