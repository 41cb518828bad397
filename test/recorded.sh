# The loop that the same_*.sh scripts share. They source this file, which isn't a test itself.
set -e
export LC_ALL=C

# Reads a table whose rows begin with a seed and the counts of loops and of crossings. It calls the
# script's own check_row with the rest of each row, and fails at the end if any has changed.
check_table() {
  status=0
  while read -r seed loops crossings rest; do
    folder="$seed-$loops-$crossings"
    check_row $rest
  done
  return $status
}

# Saves the row's pages in $folder. It takes any further options.
save_pages() {
  "$PROGRAM" "$folder" --seed "$seed" --loops "$loops" --crossings "$crossings" "$@" > /dev/null
}

checksum() { cksum | cut -d ' ' -f 1; }

report_change() {
  echo "$folder: $1"
  status=1
}
