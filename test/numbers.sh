#!/bin/sh
# Runs the built program on a million pages, and checks the numbers and their warnings against each
# version's table.
set -e

# 999,998 pages have a spread each, so the new version has as many blanks.
awk 'BEGIN {
  print "page Front"
  for (i = 0; i < 999998; i++) print "page@right Hymn"
  print "page Back"
}' > pages.txt

for version in "" --old; do
  timeout 60 "$PROGRAM" sheets $version pages.txt > sheets
  timeout 60 "$PROGRAM" sheets $version --numbers pages.txt > numbers 2> err
  {
    echo 'booklet: these numbers need a document of 1000001 pages, the last one empty'
    sed -n -e 's/^Sheets needed/booklet: &/p' -e 's/^  /booklet: fault: /p' sheets
  } | cmp - err
  test "$(wc -l < err)" -gt 1
  awk -F '  +' '
    function number(cell) { return cell == "(blank)" ? 1000001 : substr(cell, 2) + 0 }
    $1 ~ /^[0-9]+$/ { printf "%s%d,%d", comma, number($3), number($4); comma = "," }
    END { print "" }
  ' sheets | cmp - numbers
done
