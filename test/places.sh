#!/bin/sh
# Runs the built program on a million pages with places. The center comes first, so half of the
# booklet is empty.
set -e

awk 'BEGIN {
  print "page Front\npage@center Portrait"
  for (i = 0; i < 999996; i++) print "page@right Hymn"
  print "page@inside-back Directions\npage Back"
}' > pages.txt

# Each of the 999,997 pages after the portrait has a spread to itself, and so a sheet.
timeout 60 "$PROGRAM" sheets --loose-center pages.txt > sheets
grep -qE '^1 +back +\(blank\) +\[999999\] Directions$' sheets
grep -qE '^999997 +back +\[2\] Portrait +\[3\] Hymn$' sheets
test "$(grep -cE '^[0-9]+ +front ' sheets)" = 999997
test "$(grep -c '^loose' sheets)" = 0
grep -qx 'Sheets needed: 999997 with these places, 250000 without.' sheets
grep -qx 'The folded booklet keeps every rule.' sheets

# The old version has every second hymn on the left, and the portrait at the front.
timeout 60 "$PROGRAM" compare pages.txt > compared
grep -qx 'The old version has 499,999 faults:' compared
grep -qx 'The new version keeps every rule.' compared

# Every center page but the first two is named once.
sed 's/@right/@center/' pages.txt > crowded.txt
code=0
timeout 60 "$PROGRAM" sheets crowded.txt > out 2> err || code=$?
test "$code" = 1
test ! -s out
test "$(grep -c "since they aren't neighbors$" err)" = 999995
test "$(wc -l < err)" = 999995
