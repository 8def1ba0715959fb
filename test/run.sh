#!/bin/sh
# Runs the built program, with the real C module, on a list far longer than any booklet.
set -e

# 150,002 pages, with one unmarked page before each of 50,000 facing pairs. Each of those needs a
# blank, which makes 200,002 panels: 50,000 folded sheets and a loose one.
awk 'BEGIN {
  print "page Front"
  for (i = 0; i < 50000; i++) print "page Reading\npage Words\nfacing Music"
  print "page Back"
}' > pages.txt

"$PROGRAM" sheets --loose-center pages.txt > sheets
test "$(grep -c '^[0-9]* *front' sheets)" = 50000
grep -q '^1  *front  *\[150002\] Back  *\[1\] Front$' sheets
grep -q '^loose  *front' sheets
grep -qx 'The folded booklet keeps every rule.' sheets

# Fold the printed rows, and read the whole booklet.
awk -F '  +' '
  $1 ~ /^[0-9]+$/ && $2 == "front" { at[200002 - 2 * ($1 - 1)] = $3; at[2 * $1 - 1] = $4 }
  $1 ~ /^[0-9]+$/ && $2 == "back" { at[2 * $1] = $3; at[200003 - 2 * $1] = $4 }
  $1 == "loose" && $2 == "front" { at[100001] = $3 }
  $1 == "loose" && $2 == "back" { at[100002] = $3 }
  END { for (position = 1; position <= 200002; position++) print at[position] }
' sheets > folded
awk 'BEGIN {
  print "[1] Front"
  for (n = 2; n < 150002; n += 3) printf "(blank)\n[%d] Reading\n[%d] Words\n[%d] Music\n", n, n + 1, n + 2
  print "[150002] Back"
}' | cmp - folded

# The old version parts every second pair, and buries the back cover.
"$PROGRAM" compare --flip long-edge - < pages.txt > compared
grep -qx 'The old version has 25,001 faults:' compared
grep -qx 'The new version keeps every rule.' compared
test "$(grep -cE ' (new|both) .* Words .* Music$' compared)" = 50000

code=0
printf 'page Front\nfacing Portrait\npage Back\n' | "$PROGRAM" sheets - > out 2> err || code=$?
test "$code" = 1
test ! -s out
test "$(cat err)" = "booklet: refused: [2] Portrait can't face the front cover, [1] Front"
