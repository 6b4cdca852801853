#!/bin/sh
# Runs the built program, $PROGRAM, on inputs far larger than any real chart. It starts in an empty
# folder.
set -eu

expect_line() {
  tr -s ' ' < out | grep -qxF -- "$1" || { echo "expected '$1' in:"; head -c 2000 out; exit 1; }
}

# 2,000 scales, each with a trillion sizes and 20 rows of widths.
awk 'BEGIN {
  for (scale = 1; scale <= 2000; scale++) {
    print "[S" scale "]\nunit = in\nstart = size 0 at 8 1/3\nstep = 1/3\ntoe room = 2/3"
    print "sizes = 1 to 500000000000 by 1/2"
    for (size = 1; size <= 20; size++) print "widths " size " = E: 8 to 9; F: 9 1/8 to 10"
  }
}' > scales.txt

"$PROGRAM" foot '10 5/12 in' --girth 240mm > out
expect_line 'S2000 8 (tie) 8 1/4 F'
expect_line 'S2000 8 1/2 (tie) 8 1/4 none: the table has no row for size 8 1/2'
[ "$(grep -c '(tie)' out)" = 4000 ]

"$PROGRAM" convert 499999999999.5 S1 S2000 > out
expect_line 'S2000 499999999999 1/2 499999999999 1/2 none: the table has no row for size 499999999999 1/2'

# 10 1/4 inches is a tie, and a difference in the 2,000th decimal place breaks it.
head -n 26 scales.txt > one.txt
"$PROGRAM" foot "10.25$(printf '%01998d' 1)in" --scales one.txt > out
grep -q '^S1  *8  ' out
if grep -q tie out; then echo "expected no tie"; exit 1; fi

# Size 1 reaches down to 7 11/12 inches, which is found without listing its neighbors.
"$PROGRAM" foot '7 11/12 in' > out
expect_line 'S2000 1 3/4 none: no girth was given'
"$PROGRAM" foot '7.9166 in' > out
[ "$(grep -c 'too short: sizes start at 1 ' out)" = 2000 ]

# A size that misses by 5 mm and a 2,000th decimal place has a warning, with all of those places.
printf '[Gap]\nunit = mm\nstart = size 0 at 0\nstep = 1\ntoe room = 0\nsizes = 250; 280\n' > gap.txt
places=$(printf '%02000d' 1)
"$PROGRAM" foot "255.${places}mm" --scales gap.txt > out
grep -qF "250 (5.$places mm too small)" out

# A 2,000th decimal place tells which foot is longer, and the shorter foot's tie doesn't count.
"$PROGRAM" foot 10.25in "10.25${places}in" --scales one.txt > out
expect_line 'Sized for: the right foot'
grep -q '^S1  *8  ' out

"$PROGRAM" foot '10 5/12 in' 260mm --girth 240mm > out
expect_line 'S2000 8 (tie) 8 1/4 F'
[ "$(grep -cF '8 1/2 (tie, 6.7 mm too big for the right foot)' out)" = 2000 ]

# 50,000 fittings, from the widest down, on a scale with a trillion sizes.
awk 'BEGIN {
  print "[Many]\nunit = mm\nstart = size 0 at 0\nstep = 1\ntoe room = 0"
  printf "sizes = 1 to 1000000000000\ngirth step = 1/3\nfittings 250 = top: 60000"
  for (at = 50000; at >= 1; at--) printf "; W%d: %d", at, 100 + at
  print ""
}' > many.txt

"$PROGRAM" foot 253mm --girth 241.5mm --scales many.txt > out
expect_line 'Many 253 253 W140 or W141 (tie)'
"$PROGRAM" foot 253mm --girth "241.5${places}mm" --scales many.txt > out
expect_line 'Many 253 253 W141'
"$PROGRAM" convert 1000000000000 Many Many --width W1 --scales many.txt > out
expect_line 'Many 1000000000000 1000000000000 W1'
grep -q '^Girth: 333333333351 mm ' out

# One girth in another unit, among all of those, has the line refused.
sed 's/W1: 101$/W1: 10.1 cm/' many.txt > mixed.txt
code=0
"$PROGRAM" foot 253mm --girth 241.5mm --scales mixed.txt > out 2> err || code=$?
[ "$code" = 1 ]
[ ! -s out ]
grep -q 'mixed.txt:8: a girth with no unit' err

# The limits have to find the file of --scales beside a number that looks like an option. Only the
# built program shows whether they do.
printf '[A]\nunit = mm\nstart = size 0 at 200\nstep = 24\ntoe room = 0\nsizes = -1 to 1 by 1/24\n' > low.txt
for sign in ½ ⅓ ⅔ ¼ ¾ ⅙ ⅚ ⅛ ⅜ ⅝ ⅞; do
  "$PROGRAM" convert -g240mm --scales low.txt -- "-$sign" A A > expected
  "$PROGRAM" convert "-$sign" A A -g240mm --scales low.txt > out
  cmp expected out
  "$PROGRAM" -slow.txt convert "-$sign" A A --girth 240mm > out
  cmp expected out
done

code=0
"$PROGRAM" foot 26cm --scales missing > out 2> err || code=$?
[ "$code" = 1 ]
[ ! -s out ]
grep -q 'no such file' err

# Sizes that couldn't be written aren't reported as a success. Not every system has a full device.
if [ -c /dev/full ]; then
  code=0
  "$PROGRAM" foot 26cm --scales one.txt > /dev/full 2> err || code=$?
  [ "$code" = 3 ]
  grep -q 'the output was lost' err
fi
