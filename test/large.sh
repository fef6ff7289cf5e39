#!/bin/sh
# Runs both commands of the built program, $PROGRAM, on catalogs that are large or deep.
set -eu

expect_equal() {
  [ "$2" = "$3" ] || { echo "$1: expected $3, but got $2"; exit 1; }
}

# 30,000 kinds in a tree of exclusive siblings, a kit for each, and 5,000 brands that exclude each
# other. Nothing states how the kits are related, so their tree has to be deduced.
awk 'BEGIN {
  print "relation contains\ntransitive contains\ncategory Bundle\ncategory K0\nexclusive Bundle, K0"
  for (i = 1; i < 30000; i++) print "category K" i " is K" int((i - 1) / 6)
  for (i = 1; i + 5 < 30000; i += 6) {
    print "exclusive K" i ", K" i + 1 ", K" i + 2 ", K" i + 3 ", K" i + 4 ", K" i + 5
  }
  for (i = 0; i < 30000; i++) print "category Kit" i " means Bundle and contains some K" i
  for (i = 0; i < 5000; i++) print "category Brand" i
  printf "exclusive Brand0"
  for (i = 1; i < 5000; i++) printf ", Brand" i
  print "\ncategory Fake is Brand17 and Brand4999"
  print "category Twin means contains some K29999 and Bundle"
}' > wide
"$PROGRAM" classify wide > out
sed -n 's/^\( *\)K\([0-9]*\)$/\1\2/p' out > kinds
sed -n 's/^  \( *\)Kit\([0-9]*\).*$/\1\2/p' out | head -n 30000 > kits
expect_equal "kinds" "$(wc -l < kinds)" 30000
cmp kinds kits
expect_equal "the report's end" "$(tail -n 5 out | tr '\n' '|')" \
  "Equivalent categories:|  Kit29999 = Twin||Impossible categories:|  Fake|"
"$PROGRAM" explain wide Twin Kit0 > out
grep -q 'every Twin is Kit0 ' out

awk 'BEGIN {
  print "category K0"
  for (i = 1; i <= 1500; i++) print "category K" i " is K" i - 1
}' > deep
"$PROGRAM" classify deep > out
expect_equal "the deep report's lines" "$(wc -l < out)" 1506
"$PROGRAM" explain deep K1500 K0 > out
grep -qF '1500. every K1500 is K0  (from 1499 by line 2)' out

# The deepest description that's allowed can also be reasoned about and printed.
nested=$(awk 'BEGIN { for (i = 0; i < 1000; i++) printf "r some " }')
printf 'relation r\ncategory B\ncategory C is B\ncategory X is %sC\ncategory Y means %sB\n' \
  "$nested" "$nested" > nested
"$PROGRAM" explain nested X Y > out
grep -qF '1003. every X is Y  (from 1002 by line 5)' out
