#!/bin/sh
# Runs `classify` and `explain` on catalogs that are large or deep.
. "$(dirname "$0")/common.sh"

# The kits' tree has to have the shape of the kinds'. There are also 5,000 brands that exclude each
# other.
kinds_and_kits 30000 > wide
awk 'BEGIN {
  for (i = 0; i < 5000; i++) print "category Brand" i
  printf "exclusive Brand0"
  for (i = 1; i < 5000; i++) printf ", Brand" i
  print "\ncategory Fake is Brand17 and Brand4999"
  print "category Twin means contains some K29999 and Bundle"
}' >> wide
run classify wide
sed -n 's/^\( *\)K\([0-9]*\)$/\1\2/p' out > kinds
sed -n 's/^  \( *\)Kit\([0-9]*\).*$/\1\2/p' out | head -n 30000 > kits
expect_equal "kinds" "$(wc -l < kinds)" 30000
expect_same_file kits kinds
expect_equal "the report's end" "$(tail -n 5 out | tr '\n' '|')" \
  "Equivalent categories:|  Kit29999 = Twin||Impossible categories:|  Fake|"
run explain wide Twin Kit0
expect_text out 'every Twin is Kit0 '

deep_kinds 1500 > deep
run classify deep
expect_equal "the deep report's lines" "$(wc -l < out)" 1506
run explain deep K1500 K0
expect_text out '1500. every K1500 is K0  (from 1499 by line 2)'

# The deepest description that's allowed can also be reasoned about and printed.
nested=$(awk 'BEGIN { for (i = 0; i < 1000; i++) printf "r some " }')
printf 'relation r\ncategory B\ncategory C is B\ncategory X is %sC\ncategory Y means %sB\n' \
  "$nested" "$nested" > nested
run explain nested X Y
expect_text out '1003. every X is Y  (from 1002 by line 5)'
