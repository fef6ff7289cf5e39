#!/bin/sh
# Runs `classify --no-helpers` of the built program, $PROGRAM, on large or tangled catalogs.
set -eu

# The tree has to be the one that's printed for a catalog that was written without the helpers.
expect_same_report() {
  "$PROGRAM" classify --no-helpers "$1" > out
  "$PROGRAM" classify "$2" > expected
  cmp out expected
}

# 100,000 kinds in a tree, with a helper between each one and its children.
awk 'BEGIN {
  print "category K0" > "wide"
  print "category K0" > "wide_plain"
  for (i = 1; i < 100000; i++) {
    parent = int((i - 1) / 6)
    if (i % 6 == 1) print "category _H" parent " is K" parent > "wide"
    print "category K" i " is _H" parent > "wide"
    print "category K" i " is K" parent > "wide_plain"
  }
}'
expect_same_report wide wide_plain

# 500 layers of two helpers, so there are 2^500 ways up from each leaf. Top isn't a direct parent.
awk 'BEGIN {
  print "category Top\ncategory _A0 is Top\ncategory _B0 is Top"
  for (i = 1; i < 500; i++) {
    print "category _A" i " is _A" i - 1 " and _B" i - 1
    print "category _B" i " is _A" i - 1 " and _B" i - 1
  }
  for (i = 0; i < 500; i++) {
    print "category Kind" i " is Top\ncategory Leaf" i " is Kind" i " and _A499 and _B499"
  }
}' > ladder
grep -v '^category _' ladder | sed 's/ and _.*//' > ladder_plain
expect_same_report ladder ladder_plain

# A helper with 200 parents, which each have 200 of their own, and with 1,000 children.
awk 'BEGIN {
  for (i = 0; i < 200; i++) {
    print "category P" i
    upper = upper (i ? " and P" : "P") i
    lower = lower (i ? " and Q" : "Q") i
  }
  for (i = 0; i < 200; i++) print "category Q" i " is " upper
  print "category _Hub is " lower
  for (i = 0; i < 1000; i++) print "category Leaf" i " is _Hub"
}' > hub
sed 's/_Hub$/'"$(sed -n 's/^category _Hub is //p' hub)"'/; /^category _/d' hub > hub_plain
expect_same_report hub hub_plain
