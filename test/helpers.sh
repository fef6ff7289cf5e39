#!/bin/sh
# Runs `classify --no-helpers` on large or tangled catalogs. Each report has to be that of a catalog
# that was written without the helpers.
. "$(dirname "$0")/common.sh"

# 100,000 kinds in a tree, with a helper between each one and its children.
awk 'BEGIN {
  print "category K0" > "wide"
  print "category K0" > "wide_plain"
  for (i = 1; i < 100000; i++) {
    parent = int((i - 1) / 6)
    if (i % 6 == 1) print "category _H" parent " is K" parent > "wide"
    print "category K" i " is _H" parent > "wide"
    print "category K" i " is K" parent > "wide_plain"
  }
}'
expect_report_of wide_plain --no-helpers wide

# 500 layers of two helpers, so there are 2^500 ways up from each leaf. Top isn't a direct parent.
awk 'BEGIN {
  print "category Top\ncategory _A0 is Top\ncategory _B0 is Top"
  for (i = 1; i < 500; i++) {
    print "category _A" i " is _A" i - 1 " and _B" i - 1
    print "category _B" i " is _A" i - 1 " and _B" i - 1
  }
  for (i = 0; i < 500; i++) {
    print "category Kind" i " is Top\ncategory Leaf" i " is Kind" i " and _A499 and _B499"
  }
}' > ladder
grep -v '^category _' ladder | sed 's/ and _.*//' > ladder_plain
expect_report_of ladder_plain --no-helpers ladder

# A helper with 200 parents, which each have 200 of their own, and with 1,000 children.
awk 'BEGIN {
  for (i = 0; i < 200; i++) {
    print "category P" i
    upper = upper (i ? " and P" : "P") i
    lower = lower (i ? " and Q" : "Q") i
  }
  for (i = 0; i < 200; i++) print "category Q" i " is " upper
  print "category _Hub is " lower
  for (i = 0; i < 1000; i++) print "category Leaf" i " is _Hub"
}' > hub
sed 's/_Hub$/'"$(sed -n 's/^category _Hub is //p' hub)"'/; /^category _/d' hub > hub_plain
expect_report_of hub_plain --no-helpers hub
