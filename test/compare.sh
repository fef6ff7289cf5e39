#!/bin/sh
# Runs `compare --why` on edits with thousands of consequences. Each takes a second or two, and
# would take minutes if each change were looked up or deduced afresh.
. "$(dirname "$0")/common.sh"

# expect_changes CODE COUNT PATTERN compares the files old and new.
expect_changes() {
  expect_exit "$1" compare --why old new
  expect_lines "$2" "$3"
}

# K1, on line 6, is the top of 9,331 of these kinds.
kinds_and_kits 22500 > catalog

cp catalog old
sed 's/K/k/g' catalog | sort -r > new
expect_changes 0 1 '^No changes\.$'

# Moving a broad kind takes two lines for it and two for its kit, and none for what's below them.
sed '6s/K0/Bundle/' catalog > new
expect_changes 1 4 '^  '

# One slip makes all of those and their kits impossible, and each line points to it.
sed '6s/K0/K2/' catalog > new
expect_changes 4 18662 '^  K[it0-9]*  (new line 6)$'

cp new old
cp catalog new
expect_changes 1 18662 '^  K[it0-9]*  (old line 6)$'

# Each of these derivations is as long as the category is deep.
deep_kinds 1500 > old
sed '1s/$/ is nothing/' old > new
expect_changes 4 1501 '  (new line 1)$'

# A parent has 3,000 children and 300 names. Changing one name gives no child a line.
awk 'BEGIN {
  print "category G0"
  for (i = 1; i < 300; i++) print "category G" i " means G0"
  for (i = 0; i < 3000; i++) print "category C" i " is G0"
}' > old
sed 's/G299/Renamed/' old > new
expect_changes 1 4 '^  '
