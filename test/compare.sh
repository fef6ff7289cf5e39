#!/bin/sh
# Runs `compare --why` of the built program, $PROGRAM, on edits with thousands of consequences. Each
# takes a second or two, and would take minutes if each change were looked up or deduced afresh.
set -eu

# Compares the files old and new, and checks the exit code and how many lines match the pattern.
expect_lines() {
  code=0
  timeout 60 "$PROGRAM" compare --why old new > out || code=$?
  found="exit code $code and $(grep -c -- "$3" out || true) lines"
  [ "$found" = "exit code $1 and $2 lines" ] || { echo "$3: got $found"; exit 1; }
}

# 22,500 kinds in a tree of exclusive siblings, and a kit for each. Line 6 has K1, the top of 9,331.
awk 'BEGIN {
  print "relation contains\ntransitive contains\ncategory Bundle\ncategory K0\nexclusive Bundle, K0"
  for (i = 1; i < 22500; i++) print "category K" i " is K" int((i - 1) / 6)
  for (i = 1; i + 5 < 22500; i += 6) {
    print "exclusive K" i ", K" i + 1 ", K" i + 2 ", K" i + 3 ", K" i + 4 ", K" i + 5
  }
  for (i = 0; i < 22500; i++) print "category Kit" i " means Bundle and contains some K" i
}' > catalog

cp catalog old
sed 's/K/k/g' catalog | sort -r > new
expect_lines 0 1 '^No changes\.$'

# Moving a broad kind takes two lines for it and two for its kit, and none for what's below them.
sed '6s/K0/Bundle/' catalog > new
expect_lines 1 4 '^  '

# One slip makes all of those and their kits impossible, and each line points to it.
sed '6s/K0/K2/' catalog > new
expect_lines 4 18662 '^  K[it0-9]*  (new line 6)$'

cp new old
cp catalog new
expect_lines 1 18662 '^  K[it0-9]*  (old line 6)$'

# Each of these derivations is as long as the category is deep.
awk 'BEGIN {
  print "category K0"
  for (i = 1; i <= 1500; i++) print "category K" i " is K" i - 1
}' > old
sed '1s/$/ is nothing/' old > new
expect_lines 4 1501 '  (new line 1)$'

# A parent has 3,000 children and 300 names. Changing one name gives no child a line.
awk 'BEGIN {
  print "category G0"
  for (i = 1; i < 300; i++) print "category G" i " means G0"
  for (i = 0; i < 3000; i++) print "category C" i " is G0"
}' > old
sed 's/G299/Renamed/' old > new
expect_lines 1 4 '^  '
