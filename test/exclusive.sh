#!/bin/sh
# Runs `classify` on catalogs in which broad kinds are on many exclusive lines. Each takes about a
# second, and would take minutes if its time grew with the square of its size.
. "$(dirname "$0")/common.sh"
time_limit=30

# Repeats the statements in $1 for 60,000 kinds of item, with a number in place of each @. The
# category Odd fits the description in $2, and has to be the last of $3 that are impossible.
expect_impossible() {
  awk -v statements="$1" -v odd="$2" 'BEGIN {
    print "relation contains\ncategory Bundle\ncategory Service\ncategory Used"
    count = split("category K@; category J@; " statements, pieces, "@")
    for (i = 0; i < 60000; i++) {
      for (at = 1; at < count; at++) printf "%s%d", pieces[at], i
      print pieces[count]
    }
    print "category Odd is " odd
  }' | tr ';' '\n' > catalog
  run classify catalog
  expect_equal "$1" "$(sed '1,/^Impossible/d' out | awk 'END { print NR, $1 }')" "$3 Odd"
}

kit='category Kit@ means Bundle and contains some K@'

# Two broad kinds have lines of their own, and each kit falls under both.
expect_impossible "exclusive Bundle, K@; exclusive J@, Used; $kit and Used" "Kit7 and J59999" 1

# Two broad kinds share their lines.
expect_impossible "exclusive Service, K@, Bundle; $kit" "Kit7 and Service" 1

# Every kit is impossible, by every one of those lines.
expect_impossible "exclusive Service, K@, Bundle; $kit and Service" "Kit7" 60001

# A single broad kind is on every line, and excludes one narrow kind on each.
expect_impossible "exclusive Bundle, K@; $kit" "Kit7 and K59999" 1

# The same, where the broad kind is a description and not a category, and each line has three kinds.
expect_impossible "exclusive K@, J@, contains some anything; $kit" "Kit7 and J0" 1
