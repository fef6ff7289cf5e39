#!/bin/sh
# Runs the built program, $PROGRAM, on catalogs in which broad kinds are on many exclusive lines.
# Each takes about a second, and would take minutes if its time grew with the square of its size.
set -eu

# Repeats the statements for 60,000 kinds of item, with a number in place of each @. The category
# Odd fits the description in $2, and has to be the last of $3 that are impossible.
expect_quick() {
  awk -v statements="$1" -v odd="$2" 'BEGIN {
    print "relation contains\ncategory Bundle\ncategory Service\ncategory Used"
    count = split("category K@; category J@; " statements, pieces, "@")
    for (i = 0; i < 60000; i++) {
      for (at = 1; at < count; at++) printf "%s%d", pieces[at], i
      print pieces[count]
    }
    print "category Odd is " odd
  }' | tr ';' '\n' > catalog
  timeout 30 "$PROGRAM" classify catalog > out || { echo "$1: exit code $?"; exit 1; }
  found="$(sed '1,/^Impossible/d' out | awk 'END { print NR, $1 }')"
  [ "$found" = "$3 Odd" ] || { echo "$1: got $found"; exit 1; }
}

kit='category Kit@ means Bundle and contains some K@'

# Two broad kinds have lines of their own, and each kit falls under both.
expect_quick "exclusive Bundle, K@; exclusive J@, Used; $kit and Used" "Kit7 and J59999" 1

# Two broad kinds share their lines.
expect_quick "exclusive Service, K@, Bundle; $kit" "Kit7 and Service" 1

# Every kit is impossible, by every one of those lines.
expect_quick "exclusive Service, K@, Bundle; $kit and Service" "Kit7" 60001

# There's one, which is a category or a description, on lines that are short or longer.
expect_quick "exclusive Bundle, K@; $kit" "Kit7 and K59999" 1
expect_quick "exclusive K@, J@, contains some anything; $kit" "Kit7 and J0" 1
