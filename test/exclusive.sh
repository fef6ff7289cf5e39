#!/bin/sh
# Runs the built program, $PROGRAM, on catalogs in which a broad kind is on many exclusive lines.
# Each takes about a second, and would take minutes if its time grew with the square of its size.
set -eu

awk 'BEGIN {
  print "relation contains\ncategory Bundle"
  for (i = 0; i < 60000; i++) {
    print "category K" i "\nexclusive Bundle, K" i
    print "category Kit" i " means Bundle and contains some K" i
  }
  print "category Odd is Kit7 and K59999"
}' > catalog
timeout 30 "$PROGRAM" classify catalog > out || { echo "kits: exit code $?"; exit 1; }
[ "$(sed -n '/^Impossible/,$p' out | tr '\n' '|')" = "Impossible categories:|  Odd|" ]
