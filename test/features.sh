#!/bin/sh
# Runs each command on catalogs whose categories each list many features on one line. Each run takes
# about a second, and would take minutes if its time grew with the square of the catalog's size.
. "$(dirname "$0")/common.sh"
time_limit=20

# The report has to be the one that's printed when each feature has a line of its own.
expect_same_when_separate() {
  awk '$3 == "is" { gsub(/ and /, "\nevery " $2 " is ") } { print }' "$1" > separate
  expect_report_of separate "$1"
}

# 20,000 models have between a fifth and nearly all of 30 features, which are shuffled if $1 is 1.
models() {
  awk -v is_shuffled="$1" 'BEGIN {
    print "category Phone"
    for (f = 0; f < 30; f++) print "category Feature" f
    x = 1
    for (i = 0; i < 20000; i++) {
      count = 0
      for (f = 0; f < 30; f++) {
        x = x * 16807 % 2147483647
        if (x % 100 >= 20 + 8 * (i % 10)) continue
        count++
        at = is_shuffled ? 1 + int(x / 100) % count : count
        listed[count] = listed[at]
        listed[at] = f
      }
      printf "category Model%d is Phone", i
      for (at = 1; at <= count; at++) printf " and Feature%d", listed[at]
      print ""
    }
  }'
}

models 0 > ordered
expect_same_when_separate ordered
run explain ordered Model0 Phone
expect_text out 'every Model0 is Phone  (from 1)'
run compare ordered separate

models 1 > shuffled
expect_same_when_separate shuffled

# 10,000 kits each inherit the attributes of five parts, out of 2,000 that have about 20 of 30.
awk 'BEGIN {
  print "relation has\nrelation contains\ncontains then has implies has"
  print "category Part\ncategory Kit\ncategory Equipped means Kit and has some Attribute0"
  for (a = 0; a < 30; a++) print "category Attribute" a
  x = 1
  for (i = 0; i < 2000; i++) {
    printf "category Part%d is Part", i
    for (a = 0; a < 30; a++) {
      x = x * 16807 % 2147483647
      if (x % 3) printf " and has some Attribute%d", a
    }
    print ""
  }
  for (i = 0; i < 10000; i++) {
    printf "category Kit%d is Kit", i
    for (part = 0; part < 5; part++) {
      x = x * 16807 % 2147483647
      printf " and contains some Part%d", x % 2000
    }
    print ""
  }
}' > kits
expect_same_when_separate kits
