#!/bin/sh
# Runs `classify` and `compare` on catalogs whose categories fall under many unrelated ones. Each
# run takes a second or two, and would take minutes if those were compared pair by pair.
. "$(dirname "$0")/common.sh"
time_limit=30

# 500 chargers each fit 3,000 phones, since they have the plug that makes them UsbCChargers.
awk 'BEGIN {
  print "relation fits\nrelation has_plug\ncategory UsbC\ncategory Charger"
  print "category WallCharger is Charger\ncategory FastCharger is WallCharger"
  print "category UsbCCharger means Charger and has_plug some UsbC"
  for (i = 0; i < 3000; i++) {
    print "category Phone" i "\ncategory ForPhone" i " means fits some Phone" i
    print "every has_plug some UsbC fits some Phone" i
  }
  for (i = 0; i < 500; i++) print "category Model" i " is FastCharger and has_plug some UsbC"
}' > deduced
sed '/^category Model/s/$/ and UsbCCharger/' deduced > stated
expect_report_of stated deduced
run compare deduced stated

# It has to be as quick whatever the broader categories are like, and whichever are deduced first.
# Here 200 leaves each fall under 5,000 kinds, which form chains of the length $1. They're stated in
# the order of the multiples of $2. If $3 is 1, a hub comes between, and is deduced after them.
expect_parents() {
  awk -v length_of_chain="$1" -v stride="$2" -v has_hub="$3" 'BEGIN {
    print "relation has\ncategory Plug"
    for (i = 0; i < 5000; i++) print "category K" i (i % length_of_chain ? " is K" i - 1 : "")
    for (i = 1; i <= 5000; i++) print "every has some Plug is K" i * stride % 5000
    if (has_hub) print "category Hub means has some Plug"
    for (i = 0; i < 200; i++) print "category Leaf" i " has some Plug"
  }' > "chains-$1-$2-$3"
  run classify "chains-$1-$2-$3"
  expect_lines $(($3 ? 200 : 200 * 5000 / $1)) '^ *Leaf'
}

for has_hub in 1 0; do
  for length_of_chain in 1 4 100; do
    for stride in 1 4999 1931; do expect_parents $length_of_chain $stride $has_hub; done
  done
done
