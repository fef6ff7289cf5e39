#!/bin/sh
# Runs the built program, $PROGRAM, on catalogs whose categories fall under many unrelated ones.
# Each run takes a second or two, and would take minutes if those were compared pair by pair.
set -eu

# Runs the program, which has to succeed in good time, and saves what it prints in the file out.
run() {
  timeout 30 "$PROGRAM" "$@" > out || { echo "$*: exit code $?"; exit 1; }
}

# 500 chargers each fit 3,000 phones, since they have the plug that makes them UsbCChargers.
awk 'BEGIN {
  print "relation fits\nrelation has_plug\ncategory UsbC\ncategory Charger"
  print "category WallCharger is Charger\ncategory FastCharger is WallCharger"
  print "category UsbCCharger means Charger and has_plug some UsbC"
  for (i = 0; i < 3000; i++) {
    print "category Phone" i "\ncategory ForPhone" i " means fits some Phone" i
    print "every has_plug some UsbC fits some Phone" i
  }
  for (i = 0; i < 500; i++) print "category Model" i " is FastCharger and has_plug some UsbC"
}' > deduced
sed '/^category Model/s/$/ and UsbCCharger/' deduced > stated
run classify stated
mv out expected
run classify deduced
cmp out expected
run compare deduced stated
