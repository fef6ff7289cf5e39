# What the scripts here share. Each starts in an empty folder, with the built program's path in
# $PROGRAM. This file has no #! line, so it isn't run as a test.
set -eu

# A script may set these after reading this file.
time_limit=60  # How many seconds each run may take.
output=out     # Where each run's answer goes. Its messages go to the file err.

# Ends the script, and says which run of the program it was checking.
fail() {
  echo "${last_run-}: $*"
  exit 1
}

# expect_exit CODE ARGUMENT... runs the program. One that runs out of time exits with 124.
expect_exit() {
  expected_code=$1
  shift
  last_run=$*
  code=0
  timeout "$time_limit" "$PROGRAM" "$@" > "$output" 2> err || code=$?
  [ "$code" = "$expected_code" ] || fail "expected exit code $expected_code, got $code: $(cat err)"
}

run() {
  expect_exit 0 "$@"
}

# expect_equal WHAT FOUND EXPECTED
expect_equal() {
  [ "$2" = "$3" ] || fail "$1: expected $3, but got $2"
}

# expect_text FILE TEXT
expect_text() {
  grep -qF -- "$2" "$1" || fail "expected '$2' in $1, which begins: $(head "$1")"
}

# expect_lines COUNT PATTERN checks how many lines of the last answer match.
expect_lines() {
  expect_equal "lines that match '$2'" "$(grep -c -- "$2" "$output" || true)" "$1"
}

# expect_same_file FOUND EXPECTED
expect_same_file() {
  cmp -s "$1" "$2" || fail "$1 differs from $2: $(diff "$1" "$2" | head)"
}

# expect_report_of PLAIN ARGUMENT... checks that `classify ARGUMENT...` prints the report of the
# catalog PLAIN.
expect_report_of() {
  plain=$1
  shift
  run classify "$plain"
  mv "$output" "$plain.report"
  run classify "$@"
  expect_same_file "$output" "$plain.report"
}

# Prints a catalog of $1 kinds in a tree of exclusive siblings, and a kit for each. Nothing states
# how the kits are related, so their tree has to be deduced. Line 6 puts K1 under K0.
kinds_and_kits() {
  awk -v count="$1" 'BEGIN {
    print "relation contains\ntransitive contains\ncategory Bundle\ncategory K0"
    print "exclusive Bundle, K0"
    for (i = 1; i < count; i++) print "category K" i " is K" int((i - 1) / 6)
    for (i = 1; i + 5 < count; i += 6) {
      print "exclusive K" i ", K" i + 1 ", K" i + 2 ", K" i + 3 ", K" i + 4 ", K" i + 5
    }
    for (i = 0; i < count; i++) print "category Kit" i " means Bundle and contains some K" i
  }'
}

# Prints a catalog of the kinds K0 to K$1, each under the one before.
deep_kinds() {
  awk -v depth="$1" 'BEGIN {
    print "category K0"
    for (i = 1; i <= depth; i++) print "category K" i " is K" i - 1
  }'
}
