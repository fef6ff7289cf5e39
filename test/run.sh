#!/bin/sh
# Tests the output and exit codes of the built program, $PROGRAM. It runs in an empty folder.
set -eu

# Runs a command, saves what it prints in the files out and err, and checks its exit code.
expect_exit() {
  expected_code=$1
  shift
  code=0
  "$@" > out 2> err || code=$?
  if [ "$code" != "$expected_code" ]; then
    echo "$*: expected exit code $expected_code, but got $code: $(cat err)"
    exit 1
  fi
}

expect_text() {
  grep -qF -- "$2" "$1" || { echo "expected '$2' in $1, but got: $(cat "$1")"; exit 1; }
}

printf 'category レンズ\ncategory ズーム is レンズ\n' > in
expect_exit 0 "$PROGRAM" classify in
expect_text out '    ズーム'

expect_exit 2 "$PROGRAM" classify missing
expect_text err 'no such file or folder'

expect_exit 0 "$PROGRAM" explain in ズーム レンズ
expect_exit 1 "$PROGRAM" explain in レンズ ズーム

printf 'category レンズ is nothing\ncategory ズーム is レンズ\n' > slip
expect_exit 0 "$PROGRAM" compare in in
expect_exit 1 "$PROGRAM" compare slip - < in
expect_exit 4 "$PROGRAM" compare in slip

# Lost output isn't mistaken for an answer, of any sort.
if [ -c /dev/full ]; then
  for arguments in "classify in" "explain in レンズ ズーム" "compare in in" "compare in slip"; do
    expect_exit 3 sh -c "\"\$PROGRAM\" $arguments > /dev/full"
    expect_text err 'the output is incomplete'
  done
fi

expect_exit 0 "$PROGRAM" --help
expect_text out usage
