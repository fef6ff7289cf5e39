#!/bin/sh
# Runs each example in README.md, which has to print just what's shown there.
. "$(dirname "$0")/common.sh"

project=$(cd "$(dirname "$0")/.." && pwd)
mkdir tmp
ln -s "$PROGRAM" tmp/main
ln -s "$project/examples" examples

awk '/^```/ { is_example = $0 == "```console"; next } is_example' "$project/README.md" > shown
expect_text shown '$ tmp/main classify'

# Some examples exit with a code other than 0. run.sh tests those codes.
sed -n 's/^\$ //p' shown | while read -r command; do
  echo "\$ $command"
  timeout "$time_limit" sh -c "$command" < /dev/null 2>&1 || true
done > printed
expect_same_file printed shown
