#!/bin/sh
# Tests the output and exit codes of each command, with real files and streams.
. "$(dirname "$0")/common.sh"

printf 'category レンズ\ncategory ズーム is レンズ\n' > in
expect_exit 0 classify in
expect_text out '    ズーム'

expect_exit 2 classify missing
expect_text err 'no such file or folder'

expect_exit 0 explain in ズーム レンズ
expect_exit 1 explain in レンズ ズーム

printf 'category レンズ is nothing\ncategory ズーム is レンズ\n' > slip
expect_exit 0 compare in in
expect_exit 1 compare slip - < in
expect_exit 4 compare in slip

# Lost output isn't mistaken for an answer, of any sort.
if [ -c /dev/full ]; then
  output=/dev/full
  for arguments in "classify in" "explain in レンズ ズーム" "compare in in" "compare in slip"; do
    expect_exit 3 $arguments
    expect_text err 'the output is incomplete'
  done
  output=out
fi

expect_exit 0 --help
expect_text out usage
