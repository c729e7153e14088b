#!/bin/sh
# Talks to the built program, $PROGRAM. It runs in an empty folder.
set -eu

expect_text() {
  grep -qF -- "$2" "$1" || { echo "expected '$2' in $1, but got: $(cat "$1")"; exit 1; }
}

echo '2020-05-01 rain, low swallows' | "$PROGRAM" --notes > out
expect_text out 'Diary, 2020-05-01: rain, low swallows.'
