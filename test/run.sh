#!/bin/sh
# Tests the output and exit codes of the built program, $PROGRAM. It runs in an empty folder.
set -eu

# Runs a command, saves what it prints in the files out and err, and checks its exit code.
expect_exit() {
  expected_code=$1
  shift
  code=0
  "$@" > out 2> err || code=$?
  if [ "$code" != "$expected_code" ]; then
    echo "$*: expected exit code $expected_code, but got $code: $(cat err)"
    exit 1
  fi
}

expect_text() {
  grep -qF -- "$2" "$1" || { echo "expected '$2' in $1, but got: $(cat "$1")"; exit 1; }
}

printf 'write W R AY1 T\nright R AY1 T\n' > words
printf 'W - 0.25\n' > costs

printf 'write | editor | edits\nright | mail | sends\n' > commands
expect_exit 0 "$PROGRAM" commands -p words -c costs
expect_text out '0 collisions among 2 checked commands'

printf 'write | * | edits\nright | mail | sends\n' > commands
expect_exit 1 "$PROGRAM" commands -p words -c costs
expect_text out '1. "write" sounds like "right" in mail, at distance 0.25'

printf '# mine' > known
expect_exit 0 "$PROGRAM" commands -p words -c costs -k known -r 1
expect_text err 'write | right | mail | sends | 0.25'
printf '# mine\nwrite | right | mail | sends | 0.25\n' | cmp - known
expect_exit 0 "$PROGRAM" commands -p words -c costs -k known
expect_text out 'Known and not shown: 1'

expect_exit 3 "$PROGRAM" commands -p words -c costs -k missing/known -r 1
expect_text err "can't be written"
test ! -s out

printf 'W R AY\n' > sounds
expect_exit 2 "$PROGRAM" commands -p words -c costs -s sounds
expect_text err 'words: line 1: "T" isn'

if [ -c /dev/full ]; then
  expect_exit 3 sh -c '"$0" commands -p words -c costs > /dev/full' "$PROGRAM"
  expect_text err 'the report is incomplete'
fi

expect_exit 2 "$PROGRAM" missing -p words -c costs
expect_text err 'no such file or folder'

expect_exit 0 "$PROGRAM" --help
expect_text out usage
