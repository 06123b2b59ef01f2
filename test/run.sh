#!/bin/sh
# Runs the built program, $PROGRAM, on the examples. It starts in an empty folder.
set -eu
examples=$(dirname "$0")/../examples

# Runs a command, saves what it prints in the files out and err, and checks its exit code.
expect_exit() {
  expected_code=$1
  shift
  code=0
  "$@" > out 2> err || code=$?
  if [ "$code" != "$expected_code" ]; then
    echo "$*: expected exit code $expected_code, but got $code: $(cat out err)"
    exit 1
  fi
}

expect_text() {
  grep -qF -- "$2" "$1" || { echo "expected '$2' in $1, but got: $(cat "$1")"; exit 1; }
}

for name in dogleg corner-sofa on-end; do
  expect_exit 0 "$PROGRAM" solve "$examples/$name.plan" --evidence route --picture route.svg
  expect_exit 0 "$PROGRAM" check "$examples/$name.plan" route
  expect_text out 'The route holds'
done

expect_exit 1 "$PROGRAM" solve "$examples/three-seater.plan" --evidence proof
expect_exit 0 "$PROGRAM" check "$examples/three-seater.plan" proof
expect_text out 'The barrier holds'
expect_exit 1 "$PROGRAM" check "$examples/dogleg.plan" proof

expect_exit 2 "$PROGRAM" solve missing
expect_text err 'no such file or folder'

# An answer that couldn't be saved mustn't look like one that was.
expect_exit 2 "$PROGRAM" solve "$examples/dogleg.plan" --evidence no-folder/route
