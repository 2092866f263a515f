#!/bin/sh
# Tests the output and exit codes of the built program, $PROGRAM. It runs in an empty folder.
set -eu

# Runs a command, saves what it prints in the files out and err, and checks its exit code.
expect_exit() {
  expected_code=$1
  shift
  code=0
  "$@" > out 2> err || code=$?
  if [ "$code" != "$expected_code" ]; then
    echo "$*: expected exit code $expected_code, but got $code: $(cat err)"
    exit 1
  fi
}

expect_text() {
  grep -qF -- "$2" "$1" || { echo "expected '$2' in $1, but got: $(cat "$1")"; exit 1; }
}

echo '<map></map>' > empty.ditamap
expect_exit 0 "$PROGRAM" empty.ditamap
expect_text out '<map/>'

# A warning doesn't stop the output, and a map can reach files above its own folder.
mkdir maps
echo '<map><topicref href="../my%20topic.dita"/></map>' > maps/root.ditamap
echo '<topic id="t"><title><ph keyref="name">Ours</ph></title></topic>' > 'my topic.dita'
expect_exit 0 "$PROGRAM" maps/root.ditamap
expect_text out Ours
expect_text err 'my topic.dita:1: warning:'

# Through this link, each lap of the cycle has a longer path. The run still has to end.
ln -s . again
echo '<map><mapref href="again/loop.ditamap"/></map>' > loop.ditamap
expect_exit 1 "$PROGRAM" loop.ditamap
test ! -s out

if [ -w /dev/full ]; then
  expect_exit 3 sh -c '"$PROGRAM" empty.ditamap > /dev/full'
fi

expect_exit 2 "$PROGRAM" missing
expect_text err 'no such file or folder'

expect_exit 0 "$PROGRAM" --help
expect_text out usage
