#!/bin/sh
# Tests the output and exit codes of the built program, $PROGRAM. It runs in an empty folder.
set -eu

# Runs a command, saves what it prints in the files out and err, and checks its exit code.
expect_exit() {
  expected_code=$1
  shift
  code=0
  "$@" > out 2> err || code=$?
  if [ "$code" != "$expected_code" ]; then
    echo "$*: expected exit code $expected_code, but got $code: $(cat err)"
    exit 1
  fi
}

expect_text() {
  grep -qF -- "$2" "$1" || { echo "expected '$2' in $1, but got: $(cat "$1")"; exit 1; }
}

echo '<map></map>' > empty.ditamap
expect_exit 0 "$PROGRAM" empty.ditamap
expect_text out '<map/>'

# A warning doesn't stop the output, and a map can reach files above its own folder.
mkdir maps
echo '<map><topicref href="../my%20topic.dita"/></map>' > maps/root.ditamap
echo '<topic id="t"><title><ph keyref="name">Ours</ph></title></topic>' > 'my topic.dita'
expect_exit 0 "$PROGRAM" maps/root.ditamap
expect_text out Ours
expect_text err 'my topic.dita:1: warning:'

# Through these links, each lap of the cycle has a longer path, and twice as many ways in.
mkdir kettle blender
ln -s ../blender kettle/other
ln -s ../kettle blender/other
echo '<map><mapref href="other/m.ditamap"/><mapref href="other/m.ditamap"/></map>' > kettle/m.ditamap
cp kettle/m.ditamap blender/m.ditamap
expect_exit 1 timeout 10 "$PROGRAM" kettle/m.ditamap
test ! -s out
expect_text err 'circular inclusion'
expect_text err 'leads to kettle/other/m.ditamap:1 <map>'

# A linked topic borrows from beside its link, so each product can have its own warnings.
echo '<topic id="t"><p conref="own.dita#t/p"/></topic>' > shared.dita
for product in kettle blender; do
  ln -s ../shared.dita $product/shared.dita
  echo "<topic id='t'><p id='p'>for the $product</p></topic>" > $product/own.dita
done
echo '<map><topicref href="kettle/shared.dita"/><topicref href="blender/shared.dita"/></map>' > both.ditamap
expect_exit 0 "$PROGRAM" both.ditamap
expect_text out 'for the kettle'
expect_text out 'for the blender'

# Reading a pipe or a device might never end, whether it's a chapter or is searched for a push.
mkfifo pipe
for target in pipe /dev/null; do
  echo "<map><topicref href='$target'/></map>" > special.ditamap
  expect_exit 1 timeout 10 "$PROGRAM" special.ditamap
  expect_text err "a pipe, a socket or a device"
  echo "<map><keydef keys='k' href='$target'/></map>" > special.ditamap
  expect_exit 0 timeout 10 "$PROGRAM" special.ditamap
  expect_text err 'any push in this topic is missed'
done

if [ -w /dev/full ]; then
  expect_exit 3 sh -c '"$PROGRAM" empty.ditamap > /dev/full'
fi

expect_exit 2 "$PROGRAM" missing
expect_text err 'no such file or folder'

expect_exit 0 "$PROGRAM" --help
expect_text out usage
