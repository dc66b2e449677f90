#!/bin/sh
# Runs the built program, $PROGRAM, on real folders. It starts in an empty one.
set -eu

# shoot NAME PLACE... writes a pass whose frames count from 1, at those places along x.
shoot() {
  name=$1
  shift
  mkdir "$name"
  echo frame,x,y,z > "$name/rig.csv"
  frame=0
  for x in "$@"; do
    frame=$((frame + 1))
    echo "$frame,$x,0,0" >> "$name/rig.csv"
    echo "$name at $x" > "$name/f$frame.exr"
  done
}

# Runs a command, saves what it prints in the files printed and errors, and checks its exit code.
expect_exit() {
  expected_code=$1
  shift
  code=0
  "$@" > printed 2> errors || code=$?
  if [ "$code" != "$expected_code" ]; then
    echo "$*: expected exit code $expected_code, but got $code: $(cat errors)"
    exit 1
  fi
}

expect_text() {
  grep -qF -- "$2" "$1" || { echo "expected '$2' in $1, but got: $(cat "$1")"; exit 1; }
}

shoot key 0 10 20 30 40
shoot fill 60 40 20 0

expect_exit 0 "$PROGRAM" key fill --tolerance 0.5 --out lined
expect_text printed 'fill: backward at speed 2, 3 frames as 1-5'
[ "$(ls -A lined | xargs)" = 'fill key' ]
[ "$(ls -A lined/fill | xargs)" = 'fill.0001.exr fill.0003.exr fill.0005.exr' ]

# The new names are hard links, and not copies.
[ "$(stat -c %i lined/fill/fill.0001.exr)" = "$(stat -c %i fill/f4.exr)" ]
[ "$(stat -c %i lined/key/key.0002.exr)" = "$(stat -c %i key/f2.exr)" ]

# A pass that's given as . is named after its folder.
(cd key && "$PROGRAM" . ../fill --tolerance 0.5) > printed
expect_text printed 'key: the reference'

# A named pipe has no bytes either, but it isn't an empty frame.
shoot rim 0 10 20
mkfifo rim/f4.exr
expect_exit 2 "$PROGRAM" key rim --tolerance 0.5
expect_text errors "rim/f4.exr: it isn't a regular file"

expect_exit 2 "$PROGRAM" key missing --tolerance 0.5
expect_text errors 'no such file or folder'
