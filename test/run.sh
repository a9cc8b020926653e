#!/bin/sh
# Tests the output and exit codes of the built program, $PROGRAM. It runs in an empty folder.
set -eu

# Runs a command, saves what it prints in the files out and err, and checks its exit code.
expect_exit() {
  expected_code=$1
  shift
  code=0
  "$@" > out 2> err || code=$?
  if [ "$code" != "$expected_code" ]; then
    echo "$*: expected exit code $expected_code, but got $code: $(cat err)"
    exit 1
  fi
}

expect_text() {
  grep -qF -- "$2" "$1" || { echo "expected '$2' in $1, but got: $(cat "$1")"; exit 1; }
}

expect_exit 2 "$PROGRAM" missing work
expect_text err 'no such file or folder'

expect_exit 0 "$PROGRAM" --help
expect_text out usage
expect_text out '--case NAME'

cat > design <<'END'
material oak 11000 690
section post rectangle 100 100
joint foot 0 0 0
joint head 0 0 2.2
beam post foot head oak post
support foot x y z rx ry rz
load head z -50
END

expect_exit 4 "$PROGRAM" design work --max-blocks 0
expect_exit 0 "$PROGRAM" design work
expect_text out 'head   0.000  0.000  -1.000'

# The lock is the system's, so any program that holds it keeps a run out.
expect_exit 3 flock work "$PROGRAM" design work
expect_text err 'another run is using the work file'

# A work file has to be a regular file.
mkfifo pipe
mkdir folder
for work in pipe folder /dev/null; do
  expect_exit 3 "$PROGRAM" design $work
done
expect_text err "/dev/null: this isn't a work file"

expect_exit 3 sh -c '"$PROGRAM" design work > /dev/full'
expect_text err 'the report is incomplete'

# Takes a load case's name, and that name as it's printed.
expect_shown() {
  sed "s/^load/case $1\nload/" design > named
  expect_exit 0 "$PROGRAM" --case "$1" named work --max-blocks 0
  expect_text out "Load case $2"
  expect_text out 'head   0.000  0.000  -1.000'
}

# Any load case can be named. The last name is one of the unprintable characters that stand for an
# argument's stray bytes.
for name in -y --help Föhn; do expect_shown "$name" "$name"; done
expect_shown "$(printf '\364\217\273\277')" '�'

# A design with no `case` line has no load case, not even one with an empty name.
expect_exit 2 "$PROGRAM" design unmade --case ''
expect_text err 'no load case'
test ! -e unmade
