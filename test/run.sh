#!/bin/sh
# Tests the output and exit codes of the built program, $PROGRAM. It runs in an empty folder.
set -eu

# Runs a command, saves what it prints in the files out and err, and checks its exit code.
expect_exit() {
  expected_code=$1
  shift
  code=0
  "$@" > out 2> err || code=$?
  if [ "$code" != "$expected_code" ]; then
    echo "$*: expected exit code $expected_code, but got $code: $(cat err)"
    exit 1
  fi
}

expect_text() {
  grep -qF -- "$2" "$1" || { echo "expected '$2' in $1, but got: $(cat "$1")"; exit 1; }
}

cat > wicket.gate <<'END'
tube 40
bar 14
max-gap 100
hinge 30
latch 10
*=T=*
H | H
*=T=*
END

expect_exit 0 "$PROGRAM" wicket.gate --width 334 --height 1000
expect_text out 'Opening  334 = hinge 30 + uprights 94 + gaps 200 + latch 10'

expect_exit 1 "$PROGRAM" wicket.gate --width 335 --height 1000
expect_text err 'would be 101 mm, and max-gap is 100'

expect_exit 2 "$PROGRAM" missing --width 334 --height 1000
expect_text err 'no such file or folder'

expect_exit 0 "$PROGRAM" --help
expect_text out usage
expect_text out '--gap MM'
