#!/bin/sh
# Tests the output and exit codes of the built program, $PROGRAM. It runs in an empty folder.
set -eu

# Runs a command, saves what it prints in the files out and err, and checks its exit code.
expect_exit() {
  expected_code=$1
  shift
  code=0
  "$@" > out 2> err || code=$?
  if [ "$code" != "$expected_code" ]; then
    echo "$*: expected exit code $expected_code, but got $code: $(cat err)"
    exit 1
  fi
}

expect_text() {
  grep -qF -- "$2" "$1" || { echo "expected '$2' in $1, but got: $(cat "$1")"; exit 1; }
}

cat > awning <<'END'
wall a 0 4 3
wall b 4 4 3
pole c 4 0 3 2.5
pole d 0 0 3 2.5
cord 1 a b c d a
seating guests 1 1 3 3
END
expect_exit 0 "$PROGRAM" awning
expect_text out 'READY: no hollows'

expect_exit 1 "$PROGRAM" - --tries 1 < awning
expect_text out 'NOT READY: water would pool'

printf '\377' > binary
expect_exit 2 "$PROGRAM" binary
expect_text err "isn't UTF-8"

expect_exit 2 "$PROGRAM" missing
expect_text err 'no such file or folder'

expect_exit 0 "$PROGRAM" --help
expect_text out usage
