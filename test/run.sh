#!/bin/sh
# Tests the output and exit codes of the built program, $PROGRAM. It runs in an empty folder.
set -eu

# Runs a command, saves what it prints in the files out and err, and checks its exit code.
expect_exit() {
  expected_code=$1
  shift
  code=0
  "$@" > out 2> err || code=$?
  if [ "$code" != "$expected_code" ]; then
    echo "$*: expected exit code $expected_code, but got $code: $(cat err)"
    exit 1
  fi
}

expect_text() {
  grep -qF -- "$2" "$1" || { echo "expected '$2' in $1, but got: $(cat "$1")"; exit 1; }
}

cat > clues <<'END'
Newspaper: [the mill closed] on 17 October 1952
Agnes: [we moved] the spring after [the mill closed]
Agnes: [we moved] on a Saturday
END
expect_exit 0 "$PROGRAM" clues
expect_text out '1953-03-07 to 1953-05-30: we moved'

echo 'Walter: [we moved] in 1955' >> clues
expect_exit 1 "$PROGRAM" < clues
expect_text out "Lines 1, 2 and 4 can't all be true."

# With no date to stop it, this circle runs through the whole calendar.
printf 'Agnes: [a] before [b]\nWalter: [b] before [a]\n' > circle
expect_exit 1 "$PROGRAM" circle
expect_text out "Lines 1 and 2 can't both be true."

echo 'Walter: [we moved] long ago' >> clues
expect_exit 2 "$PROGRAM" clues
expect_text err 'line 5: expected'

expect_exit 2 "$PROGRAM" missing
expect_text err 'no such file or folder'

expect_exit 0 "$PROGRAM" --help
expect_text out usage
