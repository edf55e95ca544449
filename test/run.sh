#!/bin/sh
# Tests the output and exit codes of the built program, $PROGRAM. It runs in an empty folder.
set -eu

# Runs a command, saves what it prints in the files out and err, and checks its exit code.
expect_exit() {
  expected_code=$1
  shift
  code=0
  "$@" > out 2> err || code=$?
  if [ "$code" != "$expected_code" ]; then
    echo "$*: expected exit code $expected_code, but got $code: $(cat err)"
    exit 1
  fi
}

expect_text() {
  grep -qF -- "$2" "$1" || { echo "expected '$2' in $1, but got: $(cat "$1")"; exit 1; }
}

cat > bank <<'END'
template: squares
versions: 3
draw: x from 1 to 4
ask: What is {x} squared?
answer: x^2 to 0 places
mistake: doubled = 2 * x
END
expect_exit 0 "$PROGRAM" bank --out pools.json
expect_text pools.json 'What is 3 squared?'
expect_exit 0 "$PROGRAM" bank
diff pools.json out

sed 's/versions: 3/versions: 4/' bank > greedy
expect_exit 1 "$PROGRAM" greedy
expect_text err 'Too few versions: squares'

expect_exit 2 "$PROGRAM" missing
expect_text err 'no such file or folder'

expect_exit 0 "$PROGRAM" --help
expect_text out usage
