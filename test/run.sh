#!/bin/sh
# Tests the output and exit codes of the built program, $PROGRAM. It runs in an empty folder.
set -eu

# Runs a command, saves what it prints in the files out and err, and checks its exit code.
expect_exit() {
  expected_code=$1
  shift
  code=0
  "$@" > out 2> err || code=$?
  if [ "$code" != "$expected_code" ]; then
    echo "$*: expected exit code $expected_code, but got $code: $(cat err)"
    exit 1
  fi
}

expect_text() {
  grep -qF -- "$2" "$1" || { echo "expected '$2' in $1, but got: $(cat "$1")"; exit 1; }
}

printf '\000\377' > in
echo '0 1 active' > expected
expect_exit 0 "$PROGRAM" edges in
diff expected out

# A file of several parts gives the same edges by name, redirected, piped and through a named pipe.
{ head -c 4194303 /dev/zero; printf '\200\200\377'; head -c 5000000 /dev/zero; } > long
printf '4194302 4194305 active\n4194305 4194306 idle\n' > expected
"$PROGRAM" edges long | diff expected -
"$PROGRAM" edges - < long | diff expected -
cat long | "$PROGRAM" edges - | diff expected -
mkfifo fifo
cat long > fifo &
"$PROGRAM" edges fifo | diff expected -
wait

expect_exit 2 "$PROGRAM" edges missing
expect_text err 'no such file or folder'

expect_exit 0 "$PROGRAM" --help
expect_text out usage
