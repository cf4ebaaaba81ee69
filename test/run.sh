#!/bin/sh
# Tests the output and exit codes of the built program, $PROGRAM. It runs in an empty folder.
set -eu

# Runs a command, saves what it prints in the files out and err, and checks its exit code.
expect_exit() {
  expected_code=$1
  shift
  code=0
  "$@" > out 2> err || code=$?
  if [ "$code" != "$expected_code" ]; then
    echo "$*: expected exit code $expected_code, but got $code: $(cat err)"
    exit 1
  fi
}

expect_text() {
  grep -qF -- "$2" "$1" || { echo "expected '$2' in $1, but got: $(cat "$1")"; exit 1; }
}

cat > chart.txt <<'END'
        Mar 2027
Week of 1   8   15  22
Dredge  ~~~~~~~+
Inspect        +---->@
END

expect_exit 0 "$PROGRAM" dates chart.txt
expect_text out '2027-03-01 to 2027-03-14'

cp chart.txt original.txt
expect_exit 0 "$PROGRAM" delay chart.txt dredge 1
diff chart.txt original.txt

cat > expected.txt <<'END'
        Mar 2027
Week of 1   8   15  22  29
Dredge          ~~~~~~~~+
Inspect              @--<
END

expect_exit 1 "$PROGRAM" delay chart.txt dredge 2 --write
expect_text out 'MISSED: Inspect, pinned to 2027-03-22, is missed by 1 week'
diff chart.txt expected.txt

# Linux has this device, which acts as a full disk.
if [ -c /dev/full ]; then
  expect_exit 1 sh -c '"$PROGRAM" dates chart.txt > /dev/full'
  expect_text err 'the report was cut short'
fi

expect_exit 2 "$PROGRAM" dates missing
expect_text err 'no such file or folder'

expect_exit 0 "$PROGRAM" --help
expect_text out usage
