#!/bin/sh
# Tests the output and exit codes of the built program, $PROGRAM. It runs in an empty folder.
set -eu

# Runs a command, saves what it prints in the files out and err, and checks its exit code.
expect_exit() {
  expected_code=$1
  shift
  code=0
  "$@" > out 2> err || code=$?
  if [ "$code" != "$expected_code" ]; then
    echo "$*: expected exit code $expected_code, but got $code: $(cat err)"
    exit 1
  fi
}

expect_text() {
  grep -qF -- "$2" "$1" || { echo "expected '$2' in $1, but got: $(cat "$1")"; exit 1; }
}

cat > rows.csv <<END
site,pen,week,feed,kg
Nordvik,P1,2027-W09,Grower,100
Nordvik,P2,2027-W09,Grower,200
Nordvik,P3,2027-W09,Grower,400
END
expect_exit 0 "$PROGRAM" farm init
expect_exit 0 "$PROGRAM" farm import rows.csv
expect_exit 0 "$PROGRAM" farm export
diff rows.csv out

expect_exit 3 "$PROGRAM" missing show
expect_text err 'has no plan'

expect_exit 0 "$PROGRAM" --help
expect_text out usage
