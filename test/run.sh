#!/bin/sh
# Tests the output and exit codes of the built program, $PROGRAM. It runs in an empty folder.
set -eu

# Runs a command, saves what it prints in the files out and err, and checks its exit code.
expect_exit() {
  expected_code=$1
  shift
  code=0
  "$@" > out 2> err || code=$?
  if [ "$code" != "$expected_code" ]; then
    echo "$*: expected exit code $expected_code, but got $code: $(cat err)"
    exit 1
  fi
}

expect_text() {
  grep -qF -- "$2" "$1" || { echo "expected '$2' in $1, but got: $(cat "$1")"; exit 1; }
}

cat > rows.csv <<END
site,pen,week,feed,kg
Nordvik,P1,2027-W09,Grower,100
Nordvik,P2,2027-W09,Grower,200
Nordvik,P3,2027-W09,Grower,400
END
expect_exit 0 "$PROGRAM" farm init
expect_exit 0 "$PROGRAM" farm import rows.csv
expect_exit 0 "$PROGRAM" farm export
diff rows.csv out

cp farm/plan saved
expect_exit 0 "$PROGRAM" farm set month=2027-03 1000 --hold pen=P1
expect_exit 1 "$PROGRAM" farm set month=2027-03 99 --hold pen=P1 --commit
expect_text err "no lower than 100 kg, because of hold 'pen=P1'"
cmp saved farm/plan

expect_exit 0 "$PROGRAM" farm set month=2027-03 1000 --hold pen=P1 --commit --revision 1
expect_exit 0 "$PROGRAM" farm show pen=P3
expect_text out 'pen=P3: 600 kg'

# Three planners commit at once, and each one's change is kept.
for pen in 1 2 3; do "$PROGRAM" farm set "pen=P$pen" "${pen}000" --commit > "out$pen" & done
wait
expect_exit 0 "$PROGRAM" farm show
expect_text out 'all: 6000 kg'

expect_exit 3 "$PROGRAM" missing show
expect_text err 'has no plan'

expect_exit 0 "$PROGRAM" --help
expect_text out usage
