#!/bin/sh
# However a plan's folder is written, every command of the built program prints the same, exits the
# same, and leaves the same file there.
set -eu

top=$PWD
printf 'site,pen,week,feed,kg\nNordvik,P1,2027-W09,Grower,100\nNordvik,P2,2027-W09,Grower,0\n' > rows.csv

# Runs every command on a new plan in farm. They run in the folder $1, which is made if it's missing,
# and call the plan's folder $2.
transcript() (
  rm -rf farm
  mkdir -p "$1"
  cd "$1"
  folder=$2
  plan() { "$PROGRAM" "$folder" "$@" 2>&1 || echo "exit code $?"; }

  plan init
  plan import "$top/rows.csv"
  plan import "$top/rows.csv"
  plan remove pen=P2
  plan rename pen P1 P5
  plan set all 200
  plan set all 200 --commit
  plan lock vet all
  plan limit silo all --max 200
  plan set all 300 --commit
  plan locks
  plan unlock vet
  plan unlimit silo
  plan show
  plan export
  plan history
  cksum < "$top/farm/plan"
)

transcript . farm > expected
grep -q '^8: unlimit' expected

check() {
  transcript "$1" "$2" > got
  diff expected got || { echo "in $1, the folder $2 isn't treated as farm is"; exit 1; }
}

for ending in '' / /. /./ //. /./.; do
  check . "farm$ending"
  check . "./farm$ending"
  check . "$top/farm$ending"
  check farm ".$ending"
  check farm/inner "..$ending"
done
