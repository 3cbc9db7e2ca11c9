#!/bin/sh
# Edits the grand total of 300,000 rows with the built program, and adds up the export with awk.
set -eu

awk 'BEGIN {
  print "site,pen,week,feed,kg,biomass"
  for (site = 1; site <= 40; site++) for (pen = 1; pen <= 12; pen++)
    for (year = 2026; year <= 2028; year++) for (week = 1; week <= 52; week++)
      for (feed = 1; feed <= 4; feed++) {
        n++
        printf "S%d,P%d,%d-W%02d,F%d,%d,%d.5\n", site, pen, year, week, feed, n * 7919 % 9000, n % 499
      }
}' > rows.csv

# Adds up the rows of a file whose site matches a pattern.
total() {
  awk -F, -v site="^$2\$" 'NR > 1 && $1 ~ site { sum += $5 } END { printf "%.0f", sum }' "$1"
}

most=$(($(total rows.csv S2) + 1001))
least=$((most - 5000))
"$PROGRAM" farm init
"$PROGRAM" farm import rows.csv
"$PROGRAM" farm lock order site=S1
"$PROGRAM" farm limit barge site=S2 --min "$least" --max "$most"

# Sets the grand total, and checks it, the locked site and the limited one.
check_edit() {
  "$PROGRAM" farm set all "$1" --by "$2" --commit > writes
  "$PROGRAM" farm export > after.csv
  test "$(total after.csv '.*')" = "$1"
  test "$(total after.csv S1)" = "$(total rows.csv S1)"
  test "$(total after.csv S2)" = "$3"
}

check_edit 2000000001 kg "$most"
check_edit 100000003 biomass "$least"

# Moves feed to one pen of every site, while each limited site has to stay just where it is.
"$PROGRAM" farm unlock order
"$PROGRAM" farm lock order all
for site in 3 4 5 6 7 8; do
  kg=$(total after.csv "S$site")
  "$PROGRAM" farm limit "silo$site" "site=S$site" --min "$kg" --max "$kg"
done
"$PROGRAM" farm set pen=P1 30000001 --by biomass --rebalance --commit > writes
"$PROGRAM" farm export > rebalanced.csv
grep -e '^site,' -e ',P1,' rebalanced.csv > pen.csv
test "$(total pen.csv '.*')" = 30000001
for site in '.*' S3 S4 S5 S6 S7 S8; do
  test "$(total rebalanced.csv "$site")" = "$(total after.csv "$site")"
done
