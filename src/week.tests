fn month_of(text: Str) -> Text? { "{(try Week.read(text)).month()}" }

test "a week belongs to the month of its Thursday" {
  expect month_of("2027-W08") == "2027-02"
  expect month_of("2027-W09") == "2027-03"
  expect month_of("2027-W12") == "2027-03"
  expect month_of("2027-W13") == "2027-04"  // It starts on 29 March.
  expect month_of("2026-W01") == "2026-01"  // It starts on 29 December 2025.
  expect month_of("2026-W53") == "2026-12"  // It ends on 3 January 2027.
}

test "a week that doesn't exist or is misspelled isn't read" {
  text = each("2027-W53", "2027-W00", "2027-W9", "27-W09", "2027-09", "2027-W+9", "9999-W99", "")
  expect Week.read(text) is none
}

test "a week is written as it was read" (year: time.Year, index: u8) {
  text = "{year.zero_pad(4)}-W{(Int(index) % 52 + 1).zero_pad(2)}"
  expect Week.read(text) is some(week) and week.text() == text and week.year() == year
}

fn days_in(year: Int, month: Int) -> Int {
  is_leap = year % 4 == 0 and (year % 100 != 0 or year % 400 == 0)
  [31, if is_leap { 29 } else { 28 }, 31, 30, 31, 30, 31, 31, 30, 31, 30, 31][month - 1]
}

// This counts Thursdays by hand, so that it doesn't rely on the time module. A plan's file has each
// week as text, so it also shows that every week reads back.
test "every week from the year 0 to 9999 has its month, its text and its place in order" {
  var day = 6, previous: Week? = none  // As in 2000, the year 0's first Thursday is 6 January.
  for year in 0..=9999 {
    var number = 1
    for month in 1..=12 {
      while day <= days_in(year, month) {
        text = "{year.zero_pad(4)}-W{number.zero_pad(2)}"
        week = Week.read(text) else panic("{text} is a week")
        expect week.text() == text and week.thursday.day == day
        expect week.year() == year and week.month() == time.YearMonth { year, month }
        if previous is some(earlier) { expect earlier < week }
        (previous, day, number) = (week, day + 7, number + 1)
      }

      day -= days_in(year, month)
    }

    expect Week.read("{year.zero_pad(4)}-W{number}") is none
  }
}
