fn month_of(text: Str) -> Text? { "{(try Week.read(text)).month()}" }

test "a week belongs to the month of its Thursday" {
  expect month_of("2027-W08") == "2027-02"
  expect month_of("2027-W09") == "2027-03"
  expect month_of("2027-W12") == "2027-03"
  expect month_of("2027-W13") == "2027-04"  // It starts on 29 March.
  expect month_of("2026-W01") == "2026-01"  // It starts on 29 December 2025.
  expect month_of("2026-W53") == "2026-12"  // It ends on 3 January 2027.
}

test "a week that doesn't exist or is misspelled isn't read" {
  text = each("2027-W53", "2027-W00", "2027-W9", "27-W09", "2027-09", "2027-W+9", "9999-W99", "")
  expect Week.read(text) is none
}

test "a week is written as it was read" (year: time.Year, index: u8) {
  text = "{year.zero_pad(4)}-W{(Int(index) % 52 + 1).zero_pad(2)}"
  expect Week.read(text) is some(week) and week.text() == text and week.year() == year
}
