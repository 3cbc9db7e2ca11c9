// ISO 8601 weeks, which are written as 2027-W09.
import time

// A week is known by its Thursday, because that day decides which month and year it belongs to.
pub data Week { thursday: time.Date } where thursday.weekday() == 4

pub Week is Ordered

pub Week is Shown, FromText {
  fn text(self) -> Text {
    (year, number) = @thursday.iso_week()
    "{year.zero_pad(4)}-W{number.zero_pad(2)}"
  }

  fn read(text: Str) -> Week? {
    (year_digits, some(number_digits)) = text.cut_text("-W") else return none
    if number_digits.size != 2 { return none }
    year = try read_year(year_digits)
    number = try number_digits.parse_digits(10)

    new_year = try time.Date.of(year, 1, 1)
    days_to_thursday = (4 - new_year.weekday()).floor_mod(7)
    thursday = try new_year.plus_days(days_to_thursday + 7 * (Int(number) - 1))
    if thursday.year == year { Week { thursday } } else { none }
  }
}

pub fn Week.month(self) -> time.YearMonth { @thursday.year_month() }

pub fn Week.year(self) -> time.Year { @thursday.year }

pub fn read_year(digits: Str) -> time.Year? {
  if digits.size == 4 { time.Year.of(try digits.parse_digits(10)) } else { none }
}
