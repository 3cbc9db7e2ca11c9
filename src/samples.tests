// Plans and rows that several modules' tests use.
import ./figure { Figure, Key }
import ./importing
import ./plan { Plan, Row }
import ./week { Week }

pub fn figure_of(text: Str) -> Figure {
  Figure.parse(text) catch _ { panic("that's a figure") }
}

pub fn row_of(pen: Str, week_number: Int, kg: Int) -> Row {
  week = Week.read("2027-W{week_number.zero_pad(2)}") else panic("that's a week")
  Row { key: Key { site: "Nordvik", pen, week, feed: "Grower" }, kg }
}

// Three pens, in one week of February and two of March. March comes to 1200 kg.
pub fn small_plan() -> Plan {
  var rows = List<Row>()
  for pen in 1..=3 {
    for week in 8..=10 { rows.push(row_of("P{pen}", week, 100 * pen)) }
  }

  plan_of(rows)
}

pub fn plan_of(take rows: List<Row>) -> Plan {
  var plan = Plan.empty()
  importing.put_rows(edit plan, rows, [])
  plan
}
