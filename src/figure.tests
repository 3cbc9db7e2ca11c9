import random

fn covers(figure: Str) -> Bool {
  week = Week.read("2027-W09") else panic("that's a week")
  Figure.parse(figure).covers(Key { site: "Våg, north", pen: "P1", week, feed: "Grower" })
}

test "a figure covers the rows that meet all its conditions" {
  expect covers("all")
  expect covers("pen=P1,month=2027-03,year=2027,week=2027-W09,feed=Grower")
  expect not covers(each("pen=P1,month=2027-02", "year=2026", "week=2027-W10", "site=P1", "feed=x"))
}

test "a repeated dimension means either value" {
  expect covers("pen=P2,feed=Grower,pen=P1")
  expect not covers("pen=P2,pen=P3")
}

test "a name may have a comma, spaces around it, and an accent typed as two characters" {
  expect covers("\"site= Va\u{30a}g, north\", pen = P1")
}

test "a figure is printed so that it can be typed again" {
  text = each("all", "pen=P1,pen=P2,month=2027-03", "\"site=Våg, north\",week=2026-W53,year=2026")
  expect Figure.parse(text).text() == text
}

test "a mistyped figure is refused" {
  expect Figure.parse(
    each("", "P1", "pen=P1,", "pen=P1,P2", "\"pen=P1", "pen=a\npen=b")
  ) fails :not_conditions(_)
  expect Figure.parse("cage=1") fails :unknown_dimension("cage")
  expect Figure.parse("month=March") fails :bad_member(:month, "March")
  expect Figure.parse(each("pen=", "pen=a\u{1b}b")) fails :bad_member(:pen, _)
}

test "any text is parsed or refused, and what's parsed reads back" (text: Text) {
  figure = Figure.parse("site={text}") catch _ { return }
  expect Figure.parse(figure.text()) == figure
}

// Names are shared between dimensions, and differ just by case or by a last letter. The weeks lie
// on both sides of a month's end and a year's, and two Marches are a year apart.
const names: List<Text> = ["P1", "p1", "P10"]

const periods: List<List<Text>> = [
  ["week=2026-W10", "month=2026-03", "year=2026"],
  ["week=2026-W53", "month=2026-12", "year=2026"],
  ["week=2027-W01", "month=2027-01", "year=2027"],
  ["week=2027-W10", "month=2027-03", "year=2027"],
  ["week=2027-W12", "month=2027-03", "year=2027"],
  ["week=2027-W13", "month=2027-04", "year=2027"],
]

// A key, and each condition that it meets, as a user would type it.
data Described { key: Key, terms: List<Text> }

fn described_keys() -> List<Described> {
  var found = List<Described>()
  for period in periods {
    week = Week.read(period[0].trim_prefix("week=")) else panic("that's a week")
    for at in 0..27 {
      (site, pen, feed) = (names[at / 9], names[at / 3 % 3], names[at % 3])
      terms = period + ["site={site}", "pen={pen}", "feed={feed}"]
      found.push(Described { key: Key { site, pen, week, feed }, terms })
    }
  }

  found
}

test "a typed figure covers just the rows that match a value of each dimension that it names" {
  keys = described_keys()
  var rng = random.new(4), covered = 0
  for _ in 0..1000 {
    typed = List.filled_by(1 + rng.below(6), _ => keys[rng.below(keys.size)].terms[rng.below(6)])
    figure = Figure.parse(typed.join(","))
    expect Figure.parse(figure.text()) == figure
    for row in keys {
      is_met = row.terms.all(own => {
        typed.has(own) or not typed.any(term => term.cut('=').0 == own.cut('=').0)
      })

      expect figure.covers(row.key) == is_met
      if is_met { covered += 1 }
    }
  }

  expect covered > 10_000
}
