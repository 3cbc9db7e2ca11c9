fn covers(figure: Str) -> Bool {
  week = Week.read("2027-W09") else panic("that's a week")
  Figure.parse(figure).covers(Key { site: "Våg, north", pen: "P1", week, feed: "Grower" })
}

test "a figure covers the rows that meet all its conditions" {
  expect covers("all")
  expect covers("pen=P1,month=2027-03,year=2027,week=2027-W09,feed=Grower")
  expect not covers(each("pen=P1,month=2027-02", "year=2026", "week=2027-W10", "site=P1", "feed=x"))
}

test "a repeated dimension means either value" {
  expect covers("pen=P2,feed=Grower,pen=P1")
  expect not covers("pen=P2,pen=P3")
}

test "a name may have a comma, spaces around it, and an accent typed as two characters" {
  expect covers("\"site= Va\u{30a}g, north\", pen = P1")
}

test "a figure is printed so that it can be typed again" {
  text = each("all", "pen=P1,pen=P2,month=2027-03", "\"site=Våg, north\",week=2026-W53,year=2026")
  expect Figure.parse(text).text() == text
}

test "a mistyped figure is refused" {
  expect Figure.parse(
    each("", "P1", "pen=P1,", "pen=P1,P2", "\"pen=P1", "pen=a\npen=b")
  ) fails :not_conditions(_)
  expect Figure.parse("cage=1") fails :unknown_dimension("cage")
  expect Figure.parse("month=March") fails :bad_member(:month, "March")
  expect Figure.parse(each("pen=", "pen=a\u{1b}b")) fails :bad_member(:pen, _)
}

test "any text is parsed or refused, and what's parsed reads back" (text: Text) {
  figure = Figure.parse("site={text}") catch _ { return }
  expect Figure.parse(figure.text()) == figure
}
