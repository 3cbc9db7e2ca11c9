import ./samples { row_of }

// The writer quotes every cell of a row in which it escapes a formula.
const sample = """
  site,pen,week,feed,kg,biomass,fish
  "Våg, north","007","2026-W53","'=Grower","0","12.5",""
  Nordvik,P1,2027-W09,Grower,100,,9000

  """

test "a sheet is written as it was read" {
  sheet = parse(sample)
  expect sheet.rows[0].key.feed == "=Grower" and sheet.rows[0].measure("fish") is none
  expect format(sheet.rows) == "\u{feff}{sample}"
}

test "a spreadsheet's own CSV is read" {
  expect parse("\u{feff}KG;Feed;Week; Pen;Site\r\n5 ;Grower;2027-W09; P1;Nordvik\r\n").rows
    == [row_of("P1", 9, 5)]
}

fn problem(text: Str) -> Text {
  _ = parse(text) catch BadSheet(e) { return e.text() }
  "none"
}

test "a mistake is reported with its line" {
  (line, expected) = each(
    ("a,b,2027-W09,c,1.5,,", "kg '1.5' isn't a whole number, 0 or more"),
    ("a,b,2027-W09,c,-1,,", "kg '-1' isn't a whole number, 0 or more"),
    ("a,b,2027-W53,c,1,,", "week '2027-W53' isn't an ISO week, such as 2027-W09"),
    ("a, ,2027-W09,c,1,,", "pen '' isn't a name"),
    ("a,b,2027-W09,c,1,,-2", "fish '-2' isn't a number, 0 or more, with up to 6 decimals"),
    (
      "Nordvik,P1,2027-W09,Grower,1,,",
      "site=Nordvik,pen=P1,week=2027-W09,feed=Grower is also on line 3",
    ),
    ("\"a,b", "a quote isn't closed"),
  )
  expect problem(sample + line) == "line 4: {expected}"
}

test "the headings have to be complete" {
  expect problem("") == "line 1: the column site is missing"
  expect problem("site,pen,week,feed\n") == "line 1: the column kg is missing"
  expect problem("site,pen,week,feed,kg,\n") == "line 1: a column needs a name"
}

test "a damaged sheet is refused, or else survives a round trip" (position: u16, byte: u8?) {
  var input = copy sample.bytes
  at = Int(position) % input.size
  if byte is some(new) { input[at] = new } else { input.truncate(at) }
  sheet = parse(input.utf8_lossy()) catch _ { return }
  expect parse(format(sheet.rows)).rows == sheet.rows
}

test "any name survives a round trip" (typed: Text) {
  pen = read_name(typed) else return
  expect parse(format([row_of(pen, 9, 1)])).rows == [row_of(pen, 9, 1)]
}

test "wherever a name is, an export is ASCII or else has one byte order mark" (typed: Text) {
  column = each(0..4)
  var names: List<Name> = ["Nordvik", "P1", "Grower", "fish"]
  names[column] = read_name(typed) else return
  key = Key { ..row_of("P1", 9, 1).key, site: names[0], pen: names[1], feed: names[2] }
  exported = format([Row { key, kg: 1, measures: [Measure { name: names[3], value: 1 }] }])
  mark = if names[column].is_ascii() { "" } else { "\u{feff}" }

  // The first heading is quoted if a later one looks like a formula.
  expect exported.starts_with("{mark}site,") or exported.starts_with("{mark}\"site\",")
}

test "a mark is read back even before a quoted heading" {
  rows: List<Row> = [Row { ..row_of("P1", 9, 1), measures: [Measure { name: "=blå", value: 1 }] }]
  expect format(rows).starts_with("\u{feff}\"site\",") and parse(format(rows)).rows == rows
}

test "a sheet that's cut off in its last number is read as it stands" {
  expect parse("site,pen,week,feed,kg\nNordvik,P1,2027-W09,Grower,30").rows == [row_of("P1", 9, 30)]
}
