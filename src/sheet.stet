// Rows as CSV. The columns site, pen, week, feed and kg are required, in any order, and each other
// column is a measure.
import csv
import unicode
import ./figure { Key, Name, key_text, read_name }
import ./invisible
import ./plan { Measure, Quantity, Row, has_no_key_twice }
import ./sharing { Kg }
import ./week { Week }

const required_columns: List<Text> = ["site", "pen", "week", "feed", "kg"]

pub data Sheet { rows: List<Row>, measure_names: List<Name> }

pub data BadSheet { line: Int, problem: Text }

pub BadSheet is Shown {
  fn text(self) -> Text { "line {@line}: {@problem}" }
}

// Headings are matched whatever their case, and so are the names of measures.
pub fn column_name(typed: Str) -> Text { unicode.nfc(unicode.lower(unicode.trim(typed))) }

// Unless it `reads_kg`, that column may be missing or hold anything, and each row is given 0 kg.
pub fn parse(text: Str, reads_kg: Bool = true) -> Sheet {
  claim if succeeds { has_no_key_twice(result.rows) }

  read_sheet(text, reads_kg) catch csv.ParseError(e) {
    fail BadSheet { line: e.line, problem: "{e.kind.message()}" }
  }
}

fn read_sheet(text: Str, reads_kg: Bool) -> Sheet {
  claim if succeeds { has_no_key_twice(result.rows) }

  var reader = csv.named_reader(text, csv.guess_separator(text))
  reader.rename_columns(heading => column_name(csv.unescape_formula(heading)))
  measure_names = read_headings(reader, reads_kg)

  var rows = List<Row>(), lines = Map<Key, Int>()
  while reader.next() {
    invariant has_no_key_twice(rows) and every row in rows { lines.has(row.key) }

    row = read_row(reader, measure_names, reads_kg)
    if lines.get(row.key) is some(earlier) {
      fail BadSheet { line: reader.line, problem: "{row.key} is also on line {earlier}" }
    }

    lines[row.key] = reader.line
    rows.push(row)
  }

  Sheet { rows, measure_names }
}

// Returns the names of the measures.
fn read_headings(reader: csv.Reader, reads_kg: Bool) -> List<Name> {
  for column in required_columns {
    if not reader.names.has(column) and (reads_kg or column != "kg") {
      fail BadSheet { line: reader.line, problem: "the column {column} is missing" }
    }
  }

  reader.names.filter(name => not required_columns.has(name)).map(name => {
    read_name(name) else fail BadSheet { line: reader.line, problem: "a column needs a name" }
  })
}

fn read_row(reader: csv.Reader, measure_names: [Name], reads_kg: Bool) -> Row {
  key = Key {
    site: read_name_cell(reader, "site"),
    pen: read_name_cell(reader, "pen"),
    week: read_cell(reader, "week", "an ISO week, such as 2027-W09", text => Week.read(text)),
    feed: read_name_cell(reader, "feed"),
  }

  kg = if reads_kg {
    read_cell(reader, "kg", "a whole number, 0 or more", text => Kg.of(try text.to_int()))
  } else {
    0
  }

  var measures = List<Measure>()
  for name in measure_names {
    if cell(reader, name).is_empty() { continue }
    value = read_cell(reader, name, "a number, 0 or more, with up to 6 decimals", read_quantity)
    measures.push(Measure { name, value })
  }

  Row { key, kg, measures }
}

fn read_name_cell(reader: csv.Reader, column: Str) -> Name {
  read_cell(reader, column, "a name", text => {
    invisible.read_name(text, () => :new_row(written_key(reader)))
  })
}

fn written_key(reader: csv.Reader) -> Text {
  key_text(cell(reader, "site"), cell(reader, "pen"), cell(reader, "week"), cell(reader, "feed"))
}

fn read_quantity(text: Str) -> Quantity? {
  value = try Quantity.read(text)
  if value >= 0 { value } else { none }
}

fn cell(reader: csv.Reader, column: Str) -> Text {
  cell_text(reader.get(column) else panic("the headings have this column"))
}

pub fn cell_text(written: Str) -> Text { csv.unescape_formula(written).trim() }

fn read_cell<T: Owned, E>(
  reader: csv.Reader,
  column: Str,
  expected: Str,
  convert: fn(Str) -> T? fails E,
) -> T {
  text = cell(reader, column)
  convert(text)
    else fail BadSheet { line: reader.line, problem: "{column} '{text}' isn't {expected}" }
}

// Writes rows so that `parse` reads them back, and so that no name runs as a spreadsheet's formula.
pub fn format(rows: [Row]) -> Text {
  var measure_names = List<Text>()
  for row in rows {
    for measure in row.measures { measure_names.push_unique(measure.name) }
  }

  var writer = csv.Writer.for_people(',', line_ending: :lf)
  writer.write_row(required_columns + measure_names)
  for row in rows {
    cells: List<Text> = [row.key.site, row.key.pen, row.key.week.text(), row.key.feed, "{row.kg}"]
    writer.write_row(cells + measure_names.map(name => measure_cell(row, name)))
  }

  // Without a byte order mark, a spreadsheet may read å as Ã¥.
  text = writer.take_text()
  if text.is_ascii() { text } else { "\u{feff}{text}" }
}

fn measure_cell(row: Row, name: Str) -> Text {
  if row.measure(name) is some(value) { value.text().without_trailing_zeros() } else { "" }
}
