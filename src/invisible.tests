import server/scenarios { write_file }
import ./commands { failure, new_pen_csv, printed, with_farm }

test "a zero-width space doesn't make a second pen, outside the first one's lock" with scenarios {
  with_farm(() => {
    _ = printed("lock vet pen=P1")
    write_file("x.csv", "{new_pen_csv}Nordvik,P1\u{200b},2027-W09,Grower,500\n")
    expect failure("import x.csv", 1)
      == "the new row site=Nordvik,pen=P1\u{200b},week=2027-W09,feed=Grower "
        + "has the invisible character U+200B"
  })
}

// Writes x.csv with one row, which has a character in its site (0), its pen (1) or its feed (2).
fn write_row_with(code: Str, column: Size, name: fn(Char) -> Text) {
  number = code.parse_digits(16) else panic("that's hexadecimal")
  var names: List<Text> = ["Nordvik", "P7", "Grower"]
  names[column] = name(Char.of(u32(number)) else panic("that's a character"))
  write_file("x.csv", "site,pen,feed,week,kg\n{names.join(",")},2027-W11,5\n")
}

test "a new row is refused for each invisible character, wherever it is in a name" with scenarios {
  column = each(0..3)
  with_farm(() => {
    for code in "00AD 200B 200C 200D 200E 200F 202A 202B 202C 202D 202E 2060 FEFF".words() {
      for (before, after) in [("P1", ""), ("", "P1"), ("P", "1"), ("", "")] {
        write_row_with(code, column, invisible => "{before}{invisible}{after}")
        message = failure("import x.csv", 1)
        expect message.starts_with("the new row site=") and message.contains(",week=2027-W11,feed=")
        expect message.ends_with(" has the invisible character U+{code}")
      }
    }
  })
}

test "a direction mark is refused as it's read, and a zero-width space once the plan is known"
    with scenarios {
  with_farm(() => {
    write_row_with("200E", 1, mark => "P1{mark}")
    expect failure("import x.csv --revision 9", 1).ends_with("U+200E")
    expect failure("rename pen P9 P1\u{200e}", 1).starts_with("the name 'P1")
    write_row_with("200B", 1, space => "P1{space}")
    expect failure("import x.csv --revision 9", 1).ends_with("so export again")
    expect failure("rename pen P9 P1\u{200b}", 1) == "there is no pen 'P9'"
  })
}

test "the characters next to the invisible ones are allowed in a name" with scenarios {
  with_farm(() => {
    for code in "00AC 00AE 200A 2010 202F 205F 2061 FEFE FF00".words() {
      write_row_with(code, 1, other => "P{other}1")
      expect printed("import x.csv --new-names").starts_with("Committed")
    }
  })
}

test "a rename can't give a name an invisible character" with scenarios {
  with_farm(() => {
    for c in "\u{ad}\u{200b}\u{200d}\u{200e}\u{202a}\u{202e}\u{2060}\u{feff}".chars {
      for name in ["P2{c}", "{c}P2", "P{c}2", "{c}"] {
        expect failure("rename pen P1 '{name}'", 1)
          .ends_with(" has the invisible character U+{Int(c).hex(4).upper_ascii()}")
      }
    }
  })
}

// An earlier version wrote this. Its pens are P1, and P1 with a zero-width space.
const look_alike_plan: [u8] = embed "../test/golden/look-alike-plan"

test "a row that already has an invisible character keeps working" with scenarios {
  with_farm(() => {
    write_file("farm/plan", look_alike_plan)
    _ = printed("set pen=P1\u{200b} 250 --commit")
    edited = printed("export").replace("250", "260")
    write_file("x.csv", edited)
    expect printed("import x.csv") == "Committed as revision 3." and printed("export") == edited
    write_file("x.csv", "site,pen,week,feed,fish\nNordvik,P1\u{200b},2027-W09,Grower,9\n")
    expect printed("import x.csv --measures-only") == "Committed as revision 4."
    write_file("x.csv", edited.replace("W09", "W10"))
    expect failure("import x.csv", 1).ends_with("U+200B")
  })
}

test "a name that has an invisible character can be kept, or renamed" with scenarios {
  with_farm(() => {
    write_file("farm/plan", look_alike_plan)
    expect printed("rename pen P1\u{200b} P1\u{200b}").starts_with("Nothing to change.")
    expect printed("rename feed Grower Supreme") == "Committed as revision 2."
    expect failure("rename pen P1\u{200b} P1", 1).contains("in use")
    expect printed("rename pen P1\u{200b} P2") == "Committed as revision 3."
    expect not printed("export").contains("\u{200b}")
  })
}
