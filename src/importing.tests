import server/scenarios { run_command, write_file }
import ./commands { failure, farm_csv, printed, with_farm, with_no_plan, with_plan }
import ./samples { row_of }

test "rows are added in order, and a replaced row keeps its other measures" {
  fish = Measure { name: "fish", value: 9 }
  var plan = Plan.empty()
  first = Row { ..row_of("P2", 9, 5), measures: [fish, Measure { name: "biomass", value: 1.5 }] }
  put_rows(edit plan, [first], ["fish", "biomass"])
  put_rows(
    edit plan,
    [row_of("P3", 9, 1), row_of("P2", 9, 7), row_of("P1", 9, 2)],
    ["biomass"],
    allows_new_names: true,
  )
  expect plan.rows
    == [row_of("P1", 9, 2), Row { ..row_of("P2", 9, 7), measures: [fish] }, row_of("P3", 9, 1)]
}

test "a replaced measure keeps its place, and a new one goes last" {
  [a, b, c] = ["a", "b", "c"].map(name => Measure { name, value: 1 }) else panic("there are three")
  new_a = Measure { ..a, value: 2 }
  expect merged([a, b], [c, new_a], ["c", "a"]) == [new_a, b, c]
}

// The rest run the command itself.
test "imported rows are shown as totals and exported again" with scenarios {
  with_farm(() => {
    expect printed("export") == farm_csv.trim_end()
    expect printed("show") == "all: 24900 kg"
    expect printed("show pen=P1 --by month,site") == """
      month    site       kg
      2027-02  Nordvik   900
      2027-02  Sandvik   720
      2027-03  Nordvik  2100
      2027-03  Sandvik  1680
      pen=P1: 5400 kg
      """
  })
}

test "importing the same values again changes nothing, whichever columns they're in"
    with scenarios {
  (columns, cells) = each(("biomass", "1"), ("fish", "2"), ("fish,biomass", "2,1"))
  with_farm(() => {
    write_file("x.csv", "site,pen,week,feed,kg,biomass,fish\nNordvik,P5,2027-W09,Starter,0,1,2\n")
    expect printed("import x.csv --new-names") == "Committed as revision 2."
    write_file("x.csv", "site,pen,week,feed,kg,{columns}\nNordvik,P5,2027-W09,Starter,0,{cells}\n")
    expect printed("import x.csv") == "Nothing to change. The plan stays at revision 2."
  })
}

test "an import can't change a locked figure" with scenarios {
  with_farm(() => {
    _ = printed("lock vet pen=P2")
    write_file("x.csv", farm_csv.replace("1500", "1501"))
    expect failure("import x.csv", 1) == "lock 'vet' is fixed at 4500 kg, but would be 4501 kg"
  })
}

test "an empty plan is at revision 0 for an import" with scenarios {
  with_no_plan(() => {
    write_file("x.csv", farm_csv)
    _ = printed("init")
    expect printed("import x.csv --revision 0") == "Committed as revision 1."
  })
}

test "an import at another revision is refused, even if it would change nothing" with scenarios {
  revision = each(0, 2)
  with_farm(() => {
    expect failure("import rows.csv --revision {revision}", 1)
      == "the plan is at revision 1, not {revision}, so export again"
  })
}

test "an import of an older export needn't undo a colleague's edit" with scenarios {
  with_farm(() => {
    expect printed("history") == "1: import 15 rows"
    write_file("x.csv", printed("export").replace("120.5", "130"))
    _ = printed("set pen=P3,week=2027-W09 1 --commit")
    edited = printed("export")
    for options in ["--revision 1", "--revision 1 --measures-only"] {
      expect failure("import x.csv {options}", 1)
        == "the plan is at revision 2, not 1, so export again"
    }

    expect printed("import x.csv --measures-only") == "Committed as revision 3."
    expect printed("export") == edited.replace("120.5", "130")
  })
}

test "measures are imported alone by the usual rules, whatever the kg column has" with scenarios {
  (heading, cell) = each(("", ""), (",KG", ",7"), (",kg", ",lots"), (",kg", ","))
  with_farm(() => {
    _ = printed("lock vet pen=P1")
    write_file(
      "x.csv",
      """
        site,pen,week,feed{heading},biomass
        Nordvik,P1,2027-W08,Grower{cell},
        Sandvik,P1,2027-W10,Grower{cell},96
        """,
    )
    expect printed("import x.csv --measures-only") == "Committed as revision 3."
    expect printed("export")
      == farm_csv.trim_end().replace("900,120.5", "900,").replace("880,95", "880,96")
    expect printed("import x.csv --measures-only")
      == "Nothing to change. The plan stays at revision 3."
  })
}

test "only an import of measures can do without kg, and it can't add a row" with scenarios {
  with_farm(() => {
    write_file(
      "x.csv",
      """
        site,pen,week,feed,fish
        Nordvik,P1,2027-W09,Grower,5
        Nordvik,P9,2027-W09,Grower,5
        """,
    )
    expect failure("import x.csv --revision 1", 2) == "x.csv: line 1: the column kg is missing"
    expect failure("import x.csv --measures-only", 1)
      == "the plan has no row site=Nordvik,pen=P9,week=2027-W09,feed=Grower, "
        + "and --measures-only adds none"
  })
}

table Colleague | arguments: Str {
  only_looks    | "show"
  sets_total    | "set month=2027-03 20000 --commit"
  locks_pen     | "lock vet pen=P2"
  adds_row      | "import pen.csv --new-names"
}

// Each row of an export, without its measures.
fn kilograms(exported: Str) -> List<Text> {
  exported.lines().map(line => line.split(',').list()[..5].join(","))
}

test "whatever a colleague did, an import with either option undoes none of it" with scenarios {
  colleague = each(Colleague.all)
  (has_revision, measures_only) = each((true, false), (false, true), (true, true))
  with_farm(() => {
    mine = printed("export").replace(",180\n", ",181\n").replace(",720,", ",721,")
    write_file("x.csv", mine)
    _ = printed(colleague.arguments)
    theirs = printed("export")
    var command = "import x.csv"
    if has_revision { command += " --revision 1" }
    if measures_only { command += " --measures-only" }
    if has_revision and colleague is not :only_looks {
      expect failure(command, 1) == "the plan is at revision 2, not 1, so export again"
    } else {
      _ = printed(command)
      after = printed("export")
      expect kilograms(after) == kilograms(if measures_only { theirs } else { mine })
      expect after.count(",181\n") == 3
    }
  })
}

// Writes x.csv. Each row is given as its site, pen, week and feed, and has 5 kg.
fn write_rows(keys: [Str]) {
  write_file("x.csv", "site,pen,week,feed,kg\n" + keys.map(key => "{key},5\n").join(""))
}

test "a new site, pen or feed needs --new-names, and the file's first is named" with scenarios {
  (first, expected) = each(
    ("Vik,P9,2027-W09,Mix", "site 'Vik' is new, in the row site=Vik,pen=P9"),
    (
      "Sandvik,P2,2027-W09,Mix",
      "pen 'P2' is new at site 'Sandvik', in the row site=Sandvik,pen=P2",
    ),
    ("Sandvik,P1,2027-W09,Mix", "feed 'Mix' is new, in the row site=Sandvik,pen=P1"),
  )
  with_farm(() => {
    write_rows(["Nordvik,P1,2027-W20,Grower", first, "Alvik,P1,2027-W09,Grower"])
    expect failure("import x.csv", 1)
      == "the {expected},week=2027-W09,feed=Mix. If that's what you mean, add --new-names"
    expect printed("import x.csv --new-names") == "Committed as revision 2."
    expect printed("show") == "all: 24915 kg"
  })
}

test "a new week, or a known feed in another pen, needs no option" with scenarios {
  with_farm(() => {
    _ = printed("import pen.csv --new-names")
    write_rows(["Nordvik,P5,2028-W01,Grower", "Sandvik,P1,2027-W09,Starter"])
    expect printed("import x.csv") == "Committed as revision 3."
  })
}

test "a name is known while a row has it, and a plan with no rows takes any" with scenarios {
  with_farm(() => {
    _ = printed("import pen.csv --new-names")
    _ = printed("limit feeder pen=P5 --max 9")
    _ = printed("remove pen=P5")
    expect failure("import pen.csv", 1).starts_with("the pen 'P5' is new")
    _ = printed("set all 0 --commit")
    _ = printed("remove all")
    expect printed("import pen.csv") == "Committed as revision 7."
  })
}

test "--new-names lifts no other refusal" with scenarios {
  with_farm(() => {
    _ = printed("lock vet site=Sandvik")
    write_rows(["Sandvik,P9,2027-W09,Grower"])
    expect failure("import x.csv --new-names", 1).starts_with("lock 'vet' is fixed at 2400 kg")
    expect failure("import pen.csv --new-names --revision 1", 1).ends_with("so export again")
    expect failure("import pen.csv --new-names --measures-only", 1).ends_with("adds none")
    write_rows(["Nordvik,P1\u{200b},2027-W09,Grower"])
    expect failure("import x.csv --new-names", 1).ends_with("U+200B")
  })
}

test "an export from before a rename doesn't count its feed twice" with scenarios {
  with_farm(() => {
    write_file("x.csv", printed("export"))
    _ = printed("lock order feed=Grower")
    _ = printed("rename feed Grower 'Grower 9'")
    for option in ["", "--revision 3"] {
      message = failure("import x.csv {option}", 1)
      expect message.contains("feed 'Grower'") and message.contains("--new-names")
    }

    expect printed("show") == "all: 24900 kg"
  })
}

const one_pen_csv = "site,pen,week,feed,kg\nVåg,01,2027-W09,Grower,1000\n"

test "an export of Våg tells a spreadsheet that it's UTF-8, and imports again" with scenarios {
  with_plan(one_pen_csv, () => {
    exported = run_command("farm export").stdout
    expect exported == "\u{feff}{one_pen_csv}"
    write_file("x.csv", exported)
    expect printed("import x.csv") == "Nothing to change. The plan stays at revision 1."
  })
}

test "a name that a spreadsheet altered doesn't count its feed twice" with scenarios {
  (was, now, named) = each(("Våg", "VÃ¥g", "site 'VÃ¥g'"), (",01,", ",1,", "pen '1'"))
  with_plan(one_pen_csv, () => {
    _ = printed("lock order site=Våg")
    write_file("x.csv", printed("export").replace(was, now))
    message = failure("import x.csv --revision 2", 1)
    expect message.contains(named) and message.contains("--new-names")
  })
}

const accented_csv = """
  site,pen,week,feed,kg
  Nordvik,P1,2027-W09,Medicated,300
  Nordvik,P2,2027-W09,Grower,1500
  Våg,P1,2027-W09,Grower,800

  """

test "a file with an altered name is refused whole, even its rows with known names" with scenarios {
  with_plan(accented_csv, () => {
    write_file("x.csv", accented_csv.replace("1500", "1600").replace("Våg", "VÃ¥g"))
    expect failure("import x.csv --revision 1", 1).contains("--new-names")
  })
}

test "a new pen is stocked, and exported with the rest" with scenarios {
  stocked = "Våg,P2,2027-W10,Starter,250\n"
  with_plan(accented_csv, () => {
    write_file("x.csv", "site,pen,week,feed,kg\n{stocked}")
    expect printed("import x.csv --new-names") == "Committed as revision 2."
    expect run_command("farm export").stdout == "\u{feff}{accented_csv}{stocked}"
  })
}
