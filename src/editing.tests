// Tests of the `set` command. planner.tests has those of the planning behind it.
import server/scenarios { read_file_bytes, write_file }
import ./commands { failure, farm_csv, printed, raise_march, with_farm, with_plan }

const readme_csv = """
  site,pen,week,feed,kg
  Nordvik,P1,2027-W09,Grower,1000
  Nordvik,P2,2027-W09,Grower,1500
  Nordvik,P3,2027-W09,Grower,2000
  Nordvik,P3,2027-W10,Grower,1000
  Nordvik,P4,2027-W09,Grower,3000
  """

test "the example in README.md prints what's shown there" with scenarios {
  raise = "set site=Nordvik,month=2027-03 9700 --hold pen=P2"
  writes = """
    site     pen  week      feed    before  after  change
    Nordvik  P3   2027-W09  Grower    2000   2600    +600
    Nordvik  P3   2027-W10  Grower    1000   1300    +300
    Nordvik  P4   2027-W09  Grower    3000   3300    +300
    site=Nordvik,month=2027-03: 8500 -> 9700 kg, in 3 writes
    """
  with_plan(readme_csv, () => {
    _ = printed("lock vet pen=P1")
    _ = printed("limit feeder pen=P4 --max 3300")
    expect printed(raise) == "{writes}\nThis is a preview. To write it, add: --commit --revision 3"
    expect printed("{raise} --commit --revision 3") == "{writes}\nCommitted as revision 4."
  })
}

test "a site's March is raised while two pens are held, first as a preview" with scenarios {
  writes = """
    site     pen  week      feed    before  after  change
    Nordvik  P3   2027-W09  Grower    2000   2238    +238
    Nordvik  P3   2027-W10  Grower    2200   2462    +262
    Nordvik  P4   2027-W09  Grower    3000   3358    +358
    Nordvik  P4   2027-W10  Grower    3300   3693    +393
    site=Nordvik,month=2027-03: 15750 -> 17001 kg, in 4 writes
    """
  with_farm(() => {
    before = read_file_bytes("farm/plan")
    expect printed(raise_march)
      == "{writes}\nThis is a preview. To write it, add: --commit --revision 1"
    expect read_file_bytes("farm/plan") == before

    expect printed("{raise_march} --commit --revision 1") == "{writes}\nCommitted as revision 2."
    expect printed("export")
      == farm_csv.trim_end()
        .replace("2000", "2238")
        .replace("2200", "2462")
        .replace("3000", "3358")
        .replace("3300", "3693")
    expect printed("history")
      == "1: import 15 rows\n2: set site=Nordvik,month=2027-03: 15750 -> 17001 kg, in 4 writes"
  })
}

// Makes the writes that a preview's table lists, on the text of an export.
fn with_writes(take exported: Text, table_lines: [Str]) -> Text {
  for line in table_lines {
    [site, pen, week, feed, before, after, change] =
      line.words().list() else panic("that's a write")
    key = "{site},{pen},{week},{feed}"
    expect exported.contains("{key},{before},")
    expect after.to_int() is some(new)
      and before.to_int() is some(had)
      and change.to_int() == new - had
    exported = exported.replace("{key},{before},", "{key},{after},")
  }

  exported
}

test "a commit makes the writes that its preview printed, and no others" with scenarios {
  total = each(
    "all 26001",
    "month=2027-03 15002 --hold site=Sandvik",
    "pen=P2,month=2027-03 3777 --rebalance",
    "pen=P4,week=2027-W10 9 --rebalance --hold pen=P3,month=2027-03",
  )
  basis = each("", "--evenly", "--by biomass")
  with_farm(() => {
    _ = printed("lock vet site=Nordvik,pen=P1,month=2027-03")
    _ = printed("limit feeder pen=P3 --min 5900 --max 6100")
    if total.contains("--rebalance") { _ = printed("lock order site=Nordvik") }
    before = printed("export")
    preview = printed("set {total} {basis}")
    (shown, some(advice)) = preview.cut_text("This is a preview. To write it, add: ")
      else panic("a preview says how to commit it")

    expect printed("export") == before
    expect printed("set {total} {basis} {advice}").starts_with("{shown}Committed as")
    lines = shown.lines()
    expect lines.size > 3 and printed("export") == with_writes(before, lines[1..lines.size - 1])
  })
}

test "a preview can't be committed once a colleague has changed the plan" with scenarios {
  with_farm(() => {
    _ = printed("set pen=P3,week=2027-W09 1 --commit")
    expect failure("{raise_march} --commit --revision 1", 1)
      == "the plan is at revision 2, not 1, so preview again"
  })
}

test "a total has to be whole kilograms, shared in one way" with scenarios {
  arguments = each("-1", "1.5", "9223372036854775808", "5 --by kg --evenly")
  with_farm(() => { _ = failure("set all {arguments} --commit", 2) })
}

test "a change is shared by the column that's named, or evenly" with scenarios {
  (option, expected) = each(("--by KG", 2400), ("--by Biomass", 2437), ("--evenly", 2350))
  with_farm(() => {
    _ = printed("set pen=P2,pen=P3,week=2027-W09 4200 {option} --commit")
    expect printed("show pen=P3,week=2027-W09") == "pen=P3,week=2027-W09: {expected} kg"
  })
}

const four_pens_csv = """
  site,pen,week,feed,kg,biomass
  Nordvik,P1,2027-W08,Grower,900,120
  Nordvik,P1,2027-W09,Grower,1000,120
  Nordvik,P2,2027-W09,Grower,1500,180
  Nordvik,P3,2027-W09,Grower,2000,300.5
  Nordvik,P4,2027-W09,Grower,100,50
  """

test "March is raised by biomass, then cut evenly until a pen is empty and can be removed"
    with scenarios {
  with_plan(four_pens_csv, () => {
    expect printed("set month=2027-03 5601 --hold pen=P1 --by biomass --commit --revision 1") == """
      site     pen  week      feed    before  after  change
      Nordvik  P2   2027-W09  Grower    1500   1840    +340
      Nordvik  P3   2027-W09  Grower    2000   2567    +567
      Nordvik  P4   2027-W09  Grower     100    194     +94
      month=2027-03: 4600 -> 5601 kg, in 3 writes
      Committed as revision 2.
      """
    expect printed("limit floor pen=P2 --min 1700") == "Committed as revision 3."
    expect printed("set month=2027-03 4400 --evenly --commit") == """
      site     pen  week      feed    before  after  change
      Nordvik  P1   2027-W09  Grower    1000    566    -434
      Nordvik  P2   2027-W09  Grower    1840   1700    -140
      Nordvik  P3   2027-W09  Grower    2567   2134    -433
      Nordvik  P4   2027-W09  Grower     194      0    -194
      month=2027-03: 5601 -> 4400 kg, in 4 writes
      Committed as revision 4.
      """
    expect printed("remove pen=P4") == "Committed as revision 5."
    expect printed("show --by month,pen") == """
      month    pen    kg
      2027-02  P1    900
      2027-03  P1    566
      2027-03  P2   1700
      2027-03  P3   2134
      all: 5300 kg
      """
  })
}

test "two holds that overlap without nesting are refused by name" with scenarios {
  with_plan(four_pens_csv, () => {
    expect failure("set all 6000 --hold pen=P1 --hold month=2027-03 --commit", 1)
      == "hold 'pen=P1' and hold 'month=2027-03' overlap without nesting"
  })
}

test "a tie goes to the first row by site, pen, week and feed, in any import" with scenarios {
  ordered: List<Text> = [
    "A,P1,2026-W53,B",
    "A,P1,2027-W01,A",
    "A,P1,2027-W01,B",
    "A,P2,2026-W52,A",
    "B,P0,2026-W51,A",
  ]
  kg = each(1..5)
  with_farm(() => {
    for at in [3, 1, 4, 0, 2] {
      write_file("x.csv", "site,pen,week,feed,kg\n{ordered[at]},0\n")
      _ = printed("import x.csv --new-names")
    }

    _ = printed("set feed=A,feed=B {kg} --evenly --commit")
    exported = printed("export")
    for at, key in ordered {
      expect exported.contains("{key},{if at < kg { 1 } else { 0 }},")
    }
  })
}

test "nothing is written if the free rows can't absorb the change" with scenarios {
  with_farm(() => {
    _ = printed("lock vet pen=P3")
    _ = printed("limit feeder pen=P4,month=2027-03 --max 7550")
    expect failure("{raise_march} --commit", 1)
      == "the free rows can take site=Nordvik,month=2027-03 no higher than 17000 kg, because of "
        + "lock 'vet', hold 'pen=P1', hold 'pen=P2', limit 'feeder'"
  })
}

test "a pen inside a locked site is raised at the cost of the others, on request" with scenarios {
  with_farm(() => {
    _ = printed("lock order site=Nordvik,week=2027-W09")
    expect failure("set pen=P2,week=2027-W09 2100 --commit", 1)
      == "pen=P2,week=2027-W09 is inside lock 'order', whose other rows only move with --rebalance"
    expect printed("set pen=P2,week=2027-W09 2100 --commit --rebalance") == """
      site     pen  week      feed    before  after  change
      Nordvik  P2   2027-W09  Grower    1500   2100    +600
      Nordvik  P1   2027-W09  Grower    1000    900    -100
      Nordvik  P3   2027-W09  Grower    2000   1800    -200
      Nordvik  P4   2027-W09  Grower    3000   2700    -300
      pen=P2,week=2027-W09: 1500 -> 2100 kg, in 4 writes
      Committed as revision 3.
      """
  })
}

test "feed moves between pens while each week's barge is full" with scenarios {
  with_farm(() => {
    _ = printed("lock order site=Nordvik,month=2027-03")
    _ = printed("limit first site=Nordvik,week=2027-W09 --max 7500")
    _ = printed("limit second site=Nordvik,week=2027-W10 --max 8250")
    expect printed("set site=Nordvik,pen=P2,month=2027-03 3360 --rebalance --commit") == """
      site     pen  week      feed    before  after  change
      Nordvik  P2   2027-W09  Grower    1500   1600    +100
      Nordvik  P2   2027-W10  Grower    1650   1760    +110
      Nordvik  P1   2027-W09  Grower    1000    983     -17
      Nordvik  P1   2027-W10  Grower    1100   1082     -18
      Nordvik  P3   2027-W09  Grower    2000   1967     -33
      Nordvik  P3   2027-W10  Grower    2200   2163     -37
      Nordvik  P4   2027-W09  Grower    3000   2950     -50
      Nordvik  P4   2027-W10  Grower    3300   3245     -55
      site=Nordvik,pen=P2,month=2027-03: 3150 -> 3360 kg, in 8 writes
      Committed as revision 5.
      """
  })
}

const two_pens_csv = """
  site,pen,week,feed,kg
  Nordvik,P1,2027-W09,Grower,1000
  Nordvik,P1,2027-W10,Grower,1000
  Nordvik,P2,2027-W09,Grower,3000
  Nordvik,P2,2027-W10,Grower,1000

  """

test "a pen's other week gives way to its limit, and only then is its share held back"
    with scenarios {
  with_plan(two_pens_csv, () => {
    _ = printed("lock order month=2027-03")
    _ = printed("limit feeder pen=P2 --max 4050")
    expect printed("set week=2027-W09 4400 --rebalance") == """
      site     pen  week      feed    before  after  change
      Nordvik  P1   2027-W09  Grower    1000   1100    +100
      Nordvik  P2   2027-W09  Grower    3000   3300    +300
      Nordvik  P1   2027-W10  Grower    1000    850    -150
      Nordvik  P2   2027-W10  Grower    1000    750    -250
      week=2027-W09: 4000 -> 4400 kg, in 4 writes
      This is a preview. To write it, add: --commit --revision 3
      """
    expect printed("set week=2027-W09 5600 --rebalance --commit") == """
      site     pen  week      feed    before  after  change
      Nordvik  P1   2027-W09  Grower    1000   1550    +550
      Nordvik  P2   2027-W09  Grower    3000   4050   +1050
      Nordvik  P1   2027-W10  Grower    1000    400    -600
      Nordvik  P2   2027-W10  Grower    1000      0   -1000
      week=2027-W09: 4000 -> 5600 kg, in 4 writes
      Committed as revision 4.
      """

    // An import of the first rows is now out of date, but measures can still be added.
    expect failure("import rows.csv --revision 3", 1).contains("revision")
    write_file(
      "biomass.csv",
      """
        site,pen,week,feed,kg,biomass
        Nordvik,P1,2027-W09,Grower,1000,120.5
        Nordvik,P2,2027-W09,Grower,3000,300

        """,
    )
    expect printed("import biomass.csv --measures-only") == "Committed as revision 5."
  })
}
