import random
import server/scenarios { write_file }
import ./commands { failure, farm_csv, new_pen_csv, printed, with_farm, with_plan }
import ./importing
import ./planner
import ./random_plans { gist, random_plan, random_rows, random_terms, separately, typed, verdict }
import ./request { Basis, Request }
import ./samples { figure_of, small_plan }

fn parts_of(plan: Plan, figure: Str, each: [Dimension]) -> List<Text> {
  split(plan, figure_of(figure), each).map(part => "{part.figure} {part.rows} {part.kg}")
}

test "a part has the figure's other conditions, and then its own values" {
  expect parts_of(small_plan(), "pen=P3,pen=P1,site=Nordvik", [:month, :pen]) == [
    "site=Nordvik,month=2027-02,pen=P1 [0] 100",
    "site=Nordvik,month=2027-02,pen=P3 [6] 300",
    "site=Nordvik,month=2027-03,pen=P1 [1, 2] 200",
    "site=Nordvik,month=2027-03,pen=P3 [7, 8] 600",
  ]
  expect parts_of(small_plan(), "week=2027-W08,week=2027-W10,pen=P2", [:month]) == [
    "week=2027-W08,week=2027-W10,pen=P2,month=2027-02 [3] 200",
    "week=2027-W08,week=2027-W10,pen=P2,month=2027-03 [5] 200",
  ]
}

test "a figure that isn't split is its own only part, even with no rows" {
  expect parts_of(small_plan(), "pen=P2", []) == ["pen=P2 [3, 4, 5] 600"]
  expect parts_of(small_plan(), "pen=P9", []) == ["pen=P9 [] 0"]
  expect parts_of(small_plan(), "pen=P9", [:week]) == []
}

fn ending(take plan: Plan, request: Request) -> Text {
  writes = planner.set_total(edit plan, request) catch refusal { return "refused {gist(refusal)}" }
  expect verdict(plan) == "ok"
  kind = if writes.is_empty() {
    "unchanged"
  } else if writes.sum(write => write.change()) == 0 {
    "rebalanced"
  } else {
    "shared"
  }

  "{kind} {writes}"
}

test "an edit has the same writes or refusal as with a separate lock or limit on each part" {
  basis = each(Basis.amounts, :even, :measure("fish"))
  var rng = random.new(5), endings = Map<Text, Int>()
  for _ in 0..200 {
    (plan, made) = random_plan(edit rng)
    separate = separately(made, plan.rows)
    for _ in 0..15 {
      figure = typed(random_terms(edit rng, rng.below(5)))
      holds = random_terms(edit rng, rng.below(4) / 3).map(figure_of)
      kg = (plan.total(figure) + rng.below(81) - 40).abs()
      request = Request { figure, kg, basis, holds, rebalance: rng.below(5) > 0 }
      ended = ending(plan, request)
      expect ended == ending(separate, request)
      endings.increment(ended.cut(' ').0)
    }
  }

  expect endings["shared"] > 200 and endings["rebalanced"] > 100 and endings["refused"] > 200
}

test "an import is refused just as if each part, old or new, had a separate lock or limit" {
  var rng = random.new(6), verdicts = Map<Bool, Int>()
  for _ in 0..300 {
    (plan, made) = random_plan(edit rng)
    for _ in 0..5 {
      var imported = copy plan
      importing.put_rows(edit imported, random_rows(edit rng, 24), ["fish"], allows_new_names: true)
      expect verdict(imported) == verdict(separately(made, imported.rows))
      verdicts.increment(verdict(imported) == "ok")
    }
  }

  expect verdicts[true] > 200 and verdicts[false] > 200
}

// The rest run the commands themselves.
test "--each needs dimensions that are known and different" with scenarios {
  command = each("limit feeder all --max 99999", "lock order all")
  with_farm(() => {
    expect failure("{command} --each pen,week,pen", 2) == "--each has pen twice"
    expect failure("{command} --each cage", 2).starts_with("'cage' isn't one of site, pen")
    for rest in ["", "''", "pen,", "pen --each pen"] { _ = failure("{command} --each {rest}", 2) }
  })
}

const limit_feeders = "limit feeder site=Nordvik --each pen,week --max 3400"

test "one limit holds back each pen and week, and not their sum" with scenarios {
  with_farm(() => {
    expect printed(limit_feeders) == "Committed as revision 2."
    expect printed("set pen=P4,month=2027-03 6700") == """
      site     pen  week      feed    before  after  change
      Nordvik  P4   2027-W09  Grower    3000   3300    +300
      Nordvik  P4   2027-W10  Grower    3300   3400    +100
      pen=P4,month=2027-03: 6300 -> 6700 kg, in 2 writes
      This is a preview. To write it, add: --commit --revision 2
      """
    expect printed("locks") == """
      name    figure        rule                               kg
      feeder  site=Nordvik  at most 3400 for each pen,week  22500
      """
    expect printed("history")
      .ends_with("2: limit 'feeder' on site=Nordvik, at most 3400 for each pen,week")
    _ = printed("unlimit feeder")
    expect printed("locks") == "There are no locks or limits."
  })
}

test "a limit is refused whole, and names the first part that's out of bounds" with scenarios {
  with_farm(() => {
    expect failure("limit feeder site=Nordvik --each pen,week --max 2100", 1)
      == "limit 'feeder' for site=Nordvik,pen=P3,week=2027-W10 allows at most 2100 kg, but would have 2200 kg"
    expect failure("limit feeder site=Nordvik --each week,pen --max 2100", 1)
      == "limit 'feeder' for site=Nordvik,week=2027-W08,pen=P4 allows at most 2100 kg, but would have 2700 kg"
    expect failure("limit feeder all --each week,site --min 750 --max 7000", 1)
      == "limit 'feeder' for week=2027-W08,site=Sandvik needs at least 750 kg, but would have 720 kg"
  })
}

test "a part that's imported later has the same bounds at once" with scenarios {
  with_farm(() => {
    _ = printed("{limit_feeders} --min 1")
    expect failure("import pen.csv --new-names", 1)
      == "limit 'feeder' for site=Nordvik,pen=P5,week=2027-W09 needs at least 1 kg, but would have 0 kg"
    write_file("x.csv", new_pen_csv.replace(",0\n", ",3401\n"))
    expect failure("import x.csv --new-names", 1)
      == "limit 'feeder' for site=Nordvik,pen=P5,week=2027-W09 allows at most 3400 kg, but would have 3401 kg"
    write_file("x.csv", new_pen_csv.replace(",0\n", ",3400\n"))
    expect printed("import x.csv --new-names") == "Committed as revision 3."
  })
}

test "a limit gets new bounds only with the same dimensions, in any order" with scenarios {
  with_farm(() => {
    _ = printed(limit_feeders)
    expect printed("limit feeder site=Nordvik --each week,pen --max 3400")
      == "Nothing to change. The plan stays at revision 2."
    _ = printed("limit feeder site=Nordvik --each week --each pen --min 5")
    expect printed("locks").contains("  at least 5 for each pen,week  ")
    _ = printed("limit silo site=Nordvik --min 5")
    for other in [
      "feeder",
      "feeder --each pen",
      "feeder --each pen,week,feed",
      "silo --each site",
    ] {
      expect failure("limit {other} site=Nordvik --min 5", 1)
        .ends_with("is in use for another figure")
    }
  })
}

const lock_months = "lock order site=Nordvik,year=2027 --each month"

test "one lock fixes each month, and a rebalance stays inside its own" with scenarios {
  march = "site=Nordvik,year=2027,month=2027-03"
  with_farm(() => {
    expect printed(lock_months) == "Committed as revision 2."
    expect printed("history").ends_with("2: lock 'order' on site=Nordvik,year=2027 for each month")
    expect failure("set site=Nordvik,month=2027-03 1", 1)
      == "site=Nordvik,month=2027-03 is fixed by lock 'order' for {march}"
    expect failure("set pen=P2,week=2027-W09 1", 1)
      == "pen=P2,week=2027-W09 is inside lock 'order' for {march}, whose other rows only move with --rebalance"
    before = printed("show --by site,month")
    _ = printed("set pen=P2,week=2027-W09 1 --rebalance --commit")
    expect printed("show --by site,month") == before

    // The whole figure has no lock, so there's none around a pen's two months.
    expect failure("set pen=P3 1 --rebalance", 1)
      .starts_with("the free rows can take pen=P3 no lower")
    _ = printed("unlock order")
    _ = printed("set pen=P3 1")
  })
}

test "an import can't move feed between locked parts, or give a new part any" with scenarios {
  with_farm(() => {
    _ = printed(lock_months)
    write_file("x.csv", farm_csv.replace("W08,Grower,900", "W08,Grower,901").replace("1000", "999"))
    expect failure("import x.csv", 1)
      == "lock 'order' for site=Nordvik,year=2027,month=2027-02 is fixed at 6750 kg, but would be 6751 kg"
    april = "site,pen,week,feed,kg\nNordvik,P1,2027-W13,Grower,"
    for kg in [5, 0, 5] {
      write_file("x.csv", "{april}{kg}\n")
      if kg == 0 {
        expect printed("import x.csv") == "Committed as revision 3."
      } else {
        expect failure("import x.csv", 1)
          == "lock 'order' for site=Nordvik,year=2027,month=2027-04 is fixed at 0 kg, but would be 5 kg"
      }
    }

    expect failure("set month=2027-04 5 --evenly", 1).contains("is fixed by lock 'order' for")
  })
}

test "a lock or a limit stays when its last part is removed" with scenarios {
  with_farm(() => {
    _ = printed("import pen.csv --new-names")
    _ = printed("lock fallow pen=P5 --each week")
    _ = printed("limit feeder pen=P5 --each week --max 9")
    _ = printed("remove pen=P5")
    expect printed("locks") == """
      name    figure  rule                     kg
      fallow  pen=P5  locked for each week      0
      feeder  pen=P5  at most 9 for each week   0
      """
    write_file("x.csv", new_pen_csv.replace(",0\n", ",1\n"))
    expect failure("import x.csv --new-names", 1)
      == "lock 'fallow' for pen=P5,week=2027-W09 is fixed at 0 kg, but would be 1 kg"
  })
}

test "a lock is repeated only with the same dimensions, in any order" with scenarios {
  with_farm(() => {
    _ = printed("lock order all --each site,month")
    expect printed("lock order all --each month,site")
      == "Nothing to change. The plan stays at revision 2."
    _ = printed("lock year all")
    for other in ["order", "order --each month", "year --each site"] {
      expect failure("lock {other} all", 1).ends_with("is in use for another figure")
    }
  })
}

test "the first part that doesn't nest is named, even if a later one is larger" with scenarios {
  (kind, bounds) = each(("lock", ""), ("limit", "--max 99999"))
  with_farm(() => {
    _ = printed("{kind} vet pen=P2 {bounds}")
    expect failure("{kind} order all --each month {bounds}", 1)
      == "{kind} 'vet' and {kind} 'order' for month=2027-02 overlap without nesting"
    _ = printed("un{kind} vet")
    _ = printed("{kind} order all --each month {bounds}")
    expect failure("{kind} vet site=Nordvik --each pen {bounds}", 1)
      == "{kind} 'order' for month=2027-02 and {kind} 'vet' for site=Nordvik,pen=P1 overlap without nesting"
  })
}

test "a part has to nest with a hold, and when an import gives it a row" with scenarios {
  with_farm(() => {
    _ = printed("lock order site=Nordvik --each month")
    expect failure("set all 1 --hold pen=P2", 1)
      == "lock 'order' for site=Nordvik,month=2027-02 and hold 'pen=P2' overlap without nesting"
    _ = printed("import pen.csv --new-names")
    _ = printed("lock fallow pen=P5")
    write_file("x.csv", "{new_pen_csv}Nordvik,P5,2027-W13,Starter,0\n")
    expect failure("import x.csv", 1)
      == "lock 'order' for site=Nordvik,month=2027-03 and lock 'fallow' overlap without nesting"
  })
}

test "a shortfall names three parts of each lock or limit, and counts the rest" with scenarios {
  with_farm(() => {
    _ = printed("lock vet site=Sandvik --each week")
    _ = printed("limit vet site=Nordvik --each week,pen --max 3400")

    // This one isn't reached, but the parts inside it are found in another order.
    _ = printed("limit barge site=Nordvik,pen=P1 --max 99999")
    expect failure("set all 99999", 1)
      == "the free rows can take all no higher than 43200 kg, because of "
        + "lock 'vet' for site=Sandvik,week=2027-W08, lock 'vet' for site=Sandvik,week=2027-W09, "
        + "lock 'vet' for site=Sandvik,week=2027-W10, "
        + "limit 'vet' for site=Nordvik,week=2027-W08,pen=P1, "
        + "limit 'vet' for site=Nordvik,week=2027-W08,pen=P2, "
        + "limit 'vet' for site=Nordvik,week=2027-W08,pen=P3, and 9 more"
  })
}

const three_pens_csv = """
  site,pen,week,feed,kg
  Nordvik,P1,2027-W08,Grower,900
  Nordvik,P1,2027-W09,Grower,1000
  Nordvik,P1,2027-W10,Grower,1100
  Nordvik,P2,2027-W08,Grower,2400
  Nordvik,P2,2027-W09,Grower,1500
  Nordvik,P2,2027-W10,Grower,1650
  Nordvik,P3,2027-W08,Grower,1800
  Nordvik,P3,2027-W09,Grower,2000
  Nordvik,P3,2027-W10,Grower,1800
  Nordvik,P3,2027-W10,Medicated,400
  Sandvik,P1,2027-W09,Grower,5000
  """

const april_csv = """
  site,pen,week,feed,kg
  Nordvik,P1,2027-W13,Grower,2400
  Nordvik,P2,2027-W13,Grower,2000
  Nordvik,P2,2027-W13,Medicated,401
  """

test "a pen is raised within its month's order until a feeder is full" with scenarios {
  with_plan(three_pens_csv, () => {
    expect printed("limit feeder site=Nordvik --each pen,week --max 2400")
      == "Committed as revision 2."
    expect printed("lock order site=Nordvik,month=2027-02,month=2027-03 --each month")
      == "Committed as revision 3."
    expect printed("set site=Nordvik,pen=P3,month=2027-03 4750 --rebalance --commit") == """
      site     pen  week      feed       before  after  change
      Nordvik  P3   2027-W09  Grower       2000   2350    +350
      Nordvik  P3   2027-W10  Grower       1800   1964    +164
      Nordvik  P3   2027-W10  Medicated     400    436     +36
      Nordvik  P1   2027-W09  Grower       1000    895    -105
      Nordvik  P1   2027-W10  Grower       1100    985    -115
      Nordvik  P2   2027-W09  Grower       1500   1343    -157
      Nordvik  P2   2027-W10  Grower       1650   1477    -173
      site=Nordvik,pen=P3,month=2027-03: 4200 -> 4750 kg, in 7 writes
      Committed as revision 4.
      """
    write_file("april.csv", april_csv)
    expect failure("import april.csv", 1).contains("site=Nordvik,pen=P2,week=2027-W13")
    expect printed("locks") == """
      name    figure                                    rule                               kg
      order   site=Nordvik,month=2027-02,month=2027-03  locked for each month           14550
      feeder  site=Nordvik                              at most 2400 for each pen,week  14550
      """
    expect printed("locks --reached") == """
      name    figure                             rule            kg
      feeder  site=Nordvik,pen=P2,week=2027-W08  at most 2400  2400
      feeder  site=Nordvik,pen=P3,week=2027-W10  at most 2400  2400
      """
  })
}
