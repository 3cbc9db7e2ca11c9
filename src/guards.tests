import server/scenarios
import ./commands { failure, printed, with_farm }
import ./samples { figure_of, small_plan }

test "a lock's name stays with its figure until it's unlocked" {
  var plan = small_plan()
  for _ in 0..2 { lock(edit plan, "vet", figure_of("pen=P1")) }
  expect lock(edit plan, "vet", figure_of("pen=P2")) fails :name_taken("vet")
  expect plan.locks == [Lock { name: "vet", figure: figure_of("pen=P1"), kg: 300 }]
  unlock(edit plan, "vet")
  expect unlock(edit plan, "vet") fails :unknown_name(_)
}

test "a limit can get new bounds, but not a new figure" {
  var plan = small_plan()
  silo = Limit { name: "silo", figure: figure_of("pen=P1"), max: 500 }
  limit(edit plan, Limit { ..silo, min: 10 })
  limit(edit plan, silo)
  expect limit(edit plan, Limit { ..silo, figure: Figure.all() }) fails :name_taken("silo")
  expect plan.limits == [silo]
  unlimit(edit plan, "silo")
  expect unlimit(edit plan, "silo") fails :unknown_name(_)
}

table Term   | typed: Str {
  first_pen  | "pen=P1"
  second_pen | "pen=P2"
  site       | "site=Nordvik"
  march      | "month=2027-03"
}

// Every way to type a figure with up to three terms, repeats included.
fn spellings() -> List<List<Term>> {
  var found: List<List<Term>> = [[]]
  for _ in 0..3 {
    found = [[]] + found.flat_map(terms => Term.all.map(term => terms + [term]))
  }

  found
}

fn figure_with(terms: [Term]) -> Figure {
  figure_of(if terms.is_empty() { "all" } else { terms.map(term => term.typed).join(",") })
}

test "a name is refused just for a figure with other values, and a repeat changes nothing" {
  for first in spellings() {
    var plan = small_plan()
    lock(edit plan, "vet", figure_with(first))
    limit(edit plan, Limit { name: "silo", figure: figure_with(first), max: 5000 })
    before = copy plan
    for second in spellings() {
      again = Limit { name: "silo", figure: figure_with(second), max: 5000 }
      if Term.all.all(term => first.has(term) == second.has(term)) {
        expect lock(edit plan, "vet", again.figure) succeeds
        expect limit(edit plan, again) succeeds
      } else {
        expect lock(edit plan, "vet", again.figure) fails :name_taken("vet")
        expect limit(edit plan, again) fails :name_taken("silo")
      }

      expect plan == before
    }
  }
}

// The rest run the commands themselves.
test "locks and limits are kept until they're removed" with scenarios {
  with_farm(() => {
    _ = printed("lock vet site=Nordvik,pen=P1")
    _ = printed("limit silo month=2027-03 --min 100 --max 20000")
    expect printed("locks") == """
      name  figure               rule                  kg
      vet   site=Nordvik,pen=P1  locked              3000
      silo  month=2027-03        from 100 to 20000  17430
      """
    expect failure("unlock silo", 1) == "there is no lock 'silo'"
    _ = printed("unlock vet")
    _ = printed("unlimit silo")
    expect printed("locks") == "There are no locks or limits."
  })
}

test "a lock or a limit is known by its figure, in whatever order that's typed" with scenarios {
  with_farm(() => {
    _ = printed("limit silo site=Nordvik,pen=P1 --max 5000")
    expect printed("limit silo pen=P1,site=Nordvik --max 6000") == "Committed as revision 3."
    _ = printed("lock vet pen=P2,pen=P3")
    expect printed("lock vet pen=P3,pen=P2") == "Nothing to change. The plan stays at revision 4."
    expect printed("locks") == """
      name  figure               rule             kg
      vet   pen=P2,pen=P3        locked        10500
      silo  site=Nordvik,pen=P1  at most 6000   3000
      """
  })
}

test "a lock that crosses another, or a limit that isn't met, is refused by name" with scenarios {
  with_farm(() => {
    _ = printed("lock vet pen=P2")
    expect failure("lock 'March order' month=2027-03", 1)
      == "lock 'vet' and lock 'March order' overlap without nesting"
    expect failure("limit silo pen=P2 --max 4499", 1)
      == "limit 'silo' allows at most 4499 kg, but would have 4500 kg"
    expect failure("limit silo pen=P2 --min 2 --max 1", 2) == "--min is above --max"
    expect failure("limit silo pen=P2", 2).contains("--min or --max is needed")
  })
}

test "a limit is reached at its maximum, or at a minimum above 0" with scenarios {
  with_farm(() => {
    _ = printed("import pen.csv --new-names")
    _ = printed("lock order all --each site")
    _ = printed("limit pens site=Nordvik --each pen --max 9001")
    expect printed("locks --reached") == "No limit is reached."
    _ = printed("limit weeks site=Sandvik --each week --min 720 --max 880")
    _ = printed("limit fallow pen=P5 --max 0")
    _ = printed("limit barge all --min 24900")
    expect printed("locks --reached") == """
      name    figure                      rule                kg
      weeks   site=Sandvik,week=2027-W08  from 720 to 880    720
      weeks   site=Sandvik,week=2027-W10  from 720 to 880    880
      fallow  pen=P5                      at most 0            0
      barge   all                         at least 24900   24900
      """
  })
}
