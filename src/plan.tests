import ./samples { figure_of, row_of, small_plan }

test "a figure adds up the rows that contribute to it" {
  expect small_plan().total(figure_of("month=2027-03")) == 1200
  expect small_plan().find(figure_of("month=2027-03,pen=P3,pen=P1")) == [1, 2, 7, 8]
}

test "a figure with a member that matches nothing is refused" {
  expect small_plan().find(figure_of("pen=P9")) fails :no_rows(_)
  expect small_plan().find(figure_of("pen=P1,pen=p2")) fails :unused_member(_, :pen("p2"))
}

test "rows are added in order, and a replaced row keeps its other measures" {
  fish = Measure { name: "fish", value: 9 }
  var plan = Plan {}
  first = Row { ..row_of("P2", 9, 5), measures: [fish, Measure { name: "biomass", value: 1.5 }] }
  plan.put_rows([first], ["fish", "biomass"])
  plan.put_rows(
    [row_of("P3", 9, 1), row_of("P2", 9, 7), row_of("P1", 9, 2)],
    ["biomass"],
    allows_new_names: true,
  )
  expect plan.rows
    == [row_of("P1", 9, 2), Row { ..row_of("P2", 9, 7), measures: [fish] }, row_of("P3", 9, 1)]
}

test "a replaced measure keeps its place, and a new one goes last" {
  [a, b, c] = ["a", "b", "c"].map(name => Measure { name, value: 1 }) else panic("there are three")
  new_a = Measure { ..a, value: 2 }
  expect merged([a, b], [c, new_a], ["c", "a"]) == [new_a, b, c]
}

test "only rows with no feed can be removed" {
  var plan = small_plan()
  plan.put_rows([row_of("P4", 9, 0)], [], allows_new_names: true)
  expect plan.remove_rows(figure_of("week=2027-W09")) fails :not_empty(_, 600)
  plan.remove_rows(figure_of("pen=P4"))
  expect plan == small_plan()
}

test "a lock's name stays with its figure until it's unlocked" {
  var plan = small_plan()
  for _ in 0..2 { plan.lock("vet", figure_of("pen=P1")) }
  expect plan.lock("vet", figure_of("pen=P2")) fails :name_taken("vet")
  expect plan.locks == [Lock { name: "vet", figure: figure_of("pen=P1"), kg: 300 }]
  plan.unlock("vet")
  expect plan.unlock("vet") fails :unknown_name(_)
}

test "a limit can get new bounds, but not a new figure" {
  var plan = small_plan()
  silo = Limit { name: "silo", figure: figure_of("pen=P1"), max: 500 }
  plan.limit(Limit { ..silo, min: 10 })
  plan.limit(silo)
  expect plan.limit(Limit { ..silo, figure: Figure.all() }) fails :name_taken("silo")
  expect plan.limits == [silo]
  plan.unlimit("silo")
  expect plan.unlimit("silo") fails :unknown_name(_)
}

table Term   | typed: Str {
  first_pen  | "pen=P1"
  second_pen | "pen=P2"
  site       | "site=Nordvik"
  march      | "month=2027-03"
}

// Every way to type a figure with up to three terms, repeats included.
fn spellings() -> List<List<Term>> {
  var found: List<List<Term>> = [[]]
  for _ in 0..3 {
    found = [[]] + found.flat_map(terms => Term.all.map(term => terms + [term]))
  }

  found
}

fn figure_with(terms: [Term]) -> Figure {
  figure_of(if terms.is_empty() { "all" } else { terms.map(term => term.typed).join(",") })
}

test "a name is refused just for a figure with other values, and a repeat changes nothing" {
  for first in spellings() {
    var plan = small_plan()
    plan.lock("vet", figure_with(first))
    plan.limit(Limit { name: "silo", figure: figure_with(first), max: 5000 })
    before = copy plan
    for second in spellings() {
      again = Limit { name: "silo", figure: figure_with(second), max: 5000 }
      if Term.all.all(term => first.has(term) == second.has(term)) {
        expect plan.lock("vet", again.figure) succeeds
        expect plan.limit(again) succeeds
      } else {
        expect plan.lock("vet", again.figure) fails :name_taken("vet")
        expect plan.limit(again) fails :name_taken("silo")
      }

      expect plan == before
    }
  }
}
