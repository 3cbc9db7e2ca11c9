import ./samples { figure_of, row_of, small_plan }

test "a figure adds up the rows that contribute to it" {
  expect small_plan().total(figure_of("month=2027-03")) == 1200
  expect small_plan().find(figure_of("month=2027-03,pen=P3,pen=P1")) == [1, 2, 7, 8]
}

test "a figure with a member that matches nothing is refused" {
  expect small_plan().find(figure_of("pen=P9")) fails :no_rows(_)
  expect small_plan().find(figure_of("pen=P1,pen=p2")) fails :unused_member(_, :pen("p2"))
}

test "rows are added in order, and a replaced row keeps its other measures" {
  fish = Measure { name: "fish", value: 9 }
  var plan = Plan {}
  first = Row { ..row_of("P2", 9, 5), measures: [fish, Measure { name: "biomass", value: 1.5 }] }
  plan.put_rows([first], ["fish", "biomass"])
  plan.put_rows(
    [row_of("P3", 9, 1), row_of("P2", 9, 7), row_of("P1", 9, 2)],
    ["biomass"],
    allows_new_names: true,
  )
  expect plan.rows
    == [row_of("P1", 9, 2), Row { ..row_of("P2", 9, 7), measures: [fish] }, row_of("P3", 9, 1)]
}

test "a replaced measure keeps its place, and a new one goes last" {
  [a, b, c] = ["a", "b", "c"].map(name => Measure { name, value: 1 }) else panic("there are three")
  new_a = Measure { ..a, value: 2 }
  expect merged([a, b], [c, new_a], ["c", "a"]) == [new_a, b, c]
}

test "only rows with no feed can be removed" {
  var plan = small_plan()
  plan.put_rows([row_of("P4", 9, 0)], [], allows_new_names: true)
  expect plan.remove_rows(figure_of("week=2027-W09")) fails :not_empty(_, 600)
  plan.remove_rows(figure_of("pen=P4"))
  expect plan == small_plan()
}
