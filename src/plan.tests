import ./importing
import ./samples { figure_of, row_of, small_plan }

test "a figure adds up the rows that contribute to it" {
  expect small_plan().total(figure_of("month=2027-03")) == 1200
  expect small_plan().find(figure_of("month=2027-03,pen=P3,pen=P1")) == [1, 2, 7, 8]
}

test "a figure with a member that matches nothing is refused" {
  expect small_plan().find(figure_of("pen=P9")) fails :no_rows(_)
  expect small_plan().find(figure_of("pen=P1,pen=p2")) fails :unused_member(_, :pen("p2"))
}

test "only rows with no feed can be removed" {
  var plan = small_plan()
  importing.put_rows(edit plan, [row_of("P4", 9, 0)], [], allows_new_names: true)
  expect plan.remove_rows(figure_of("week=2027-W09")) fails :not_empty(_, 600)
  plan.remove_rows(figure_of("pen=P4"))
  expect plan == small_plan()
}
