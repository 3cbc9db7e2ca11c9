import ./guards
import ./importing
import ./plan { Limit }
import ./samples { figure_of, plan_of, row_of, small_plan }

fn verdict(plan: Plan) -> Text {
  verify(plan) catch refusal { return refusal.text() }
  "ok"
}

test "locks may nest, coincide or lie apart, but two that cross are named" {
  var plan = small_plan()
  guards.lock(edit plan, "cell", figure_of("pen=P1,week=2027-W09"))
  guards.lock(edit plan, "march", figure_of("month=2027-03"))
  guards.lock(edit plan, "march again", figure_of("week=2027-W09,week=2027-W10"))
  guards.lock(edit plan, "apart", figure_of("pen=P2,month=2027-02"))
  expect verdict(plan) == "ok"
  guards.unlock(edit plan, "march again")
  guards.lock(edit plan, "vet", figure_of("pen=P1"))
  expect verdict(plan) == "lock 'march' and lock 'vet' overlap without nesting"
}

test "a new row can't make two locks cross, even if it has no feed" {
  var plan = plan_of([row_of("P1", 8, 5), row_of("P2", 9, 5)])
  guards.lock(edit plan, "vet", figure_of("pen=P1"))
  guards.lock(edit plan, "march", figure_of("month=2027-03"))
  importing.put_rows(edit plan, [row_of("P1", 9, 0)], [])
  expect verdict(plan) == "lock 'vet' and lock 'march' overlap without nesting"
}

test "a limit may cross a lock, but not another limit" {
  var plan = small_plan()
  guards.lock(edit plan, "vet", figure_of("pen=P1"))
  guards.limit(edit plan, Limit { name: "barge", figure: figure_of("week=2027-W09"), max: 600 })
  expect verdict(plan) == "ok"
  guards.limit(edit plan, Limit { name: "feeder", figure: figure_of("pen=P2"), max: 600 })
  expect verdict(plan) == "limit 'barge' and limit 'feeder' overlap without nesting"
}

test "a locked subtotal can't change, though its rows may trade" {
  var plan = small_plan()
  guards.lock(edit plan, "vet", figure_of("pen=P1"))
  importing.put_rows(edit plan, [row_of("P1", 11, 30)], [])
  expect verdict(plan) == "lock 'vet' is fixed at 300 kg, but would be 330 kg"
  importing.put_rows(edit plan, [row_of("P1", 10, 70)], [])
  expect verdict(plan) == "ok"
}

test "a figure may reach its limits but not pass them" {
  var plan = small_plan()
  guards.limit(edit plan, Limit { name: "silo", figure: figure_of("pen=P1"), min: 290, max: 310 })
  (kg, expected) = each(
    (89, "limit 'silo' needs at least 290 kg, but would have 289 kg"),
    (90, "ok"),
    (110, "ok"),
    (111, "limit 'silo' allows at most 310 kg, but would have 311 kg"),
    (Int.max_value(), "the whole plan can't have more than 9223372036854775807 kg"),
  )
  importing.put_rows(edit plan, [row_of("P1", 9, kg)], [])
  expect verdict(plan) == expected
}

test "a locked part with feed can't just vanish" {
  var locked = small_plan()
  guards.lock(edit locked, "order", Figure.all(), [:pen])
  var plan = plan_of(locked.rows[..6])
  plan.locks = locked.locks
  expect verdict(plan) == "lock 'order' is fixed at 1800 kg, but would be 900 kg"
}
