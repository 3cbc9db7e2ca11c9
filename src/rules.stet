// The rules that every saved plan keeps, whichever command changed it.
import ./figure { Figure }
import ./nesting
import ./plan { Plan, Row }
import ./refusal { Label, Refusal }

// What a figure comes to, for claims.
pub spec fn kg_of(rows: [Row], figure: Figure) -> Int {
  rows.sum(row => if figure.covers(row.key) { row.kg } else { 0 })
}

pub spec fn keeps_locks(plan: Plan) -> Bool {
  every lock in plan.locks { kg_of(plan.rows, lock.figure) == lock.kg }
}

pub spec fn keeps_limits(plan: Plan) -> Bool {
  every limit in plan.limits {
    kg_of(plan.rows, limit.figure) >= limit.min
      and if limit.max is some(max) { kg_of(plan.rows, limit.figure) <= max } else { true }
  }
}

pub fn verify(plan: Plan) {
  claim if succeeds { keeps_locks(plan) and keeps_limits(plan) }

  // This comes first, because it's what lets every figure be added up without overflow.
  if plan.rows.sum(row => i128(row.kg)) > Int.max_value() { fail Refusal.too_many_kg }

  for lock in plan.locks {
    kg = plan.total(lock.figure)
    if kg != lock.kg { fail Refusal.lock_broken(lock.label(), lock.kg, kg) }
  }

  for limit in plan.limits {
    kg = plan.total(limit.figure)
    if kg < limit.min { fail Refusal.below_limit(limit.label(), limit.min, kg) }
    if limit.max is some(max) and kg > max { fail Refusal.above_limit(limit.label(), max, kg) }
  }

  verify_nesting(plan.locks.map(lock => Region(plan, lock.label(), lock.figure)), plan.rows.size)
  verify_nesting(
    plan.limits.map(limit => Region(plan, limit.label(), limit.figure)),
    plan.rows.size,
  )
}

// The rows under a lock or a limit, in rising order.
pub data Region { label: Label, rows: List<Size> }

pub fn Region.new(plan: Plan, take label: Label, figure: Figure) -> Region {
  Region { label, rows: plan.rows_of(figure) }
}

pub fn verify_nesting(regions: [Region], row_count: Size) {
  _ = nesting.arrange(regions.map(region => region.rows), row_count) catch overlap {
    fail Refusal.overlap(regions[overlap.first].label, regions[overlap.second].label)
  }
}
