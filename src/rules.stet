// The rules that every saved plan keeps, whichever command changed it.
import ./figure { Figure, meets }
import ./nesting { cross, has_no_repeats }
import ./parts { Subtotal, are_parts_of, has_subtotal, is_part }
import ./plan { Limit, Lock, Plan, Row, kg_of }
import ./refusal { Label, Refusal }
import ./sharing { Kg }

pub spec fn keeps_locks(plan: Plan) -> Bool {
  every lock in plan.locks {
    kg_of(plan.rows, lock.figure) == lock.kg and every part: Figure {
      if is_part(plan.rows, lock.figure, lock.each, part) {
        kg_of(plan.rows, part) == locked_kg(lock, part)
      }
    }
  }
}

// A part that had no rows when its lock was made is fixed at 0.
pub spec fn locked_kg(lock: Lock, part: Figure) -> Int {
  opaque
  if lock.each.is_empty() { return lock.kg }
  lock.parts.last_where(locked => locked.figure == part)?.kg else 0
}

pub spec fn keeps_limits(plan: Plan) -> Bool {
  every limit in plan.limits {
    every part: Figure {
      if is_part(plan.rows, limit.figure, limit.each, part) {
        is_within(kg_of(plan.rows, part), limit.min, limit.max)
      }
    }
  }
}

spec fn is_within(kg: Int, min: Int, max: Kg?) -> Bool {
  kg >= min and if max is some(most) { kg <= most } else { true }
}

// Whether a figure has a lock, of its own or as a part.
pub spec fn is_locked(plan: Plan, part: Figure) -> Bool {
  any lock in plan.locks { is_part(plan.rows, lock.figure, lock.each, part) }
}

spec fn names_lock(plan: Plan, label: Label, part: Figure) -> Bool {
  any lock in plan.locks {
    is_part(plan.rows, lock.figure, lock.each, part) and label == lock.label(part)
  }
}

// Whether a figure has a limit, of its own or as a part.
spec fn is_limited(plan: Plan, part: Figure) -> Bool {
  any limit in plan.limits { is_part(plan.rows, limit.figure, limit.each, part) }
}

spec fn names_limit(plan: Plan, label: Label, part: Figure) -> Bool {
  any limit in plan.limits {
    is_part(plan.rows, limit.figure, limit.each, part) and label == limit.label(part)
  }
}

// Whether two figures share a row, though each has one that the other lacks.
pub spec fn overlap(rows: [Row], a: Figure, b: Figure) -> Bool {
  opaque
  any row in rows { meets(row.key, a) and meets(row.key, b) }
    and any row in rows { meets(row.key, a) and not meets(row.key, b) }
    and any row in rows { meets(row.key, b) and not meets(row.key, a) }
}

pub spec fn locks_nest(plan: Plan) -> Bool {
  every a: Figure {
    every b: Figure {
      if is_locked(plan, a) and is_locked(plan, b) { not overlap(plan.rows, a, b) }
    }
  }
}

pub spec fn limits_nest(plan: Plan) -> Bool {
  every a: Figure {
    every b: Figure {
      if is_limited(plan, a) and is_limited(plan, b) { not overlap(plan.rows, a, b) }
    }
  }
}

pub spec fn keeps_rules(plan: Plan) -> Bool {
  plan.rows.sum(row => row.kg) <= Int.max_value()
    and keeps_locks(plan)
    and keeps_limits(plan)
    and locks_nest(plan)
    and limits_nest(plan)
}

pub fn verify(plan: Plan) {
  claim succeeds == keeps_rules(plan)

  // The two that are named are two locks or two limits, and they do overlap without nesting.
  claim if fails :overlap(first, second) {
    any a: Figure {
      any b: Figure {
        overlap(plan.rows, a, b)
          and ((names_lock(plan, first, a) and names_lock(plan, second, b))
            or (names_limit(plan, first, a) and names_limit(plan, second, b)))
      }
    }
  }

  // This comes first, because it's what lets every figure be added up without overflow.
  if plan.rows.sum(row => i128(row.kg)) > Int.max_value() { fail Refusal.too_many_kg }

  locks = locked_parts(plan)
  for lock in locks {
    if lock.part.kg != lock.rule.kg {
      fail Refusal.lock_broken(lock.label, lock.rule.kg, lock.part.kg)
    }
  }

  // No command removes a part that has feed, but only the whole figure would show it if one did.
  for lock in plan.locks {
    kg = plan.total(lock.figure)
    if kg != lock.kg {
      fail Refusal.lock_broken(Label { kind: :lock, name: lock.name }, lock.kg, kg)
    }
  }

  limits = limited_parts(plan)
  for limit in limits {
    kg = limit.part.kg
    if kg < limit.rule.min { fail Refusal.below_limit(limit.label, limit.rule.min, kg) }
    if limit.rule.max is some(max) and kg > max { fail Refusal.above_limit(limit.label, max, kg) }
  }

  verify_parts_nest(plan, locks)
  verify_parts_nest(plan, limits)
}

// A figure or a part as it now stands, and the rule that a lock or a limit puts on it.
pub data Guarded<Rule> { label: Label, part: Subtotal, rule: Rule }

pub data LockedValue { kg: Kg }
pub data Bounds { min: Kg, max: Kg? }

pub type Locked = Guarded<LockedValue>
pub type Limited = Guarded<Bounds>

pub fn Guarded.region(self) -> Region { Region { label: @label, rows: @part.rows } }

pub spec fn locks_have_parts(plan: Plan) -> Bool {
  opaque
  every lock in plan.locks { are_parts_of(plan.rows, lock.figure, lock.each) }
}

spec fn stands_for_lock(plan: Plan, lock: Lock, found: Locked) -> Bool {
  is_part(plan.rows, lock.figure, lock.each, found.part.figure)
    and found.label == lock.label(found.part.figure)
    and found.rule.kg == locked_kg(lock, found.part.figure)
}

// The locks in their order, with each part as if it had a lock of its own.
pub fn locked_parts(plan: Plan) -> List<Locked> {
  claim locks_have_parts(plan)
  claim every found in result {
    has_subtotal(plan, found.part) and any lock in plan.locks { stands_for_lock(plan, lock, found) }
  }

  claim every lock in plan.locks {
    every part: Figure {
      if is_part(plan.rows, lock.figure, lock.each, part) {
        any found in result {
          found.part.figure == part and stands_for_lock(plan, lock, found)
        }
      }
    }
  }

  plan.locks.flat_map(lock => parts_of_lock(plan, lock))
}

fn parts_of_lock(plan: Plan, lock: Lock) -> List<Locked> {
  claim are_parts_of(plan.rows, lock.figure, lock.each)
  claim every found in result {
    has_subtotal(plan, found.part) and stands_for_lock(plan, lock, found)
  }

  claim every part: Figure {
    if is_part(plan.rows, lock.figure, lock.each, part) {
      any found in result { found.part.figure == part }
    }
  }

  values = locked_values(lock)
  parts.split(plan, lock.figure, lock.each).map(part => {
    kg = if lock.each.is_empty() { lock.kg } else { values.get(part.figure) else 0 }
    Locked { label: lock.label(part.figure), part, rule: LockedValue { kg } }
  })
}

fn locked_values(lock: Lock) -> Map<Figure, Kg> {
  claim every part: Figure {
    result.get(part) == lock.parts.last_where(locked => locked.figure == part)?.kg
  }

  Map.of(lock.parts, part => (part.figure, part.kg))
}

spec fn stands_for_limit(plan: Plan, limit: Limit, found: Limited) -> Bool {
  is_part(plan.rows, limit.figure, limit.each, found.part.figure)
    and found.label == limit.label(found.part.figure)
    and (found.rule.min, found.rule.max) == (limit.min, limit.max)
}

// The limits in their order, with each part as if it had a limit of its own.
pub fn limited_parts(plan: Plan) -> List<Limited> {
  claim every found in result {
    has_subtotal(plan, found.part)
      and any limit in plan.limits { stands_for_limit(plan, limit, found) }
  }

  claim every limit in plan.limits {
    every part: Figure {
      if is_part(plan.rows, limit.figure, limit.each, part) {
        any found in result {
          found.part.figure == part and stands_for_limit(plan, limit, found)
        }
      }
    }
  }

  plan.limits.flat_map(limit => parts_of_limit(plan, limit))
}

fn parts_of_limit(plan: Plan, limit: Limit) -> List<Limited> {
  claim every found in result {
    has_subtotal(plan, found.part) and stands_for_limit(plan, limit, found)
  }

  claim every part: Figure {
    if is_part(plan.rows, limit.figure, limit.each, part) {
      any found in result { found.part.figure == part }
    }
  }

  rule = Bounds { min: limit.min, max: limit.max }
  parts.split(plan, limit.figure, limit.each)
    .map(part => { Limited { label: limit.label(part.figure), part, rule } })
}

fn verify_parts_nest<Rule>(plan: Plan, named: [Guarded<Rule>]) {
  proved require every each in named { has_subtotal(plan, each.part) }
  claim if succeeds {
    every a in named {
      every b in named { not overlap(plan.rows, a.part.figure, b.part.figure) }
    }
  }

  claim if fails refusal {
    refusal is :overlap(first, second) and any a in named {
      any b in named {
        a.label == first and b.label == second and overlap(plan.rows, a.part.figure, b.part.figure)
      }
    }
  }

  regions = named.map(each => each.region())
  prove every a in 0..named.size {
    every b in 0..named.size {
      cross(regions[a].rows, regions[b].rows)
        == overlap(plan.rows, named[a].part.figure, named[b].part.figure)
    }
  } by {
    rows_cross_as_figures_do(
      plan,
      named[a].part.figure,
      regions[a].rows,
      named[b].part.figure,
      regions[b].rows,
    )
  }

  verify_nesting(regions, plan.rows.size)
}

proof fn rows_cross_as_figures_do(
  plan: Plan,
  a: Figure,
  a_rows: [Size],
  b: Figure,
  b_rows: [Size],
) {
  require plan.are_rows_of(a, a_rows) and plan.are_rows_of(b, b_rows)
  claim cross(a_rows, b_rows) == overlap(plan.rows, a, b)
}

// The rows under a lock or a limit, in rising order.
pub data Region { label: Label, rows: List<Size> }

pub fn verify_nesting(regions: [Region], row_count: Size) {
  claim if succeeds {
    every a in regions {
      every b in regions { not cross(a.rows, b.rows) }
    }
  }

  claim if fails refusal and every region in regions { has_no_repeats(region.rows) } {
    refusal is :overlap(first, second) and any a in regions {
      any b in regions {
        a.label == first and b.label == second and cross(a.rows, b.rows)
      }
    }
  }

  sets = regions.map(region => region.rows)
  _ = nesting.arrange(sets, row_count) catch found {
    // `arrange` starts with the largest, but it's the first of several parts that is named.
    has_part = [found.first, found.second].any(at => regions[at].label.part is not none)
    pair = if has_part { nesting.first_overlap(sets, row_count) } else { found }
    fail Refusal.overlap(regions[pair.first].label, regions[pair.second].label)
  }
}
