// Adds and removes a plan's locks and limits, which together are called its guards. Whether they
// nest and are met is for rules.stet to decide, when the plan is saved.
import ./figure { Dimension, Figure, Name }
import ./parts
import ./plan { Limit, Lock, LockedPart, Plan }
import ./refusal { Label, Refusal }

pub fn lock(edit plan: Plan, name: Name, figure: Figure, each: [Dimension] = []) {
  _ = plan.find(figure)
  if plan.locks.first_where(lock => lock.name == name) is some(existing) {
    if not (existing.figure.is_same_as(figure) and are_same(existing.each, each)) {
      fail Refusal.name_taken(name)
    }

    return
  }

  plan.locks.push(Lock {
    name,
    figure,
    kg: plan.total(figure),
    each,
    parts: parts_to_lock(plan, figure, each),
  })
}

// Each part with what it comes to now. A lock without --each keeps just its whole figure's value.
pub fn parts_to_lock(plan: Plan, figure: Figure, each: [Dimension]) -> List<LockedPart> {
  if each.is_empty() { return [] }
  parts.split(plan, figure, each).map(part => LockedPart { figure: part.figure, kg: part.kg })
}

pub fn unlock(edit plan: Plan, name: Str) {
  claim every lock in old plan.locks { lock.name == name or plan.locks.has(lock) }

  at = plan.locks.find_where(lock => lock.name == name)
    else fail Refusal.unknown_name(Label { kind: :lock, name })
  _ = plan.locks.remove(at)
}

// Adds a limit, or gives new bounds to the one with the same name, figure and dimensions.
pub fn limit(edit plan: Plan, take limit: Limit) {
  claim if succeeds {
    any kept in plan.limits {
      kept == Limit { ..limit, figure: kept.figure, each: kept.each }
        and (kept.figure == limit.figure or kept.figure.is_same_as(limit.figure))
        and are_same(kept.each, limit.each)
    }
  }

  claim every other in old plan.limits { other.name == limit.name or plan.limits.has(other) }

  _ = plan.find(limit.figure)
  at = plan.limits.find_where(other => other.name == limit.name) else return plan.limits.push(limit)
  edit existing = plan.limits[at]
  if not (existing.figure.is_same_as(limit.figure) and are_same(existing.each, limit.each)) {
    fail Refusal.name_taken(limit.name)
  }

  // The figure and dimensions keep their order, so that giving the same bounds again isn't a
  // change.
  (existing.min, existing.max) = (limit.min, limit.max)
}

pub fn unlimit(edit plan: Plan, name: Str) {
  claim every limit in old plan.limits { limit.name == name or plan.limits.has(limit) }

  at = plan.limits.find_where(limit => limit.name == name)
    else fail Refusal.unknown_name(Label { kind: :limit, name })
  _ = plan.limits.remove(at)
}

fn are_same(a: [Dimension], b: [Dimension]) -> Bool {
  a.all(dimension => b.has(dimension)) and b.all(dimension => a.has(dimension))
}
