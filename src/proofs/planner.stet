// The lemmas behind the planner's claims.
part of planner

// A lock or a hold has either all of the writes, which then cancel, or none of them.
proof fn kept_figure_is_unchanged(plan: Plan, request: Request, writes: [Write], figure: Figure) {
  require is_kept(plan, request, figure)
  require every write in writes {
    write.row < plan.rows.size and may_move(plan, request, plan.rows[write.row].key)
  }

  require not is_enclosed(plan, request) or net_change(writes) == 0
  claim change_in(plan.rows, writes, figure) == 0

  is_around = encloses(plan.rows, figure, request.figure)
  prove every write in writes { meets(plan.rows[write.row].key, figure) == is_around }
}

// If a lock's figure has one of the writes, then one of its parts has them all.
proof fn whole_lock_is_unchanged(plan: Plan, request: Request, writes: [Write], lock: Lock) {
  require plan.locks.has(lock) and rules.locks_have_parts(plan)
  require every write in writes {
    write.row < plan.rows.size and may_move(plan, request, plan.rows[write.row].key)
  }

  require not is_enclosed(plan, request) or net_change(writes) == 0
  claim change_in(plan.rows, writes, lock.figure) == 0
  claim every write in writes {
    request.rebalance or not meets(plan.rows[write.row].key, lock.figure)
  }

  // The lock's rows are just those of its parts.
  prove are_parts_of(plan.rows, lock.figure, lock.each)

  // The edit keeps each of those parts.
  prove every part: Figure {
    if is_part(plan.rows, lock.figure, lock.each, part) { is_kept(plan, request, part) }
  }

  // The figure has every write if one of its parts is around the total, and otherwise it has none.
  prove every write in writes {
    meets(plan.rows[write.row].key, lock.figure) == any part: Figure {
      is_part(plan.rows, lock.figure, lock.each, part) and encloses(plan.rows, part, request.figure)
    }
  }
}
