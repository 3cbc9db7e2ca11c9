// The lemmas behind the planner's claims.
part of planner

spec fn net_change(writes: [Write]) -> Int { writes.sum(write => write.after - write.before) }

// How far the writes move a figure.
spec fn change_in(rows: [Row], writes: [Write], figure: Figure) -> Int {
  writes.sum(write => {
    if write.row < rows.size and meets(rows[write.row].key, figure) {
      write.after - write.before
    } else {
      0
    }
  })
}

// The first side's rows are in the total. If there's a second, its rows aren't, and go the other
// way.
spec fn are_sides_of(plan: Plan, total: Figure, sides: [Side]) -> Bool {
  1 <= sides.size <= 2
    and (sides.size == 1 or sides[1].direction != sides[0].direction)
    and every position, side in sides {
      has_no_repeats(side.rows)
        and side.pool.recipient_count() == side.rows.size
        and every at in side.rows {
          at < plan.rows.size and meets(plan.rows[at].key, total) == (position == 0)
        }
    }
}

proof fn change_in_all_or_none(rows: [Row], writes: [Write], figure: Figure, is_inside_it: Bool) {
  require every write in writes {
    write.row < rows.size and meets(rows[write.row].key, figure) == is_inside_it
  }

  claim change_in(rows, writes, figure) == if is_inside_it { net_change(writes) } else { 0 }
}

// A lock or a hold has either all of the writes, which then cancel, or none of them.
proof fn kept_figure_is_unchanged(plan: Plan, request: Request, writes: [Write], figure: Figure) {
  require is_kept(plan, request, figure)
  require every write in writes {
    write.row < plan.rows.size and may_move(plan, request, plan.rows[write.row].key)
  }

  require not is_enclosed(plan, request) or net_change(writes) == 0
  claim change_in(plan.rows, writes, figure) == 0

  is_around = encloses(plan.rows, figure, request.figure)
  prove every write in writes { meets(plan.rows[write.row].key, figure) == is_around }
}

// If a lock's figure has one of the writes, then one of its parts has them all.
proof fn whole_lock_is_unchanged(plan: Plan, request: Request, writes: [Write], lock: Lock) {
  require plan.locks.has(lock) and rules.locks_have_parts(plan)
  require every write in writes {
    write.row < plan.rows.size and may_move(plan, request, plan.rows[write.row].key)
  }

  require not is_enclosed(plan, request) or net_change(writes) == 0
  claim change_in(plan.rows, writes, lock.figure) == 0
  claim every write in writes {
    request.rebalance or not meets(plan.rows[write.row].key, lock.figure)
  }

  // The lock's rows are just those of its parts.
  prove are_parts_of(plan.rows, lock.figure, lock.each)

  // The edit keeps each of those parts.
  prove every part: Figure {
    if is_part(plan.rows, lock.figure, lock.each, part) { is_kept(plan, request, part) }
  }

  // The figure has every write if one of its parts is around the total, and otherwise it has none.
  prove every write in writes {
    meets(plan.rows[write.row].key, lock.figure) == any part: Figure {
      is_part(plan.rows, lock.figure, lock.each, part) and encloses(plan.rows, part, request.figure)
    }
  }
}
