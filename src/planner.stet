// The write planner, which turns a new value for a total into writes to its rows. free_rows.stet
// finds the rows that may move, and spread.stet shares the change among them.
part proofs/planner

import ./figure { Figure, Key, meets }
import ./free_rows { FreeRows, encloses, is_enclosed, is_kept, may_move }
import ./parts { are_parts_of, is_part }
import ./plan { Lock, Plan, kg_of }
import ./refusal { Refusal, Shortfall }
import ./request { Request }
import ./rules
import ./spread { Reach, Write, are_writes_to, change_in, net_change }

spec fn is_free(plan: Plan, request: Request, key: Key) -> Bool {
  meets(key, request.figure)
    and every lock in plan.locks { not meets(key, lock.figure) }
    and every hold in request.holds { not meets(key, hold) }
}

// Whether `after` is `before` with these writes and no other change.
pub spec fn is_written(before: Plan, writes: [Write], after: Plan) -> Bool {
  after.locks == before.locks
    and after.limits == before.limits
    and after.rows.size == before.rows.size
    and are_writes_to(before.rows, writes)
    and every write in writes { after.rows[write.row].kg == write.after }
    and every at, row in before.rows {
      after.rows[at].key == row.key
        and after.rows[at].measures == row.measures
        and (after.rows[at].kg == row.kg or any write in writes { write.row == at })
    }
}

// Changes the plan in memory, and returns the writes that it made.
pub fn set_total(edit plan: Plan, request: Request) -> List<Write> {
  claim if succeeds { kg_of(plan.rows, request.figure) == request.kg }
  claim every lock in plan.locks {
    kg_of(plan.rows, lock.figure) == kg_of(old plan.rows, lock.figure)
  }

  claim every part: Figure {
    if rules.is_locked(old plan, part) { kg_of(plan.rows, part) == kg_of(old plan.rows, part) }
  }

  claim every hold in request.holds { kg_of(plan.rows, hold) == kg_of(old plan.rows, hold) }

  // Nothing changes but the kilograms that are written.
  claim if succeeds { is_written(old plan, result, plan) }
  claim if fails { identical(plan, old plan) }

  // Without a rebalance, only the total's free rows move.
  claim every at, row in old plan.rows {
    plan.rows[at].kg == row.kg or request.rebalance or is_free(old plan, request, row.key)
  }

  // With a rebalance too, only rows that may move do.
  claim every at, row in old plan.rows {
    plan.rows[at].kg == row.kg or may_move(old plan, request, row.key)
  }

  writes = plan_writes(plan, request)

  // Each lock and hold has none of the writes, or else all of them, which then cancel.
  prove every figure: Figure {
    if is_kept(plan, request, figure) { change_in(plan.rows, writes, figure) == 0 }
  } by {
    kept_figure_is_unchanged(plan, request, writes, figure)
  }

  prove every lock in plan.locks {
    change_in(plan.rows, writes, lock.figure) == 0 and every write in writes {
      request.rebalance or not meets(plan.rows[write.row].key, lock.figure)
    }
  } by {
    if not writes.is_empty() { whole_lock_is_unchanged(plan, request, writes, lock) }
  }

  // Without a rebalance no lock or hold is around the total, so a row that may move is in none.
  prove every write in writes {
    request.rebalance or is_free(plan, request, plan.rows[write.row].key)
  }

  apply(edit plan, writes)
  writes
}

// A plan after an edit, and the writes that made it.
pub data Edit { plan: Plan, writes: List<Write> }

pub fn Edit.new(take plan: Plan, request: Request) -> Edit {
  writes = set_total(edit plan, request)
  Edit { plan, writes }
}

fn apply(edit plan: Plan, writes: [Write]) {
  proved require are_writes_to(plan.rows, writes)
  claim is_written(old plan, writes, plan)
  claim every figure: Figure {
    kg_of(plan.rows, figure)
      == kg_of(old plan.rows, figure) + change_in(old plan.rows, writes, figure)
  }

  for write in writes { plan.set_kg(write.row, write.after) }
}

fn plan_writes(plan: Plan, request: Request) -> List<Write> {
  claim if succeeds {
    are_writes_to(plan.rows, result)
      and every write in result { may_move(plan, request, plan.rows[write.row].key) }
  }

  claim if succeeds {
    change_in(plan.rows, result, request.figure) == request.kg - kg_of(plan.rows, request.figure)
  }

  claim if succeeds and is_enclosed(plan, request) { net_change(result) == 0 }
  claim if succeeds { result.is_empty() or rules.locks_have_parts(plan) }

  rows = plan.find(request.figure)
  current = plan.total(request.figure)
  change = request.kg - current
  if change == 0 { return [] }

  free = FreeRows(plan, request, rows)
  if free.others is none and plan.total(Figure.all()).checked_add(change) is none {
    fail Refusal.too_many_kg
  }

  spread.writes_for(plan, request, free, change) catch Reach(reach) {
    fail Refusal.cannot_absorb(Shortfall {
      figure: request.figure,
      wanted: request.kg,
      nearest: current + change.sign() * reach.kg,
      obstacles: free.fixed + reach.full_limits,
      weightless_rows: reach.weightless_rows,
    })
  }
}
