// Finds the rows that an edit may move, by working down through the locks and holds.
part proofs/free_rows

import ./figure { Figure, Key, meets }
import ./nesting { has_no_repeats, is_inside }
import ./plan { Plan, Row }
import ./refusal { Label, Refusal }
import ./request { Request }
import ./rules { Region }

// Whether an edit has to leave a figure as it is.
pub spec fn is_kept(plan: Plan, request: Request, figure: Figure) -> Bool {
  opaque
  rules.is_locked(plan, figure) or request.holds.has(figure)
}

pub spec fn encloses(rows: [Row], outer: Figure, inner: Figure) -> Bool {
  opaque
  every row in rows {
    if meets(row.key, inner) { meets(row.key, outer) }
  }
}

pub spec fn is_enclosed(plan: Plan, request: Request) -> Bool {
  any kept: Figure {
    is_kept(plan, request, kept) and encloses(plan.rows, kept, request.figure)
  }
}

// A row may move if it's inside each lock and hold around the total, and outside all the others.
// If there's one around the total, that takes a rebalance. If not, it has to be the total's own.
pub spec fn may_move(plan: Plan, request: Request, key: Key) -> Bool {
  opaque
  every kept: Figure {
    if is_kept(plan, request, kept) {
      meets(key, kept) == encloses(plan.rows, kept, request.figure)
    }
  } and if is_enclosed(plan, request) { request.rebalance } else { meets(key, request.figure) }
}

// The rows that an edit may move. It rebalances just if it has `others`, even if that list is
// empty.
pub data FreeRows {
  own: List<Size>,      // those of the total
  others: List<Size>?,  // the rest of those in the smallest lock or hold around the total
  fixed: List<Label>,   // the locks and holds that keep more rows from being free
}

// Whether these are all the rows that may move inside the total, or else all those outside it.
spec fn is_side(plan: Plan, request: Request, rows: [Size], is_own: Bool) -> Bool {
  has_no_repeats(rows) and every at in rows { at < plan.rows.size } and every at, row in plan.rows {
    rows.has(at) == (may_move(plan, request, row.key) and meets(row.key, request.figure) == is_own)
  }
}

pub spec fn are_free_rows(plan: Plan, request: Request, free: FreeRows) -> Bool {
  (free.others is not none) == is_enclosed(plan, request)
    and is_side(plan, request, free.own, true)
    and is_side(plan, request, free.others else [], false)
}

pub fn FreeRows.new(plan: Plan, request: Request, total_rows: [Size]) -> FreeRows {
  proved require plan.are_rows_of(request.figure, total_rows) and total_rows.size > 0
  claim if succeeds {
    are_free_rows(plan, request, result) and rules.locks_have_parts(plan)
  }

  regions = locks_and_holds(plan, request)
  around = smallest_around(regions, total_rows, plan.rows.size)
  var rows = copy total_rows
  if around is some(outer) {
    if outer.rows.size == rows.size { fail Refusal.total_locked(request.figure, outer.label) }
    if not request.rebalance { fail Refusal.inside_lock(request.figure, outer.label) }
    rows = outer.rows
  }

  inner = cut_down(regions, rows, plan.rows.size)
  free = rows_outside(inner, rows)
  fixed = inner.map(region => region.label)
  proof regions_decide_what_may_move(plan, request, regions, total_rows, rows, around is not none)
  if around is none { return FreeRows { own: free, others: none, fixed } }

  own = side_of(plan, request, free, is_own: true)
  others = side_of(plan, request, free, is_own: false)
  FreeRows { own, others, fixed }
}

fn side_of(plan: Plan, request: Request, free: [Size], is_own: Bool) -> List<Size> {
  proved require has_no_repeats(free) and every at in free { at < plan.rows.size }
  proved require every at, row in plan.rows { free.has(at) == may_move(plan, request, row.key) }
  claim is_side(plan, request, result, is_own)

  free.filter(at => request.figure.covers(plan.rows[at].key) == is_own)
}

fn locks_and_holds(plan: Plan, request: Request) -> List<Region> {
  claim if succeeds {
    are_regions_of(plan, request, result) and rules.locks_have_parts(plan)
  }

  locks = rules.locked_parts(plan).map(lock => lock.region())
  holds = request.holds.map(hold => {
    Region { label: Label { kind: :hold, name: hold.text() }, rows: plan.find(hold) }
  })

  locks + holds
}

fn smallest_around(regions: [Region], rows: [Size], row_count: Size) -> Region? {
  proved require rows.size > 0 and has_no_repeats(rows)
  proved require every region in regions { has_no_repeats(region.rows) }
  claim if succeeds and result is some(around) {
    regions.has(around) and is_inside(rows, around.rows)
  }

  claim if succeeds {
    every region in regions {
      if is_inside(rows, region.rows) {
        result is some(around) and is_inside(around.rows, region.rows)
      }
    }
  }

  wanted = Set.of(rows)
  enclosing = regions.filter(region => has_all(region, rows, wanted))
  rules.verify_nesting(enclosing, row_count)
  smallest = enclosing.min_by(region => region.rows.size) else return none
  prove every region in enclosing { is_inside(smallest.rows, region.rows) } by {
    smaller_is_inside(smallest.rows, region.rows, rows[0])
  }

  smallest
}

fn has_all(region: Region, rows: [Size], wanted: Set<Size>) -> Bool {
  claim if has_no_repeats(rows)
      and has_no_repeats(region.rows)
      and every at: Size { wanted.has(at) == rows.has(at) } {
    result == is_inside(rows, region.rows)
  } by {
    as_many_means_all(region.rows.filter(at => wanted.has(at)), rows)
  }

  region.rows.count(at => wanted.has(at)) == rows.size
}

spec fn is_in_any(regions: [Region], row: Int) -> Bool {
  any region in regions { region.rows.has(row) }
}

// Trims each region to the rows that it has among `rows`, and leaves it out if that's all of them.
// Nothing else moves, so only the trimmed regions have to nest.
fn cut_down(regions: [Region], rows: [Size], row_count: Size) -> List<Region> {
  proved require has_no_repeats(rows) and every region in regions { has_no_repeats(region.rows) }
  claim if succeeds {
    every at in rows { is_in_any(result, at) == is_fixed(regions, rows, at) }
  }

  wanted = Set.of(rows)
  var trimmed = List<Region>()
  for done, region in regions {
    invariant every at in rows {
      is_in_any(trimmed, at) == is_fixed(regions[..done], rows, at)
    }

    shared = region.rows.filter(at => wanted.has(at))
    proof as_many_means_all(shared, rows)
    prove (shared.size < rows.size) == not is_inside(rows, region.rows)
    if shared.is_empty() {
      if region.label.kind is :hold { fail Refusal.idle_hold(region.label) }
    } else if shared.size < rows.size {
      trimmed.push(Region { label: region.label, rows: shared })
    }
  }

  rules.verify_nesting(trimmed, row_count)
  trimmed
}

fn rows_outside(regions: [Region], rows: [Size]) -> List<Size> {
  claim every at in result { rows.has(at) and not is_in_any(regions, at) }
  claim every at in rows { result.has(at) or is_in_any(regions, at) }
  claim if has_no_repeats(rows) { has_no_repeats(result) }

  var taken = Set<Size>()
  for region in regions { taken.extend(region.rows) }
  rows.filter(at => not taken.has(at))
}
