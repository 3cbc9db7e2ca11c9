// Why the rows that are found are just those that may move.
part of free_rows

// The regions have the rows of just the figures that an edit has to leave as they are.
spec fn are_regions_of(plan: Plan, request: Request, regions: [Region]) -> Bool {
  every region in regions {
    any kept: Figure {
      is_kept(plan, request, kept) and plan.are_rows_of(kept, region.rows)
    }
  }
    and every kept: Figure {
      if is_kept(plan, request, kept) {
        any region in regions { plan.are_rows_of(kept, region.rows) }
      }
    }
}

// Whether a row is in a region that has only some of `rows`.
spec fn is_fixed(regions: [Region], rows: [Size], row: Int) -> Bool {
  any region in regions { region.rows.has(row) and not is_inside(rows, region.rows) }
}

proof fn as_many_means_all(some_rows: [Size], rows: [Size]) {
  require has_no_repeats(some_rows) and has_no_repeats(rows) and is_inside(some_rows, rows)
  claim some_rows.size <= rows.size and (some_rows.size == rows.size) == is_inside(rows, some_rows)

  pigeonhole(some_rows, at => at, rows)
  if is_inside(rows, some_rows) { pigeonhole(rows, at => at, some_rows) }
}

proof fn smaller_is_inside(smaller: [Size], larger: [Size], shared: Size) {
  require has_no_repeats(smaller) and has_no_repeats(larger) and smaller.size <= larger.size
  require smaller.has(shared) and larger.has(shared) and not nesting.cross(smaller, larger)
  claim is_inside(smaller, larger)

  if is_inside(larger, smaller) { as_many_means_all(larger, smaller) }
}

// `rows` are those of the smallest region around the total, or else the total's own.
proof fn regions_decide_what_may_move(
  plan: Plan,
  request: Request,
  regions: [Region],
  total_rows: [Size],
  rows: [Size],
  rebalances: Bool,
) {
  require are_regions_of(plan, request, regions)
  require plan.are_rows_of(request.figure, total_rows) and is_inside(total_rows, rows)
  require every region in regions {
    if is_inside(total_rows, region.rows) { rebalances and is_inside(rows, region.rows) }
  }

  require if rebalances {
    request.rebalance and any region in regions { region.rows == rows }
  } else {
    rows == total_rows
  }

  claim rebalances == is_enclosed(plan, request)
  claim every at, row in plan.rows {
    may_move(plan, request, row.key) == (rows.has(at) and not is_fixed(regions, rows, at))
  } by {
    unfold may_move(plan, request, row.key)
  }

  prove every region in regions {
    every kept: Figure {
      if plan.are_rows_of(kept, region.rows) {
        is_inside(total_rows, region.rows) == encloses(plan.rows, kept, request.figure)
          and is_inside(rows, region.rows) == encloses(plan.rows, kept, request.figure)
      }
    }
  }
}
