// Splits a figure into parts, as --each does. It has a part for each set of values that its rows
// have in some dimensions, such as one for each pen and week.
part proofs/parts

import ./figure { Dimension, Figure, Key, in_show_order, is_part_for, meets, part_covers_alike }
import ./nesting { has_no_repeats }
import ./plan { Plan, Row, kg_of }
import ./sharing { Kg }

// With no dimensions to split it by, a figure is its own only part.
pub spec fn is_part(rows: [Row], figure: Figure, each: [Dimension], part: Figure) -> Bool {
  opaque
  if each.is_empty() { return part == figure }
  any row in rows { is_part_for(row.key, figure, each, part) }
}

// A figure's parts lie inside it, and between them they have all of its rows.
pub spec fn are_parts_of(rows: [Row], figure: Figure, each: [Dimension]) -> Bool {
  every row in rows {
    meets(row.key, figure)
      == any part: Figure { is_part(rows, figure, each, part) and meets(row.key, part) }
  }
}

// A figure, with the rows that contribute to it and what they come to.
pub data Subtotal { figure: Figure, rows: List<Size>, kg: Kg }

pub spec fn has_subtotal(plan: Plan, subtotal: Subtotal) -> Bool {
  plan.are_rows_of(subtotal.figure, subtotal.rows)
    and subtotal.kg == kg_of(plan.rows, subtotal.figure)
}

// A figure's parts, in the order that `show` lists them.
pub fn split(plan: Plan, figure: Figure, each: [Dimension]) -> List<Subtotal> {
  claim are_parts_of(plan.rows, figure, each)
  claim every part in result {
    has_subtotal(plan, part) and is_part(plan.rows, figure, each, part.figure)
  }

  claim every part: Figure {
    if is_part(plan.rows, figure, each, part) {
      any found in result { found.figure == part }
    }
  }

  rows = plan.rows_of(figure)
  if each.is_empty() { return [subtotal(plan, figure, rows)] }
  groups = rows.group_by(at => plan.rows[at].key.members(each))
  var parts = List<Subtotal>()
  for values, group in groups {
    invariant every part in parts {
      has_subtotal(plan, part) and is_part(plan.rows, figure, each, part.figure)
    }

    invariant every row in plan.rows {
      every part: Figure {
        if is_part_for(row.key, figure, each, part) and not _rest.has(row.key.members(each)) {
          any found in parts { found.figure == part }
        }
      }
    }

    invariant every row in plan.rows {
      if meets(row.key, figure) and not _rest.has(row.key.members(each)) {
        any found in parts { meets(row.key, found.figure) }
      }
    }

    part = figure.part(each, values)
    prove group == rows.filter(at => plan.rows[at].key.members(each) == values)
    prove has_no_repeats(group)
    prove is_part_for(plan.rows[group[0]].key, figure, each, part)
    proof part_covers_alike(plan.rows[group[0]].key, figure, each, part)
    parts.push(subtotal(plan, part, group))
  }

  proof parts_lie_inside(plan.rows, figure, each)
  in_show_order(parts, part => part.figure)
}

fn subtotal(plan: Plan, take figure: Figure, take rows: List<Size>) -> Subtotal {
  proved require plan.are_rows_of(figure, rows)
  claim result.figure == figure and has_subtotal(plan, result)

  kg = rows.sum(at => plan.rows[at].kg)
  proof rows_add_up(plan, figure, rows, plan.rows.size)
  Subtotal { figure, rows, kg }
}
