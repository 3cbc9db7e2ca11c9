// The lemmas behind the claims about a figure's parts.
part of parts

spec fn kg_at(rows: [Row], at: Int) -> Int {
  if 0 <= at < rows.size { rows[at].kg } else { 0 }
}

proof fn rows_add_up(plan: Plan, figure: Figure, positions: [Size], count: Size) {
  require plan.are_rows_of(figure, positions) and count <= plan.rows.size
  decreases count
  claim positions.sum(at => if at < count { kg_at(plan.rows, at) } else { 0 })
    == kg_of(plan.rows[..count], figure)

  if count > 0 { rows_add_up(plan, figure, positions, count - 1) }
}

proof fn parts_lie_inside(rows: [Row], figure: Figure, each: [Dimension]) {
  claim every part: Figure {
    every key: Key {
      if is_part(rows, figure, each, part) and meets(key, part) { meets(key, figure) }
    }
  }

  prove every row in rows {
    every part: Figure {
      if is_part_for(row.key, figure, each, part) {
        every key: Key {
          if meets(key, part) { meets(key, figure) }
        }
      }
    }
  } by {
    part_covers_alike(row.key, figure, each, part)
  }
}
