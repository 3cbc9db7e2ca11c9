// Words and tables for the planner to read.
import unicode
import ./figure { Dimension, Figure }
import ./plan { Limit, Plan }
import ./store { Outcome }

// A figure's total, after its subtotals if there are dimensions to group by.
pub fn totals(plan: Plan, figure: Figure, dimensions: [Dimension]) -> Text {
  rows = plan.find(figure)
  total = "{figure}: {plan.total(figure)} kg\n"
  if dimensions.is_empty() { return total }

  var subtotals = Map<List<Text>, Int>()
  for at in rows {
    row = plan.rows[at]
    subtotals.get_or_insert(dimensions.map(each => row.key.member(each).label()), 0) += row.kg
  }

  headings: List<Text> = dimensions.map(dimension => "{dimension.name}")
  lines = subtotals.map((labels, kg) => labels + ["{kg}"]).sorted()
  table_of(headings, ["kg"], lines) + total
}

pub fn locks_and_limits(plan: Plan) -> Text {
  var lines = List<List<Text>>()
  for lock in plan.locks {
    lines.push([lock.name, lock.figure.text(), "locked", "{lock.kg}"])
  }

  for limit in plan.limits {
    lines.push([limit.name, limit.figure.text(), bounds(limit), "{plan.total(limit.figure)}"])
  }

  if lines.is_empty() { return "There are no locks or limits.\n" }
  table_of(["name", "figure", "rule"], ["kg"], lines)
}

pub fn bounds(limit: Limit) -> Text {
  max = limit.max else return "at least {limit.min}"
  if limit.min == 0 { "at most {max}" } else { "from {limit.min} to {max}" }
}

pub fn history(summaries: [Text]) -> Text {
  var text = ""
  for at, summary in summaries { text.add("{at + 1}: {summary}\n") }
  text
}

pub fn outcome(result: Outcome) -> Text {
  match result {
    :committed(revision) => "Committed as revision {revision}.\n"
    :unchanged(revision) => "Nothing to change. The plan stays at revision {revision}.\n"
  }
}

// Columns of words come first, and then columns of numbers.
fn table_of(word_headings: [Text], number_headings: [Text], lines: [List<Text>]) -> Text {
  alignments = List.filled(word_headings.size, unicode.Align.left)
    + List.filled(number_headings.size, unicode.Align.right)
  unicode.format_table([word_headings + number_headings] + lines, alignments)
}
