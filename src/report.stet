// Words and tables for the planner to read.
import unicode
import ./figure { Dimension, Figure, Key }
import ./plan { Plan }
import ./request { Request }
import ./rules { Limited }
import ./sharing { Kg }
import ./spread { Write }
import ./store { Outcome }

// A figure's total, after its subtotals if there are dimensions to group by.
pub fn totals(plan: Plan, figure: Figure, dimensions: [Dimension]) -> Text {
  rows = plan.find(figure)
  total = "{figure}: {plan.total(figure)} kg\n"
  if dimensions.is_empty() { return total }

  var subtotals = Map<List<Text>, Int>()
  for at in rows {
    row = plan.rows[at]
    subtotals.get_or_insert(dimensions.map(each => row.key.member(each).label()), 0) += row.kg
  }

  headings: List<Text> = dimensions.map(dimension => "{dimension.name}")
  lines = subtotals.map((labels, kg) => labels + ["{kg}"]).sorted()
  table_of(headings, ["kg"], lines) + total
}

// `edited` is the plan after the writes.
pub fn writes(edited: Plan, request: Request, made: [Write]) -> Text {
  summary = "{edit_summary(edited, request, made)}\n"
  if made.is_empty() { return summary }

  lines = made.map(write => write_cells(edited.rows[write.row].key, write))
  table_of(["site", "pen", "week", "feed"], ["before", "after", "change"], lines) + summary
}

fn write_cells(key: Key, write: Write) -> List<Text> {
  change = if write.change() > 0 { "+{write.change()}" } else { "{write.change()}" }
  [key.site, key.pen, key.week.text(), key.feed, "{write.before}", "{write.after}", change]
}

pub fn edit_summary(edited: Plan, request: Request, made: [Write]) -> Text {
  after = edited.total(request.figure)
  inside = made.filter(write => request.figure.covers(edited.rows[write.row].key))
  before = after - inside.sum(write => write.change())
  "{request.figure}: {before} -> {after} kg, in {made.size.with_noun("write", "writes")}"
}

pub fn previewed(revision: Size) -> Text {
  "This is a preview. To write it, add: --commit --revision {revision}\n"
}

pub fn locks_and_limits(plan: Plan) -> Text {
  var lines = List<List<Text>>()
  for lock in plan.locks {
    lines.push([lock.name, lock.figure.text(), "locked{for_each(lock.each)}", "{lock.kg}"])
  }

  for limit in plan.limits {
    rule = bounds(limit.min, limit.max) + for_each(limit.each)
    lines.push([limit.name, limit.figure.text(), rule, "{plan.total(limit.figure)}"])
  }

  if lines.is_empty() { return "There are no locks or limits.\n" }
  table_of(["name", "figure", "rule"], ["kg"], lines)
}

// The limits and parts that have no room left.
pub fn reached_limits(plan: Plan) -> Text {
  lines: List<List<Text>> = rules.limited_parts(plan).filter(is_reached).map(limit => {
    rule = bounds(limit.rule.min, limit.rule.max)
    [limit.label.name, limit.part.figure.text(), rule, "{limit.part.kg}"]
  })

  if lines.is_empty() { return "No limit is reached.\n" }
  table_of(["name", "figure", "rule"], ["kg"], lines)
}

fn is_reached(limit: Limited) -> Bool {
  limit.part.kg == limit.rule.max or (limit.rule.min > 0 and limit.part.kg == limit.rule.min)
}

pub fn bounds(min: Kg, max: Kg?) -> Text {
  most = max else return "at least {min}"
  if min == 0 { "at most {most}" } else { "from {min} to {most}" }
}

// How the rule of a lock or a limit ends.
pub fn for_each(each: [Dimension]) -> Text {
  if each.is_empty() { return "" }
  " for each {each.map(dimension => dimension.name).join(",")}"
}

pub fn history(summaries: [Text]) -> Text {
  var text = ""
  for at, summary in summaries { text.add("{at + 1}: {summary}\n") }
  text
}

pub fn outcome(result: Outcome) -> Text {
  match result {
    :committed(revision) => "Committed as revision {revision}.\n"
    :unchanged(revision) => "Nothing to change. The plan stays at revision {revision}.\n"
  }
}

// Columns of words come first, and then columns of numbers.
fn table_of(word_headings: [Text], number_headings: [Text], lines: [List<Text>]) -> Text {
  alignments = List.filled(word_headings.size, unicode.Align.left)
    + List.filled(number_headings.size, unicode.Align.right)
  unicode.format_table([word_headings + number_headings] + lines, alignments)
}
