// Random plans with locks and limits, for several modules' tests. Each is checked as it's made
// against a model of --each, which has a separate lock or limit on each part. The model reads the
// parts from what `show` prints, and types them as a planner would.
import random
import ./figure { Dimension, Figure, Key }
import ./guards
import ./plan { Limit, Lock, Measure, Plan, Quantity, Row }
import ./refusal { Label, Refusal }
import ./report
import ./rules
import ./samples { figure_of, plan_of }
import ./week { Week }

// P10 comes before P2, and the weeks lie on both sides of a month's end.
const terms: List<Text> = [
  "site=A", "site=B", "pen=P2", "pen=P10", "feed=X", "week=2027-W08", "week=2027-W09",
  "week=2027-W10", "month=2027-03", "year=2027",
]

pub fn random_rows(edit rng: random.Rng, one_in: Int) -> List<Row> {
  var rows = List<Row>()
  for at in 0..36 {
    if rng.below(one_in) > 0 { continue }
    week = Week.read("2027-W{(8 + at % 3).zero_pad(2)}") else panic("that's a week")
    pen = ["P1", "P2", "P10"][at / 3 % 3]
    key = Key { site: ["A", "B"][at / 9 % 2], pen, week, feed: ["X", "Y"][at / 18] }
    measures: List<Measure> = [Measure { name: "fish", value: Quantity(rng.below(9)) }]
    rows.push(Row { key, kg: max(rng.below(40) - 8, 0), measures })
  }

  rows
}

pub fn random_terms(edit rng: random.Rng, count: Size) -> List<Text> {
  List.filled_by(count, _ => terms[rng.below(terms.size)])
}

pub fn typed(chosen: [Text]) -> Figure {
  figure_of(if chosen.is_empty() { "all" } else { chosen.join(",") })
}

// A lock or a limit as it was typed, and what each of its parts came to when it was made.
pub data Rule {
  label: Label,
  terms: List<Text>,
  each: List<Dimension>,
  min: Int = 0,
  max: Int = 0,
  values: Map<Text, Int> = Map(),
}

fn Rule.parts(self, plan: Plan) -> Map<Text, Int> {
  figure = typed(@terms)
  if @each.is_empty() { return Map.of_pairs([(figure.text(), plan.total(figure))]) }
  others = figure.members().map(member => member.text()).filter(term => {
    not @each.any(dimension => term.starts_with("{dimension.name}="))
  })

  shown = report.totals(plan, figure, @each)
  lines = shown.lines()
  Map.of(lines[1..lines.size - 1], line => {
    cells = line.words().list()
    own: List<Text> = List.filled_by(@each.size, at => "{@each[at].name}={cells[at]}")
    ((others + own).join(","), cells[@each.size].to_int() else panic("that's the kilograms"))
  })
}

fn Rule.new(edit rng: random.Rng, name: Str, plan: Plan) -> Rule {
  var each = copy Dimension.all
  rng.shuffle(edit each)
  var rule = Rule {
    label: Label { kind: if rng.below(3) == 0 { :lock } else { :limit }, name },
    terms: random_terms(edit rng, rng.below(3)),
    each: each[..rng.below(4)],
  }

  rule.values = rule.parts(plan)
  kilograms = rule.values.values().sorted()
  rule.min = max(kilograms[0] - rng.below(12), 0)
  rule.max = kilograms[kilograms.size - 1] + rng.below(12)
  rule
}

fn Rule.add_to(self, edit plan: Plan) {
  (name, figure) = (@label.name, typed(@terms))
  if @label.kind is :lock { return guards.lock(edit plan, name, figure, @each) }
  guards.limit(edit plan, Limit { name, figure, min: @min, max: @max, each: @each })
}

// Each one's name is what a refusal should call its part.
fn Rule.add_separately_to(self, edit plan: Plan) {
  for part, _ in @parts(plan) {
    name = if @each.is_empty() { @label.name } else { "{@label.name} for {part}" }
    figure = figure_of(part)
    if @label.kind is :lock {
      plan.locks.push(Lock { name, figure, kg: @values.get(part) else 0 })
    } else {
      plan.limits.push(Limit { name, figure, min: @min, max: @max })
    }
  }
}

pub fn separately(made: [Rule], rows: [Row]) -> Plan {
  var plan = plan_of(rows)
  for rule in made { rule.add_separately_to(edit plan) }
  plan
}

// With parts, another pair may be named as crossing, and a shortfall's text names only some causes.
pub fn gist(refusal: Refusal) -> Text {
  text = match refusal {
    :overlap(_, _) => "overlap"
    :cannot_absorb(shortfall) =>
      "{shortfall.nearest} {shortfall.weightless_rows} {shortfall.obstacles}"
    else => refusal.text()
  }

  text.replace("'", "")
}

pub fn verdict(plan: Plan) -> Text {
  rules.verify(plan) catch refusal { return gist(refusal) }
  "ok"
}

// Tries a few locks and limits, and keeps those that are accepted.
pub fn random_plan(edit rng: random.Rng) -> (Plan, List<Rule>) {
  var plan = plan_of(random_rows(edit rng, 1 + rng.below(2))), made = List<Rule>()
  for name in 0..5 {
    rule = Rule(edit rng, "{name}", plan) catch _ { continue }
    var next = copy plan
    rule.add_to(edit next) catch _ { continue }
    expect verdict(next) == verdict(separately(made + [rule], plan.rows))
    if verdict(next) == "ok" { (plan, made) = (next, made + [rule]) }
  }

  (plan, made)
}
