import random
import server/scenarios { write_file }
import ./commands { failure, printed, with_farm, with_plan }
import ./plan { Measure }
import ./random_plans { random_plan }
import ./rules
import ./samples { figure_of, plan_of, row_of }

// Each row is written as its site, pen and feed, and its kilograms.
fn plan_with(lines: [Str]) -> Plan {
  plan_of(lines.map(line => {
    [site, pen, feed, digits] = line.words().list() else panic("that's a row")
    kg = digits.to_int() else panic("that's a number")
    key = Key { ..row_of(pen, 9, kg).key, site, feed }
    Row { key, kg, measures: [Measure { name: "fish", value: plan.Quantity(kg + 1) }] }
  }))
}

fn farm() -> Plan {
  plan_with(["A P1 X 1", "A P2 X 2", "A P2 Y 4", "B P1 X 8", "B P3 Z 16"])
}

fn renamed(take edited: Plan, dimension: Named, from: Str, to: Str, site: Name? = none) -> Plan {
  apply(edit edited, Rename { dimension, from, to, site })
  edited
}

test "rows keep their kilograms and measures, in the order of their new names" {
  expect renamed(farm(), :site, "A", "C")
    == plan_with(["B P1 X 8", "B P3 Z 16", "C P1 X 1", "C P2 X 2", "C P2 Y 4"])
  expect renamed(farm(), :feed, "X", "Z9")
    == plan_with(["A P1 Z9 1", "A P2 Y 4", "A P2 Z9 2", "B P1 Z9 8", "B P3 Z 16"])
}

test "a pen is renamed at every site, or at one" {
  expect renamed(farm(), :pen, "P1", "P4")
    == plan_with(["A P2 X 2", "A P2 Y 4", "A P4 X 1", "B P3 Z 16", "B P4 X 8"])
  expect renamed(farm(), :pen, "P1", "P4", site: "B")
    == plan_with(["A P1 X 1", "A P2 X 2", "A P2 Y 4", "B P3 Z 16", "B P4 X 8"])
}

test "a name that no row has is refused, even if it's to stay the same" {
  expect renamed(farm(), :feed, "P1", each("P1", "X")) fails :nothing_to_rename(_)
  expect renamed(farm(), :pen, "P2", "P4", site: "B") fails :nothing_to_rename(_)
  expect renamed(farm(), :feed, "X", "X") == farm()
}

test "two names are never merged, even if no two rows would have one key" {
  expect renamed(farm(), :site, "A", "B") fails :in_use(_, _)
  expect renamed(farm(), :feed, "Y", "Z") fails :in_use(_, _)
  expect renamed(farm(), :pen, "P1", "P3") fails :in_use(_, "B")
  expect renamed(farm(), :pen, "P1", "P2", site: "A") fails :in_use(_, "A")
}

test "a pen may take a name that only other sites have" {
  expect renamed(farm(), :pen, "P1", "P3", site: "A") succeeds
  expect renamed(farm(), :pen, "P2", "P3") succeeds
}

// Adds a lock or a limit whose name is "it".
fn guarded(take edited: Plan, is_lock: Bool, typed: Str, each: [Dimension] = []) -> Plan {
  figure = figure_of(typed)
  if is_lock {
    guards.lock(edit edited, "it", figure, each)
  } else {
    guards.limit(edit edited, Limit { name: "it", figure, min: 1, max: 99, each })
  }

  edited
}

test "a lock or a limit is left as if it had been made after the rename" {
  is_lock = each(true, false)
  split: List<Dimension> = each([], [:site, :pen], [:feed, :week])
  cases: List<(Named, Name, Name, Name?, Str, Str)> = [
    (:site, "A", "C", none, "site=A,site=B,pen=P1", "site=C,site=B,pen=P1"),
    (:site, "A", "C", none, "all", "all"),
    (:feed, "X", "Z9", none, "feed=X,feed=Y", "feed=Z9,feed=Y"),
    (:feed, "X", "P1", none, "pen=P1,feed=X", "pen=P1,feed=P1"),
    (:pen, "P1", "P4", none, "pen=P1", "pen=P4"),
    (:pen, "P2", "P3", none, "pen=P2,pen=P3", "pen=P3"),
    (:pen, "P1", "P3", "A", "site=A,pen=P1", "site=A,pen=P3"),
    (:pen, "P1", "P3", "A", "site=B,pen=P1", "site=B,pen=P1"),
    (:pen, "P1", "P4", "A", "feed=Y", "feed=Y"),
    (:pen, "P2", "P4", "A", "site=A,site=B,pen=P2,pen=P3", "site=A,site=B,pen=P4,pen=P3"),
    (:pen, "P2", "P4", "A", "pen=P2", "pen=P4"),
  ]
  for (dimension, from, to, site, was, now) in cases {
    expect renamed(guarded(farm(), is_lock, was, split), dimension, from, to, site)
      == guarded(renamed(farm(), dimension, from, to, site), is_lock, now, split)
  }
}

test "a rename is refused if a lock or a limit would lose or gain rows" {
  before = guarded(farm(), each(true, false), each("pen=P1", "pen=P3", "pen=P1,pen=P2"))
  expect renamed(before, :pen, "P1", "P3", site: "A") fails :regrouped(_)
}

test "a rename is refused if it would split a part, or join two" {
  before = guarded(farm(), each(true, false), "all", [:pen])
  expect renamed(before, :pen, "P1", "P4", site: "A") fails :regrouped(_)
  expect renamed(before, :pen, "P2", "P3") fails :regrouped(_)
  expect renamed(before, :pen, "P2", "P4", site: "A") succeeds
}

fn with_idle_limit(typed: Str) -> Plan {
  var idle = farm()
  idle.limits.push(Limit { name: "it", figure: figure_of(typed), max: 99 })
  idle
}

test "a limit with no rows takes the new name for later ones, but gains no rows" {
  expect renamed(with_idle_limit("site=A,pen=P9"), :site, "A", "C").limits
    == with_idle_limit("site=C,pen=P9").limits
  elsewhere = with_idle_limit("site=B,pen=P2")
  expect renamed(elsewhere, :pen, "P2", "P4", site: "A").limits == elsewhere.limits
  expect renamed(with_idle_limit("feed=W"), :feed, "X", "W") fails :regrouped(_)
}

test "a limit with no rows keeps the old name if the new one would bring it some" {
  idle = with_idle_limit("pen=P2,feed=Z")
  expect renamed(idle, :pen, "P2", "P3", site: "A").limits == idle.limits
}

test "a figure that's on a pen at two sites refuses its rename at one, whatever rows it has" {
  site = each("A", "B")
  both = guarded(farm(), each(true, false), "pen=P1,pen=P3")
  expect renamed(both, :pen, "P1", "P3", site: "A") fails :on_other_pen(_, "P1", "B")
  idle = with_idle_limit(each("pen=P1,feed=Y", "site=B,site=A,pen=P1,year=2028"))
  expect renamed(idle, :pen, "P1", "P4", site) fails :on_other_pen(_, "P1", _)
  expect renamed(idle, :pen, "P1", "P1", site) == idle
  expect renamed(idle, :pen, "P1", "P4") succeeds
}

test "a site that the figure leaves out, or that has no such pen, isn't in the way" {
  var three = plan_with(["A P1 X 1", "B P1 X 2", "C P2 X 4"])
  three = guarded(three, each(true, false), "site=A,site=C,pen=P1,pen=P2")
  expect renamed(three, :pen, "P1", "P4", site: each("A", "B")) succeeds
}

// Next is a slow model of a rename, written from the rules in README.md and NOTES.md. Each row's
// names are its site, pen and feed.
fn names_of(row: Row) -> List<Text> { [row.key.site, row.key.pen, row.key.feed] }

fn is_chosen(row: Row, rename: Rename) -> Bool {
  names_of(row)[Int(rename.dimension)] == rename.from
    and (rename.site else row.key.site) == row.key.site
}

fn model_row(row: Row, rename: Rename) -> Row {
  var names = names_of(row)
  if is_chosen(row, rename) { names[Int(rename.dimension)] = rename.to }
  Row { ..row, key: Key { site: names[0], pen: names[1], week: row.key.week, feed: names[2] } }
}

fn model_ending(rows: [Row], figures: [Figure], rename: Rename) -> Text {
  chosen = rows.filter(row => is_chosen(row, rename))
  if chosen.is_empty() { return "no row" }
  if rename.from == rename.to { return "done" }
  rivals = rows.filter(row => names_of(row)[Int(rename.dimension)] == rename.to)
  is_taken = rivals.any(rival => {
    rename.dimension is not :pen or chosen.any(row => row.key.site == rival.key.site)
  })

  if is_taken { return "in use" }
  if model_is_on_other_pen(rows, figures, rename) { "on other pen" } else { "done" }
}

// Whether some figure names the old pen, and takes in its site and another that has such a pen.
fn model_is_on_other_pen(rows: [Row], figures: [Figure], rename: Rename) -> Bool {
  site = rename.site else return false
  others = rows.filter(row => row.key.pen == rename.from and row.key.site != site)
  figures.any(guarded_figure => {
    terms = guarded_figure.members().map(member => member.text())
    is_everywhere = not terms.any(term => term.starts_with("site="))
    terms.has("pen={rename.from}") and others.any(other => {
      is_everywhere or (terms.has("site={site}") and terms.has("site={other.key.site}"))
    })
  })
}

// What each part of each lock and limit has to keep, with the keys that `key_of` gives its rows.
fn guarded_rows(given: Plan, key_of: fn(Row) -> Key) -> List<Text> {
  keys = given.rows.map(row => key_of(row))
  locks = rules.locked_parts(given).map(lock => described(lock, "{lock.rule}", keys))
  limits = rules.limited_parts(given).map(limit => described(limit, "{limit.rule}", keys))
  (locks + limits).sorted()
}

fn described<Rule>(guard: rules.Guarded<Rule>, rule: Str, keys: [Key]) -> Text {
  "{guard.label.kind.name} {guard.label.name} {rule} {guard.part.rows.map(at => keys[at]).sorted()}"
}

fn random_rename(edit rng: random.Rng) -> Rename {
  dimension = [Named.site, :pen, :pen, :pen, :feed][rng.below(5)]
  names: List<Name> = match dimension {
    :site => ["A", "B", "AB"]
    :pen => ["P1", "P2", "P10", "P0"]
    :feed => ["X", "Y", "Z"]
  }

  site: Name? = if dimension is :pen and rng.below(3) > 0 { ["A", "B"][rng.below(2)] } else { none }
  Rename { dimension, from: names[rng.below(names.size)], to: names[rng.below(names.size)], site }
}

// Renames, compares the result with the model's, and says how it ended.
fn checked_rename(edit edited: Plan, rename: Rename) -> Text {
  before = copy edited
  apply(edit edited, rename) catch refusal {
    expect edited == before
    return match refusal {
      :nothing_to_rename(_) => "no row"
      :in_use(_, _) => "in use"
      :regrouped(_) => "regrouped"
      :on_other_pen(_, _, _) => "on other pen"
      else => refusal.text()
    }
  }

  expect edited.rows == before.rows.map(row => model_row(row, rename)).sorted_by(row => row.key)
  expect rules.verify(edited) succeeds
  expect guarded_rows(edited, row => row.key)
    == guarded_rows(before, row => model_row(row, rename).key)
  "done"
}

test "renames in random plans match the model, and every lock and limit keeps its rows" {
  var rng = random.new(7), endings = Map<Text, Int>()
  for _ in 0..200 {
    var edited = random_plan(edit rng).0
    for _ in 0..12 {
      rename = random_rename(edit rng)
      figures = edited.locks.map(lock => lock.figure) + edited.limits.map(limit => limit.figure)
      expected = model_ending(edited.rows, figures, rename)

      // Locks and limits can be in the way only if one name becomes two, or two become one.
      splits_or_joins = rename.dimension is :pen and edited.rows.any(row => {
        row.key.pen == rename.to or (row.key.pen == rename.from and not is_chosen(row, rename))
      })

      names_new = figures.any(
        guarded_figure => guarded_figure.members().any(member => member.label() == rename.to)
      )
      ended = checked_rename(edit edited, rename)
      if ended == "regrouped" {
        expect (expected == "done" or expected == "on other pen") and (splits_or_joins or names_new)
      } else {
        expect ended == expected
      }

      endings.increment(ended)
    }
  }

  expect ["done", "no row", "in use", "regrouped"].all(ending => endings[ending] > 50)
}

// The items whose bits are set.
fn subset(items: [Text], bits: Int) -> List<Text> {
  List.filled_by(items.size, at => at).filter(at => ((bits >> at) & 1) == 1).map(at => items[at])
}

// A random plan's figures nearly always have rows at both sites, so here they have none.
test "a rename at one site matches the model, whichever pens there are and a limit names" {
  pens: List<Text> = ["A P1 X 1", "A P2 X 1", "B P1 X 1", "B P2 X 1", "C P1 X 1", "C P2 X 1"]
  terms: List<Text> = ["site=A", "site=B", "site=C", "pen=P1", "pen=P2"]
  rename = Rename { dimension: :pen, from: "P1", to: each("P1", "P2", "P9"), site: "A" }
  for stocked in 0..64 {
    for named in 0..32 {
      lines = subset(pens, stocked)
      var edited = plan_with(lines.map(line => line[..]))
      figure = figure_of((subset(terms, named) + ["feed=Medicated"]).join(","))
      edited.limits.push(Limit { name: "vet", figure, max: 400 })
      expected = model_ending(edited.rows, [figure], rename)
      expect checked_rename(edit edited, rename) == expected
    }
  }
}

// The rest run the command itself.
const two_sites_csv = """
  site,pen,week,feed,kg,biomass
  Nordvik,P1,2027-W09,Grower,1000,120.5
  Nordvik,P1,2027-W10,Grower,1100,
  Nordvik,P2,2027-W09,Grower,1500,180
  Nordvik,P2,2027-W09,Medicated,400,180
  Sandvik,P1,2027-W09,Grower,800,95
  Sandvik,P3,2027-W09,Grower,0,
  """

test "a pen, a feed and a site are renamed, each in one revision" with scenarios {
  with_plan(two_sites_csv, () => {
    expect failure("rename pen P1 P3", 1) == "the pen name 'P3' is in use at site 'Sandvik'"
    expect printed("rename pen P1 P3 --site Nordvik") == "Committed as revision 2."
    expect printed("rename feed Grower 'Supreme 9'") == "Committed as revision 3."
    expect printed("rename site Sandvik Alvik") == "Committed as revision 4."
    expect printed("export") == """
      site,pen,week,feed,kg,biomass
      Alvik,P1,2027-W09,Supreme 9,800,95
      Alvik,P3,2027-W09,Supreme 9,0,
      Nordvik,P2,2027-W09,Medicated,400,180
      Nordvik,P2,2027-W09,Supreme 9,1500,180
      Nordvik,P3,2027-W09,Supreme 9,1000,120.5
      Nordvik,P3,2027-W10,Supreme 9,1100,
      """
    expect printed("history") == """
      1: import 6 rows
      2: rename pen 'P1' to 'P3' at site 'Nordvik'
      3: rename feed 'Grower' to 'Supreme 9'
      4: rename site 'Sandvik' to 'Alvik'
      """
  })
}

test "a rename needs a name that's there, and one that's free" with scenarios {
  with_farm(() => {
    expect failure("rename feed grower grower", 1) == "there is no feed 'grower'"
    expect failure("rename pen P2 P9 --site Sandvik", 1) == "there is no pen 'P2' at site 'Sandvik'"
    expect failure("rename site Nordvik Sandvik", 1) == "the site name 'Sandvik' is in use"
    expect printed("rename pen P1 P1") == "Nothing to change. The plan stays at revision 1."
  })
}

test "a rename needs a site, a pen or a feed, and names that aren't blank" with scenarios {
  with_farm(() => {
    for arguments in [
      "week 2027-W09 2027-W11",
      "cage P1 P9",
      "pen P1",
      "pen '' P9",
      "pen P8 ' '",
      "pen P1 P9 --site ''",
      "feed Grower Starter --site Nordvik",
      "site Nordvik Alvik --site Nordvik",
    ] {
      _ = failure("rename {arguments}", 2)
    }
  })
}

test "a rename reads names as an import does" with scenarios {
  with_farm(() => {
    _ = printed("rename site ' Sandvik ' 'Va\u{30a}g, north\u{a0}'")
    _ = printed("rename pen P1 \"'+1\" --site ' Va\u{30a}g, north'")
    expect printed("history").ends_with("3: rename pen 'P1' to '+1' at site 'Våg, north'")
    write_file("x.csv", printed("export"))
    expect printed("import x.csv") == "Nothing to change. The plan stays at revision 3."
  })
}

test "locks and limits guard their rows under the new names" with scenarios {
  with_farm(() => {
    _ = printed("lock vet site=Nordvik,pen=P1 --each week")
    _ = printed("limit feeder site=Nordvik,feed=Grower --each pen,week --max 3400")
    earlier = printed("history")
    expect failure("rename pen P1 P2", 1).contains("in use")
    _ = printed("rename pen P1 P9 --site Nordvik")
    _ = printed("rename site Nordvik Alvik")
    _ = printed("rename feed Grower Supreme")
    expect printed("history").starts_with(earlier)
    expect printed("locks") == """
      name    figure                   rule                               kg
      vet     site=Alvik,pen=P9        locked for each week             3000
      feeder  site=Alvik,feed=Supreme  at most 3400 for each pen,week  22500
      """
    expect failure("set pen=P9,week=2027-W09 1", 1)
      == "pen=P9,week=2027-W09 is fixed by lock 'vet' for site=Alvik,pen=P9,week=2027-W09"
    expect failure("set pen=P4,week=2027-W09 3401", 1)
      .ends_with("because of limit 'feeder' for site=Alvik,feed=Supreme,pen=P4,week=2027-W09")
  })
}

test "a pen can't be renamed out of a lock or a limit on two sites" with scenarios {
  (kind, bounds) = each(("lock", ""), ("limit", "--max 99999"))
  with_farm(() => {
    _ = printed("{kind} vet pen=P1 {bounds}")
    expect failure("rename pen P1 P9 --site Nordvik", 1)
      == "this would change which rows {kind} 'vet' adds up, so un{kind} it first"
    expect printed("rename pen P1 P9") == "Committed as revision 3."
  })
}

const medicated_csv = """
  site,pen,week,feed,kg
  Nordvik,P1,2027-W09,Medicated,300
  Sandvik,P1,2027-W09,Grower,800
  """

test "a pen can't be renamed at one site out of a guard that has no rows at the other"
    with scenarios {
  (kind, bounds) = each(("limit", "--max 400"), ("lock", ""))
  (site, other) = each(("Nordvik", "Sandvik"), ("Sandvik", "Nordvik"))
  with_plan(medicated_csv, () => {
    _ = printed("{kind} vet pen=P1,feed=Medicated {bounds}")
    expect failure("rename pen P1 P5 --site {site}", 1)
      == "{kind} 'vet' is also on pen 'P1' at site '{other}', so un{kind} it first"
    expect printed("rename pen P1 P1 --site {site}").starts_with("Nothing to change.")
    write_file("x.csv", "site,pen,week,feed,kg\nSandvik,P1,2027-W10,Medicated,9000\n")
    expect failure("import x.csv", 1).starts_with("{kind} 'vet'")
  })
}
