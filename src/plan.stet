// The feed plan: its rows, and the locks and limits on their figures. These methods just make the
// change that they're asked for, and rules.stet decides whether the result may be saved.
import bytes { Bytes }
import ./figure { Dimension, Figure, Key, Name, first_invisible, is_visible, meets }
import ./nesting { has_no_repeats }
import ./refusal { Label, Refusal }
import ./sharing { Kg }

pub type Quantity = Decimal(6)

// Another number about a row, such as its biomass, by which a change can be shared out.
pub data Measure { name: Name, value: Quantity } where value >= 0

pub data Row { key: Key, kg: Kg, measures: List<Measure> = [] }

pub fn Row.measure(self, name: Str) -> Quantity? {
  @measures.first_where(measure => measure.name == name)?.value
}

// `kg` is what the figure came to when it was locked. With dimensions in `each`, it's each of the
// figure's parts that is fixed, at what `parts` has for it, or else at 0.
pub data Lock {
  name: Name,
  figure: Figure,
  kg: Kg,
  each: List<Dimension> = [],
  parts: List<LockedPart> = [],
}

pub data LockedPart { figure: Figure, kg: Kg }

pub fn Lock.label(self, part: Figure) -> Label {
  Label { kind: :lock, name: @name, part: if @each.is_empty() { none } else { part } }
}

// With dimensions in `each`, the bounds are for each of the figure's parts, and not for the whole.
pub data Limit {
  name: Name,
  figure: Figure,
  min: Kg = 0,
  max: Kg? = none,
  each: List<Dimension> = [],
}

pub fn Limit.label(self, part: Figure) -> Label {
  Label { kind: :limit, name: @name, part: if @each.is_empty() { none } else { part } }
}

pub type Plan {
  pub readonly rows: List<Row> = [],
  pub locks: List<Lock> = [],
  pub limits: List<Limit> = [],
}
  // The rows are in the order of their keys, with no key twice. An import searches them by that
  // order, and it settles ties in rounding.
  claim every at in 1..@rows.size { @rows[at - 1].key < @rows[at].key }

pub Plan is Bytes

pub fn Plan.empty() -> Plan { Plan {} }

pub fn Plan.set_kg(edit self, at: Size, kg: Kg) { @rows[at].kg = kg }

// What a figure comes to, for claims.
pub spec fn kg_of(rows: [Row], figure: Figure) -> Int {
  rows.sum(row => if meets(row.key, figure) { row.kg } else { 0 })
}

pub fn Plan.total(self, figure: Figure) -> Kg {
  claim result == kg_of(@rows, figure)

  @rows.sum(row => if figure.covers(row.key) { row.kg } else { 0 })
}

pub spec fn Plan.are_rows_of(self, figure: Figure, positions: [Size]) -> Bool {
  has_no_repeats(positions)
    and every at in positions { at < @rows.size and meets(@rows[at].key, figure) }
    and every at in 0..@rows.size {
      if meets(@rows[at].key, figure) { positions.has(at) }
    }
}

// The positions of the rows that contribute to a figure, in rising order.
pub fn Plan.rows_of(self, figure: Figure) -> List<Size> {
  claim @are_rows_of(figure, result)

  var found = List<Size>()
  for at, row in @rows {
    if figure.covers(row.key) { found.push(at) }
  }

  found
}

// The rows of a figure that a user typed. A member that matches nothing is refused, or else a
// mistyped pen would quietly go unlocked.
pub fn Plan.find(self, figure: Figure) -> List<Size> {
  claim if succeeds { @are_rows_of(figure, result) and result.size > 0 }

  found = @rows_of(figure)
  if found.is_empty() { fail Refusal.no_rows(figure) }
  for member in figure.members() {
    if not found.any(at => member.covers(@rows[at].key)) {
      fail Refusal.unused_member(figure, member)
    }
  }

  found
}

pub spec fn has_no_key_twice(rows: [Row]) -> Bool { rows.all_distinct(row => row.key) }

// Each given row has its kilograms afterward, and no other row is changed, lost or added.
pub spec fn is_imported(before: [Row], rows: [Row], after: [Row]) -> Bool {
  every given in rows {
    any row in after { row.key == given.key and row.kg == given.kg }
  }
    and every row in before {
      after.has(row) or any given in rows { given.key == row.key }
    }
    and every row in after {
      before.has(row) or any given in rows { given.key == row.key }
    }
}

// Whether some row has the key's pen at the key's site, and some row has its feed.
spec fn has_names_of(rows: [Row], key: Key) -> Bool {
  any row in rows { row.key.site == key.site and row.key.pen == key.pen }
    and any row in rows { row.key.feed == key.feed }
}

// No site or feed is new, and no pen is new at its site. A plan with no rows takes any names.
pub spec fn brings_no_names(before: [Row], after: [Row]) -> Bool {
  before.is_empty() or every row in after { has_names_of(before, row.key) }
}

// Adds the rows, replacing any with the same keys. A replaced row keeps the measures that aren't
// among `measure_names`.
pub fn Plan.put_rows(
  edit self,
  take rows: List<Row>,
  measure_names: [Name],
  allows_new_names: Bool = false,
) {
  proved require has_no_key_twice(rows)

  claim if succeeds { is_imported(old @rows, rows, @rows) }

  // This is the only way that a plan gains a row, and a rename checks its new name, so a plan never
  // gains a name with an invisible character.
  claim adds_only_visible(old @rows, @rows)
  claim allows_new_names or brings_no_names(old @rows, @rows)
  claim succeeds
    == (adds_only_visible(old @rows, rows)
      and (allows_new_names or brings_no_names(old @rows, rows)))

  verify_visible(@rows, rows)
  if not allows_new_names { verify_known_names(@rows, rows) }
  var added = List<Row>()
  for done, row in take rows {
    invariant every at, was in old @rows {
      @rows[at].key == was.key
        and (@rows[at] == was or any given in (old rows)[..done] { given.key == was.key })
    }

    invariant every given in (old rows)[..done] {
      added.has(given) or any kept in @rows { kept.key == given.key and kept.kg == given.kg }
    }

    invariant has_no_key_twice(added)
    invariant every new in added {
      (old rows)[..done].has(new) and every was in old @rows { was.key != new.key }
    }

    if position_of(@rows, row.key) is some(at) {
      @rows[at] = Row { ..row, measures: merged(@rows[at].measures, row.measures, measure_names) }
    } else {
      added.push(row)
    }
  }

  @rows.append(added)
  sort_by_key(edit @rows)
}

// Whether each row with an invisible character in its key was there before.
spec fn adds_only_visible(before: [Row], after: [Row]) -> Bool {
  every row in after {
    is_visible(row.key) or any had in before { had.key == row.key }
  }
}

fn verify_visible(known: [Row], rows: [Row]) {
  proved require is_in_order(known)
  claim succeeds == adds_only_visible(known, rows)

  for row in rows {
    if row.key.first_invisible() is some(c) and position_of(known, row.key) is none {
      fail Refusal.invisible(row.key.text(), c)
    }
  }
}

fn verify_known_names(known: [Row], rows: [Row]) {
  claim succeeds == brings_no_names(known, rows)

  if known.is_empty() { return }
  var sites = Set<Name>(), pens = Set<(Name, Name)>(), feeds = Set<Name>()
  for at, row in known {
    invariant every done in known[..at] {
      sites.has(done.key.site)
        and pens.has((done.key.site, done.key.pen))
        and feeds.has(done.key.feed)
    }

    invariant every pen in pens {
      any done in known[..at] { (done.key.site, done.key.pen) == pen }
    }

    invariant every feed in feeds {
      any done in known[..at] { done.key.feed == feed }
    }

    sites.add(row.key.site)
    pens.add((row.key.site, row.key.pen))
    feeds.add(row.key.feed)
  }

  for row in rows {
    key = row.key
    if not sites.has(key.site) { fail Refusal.new_name(:site, key.site, key) }
    if not pens.has((key.site, key.pen)) { fail Refusal.new_name(:pen, key.pen, key) }
    if not feeds.has(key.feed) { fail Refusal.new_name(:feed, key.feed, key) }
  }
}

// Whether the same rows have the same kilograms.
pub spec fn has_same_kilograms(before: [Row], after: [Row]) -> Bool {
  after.size == before.size
    and every at, row in before { after[at].key == row.key and after[at].kg == row.kg }
}

// Gives the rows' measures to the plan's own rows, as `put_rows` does, and ignores their kilograms.
pub fn Plan.put_measures(edit self, rows: [Row], measure_names: [Name]) {
  claim has_same_kilograms(old @rows, @rows)
  claim succeeds == every given in rows {
    any row in old @rows { row.key == given.key }
  }

  verify_visible(@rows, rows)  // This says why a row that looks familiar is unknown.
  for row in rows {
    at = position_of(@rows, row.key) else fail Refusal.unknown_row(row.key)
    @rows[at].measures = merged(@rows[at].measures, row.measures, measure_names)
  }
}

pub fn Plan.replace_rows(edit self, take rows: List<Row>) {
  proved require has_no_key_twice(rows)
  claim is_permutation(@rows, rows)

  sort_by_key(edit rows)
  @rows = rows
}

fn sort_by_key(edit rows: List<Row>) {
  proved require has_no_key_twice(rows)
  claim is_permutation(rows, old rows) and is_in_order(rows)

  rows.sort_with((a, b) => a.key < b.key)
}

fn position_of(rows: [Row], key: Key) -> Size? {
  proved require is_in_order(rows)
  claim if result is some(at) {
    at < rows.size and rows[at].key == key
  } else {
    every row in rows { row.key != key }
  }

  at = rows.partition_point(row => row.key < key)
  if at < rows.size and rows[at].key == key { at } else { none }
}

spec fn is_in_order(rows: [Row]) -> Bool {
  every later in 0..rows.size {
    every at in 0..later { rows[at].key < rows[later].key }
  }
}

proof fn keys_rise(rows: [Row]) {
  require every at in 1..rows.size { rows[at - 1].key < rows[at].key }
  claim is_in_order(rows)
}

// A measure keeps its place when it's replaced, so that giving it the same value isn't a change.
fn merged(earlier: [Measure], given: [Measure], names: [Name]) -> List<Measure> {
  var measures = earlier.filter(measure => {
    not names.has(measure.name) or given.any(other => other.name == measure.name)
  })

  for measure in given {
    if measures.find_where(other => other.name == measure.name) is some(at) {
      measures[at] = measure
    } else {
      measures.push(measure)
    }
  }

  measures
}

// Just the figure's rows are gone, and they had no feed, so no kilogram leaves the plan this way.
pub spec fn is_removed(before: [Row], figure: Figure, after: [Row]) -> Bool {
  kg_of(before, figure) == 0 and after == before.filter(row => not meets(row.key, figure))
}

pub fn Plan.remove_rows(edit self, figure: Figure) {
  claim if succeeds { is_removed(old @rows, figure, @rows) }

  _ = @find(figure)
  kg = @total(figure)
  if kg > 0 { fail Refusal.not_empty(figure, kg) }
  proof keys_rise(@rows)
  @rows.retain(row => not figure.covers(row.key))
  prove is_in_order(@rows)
}
