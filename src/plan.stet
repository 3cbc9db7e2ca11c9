// The feed plan as it's saved: its rows, and the locks and limits on their figures. This module
// finds rows and keeps them in order. It refuses only a figure with a value that matches no row,
// and the removal of rows that have feed. rules.stet decides whether a changed plan may be saved.
import bytes { Bytes }
import ./figure { Dimension, Figure, Key, Name, meets }
import ./nesting { has_no_repeats }
import ./refusal { Label, Refusal }
import ./sharing { Kg }

pub type Quantity = Decimal(6)

// Another number about a row, such as its biomass, by which a change can be shared out.
pub data Measure { name: Name, value: Quantity } where value >= 0

pub data Row { key: Key, kg: Kg, measures: List<Measure> = [] }

pub fn Row.measure(self, name: Str) -> Quantity? {
  @measures.first_where(measure => measure.name == name)?.value
}

// `kg` is what the figure came to when it was locked. With dimensions in `each`, it's each of the
// figure's parts that is fixed, at what `parts` has for it, or else at 0.
pub data Lock {
  name: Name,
  figure: Figure,
  kg: Kg,
  each: List<Dimension> = [],
  parts: List<LockedPart> = [],
}

pub data LockedPart { figure: Figure, kg: Kg }

pub fn Lock.label(self, part: Figure) -> Label {
  Label { kind: :lock, name: @name, part: if @each.is_empty() { none } else { part } }
}

// With dimensions in `each`, the bounds are for each of the figure's parts, and not for the whole.
pub data Limit {
  name: Name,
  figure: Figure,
  min: Kg = 0,
  max: Kg? = none,
  each: List<Dimension> = [],
}

pub fn Limit.label(self, part: Figure) -> Label {
  Label { kind: :limit, name: @name, part: if @each.is_empty() { none } else { part } }
}

pub type Plan {
  pub readonly rows: List<Row> = [],
  pub locks: List<Lock> = [],
  pub limits: List<Limit> = [],
}
  // The rows are in the order of their keys, with no key twice. An import searches them by that
  // order, and it settles ties in rounding.
  claim every at in 1..@rows.size { @rows[at - 1].key < @rows[at].key }

pub Plan is Bytes

pub fn Plan.empty() -> Plan { Plan {} }

// What a figure comes to, for claims.
pub spec fn kg_of(rows: [Row], figure: Figure) -> Int {
  rows.sum(row => if meets(row.key, figure) { row.kg } else { 0 })
}

pub fn Plan.total(self, figure: Figure) -> Kg {
  claim result == kg_of(@rows, figure)

  @rows.sum(row => if figure.covers(row.key) { row.kg } else { 0 })
}

pub spec fn Plan.are_rows_of(self, figure: Figure, positions: [Size]) -> Bool {
  has_no_repeats(positions)
    and every at in positions { at < @rows.size and meets(@rows[at].key, figure) }
    and every at in 0..@rows.size {
      if meets(@rows[at].key, figure) { positions.has(at) }
    }
}

// The positions of the rows that contribute to a figure, in rising order.
pub fn Plan.rows_of(self, figure: Figure) -> List<Size> {
  claim @are_rows_of(figure, result)

  var found = List<Size>()
  for at, row in @rows {
    if figure.covers(row.key) { found.push(at) }
  }

  found
}

// The rows of a figure that a user typed. A member that matches nothing is refused, or else a
// mistyped pen would quietly go unlocked.
pub fn Plan.find(self, figure: Figure) -> List<Size> {
  claim if succeeds { @are_rows_of(figure, result) and result.size > 0 }

  found = @rows_of(figure)
  if found.is_empty() { fail Refusal.no_rows(figure) }
  for member in figure.members() {
    if not found.any(at => member.covers(@rows[at].key)) {
      fail Refusal.unused_member(figure, member)
    }
  }

  found
}

pub fn Plan.position_of(self, key: Key) -> Size? {
  claim if result is some(at) {
    at < @rows.size and @rows[at].key == key
  } else {
    every row in @rows { row.key != key }
  }

  at = @rows.partition_point(row => row.key < key)
  if at < @rows.size and @rows[at].key == key { at } else { none }
}

pub fn Plan.set_kg(edit self, at: Size, kg: Kg) { @rows[at].kg = kg }

pub fn Plan.set_measures(edit self, at: Size, take measures: List<Measure>) {
  @rows[at].measures = measures
}

pub spec fn has_no_key_twice(rows: [Row]) -> Bool { rows.all_distinct(row => row.key) }

pub fn Plan.add_rows(edit self, take rows: List<Row>) {
  proved require has_no_key_twice(rows)
  proved require every new in rows {
    every row in @rows { row.key != new.key }
  }

  claim is_permutation(@rows, old @rows + rows)

  @rows.append(rows)
  sort_by_key(edit @rows)
}

pub fn Plan.replace_rows(edit self, take rows: List<Row>) {
  proved require has_no_key_twice(rows)
  claim is_permutation(@rows, rows)

  sort_by_key(edit rows)
  @rows = rows
}

// Just the figure's rows are gone, and they had no feed, so no kilogram leaves the plan this way.
pub spec fn is_removed(before: [Row], figure: Figure, after: [Row]) -> Bool {
  kg_of(before, figure) == 0 and after == before.filter(row => not meets(row.key, figure))
}

pub fn Plan.remove_rows(edit self, figure: Figure) {
  claim if succeeds { is_removed(old @rows, figure, @rows) }

  _ = @find(figure)
  kg = @total(figure)
  if kg > 0 { fail Refusal.not_empty(figure, kg) }
  proof keys_rise(@rows)
  @rows.retain(row => not figure.covers(row.key))
  prove is_in_order(@rows)
}

fn sort_by_key(edit rows: List<Row>) {
  proved require has_no_key_twice(rows)
  claim is_permutation(rows, old rows) and is_in_order(rows)

  rows.sort_with((a, b) => a.key < b.key)
}

spec fn is_in_order(rows: [Row]) -> Bool {
  every later in 0..rows.size {
    every at in 0..later { rows[at].key < rows[later].key }
  }
}

proof fn keys_rise(rows: [Row]) {
  require every at in 1..rows.size { rows[at - 1].key < rows[at].key }
  claim is_in_order(rows)
}
