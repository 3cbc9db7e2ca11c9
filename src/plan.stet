// The feed plan: its rows, and the locks and limits on their figures. These methods just make the
// change that they're asked for, and rules.stet decides whether the result may be saved.
import ./figure { Figure, Key, Name }
import ./refusal { Label, Refusal }
import ./sharing { Kg }

pub type Quantity = Decimal(6)

// Another number about a row, such as its biomass, by which a change can be shared out.
pub data Measure { name: Name, value: Quantity } where value >= 0

pub data Row { key: Key, kg: Kg, measures: List<Measure> = [] }

pub fn Row.measure(self, name: Str) -> Quantity? {
  @measures.first_where(measure => measure.name == name)?.value
}

// `kg` is what the figure came to when it was locked.
pub data Lock { name: Name, figure: Figure, kg: Kg }

pub fn Lock.label(self) -> Label { Label { kind: :lock, name: @name } }

pub data Limit { name: Name, figure: Figure, min: Kg = 0, max: Kg? = none }

pub fn Limit.label(self) -> Label { Label { kind: :limit, name: @name } }

// The rows are kept in the order of their keys, which settles ties in rounding.
pub data Plan { rows: List<Row> = [], locks: List<Lock> = [], limits: List<Limit> = [] }

pub fn Plan.total(self, figure: Figure) -> Kg {
  @rows.sum(row => if figure.covers(row.key) { row.kg } else { 0 })
}

pub spec fn Plan.are_rows_of(self, figure: Figure, positions: [Size]) -> Bool {
  every at in positions { at < @rows.size and figure.covers(@rows[at].key) }
    and every at in 0..@rows.size {
      if figure.covers(@rows[at].key) { positions.has(at) }
    }
}

// The positions of the rows that contribute to a figure, in rising order.
pub fn Plan.rows_of(self, figure: Figure) -> List<Size> {
  claim @are_rows_of(figure, result)

  var found = List<Size>()
  for at, row in @rows {
    if figure.covers(row.key) { found.push(at) }
  }

  found
}

// The rows of a figure that a user typed. A member that matches nothing is refused, or else a
// mistyped pen would quietly go unlocked.
pub fn Plan.find(self, figure: Figure) -> List<Size> {
  claim if succeeds { @are_rows_of(figure, result) }

  found = @rows_of(figure)
  if found.is_empty() { fail Refusal.no_rows(figure) }
  for member in figure.members() {
    if not found.any(at => member.covers(@rows[at].key)) {
      fail Refusal.unused_member(figure, member)
    }
  }

  found
}

// Adds the rows, replacing any with the same keys. A replaced row keeps the measures that aren't
// among `measure_names`.
pub fn Plan.put_rows(edit self, take rows: List<Row>, measure_names: [Name]) {
  var added = List<Row>()
  for row in take rows {
    at = @rows.partition_point(other => other.key < row.key)
    if at < @rows.size and @rows[at].key == row.key {
      @rows[at] = Row { ..row, measures: merged(@rows[at].measures, row.measures, measure_names) }
    } else {
      added.push(row)
    }
  }

  @rows.append(added)
  @rows.sort_with((a, b) => a.key < b.key)
}

// A measure keeps its place when it's replaced, so that giving it the same value isn't a change.
fn merged(earlier: [Measure], given: [Measure], names: [Name]) -> List<Measure> {
  var measures = earlier.filter(measure => {
    not names.has(measure.name) or given.any(other => other.name == measure.name)
  })

  for measure in given {
    if measures.find_where(other => other.name == measure.name) is some(at) {
      measures[at] = measure
    } else {
      measures.push(measure)
    }
  }

  measures
}

// Only rows with no feed can be removed, so no kilogram leaves the plan this way.
pub fn Plan.remove_rows(edit self, figure: Figure) {
  _ = @find(figure)
  kg = @total(figure)
  if kg > 0 { fail Refusal.not_empty(figure, kg) }
  @rows.retain(row => not figure.covers(row.key))
}

pub fn Plan.lock(edit self, name: Name, figure: Figure) {
  _ = @find(figure)
  if @locks.first_where(lock => lock.name == name) is some(existing) {
    if existing.figure != figure { fail Refusal.name_taken(name) }
    return
  }

  @locks.push(Lock { name, figure, kg: @total(figure) })
}

pub fn Plan.unlock(edit self, name: Str) {
  at = @locks.find_where(lock => lock.name == name)
    else fail Refusal.unknown_name(Label { kind: :lock, name })
  _ = @locks.remove(at)
}

// Adds a limit, or gives new bounds to the one with the same name and figure.
pub fn Plan.limit(edit self, take limit: Limit) {
  _ = @find(limit.figure)
  at = @limits.find_where(other => other.name == limit.name) else return @limits.push(limit)
  if @limits[at].figure != limit.figure { fail Refusal.name_taken(limit.name) }
  @limits[at] = limit
}

pub fn Plan.unlimit(edit self, name: Str) {
  at = @limits.find_where(limit => limit.name == name)
    else fail Refusal.unknown_name(Label { kind: :limit, name })
  _ = @limits.remove(at)
}
