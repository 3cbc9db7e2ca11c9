// A model of an edit, written from SPEC.md, README.md and NOTES.md. Its plans have one row for each
// of a few pens, so that a figure can be any set of rows, written as a mask.
import random
import ./exact_shares { Fraction, level_of, positions_of, poured, rounded }
import ./figure { Figure }
import ./guards
import ./plan { Limit, Measure, Plan, Quantity, Row }
import ./refusal { Label, Refusal }
import ./request { Basis, Request }
import ./samples { figure_of, plan_of, row_of }
import ./sharing { Cap, Recipient }

const pen_count = 5
const most_pens = 8

pub fn in_mask(mask: Int, pen: Int) -> Bool { ((mask >> pen) & 1) == 1 }

fn pens_in(mask: Int) -> List<Int> {
  List.filled_by(most_pens, pen => Int(pen)).filter(pen => in_mask(mask, pen))
}

fn text_for(mask: Int) -> Text { pens_in(mask).map(pen => "pen=P{pen}").join(",") }

fn figure_for(mask: Int) -> Figure { figure_of(text_for(mask)) }

fn sum_in(mask: Int, amounts: [Int]) -> Int { pens_in(mask).sum(pen => amounts[pen]) }

pub fn mask_encloses(outer: Int, inner: Int) -> Bool { (outer & inner) == inner }

fn nest(a: Int, b: Int) -> Bool { [0, a, b].has(a & b) }

fn nested_masks(edit rng: random.Rng) -> List<Int> {
  var masks = List<Int>()
  for _ in 0..rng.below(5) {
    mask = 1 + rng.below(31)
    if masks.all(other => nest(mask, other)) { masks.push(mask) }
  }

  masks
}

pub data Bound { mask: Int, min: Int, max: Int }

pub data World {
  amounts: List<Int>,
  fish: List<Int?>,
  locks: List<Int>,
  bounds: List<Bound>,
  total: Int,
  kg: Int,
  basis: Basis,
  holds: List<Int>,
  rebalance: Bool,
}

// Each row has fewer than `scale` kilograms, and the total changes by less than that too.
pub fn World.new(edit rng: random.Rng, scale: Int, basis: Basis, rebalance: Bool) -> World {
  amounts: List<Int> = List.filled_by(pen_count, _ => rng.below(scale))
  fish: List<Int?> = List.filled_by(pen_count, _ => {
    if rng.below(12) > 0 { rng.below(scale) } else { none }
  })

  bounds = nested_masks(edit rng).map(mask => {
    sum = sum_in(mask, amounts)
    Bound { mask, min: rng.below(sum + 1), max: sum + rng.below(scale) }
  })

  locks = nested_masks(edit rng)
  holds: List<Int> = List.filled_by(max(rng.below(4) - 1, 0), _ => 1 + rng.below(31))
  var total = 1 + rng.below(31)

  // Left to chance, few totals would lie inside a lock.
  if rebalance and rng.below(3) == 0 and locks.first() is some(lock) and (total & lock) != 0 {
    total &= lock
  }

  kg = (sum_in(total, amounts) + rng.below(2 * scale - 1) - (scale - 1)).abs()
  World { amounts, fish, locks, bounds, total, kg, basis, holds, rebalance }
}

// A rebalance of the whole plan, under tight limits that nest deeply and mostly split both sides.
pub fn World.crowded(edit rng: random.Rng, pens: Size, scale: Int, basis: Basis) -> World {
  everything = (1 << pens) - 1
  amounts: List<Int> = List.filled_by(pens, _ => rng.below(scale))
  fish: List<Int?> = List.filled_by(pens, _ => rng.below(scale))
  bounds = divisions_of(everything, edit rng).map(mask => {
    sum = sum_in(mask, amounts)
    Bound { mask, min: max(sum - leeway(edit rng, scale), 0), max: sum + leeway(edit rng, scale) }
  })

  total = 1 + rng.below(everything - 1)
  kg = (sum_in(total, amounts) + rng.below(2 * scale - 1) - (scale - 1)).abs()
  World { amounts, fish, locks: [everything], bounds, total, kg, basis, holds: [], rebalance: true }
}

fn leeway(edit rng: random.Rng, scale: Int) -> Int { rng.below(1 + scale * rng.below(4) / 4) }

// Cuts a mask in two again and again, and returns some of the pieces.
fn divisions_of(mask: Int, edit rng: random.Rng) -> List<Int> {
  if mask == 0 { return [] }
  if pens_in(mask).size == 1 {
    return if rng.below(6) == 0 { [mask] } else { [] }
  }

  half = mask & rng.below(1 << most_pens)
  var masks = divisions_of(half, edit rng) + divisions_of(mask & ~half, edit rng)
  if rng.below(3) > 0 { masks.insert(rng.below(masks.size + 1), mask) }
  masks
}

fn World.everything(self) -> Int { (1 << @amounts.size) - 1 }

pub fn World.plan(self) -> Plan {
  var plan = plan_of(List.filled_by(@amounts.size, pen => @row(pen)))
  for at, mask in @locks { guards.lock(edit plan, "{at}", figure_for(mask)) }
  for at, bound in @bounds {
    figure = figure_for(bound.mask)
    guards.limit(edit plan, Limit { name: "{at}", figure, min: bound.min, max: bound.max })
  }

  plan
}

fn World.row(self, pen: Int) -> Row {
  row = row_of("P{pen}", 9, @amounts[pen])
  count = @fish[pen] else return row
  Row { ..row, measures: [Measure { name: "fish", value: Quantity(count) }] }
}

pub fn World.request(self) -> Request {
  holds = @holds.map(figure_for)
  Request { figure: figure_for(@total), kg: @kg, basis: @basis, holds, rebalance: @rebalance }
}

pub fn World.named_bounds(self, labels: [Label]) -> List<Bound> {
  labels.filter(label => label.kind is :limit).map(label => {
    @bounds[label.name.to_int() else panic("a limit's name is its position")]
  })
}

pub fn World.accepts(self, after: [Int]) -> Bool {
  sum_in(@total, after) == @kg
    and after.all(kg => kg >= 0)
    and (@locks + @holds).all(mask => sum_in(mask, after) == sum_in(mask, @amounts))
    and @bounds.all(bound => bound.min <= sum_in(bound.mask, after) <= bound.max)
}

fn World.change(self) -> Int { @kg - sum_in(@total, @amounts) }

// A lock or a hold.
data Kept { label: Label, mask: Int }

fn World.kept(self) -> List<Kept> {
  var kept = List<Kept>()
  for at, mask in @locks {
    kept.push(Kept { label: Label { kind: :lock, name: "{at}" }, mask })
  }

  for mask in @holds {
    kept.push(Kept { label: Label { kind: :hold, name: text_for(mask) }, mask })
  }

  kept
}

fn World.enclosing(self) -> List<Kept> { @kept().filter(kept => mask_encloses(kept.mask, @total)) }

// The rows that all the locks and holds around the total share, or else just the total's.
fn World.scope(self) -> Int {
  var scope = if @enclosing().is_empty() { @total } else { @everything() }
  for kept in @enclosing() { scope &= kept.mask }
  scope
}

pub fn World.free(self) -> Int {
  var free = @scope()
  for mask in @locks + @holds {
    if not mask_encloses(mask, @total) { free &= ~mask }
  }

  free
}

// Each reason that there is to refuse the edit, other than the size of its change.
pub fn World.objections(self) -> List<Refusal> {
  if @change() == 0 { return [] }
  var found = overlaps(@enclosing(), @everything()) + overlaps(@kept(), @scope())
  for kept in @enclosing() {
    if kept.mask == @total {
      found.push(:total_locked(figure_for(@total), kept.label))
    } else if kept.mask == @scope() and not @rebalance {
      found.push(:inside_lock(figure_for(@total), kept.label))
    }
  }

  for kept in @kept() {
    if kept.label.kind is :hold and (kept.mask & @scope()) == 0 {
      found.push(:idle_hold(kept.label))
    }
  }

  for pen in pens_in(@free()) {
    if @basis is :measure(name) and @fish[pen] is none {
      found.push(:no_measure(@row(pen).key, name))
    }
  }

  found
}

fn overlaps(all: [Kept], among: Int) -> List<Refusal> {
  var found = List<Refusal>()
  for at, second in all {
    for first in all[..at] {
      if not nest(first.mask & among, second.mask & among) {
        found.push(:overlap(first.label, second.label))
      }
    }
  }

  found
}

fn World.weight(self, pen: Int) -> Int {
  match @basis {
    :amounts => @amounts[pen]
    :even => 1
    :measure(_) => @fish[pen] else panic("that's an objection")
  }
}

// Free rows that move by the whole change, each kilogram of it by `step`.
data Side { mask: Int, step: Int }

fn World.sides(self) -> List<Side> {
  inside = Side { mask: @free() & @total, step: @change().sign() }
  if @enclosing().is_empty() { return [inside] }
  [inside, Side { mask: @free() & ~@total, step: -inside.step }]
}

// The pens of a side that can take a share.
fn World.movable(self, side: Side) -> Int {
  pens_in(side.mask)
    .filter(pen => @weight(pen) > 0 and (side.step > 0 or @amounts[pen] > 0))
    .sum(pen => 1 << pen)
}

// Whether a limit has some but not all of the rows that can move, on both sides of a rebalance.
pub fn World.has_split_sides(self) -> Bool {
  [inside, outside] = @sides() else return false
  @bounds.any(bound => {
    [@movable(inside), @movable(outside)].all(pens => not [0, pens].has(pens & bound.mask))
  })
}

pub fn Bound.clearance(self, amounts: [Int]) -> Int {
  min(sum_in(@mask, amounts) - @min, @max - sum_in(@mask, amounts))
}

// Tries every way of moving the free rows toward the total.
pub fn World.can_reach(self) -> Bool { @can_finish(@amounts, @sides()) }

fn World.can_finish(self, amounts: [Int], sides: [Side]) -> Bool {
  side = sides.first() else return @accepts(amounts)
  pens = pens_in(side.mask).filter(pen => @weight(pen) > 0)
  spreads(pens, @change().abs(), side.step)
    .any(changes => { @can_finish(added(amounts, changes), sides[1..]) })
}

// Each way of taking `count` steps among some pens, as a change for every pen.
fn spreads(pens: [Int], count: Int, step: Int) -> List<List<Int>> {
  if count == 0 { return [List.filled(most_pens, 0)] }
  var found = List<List<Int>>()
  for at, pen in pens {
    var rest = spreads(pens[at..], count - 1, step)
    for edit changes in rest { changes[pen] += step }
    found.append(rest)
  }

  found
}

fn added(amounts: [Int], changes: [Int]) -> List<Int> {
  List.filled_by(amounts.size, pen => amounts[pen] + changes[pen])
}

fn World.recipients(self, side: Side) -> List<Recipient> {
  List.filled_by(@amounts.size, pen => Recipient {
    weight: if in_mask(side.mask, pen) { @weight(pen) } else { 0 },
    room: if side.step > 0 { @change().abs() } else { @amounts[pen] },
  })
}

// Each pen's share of the change, or none if the side can't take it all.
fn World.shares(self, side: Side, caps: [Cap]) -> List<Int>? {
  recipients = @recipients(side)
  amount = @change().abs()
  if level_of(positions_of(recipients), poured(recipients, caps, amount)) != Fraction(amount) {
    return none
  }

  rounded(recipients, caps, amount)
}

fn Side.moved(self, amounts: [Int], shares: [Int]) -> List<Int> {
  added(amounts, shares.map(share => @step * share))
}

// Each row's kilograms after the edit, or none if it doesn't fit. In a rebalance, the total's own
// pens go first, and the others then make up for just what those took.
pub fn World.shared_out(self) -> List<Int>? {
  if @change() == 0 { return @amounts }
  [inside, outside] = @sides() else return @shared_apart()
  own = try @shares(inside, @caps_against(inside, @rooms(outside, outside.mask)))
  others = @shares(outside, @caps_against(outside, own)) else panic("they can make up for it")
  outside.moved(inside.moved(@amounts, own), others)
}

// How far each of some pens could move, but for the limits.
fn World.rooms(self, side: Side, mask: Int) -> List<Int> {
  @recipients(Side { ..side, mask })
    .map(recipient => if recipient.weight > 0 { Int(recipient.room) } else { 0 })
}

// Caps every set of a side's pens at the most that the opposite side could make up for.
fn World.caps_against(self, side: Side, opposite: [Int]) -> List<Cap> {
  movable = @movable(side)
  sets = List.filled_by(movable + 1, mask => Int(mask)).filter(mask => mask_encloses(movable, mask))
  sets.map(mask => Cap {
    recipients: pens_in(mask).map(pen => Size(pen)),
    room: @most_traded(side.step, @rooms(side, mask), opposite),
  })
}

// Trades feed between a pen of each side for as long as any two can, within the limits. As limits
// nest, no trade ever has to be undone, which the search of every result confirms.
fn World.most_traded(self, step: Int, take own: List<Int>, take opposite: List<Int>) -> Int {
  var after = copy @amounts, traded = 0
  loop {
    before = traded
    for one in 0..own.size {
      for other in 0..opposite.size {
        var kg = min(own[one], opposite[other])
        if kg == 0 { continue }
        (to, from) = if step > 0 { (one, other) } else { (other, one) }
        for bound in @bounds {
          (gains, loses) = (in_mask(bound.mask, to), in_mask(bound.mask, from))
          if gains and not loses { kg = min(kg, bound.max - sum_in(bound.mask, after)) }
          if loses and not gains { kg = min(kg, sum_in(bound.mask, after) - bound.min) }
        }

        own[one] -= kg
        opposite[other] -= kg
        after[to] += kg
        after[from] -= kg
        traded += kg
      }
    }

    if traded == before { return traded }
  }
}

// The result when each side shares the change by itself, as it can unless a limit splits both.
pub fn World.shared_apart(self) -> List<Int>? {
  var after = copy @amounts
  for side in @sides() {
    shares = try @shares(side, @bounds.filter_map(bound => @cap_on(side, bound)))
    after = side.moved(after, shares)
  }

  after
}

// What each kilogram that a pen of this side takes does to a limit's figure. If the limit has the
// whole of the opposite side, that's net of the kilogram that goes the other way. If it has the
// whole of this side, it's the opposite side that decides.
fn World.effect(self, side: Side, pen: Int, bound: Bound) -> Int {
  own = if in_mask(bound.mask, pen) { side.step } else { 0 }
  opposite = @sides().first_where(other => other != side) else return own
  if mask_encloses(bound.mask, @movable(opposite)) { return own - side.step }
  if mask_encloses(bound.mask, @movable(side)) { 0 } else { own }
}

fn World.cap_on(self, side: Side, bound: Bound) -> Cap? {
  pens = pens_in(@movable(side)).filter(pen => @effect(side, pen, bound) != 0)
  is_rising = @effect(side, try pens.first(), bound) > 0
  sum = sum_in(bound.mask, @amounts)
  room = if is_rising { bound.max - sum } else { sum - bound.min }
  Cap { recipients: pens.map(pen => Size(pen)), room }
}
