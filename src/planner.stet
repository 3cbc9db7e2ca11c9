// The write planner, which turns a new value for a total into writes to its rows.
part proofs/planner

import ./figure { Figure, Key, meets }
import ./free_rows { Scope, encloses, is_enclosed, is_kept, may_move }
import ./nesting { has_no_repeats, is_inside }
import ./parts { are_parts_of, is_part }
import ./plan { Lock, Plan, Row, kg_of }
import ./refusal { Label, Refusal, Shortfall }
import ./request { Basis, Request }
import ./rules { Limited }
import ./sharing { Cap, Exchange, Kg, Pool, Recipient, Tie, Weight }

pub data Write { row: Size, before: Kg, after: Kg }

pub fn Write.change(self) -> Int { @after - @before }

spec fn is_free(plan: Plan, request: Request, key: Key) -> Bool {
  meets(key, request.figure)
    and every lock in plan.locks { not meets(key, lock.figure) }
    and every hold in request.holds { not meets(key, hold) }
}

// Whether `after` is `before` with these writes and no other change.
pub spec fn is_written(before: Plan, writes: [Write], after: Plan) -> Bool {
  after.locks == before.locks
    and after.limits == before.limits
    and after.rows.size == before.rows.size
    and are_writes_to(before.rows, writes)
    and every write in writes { after.rows[write.row].kg == write.after }
    and every at, row in before.rows {
      after.rows[at].key == row.key
        and after.rows[at].measures == row.measures
        and (after.rows[at].kg == row.kg or any write in writes { write.row == at })
    }
}

// Whether each write changes a different row, from what that row has now.
spec fn are_writes_to(rows: [Row], writes: [Write]) -> Bool {
  writes.all_distinct(write => write.row) and every write in writes {
    write.row < rows.size and write.before == rows[write.row].kg and write.after != write.before
  }
}

// Changes the plan in memory, and returns the writes that it made.
pub fn set_total(edit plan: Plan, request: Request) -> List<Write> {
  claim if succeeds { kg_of(plan.rows, request.figure) == request.kg }
  claim every lock in plan.locks {
    kg_of(plan.rows, lock.figure) == kg_of(old plan.rows, lock.figure)
  }

  claim every part: Figure {
    if rules.is_locked(old plan, part) { kg_of(plan.rows, part) == kg_of(old plan.rows, part) }
  }

  claim every hold in request.holds { kg_of(plan.rows, hold) == kg_of(old plan.rows, hold) }
  claim plan.locks == old plan.locks and plan.limits == old plan.limits
  claim if succeeds { is_written(old plan, result, plan) }
  claim if fails { identical(plan, old plan) }

  // Only kilograms change, and without a rebalance, only in the total's free rows.
  claim plan.rows.size == old plan.rows.size
  claim every at, row in old plan.rows {
    plan.rows[at].key == row.key
      and plan.rows[at].measures == row.measures
      and (plan.rows[at].kg == row.kg or request.rebalance or is_free(old plan, request, row.key))
  }

  // With a rebalance too, only rows that may move do.
  claim every at, row in old plan.rows {
    plan.rows[at].kg == row.kg or may_move(old plan, request, row.key)
  }

  writes = plan_writes(plan, request)

  // Each lock and hold has none of the writes, or else all of them, which then cancel.
  prove every figure: Figure {
    if is_kept(plan, request, figure) { change_in(plan.rows, writes, figure) == 0 }
  } by {
    kept_figure_is_unchanged(plan, request, writes, figure)
  }

  prove every lock in plan.locks {
    change_in(plan.rows, writes, lock.figure) == 0 and every write in writes {
      request.rebalance or not meets(plan.rows[write.row].key, lock.figure)
    }
  } by {
    if not writes.is_empty() { whole_lock_is_unchanged(plan, request, writes, lock) }
  }

  apply(edit plan, writes)
  writes
}

// A plan after an edit, and the writes that made it.
pub data Edit { plan: Plan, writes: List<Write> }

pub fn Edit.new(take plan: Plan, request: Request) -> Edit {
  writes = set_total(edit plan, request)
  Edit { plan, writes }
}

fn apply(edit plan: Plan, writes: [Write]) {
  proved require are_writes_to(plan.rows, writes)
  claim is_written(old plan, writes, plan)
  claim every figure: Figure {
    kg_of(plan.rows, figure)
      == kg_of(old plan.rows, figure) + change_in(old plan.rows, writes, figure)
  }

  for write in writes { plan.set_kg(write.row, write.after) }
}

fn plan_writes(plan: Plan, request: Request) -> List<Write> {
  claim if succeeds {
    are_writes_to(plan.rows, result)
      and every write in result { may_move(plan, request, plan.rows[write.row].key) }
  }

  claim if succeeds {
    change_in(plan.rows, result, request.figure) == request.kg - kg_of(plan.rows, request.figure)
  }

  claim if succeeds and is_enclosed(plan, request) { net_change(result) == 0 }
  claim if succeeds { result.is_empty() or rules.locks_have_parts(plan) }

  rows = plan.find(request.figure)
  current = plan.total(request.figure)
  change = request.kg - current
  if change == 0 { return [] }

  scope = Scope(plan, request, rows)
  if not scope.is_balanced and plan.total(Figure.all()).checked_add(change) is none {
    fail Refusal.too_many_kg
  }

  direction: Direction = if change > 0 { :up } else { :down }
  limits = rules.limited_parts(plan)
  sides = sides_of(scope, plan, request, limits, direction)
  tied = if sides is [own, others] { tied_sides(plan, limits, own, others) } else { none }

  // A side that falls just as short by itself is the simpler explanation, so those come first.
  var reaches = sides.map(side => side.reach())
  if tied is some(both) { reaches.push(both.reach()) }
  tightest = reaches.min_by(reach => reach.kg) else panic("the total itself is a side")
  amount = change.abs()
  if tightest.kg < amount {
    fail Refusal.cannot_absorb(Shortfall {
      figure: request.figure,
      wanted: request.kg,
      nearest: current + direction.sign * tightest.kg,
      obstacles: scope.fixed + tightest.full_limits,
      weightless_rows: tightest.weightless_rows,
    })
  }

  shares = if tied is some(both) {
    (first, second) = both.exchange.share(amount)
    [first, second]
  } else {
    sides.map(side => side.pool.share(amount))
  }

  inside = sides[0].writes(plan, shares[0])
  proof change_in_all_or_none(plan.rows, inside, request.figure, true)
  other_side = sides.get(1) else return inside
  outside = other_side.writes(plan, shares[1])
  proof change_in_all_or_none(plan.rows, outside, request.figure, false)
  inside + outside
}

// The most that some rows can move, and what stops them there.
data Reach { kg: Kg, full_limits: List<Label>, weightless_rows: Int }

// Each side moves by the whole change: the total's rows one way, and any others the opposite way.
fn sides_of(
  scope: Scope,
  plan: Plan,
  request: Request,
  limits: [Limited],
  direction: Direction,
) -> List<Side> {
  proved require has_no_repeats(scope.free)
  proved require every at in scope.free {
    at < plan.rows.size and (scope.is_balanced or meets(plan.rows[at].key, request.figure))
  }

  claim if succeeds {
    are_sides_of(plan, request.figure, result)
      and result[0].direction == direction
      and (result.size == 2) == scope.is_balanced
      and every side in result { is_inside(side.rows, scope.free) }
  }

  if not scope.is_balanced {
    restraints = limits.map(limit => Restraint { limit })
    return [Side(plan, scope.free, direction, request.basis, restraints)]
  }

  inside = scope.free.filter(at => request.figure.covers(plan.rows[at].key))
  outside = scope.free.filter(at => not request.figure.covers(plan.rows[at].key))
  opposite = direction.opposite()
  moving_inside = movable(plan, inside, direction, request.basis)
  moving_outside = movable(plan, outside, opposite, request.basis)
  on_inside = restraints_on(limits, moving_inside, moving_outside)
  on_outside = restraints_on(limits, moving_outside, moving_inside)
  [
    Side(plan, inside, direction, request.basis, on_inside),
    Side(plan, outside, opposite, request.basis, on_outside),
  ]
}

// Some of the plan's rows, numbered in the order that they were listed. With it, the work for each
// limit depends only on how many rows that limit has.
data Selection { size: Size, numbers: List<Size?> }

fn Selection.new(plan: Plan, rows: [Size]) -> Selection {
  var numbers: List<Size?> = List.filled(plan.rows.size, none)
  for number, at in rows { numbers[at] = number }
  Selection { size: rows.size, numbers }
}

fn Selection.inside(self, limit: Limited) -> List<Size> {
  limit.part.rows.filter_map(at => @numbers[at])
}

fn Selection.outside(self, limit: Limited) -> List<Size> {
  inside = Set.of(@inside(limit))
  numbers: List<Size> = List.filled_by(@size, number => number)
  numbers.filter(number => not inside.has(number))
}

fn Selection.is_covered_by(self, limit: Limited) -> Bool { @inside(limit).size == @size }

fn Selection.is_split_by(self, limit: Limited) -> Bool { 0 < @inside(limit).size < @size }

fn splits_both(limit: Limited, side: Selection, opposite: Selection) -> Bool {
  side.is_split_by(limit) and opposite.is_split_by(limit)
}

// The rows that can take a share.
fn movable(plan: Plan, rows: [Size], direction: Direction, basis: Basis) -> Selection {
  Selection(plan, rows.filter(at => recipient_for(plan.rows[at], direction, basis).can_take()))
}

// How a limit holds back one side. Usually it caps the side's rows that it covers. But if it has
// the whole opposite side, those rows just cancel, and it caps the rest: each kilogram that they
// take moves its figure the opposite way.
data Restraint { limit: read Limited, has_opposite_side: Bool = false }

fn Restraint.cap(self, rows: Selection, direction: Direction) -> Cap {
  recipients = if @has_opposite_side { rows.outside(@limit) } else { rows.inside(@limit) }
  Cap { recipients, room: room_in(@limit, @heading(direction)) }
}

// Which way the limit's figure goes when the side goes in `direction`.
fn Restraint.heading(self, direction: Direction) -> Direction {
  if @has_opposite_side { direction.opposite() } else { direction }
}

// The restraints on one side of a rebalance, given the rows that can move on each side. A limit
// that has all of this side is left to the other. One that splits both restrains neither by itself.
fn restraints_on(limits: [Limited], side: Selection, opposite: Selection) -> List<Restraint> {
  var restraints = List<Restraint>()
  for limit in limits {
    if side.is_covered_by(limit) or splits_both(limit, side, opposite) { continue }

    // Limits that share a row lie one inside another, so the rows outside them nest too.
    has_opposite_side = opposite.size > 0 and opposite.is_covered_by(limit)
    restraints.push(Restraint { limit, has_opposite_side })
  }

  restraints
}

// Two sides that have to be shared together. The exchange has a tie for each of the limits.
data TiedSides { exchange: Exchange, limits: List<Label>, weightless_rows: Int }

// Returns none unless a limit splits both sides, since each can be shared by itself until then.
fn tied_sides(plan: Plan, limits: [Limited], own: Side, others: Side) -> TiedSides? {
  claim if result is some(tied) {
    tied.exchange.recipient_counts() == (own.pool.recipient_count(), others.pool.recipient_count())
  }

  moving_own = Selection(plan, own.moving_rows())
  moving_others = Selection(plan, others.moving_rows())
  if not limits.any(limit => splits_both(limit, moving_own, moving_others)) { return none }

  rows = Selection(plan, own.rows + others.rows)
  ties = limits.map(limit => tie_for(limit, rows, own.direction))
  TiedSides {
    exchange: Exchange(own.pool, others.pool, ties) catch _ { panic("a saved plan's limits nest") },
    limits: limits.map(limit => limit.label),
    weightless_rows: own.weightless_rows + others.weightless_rows,
  }
}

// `direction` is the way that the total's own rows go.
fn tie_for(limit: Limited, rows: Selection, direction: Direction) -> Tie {
  lag = room_in(limit, direction.opposite())
  Tie { recipients: rows.inside(limit), lead: room_in(limit, direction), lag }
}

fn TiedSides.reach(self) -> Reach {
  full_limits = @exchange.full_ties().map(at => @limits[at])
  Reach { kg: @exchange.capacity(), full_limits, weightless_rows: @weightless_rows }
}

table Direction | sign: Int {
  up            | 1
  down          | -1
}

fn Direction.opposite(self) -> Direction {
  if self is :up { :down } else { :up }
}

// Free rows that all move the same way. The pool has a recipient for each row and a cap for each
// limit.
data Side {
  rows: List<Size>,
  direction: Direction,
  pool: Pool,
  limits: List<Label>,
  weightless_rows: Int,
}

fn Side.new(
  plan: Plan,
  take rows: List<Size>,
  direction: Direction,
  basis: Basis,
  restraints: [Restraint],
) -> Side {
  claim if succeeds {
    result.rows == rows
      and result.direction == direction
      and result.pool.recipient_count() == rows.size
  }

  recipients = rows.map(at => recipient_for(plan.rows[at], direction, basis))
  selection = Selection(plan, rows)
  var caps = List<Cap>(), limits = List<Label>()
  for restraint in restraints {
    cap = restraint.cap(selection, direction)
    if has_bound(restraint.limit, restraint.heading(direction)) and not cap.recipients.is_empty() {
      caps.push(cap)
      limits.push(restraint.limit.label)
    }
  }

  weightless_rows = recipients.count(recipient => recipient.weight == 0 and recipient.room > 0)
  pool = Pool(recipients, caps) catch _ { panic("a saved plan's limits nest") }
  Side { rows, direction, pool, limits, weightless_rows }
}

fn recipient_for(row: Row, direction: Direction, basis: Basis) -> Recipient {
  weight: Weight = match basis {
    :amounts => row.kg
    :even => 1
    :measure(name) => (row.measure(name) else fail Refusal.no_measure(row.key, name)).units
  }

  Recipient { weight, room: room(row.kg, 0, none, direction) }
}

fn has_bound(limit: Limited, direction: Direction) -> Bool {
  match direction {
    :up => limit.rule.max is not none
    :down => limit.rule.min > 0
  }
}

fn room_in(limit: Limited, direction: Direction) -> Kg {
  room(limit.part.kg, limit.rule.min, limit.rule.max, direction)
}

// How far an amount can move before it meets a bound.
fn room(kg: Kg, min: Kg, max: Kg?, direction: Direction) -> Kg {
  match direction {
    :up => (max else Int.max_value()) - kg
    :down => kg - min
  }
}

fn Side.reach(self) -> Reach {
  full_limits = @pool.full_caps().map(at => @limits[at])
  Reach { kg: @pool.capacity(), full_limits, weightless_rows: @weightless_rows }
}

fn Side.moving_rows(self) -> List<Size> { @pool.takers().map(at => @rows[at]) }

fn Side.writes(self, plan: Plan, shares: [Kg]) -> List<Write> {
  proved require has_no_repeats(@rows) and shares.size == @rows.size
  claim are_writes_to(plan.rows, result) and every write in result { @rows.has(write.row) }
  claim net_change(result) == @direction.sign * shares.sum()

  var writes = List<Write>()
  for at, share in shares {
    invariant every write in writes { @rows[..at].has(write.row) }
    invariant net_change(writes) == @direction.sign * shares[..at].sum()

    row = @rows[at]
    before = plan.rows[row].kg
    if share > 0 {
      writes.push(Write { row, before, after: before + @direction.sign * share })
    }
  }

  writes
}
