// Spreads the change to a total over an edit's free rows, within the plan's limits. This module
// puts rows and limits in the terms of sharing.stet, which does the arithmetic.
import ./figure { Figure, meets }
import ./free_rows { FreeRows, are_free_rows, may_move }
import ./nesting { has_no_repeats }
import ./plan { Plan, Row }
import ./refusal { Label, Refusal }
import ./request { Basis, Request }
import ./rules { Limited }
import ./sharing { Cap, Exchange, Kg, Pool, Recipient, Tie, Weight }

pub data Write { row: Size, before: Kg, after: Kg }

pub fn Write.change(self) -> Int { @after - @before }

// Whether each write changes a different row, from what that row has now.
pub spec fn are_writes_to(rows: [Row], writes: [Write]) -> Bool {
  writes.all_distinct(write => write.row) and every write in writes {
    write.row < rows.size and write.before == rows[write.row].kg and write.after != write.before
  }
}

pub spec fn net_change(writes: [Write]) -> Int { writes.sum(write => write.after - write.before) }

// How far the writes move a figure.
pub spec fn change_in(rows: [Row], writes: [Write], figure: Figure) -> Int {
  writes.sum(write => {
    if write.row < rows.size and meets(rows[write.row].key, figure) {
      write.after - write.before
    } else {
      0
    }
  })
}

// The most that some rows can move, and what stops them there.
pub data Reach { kg: Kg, full_limits: List<Label>, weightless_rows: Int }

// Fails with the rows' Reach if they can't absorb the change.
pub fn writes_for(plan: Plan, request: Request, free: FreeRows, change: Int) -> List<Write> {
  proved require are_free_rows(plan, request, free)
  claim if succeeds {
    are_writes_to(plan.rows, result)
      and every write in result { may_move(plan, request, plan.rows[write.row].key) }
  }

  claim if succeeds { change_in(plan.rows, result, request.figure) == change }
  claim if succeeds and free.others is not none { net_change(result) == 0 }

  direction: Direction = if change > 0 { :up } else { :down }
  amount = change.abs()
  limits = rules.limited_parts(plan)
  own = Side(plan, free.own, direction, request.basis)
  other_rows = free.others else return own.writes(plan, share_alone(own, limits, amount))

  others = Side(plan, other_rows, direction.opposite(), request.basis)
  (own_shares, other_shares) = if limits.any(limit => splits_both(limit, own, others)) {
    share_tied(own, others, limits, amount)
  } else {
    share_apart(own, others, limits, amount)
  }

  inside = own.writes(plan, own_shares)
  outside = others.writes(plan, other_shares)
  proof change_in_all_or_none(plan.rows, inside, request.figure, true)
  proof change_in_all_or_none(plan.rows, outside, request.figure, false)
  inside + outside
}

proof fn change_in_all_or_none(rows: [Row], writes: [Write], figure: Figure, is_inside_it: Bool) {
  require every write in writes {
    write.row < rows.size and meets(rows[write.row].key, figure) == is_inside_it
  }

  claim change_in(rows, writes, figure) == if is_inside_it { net_change(writes) } else { 0 }
}

// Without a rebalance there's one side, and each limit caps the rows that it has there.
fn share_alone(side: Side, limits: [Limited], amount: Kg) -> List<Kg> {
  claim if succeeds { side.is_shared(amount, result) }

  capped = CappedSide(side, limits.map(limit => Restraint { limit }))
  if capped.reach.kg < amount { fail capped.reach }
  capped.pool.share(amount)
}

// If no limit splits both sides of a rebalance, each can be shared by itself.
fn share_apart(own: Side, others: Side, limits: [Limited], amount: Kg) -> (List<Kg>, List<Kg>) {
  claim if succeeds {
    own.is_shared(amount, result.0) and others.is_shared(amount, result.1)
  }

  (first, second) = (own.capped_against(others, limits), others.capped_against(own, limits))
  reach = shorter(first.reach, second.reach)
  if reach.kg < amount { fail reach }
  (first.pool.share(amount), second.pool.share(amount))
}

// A limit that splits both sides ties them, since what it leaves for one depends on the other.
fn share_tied(own: Side, others: Side, limits: [Limited], amount: Kg) -> (List<Kg>, List<Kg>) {
  claim if succeeds {
    own.is_shared(amount, result.0) and others.is_shared(amount, result.1)
  }

  ties = limits.map(limit => tie_for(limit, own, others))
  exchange = Exchange(own.recipients, others.recipients, ties) catch _ {
    panic("a saved plan's limits nest")
  }

  capacity = exchange.capacity()
  if amount <= capacity { return exchange.share(amount) }

  together = Reach {
    kg: capacity,
    full_limits: exchange.full_ties().map(at => limits[at].label),
    weightless_rows: own.weightless_rows() + others.weightless_rows(),
  }

  // A side that falls just as short by itself is the simpler explanation.
  apart =
    shorter(own.capped_against(others, limits).reach, others.capped_against(own, limits).reach)
  fail shorter(apart, together)
}

// Returns the first if they reach equally far.
fn shorter(take first: Reach, take second: Reach) -> Reach {
  if first.kg <= second.kg { first } else { second }
}

fn tie_for(limit: Limited, own: Side, others: Side) -> Tie {
  var recipients = own.inside(limit)
  for at in others.inside(limit) { recipients.push(own.recipients.size + at) }
  Tie { recipients, lead: room_in(limit, own.direction), lag: room_in(limit, others.direction) }
}

table Direction | sign: Int {
  up            | 1
  down          | -1
}

fn Direction.opposite(self) -> Direction {
  if self is :up { :down } else { :up }
}

// Free rows that all move the same way, by the whole change between them.
data Side {
  rows: List<Size>,
  direction: Direction,
  recipients: List<Recipient>,  // one for each of `rows`
  taker_count: Size,            // how many of those can take a share

  // Where each of the plan's rows is in `rows`. With it, the work for each limit depends only on
  // how many rows that limit has.
  positions: List<Size?>,
}

fn Side.new(plan: Plan, take rows: List<Size>, direction: Direction, basis: Basis) -> Side {
  claim if succeeds {
    result.rows == rows and result.direction == direction and result.recipients.size == rows.size
  }

  recipients = rows.map(at => recipient_for(plan.rows[at], direction, basis))
  taker_count = recipients.count(recipient => recipient.can_take())
  var positions: List<Size?> = List.filled(plan.rows.size, none)
  for position, at in rows { positions[at] = position }
  Side { rows, direction, recipients, taker_count, positions }
}

fn recipient_for(row: Row, direction: Direction, basis: Basis) -> Recipient {
  weight: Weight = match basis {
    :amounts => row.kg
    :even => 1
    :measure(name) => (row.measure(name) else fail Refusal.no_measure(row.key, name)).units
  }

  Recipient { weight, room: room(row.kg, 0, none, direction) }
}

fn Side.weightless_rows(self) -> Int {
  @recipients.count(recipient => recipient.weight == 0 and recipient.room > 0)
}

// The positions of the recipients whose rows a limit has.
fn Side.inside(self, limit: Limited) -> List<Size> {
  limit.part.rows.filter_map(at => @positions[at])
}

fn Side.outside(self, limit: Limited) -> List<Size> {
  inside = Set.of(@inside(limit))
  all: List<Size> = List.filled_by(@rows.size, at => at)
  all.filter(at => not inside.has(at))
}

fn Side.takers_in(self, limit: Limited) -> Size {
  limit.part.rows.count(row => @positions[row] is some(at) and @recipients[at].can_take())
}

// Only the rows that can take a share decide whether a limit covers a side, or splits it.
fn Side.is_covered_by(self, limit: Limited) -> Bool { @takers_in(limit) == @taker_count }

fn Side.is_split_by(self, limit: Limited) -> Bool { 0 < @takers_in(limit) < @taker_count }

fn splits_both(limit: Limited, side: Side, opposite: Side) -> Bool {
  side.is_split_by(limit) and opposite.is_split_by(limit)
}

spec fn Side.is_shared(self, amount: Int, shares: [Kg]) -> Bool {
  shares.size == @recipients.size and shares.sum() == amount
}

fn Side.writes(self, plan: Plan, shares: [Kg]) -> List<Write> {
  proved require has_no_repeats(@rows) and shares.size == @rows.size
  claim are_writes_to(plan.rows, result) and every write in result { @rows.has(write.row) }
  claim net_change(result) == @direction.sign * shares.sum()

  var writes = List<Write>()
  for at, share in shares {
    invariant every write in writes { @rows[..at].has(write.row) }
    invariant net_change(writes) == @direction.sign * shares[..at].sum()

    row = @rows[at]
    before = plan.rows[row].kg
    if share > 0 {
      writes.push(Write { row, before, after: before + @direction.sign * share })
    }
  }

  writes
}

// A side as a pool, with a cap for each limit that restrains it.
data CappedSide { pool: Pool, reach: Reach }

fn CappedSide.new(side: Side, restraints: [Restraint]) -> CappedSide {
  claim result.pool.recipient_count() == side.recipients.size

  var caps = List<Cap>(), labels = List<Label>()
  for restraint in restraints {
    if restraint.cap_on(side) is some(cap) {
      caps.push(cap)
      labels.push(restraint.limit.label)
    }
  }

  pool = Pool(side.recipients, caps) catch _ { panic("a saved plan's limits nest") }
  full_limits = pool.full_caps().map(at => labels[at])
  reach = Reach { kg: pool.capacity(), full_limits, weightless_rows: side.weightless_rows() }
  CappedSide { pool, reach }
}

// One side of a rebalance, by itself. A limit that covers this side is left to the other. One that
// splits both restrains neither by itself.
fn Side.capped_against(self, opposite: Side, limits: [Limited]) -> CappedSide {
  var restraints = List<Restraint>()
  for limit in limits {
    if @is_covered_by(limit) or splits_both(limit, self, opposite) { continue }

    // Limits that share a row lie one inside another, so the rows outside them nest too.
    has_opposite_side = opposite.taker_count > 0 and opposite.is_covered_by(limit)
    restraints.push(Restraint { limit, has_opposite_side })
  }

  CappedSide(self, restraints)
}

// How a limit holds back one side. Usually it caps the side's rows that it covers. But if it has
// the whole opposite side, those rows just cancel, and it caps the rest: each kilogram that they
// take moves its figure the opposite way.
data Restraint { limit: read Limited, has_opposite_side: Bool = false }

// Returns none if the limit has no bound in the way, or no rows to cap.
fn Restraint.cap_on(self, side: Side) -> Cap? {
  heading = if @has_opposite_side { side.direction.opposite() } else { side.direction }
  if not has_bound(@limit, heading) { return none }
  recipients = if @has_opposite_side { side.outside(@limit) } else { side.inside(@limit) }
  if recipients.is_empty() { return none }
  Cap { recipients, room: room_in(@limit, heading) }
}

fn has_bound(limit: Limited, direction: Direction) -> Bool {
  match direction {
    :up => limit.rule.max is not none
    :down => limit.rule.min > 0
  }
}

fn room_in(limit: Limited, direction: Direction) -> Kg {
  room(limit.part.kg, limit.rule.min, limit.rule.max, direction)
}

// How far an amount can move before it meets a bound.
fn room(kg: Kg, min: Kg, max: Kg?, direction: Direction) -> Kg {
  match direction {
    :up => (max else Int.max_value()) - kg
    :down => kg - min
  }
}
