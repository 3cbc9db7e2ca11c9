// Shares out whole kilograms in proportion to weights, under nested caps.
//
// Every recipient takes the same rate per unit of weight, until it or a cap around it is full. A
// full cap shares its room among its own recipients in the same way, at a lower rate. So a cap that
// isn't reached makes no difference. Exact shares are rounded down, and the kilograms that are left
// go to the largest remainders that the caps have room for.
part netting, proofs/sharing

import ./nesting

pub type Kg = Int where it >= 0
pub type Weight = Int where it >= 0

// `room` is the most that the recipient may take. One with no weight takes nothing.
pub data Recipient { weight: Weight, room: Kg }

pub fn Recipient.can_take(self) -> Bool { @weight > 0 and @room > 0 }

// The most that some recipients may take between them.
pub data Cap { recipients: List<Size>, room: Kg }

// A cap's place in the tree. It lists just the recipients and groups that are directly inside it.
data Group { position: Size, room: Kg, recipients: List<Size>, groups: List<Group> }

// The root has every recipient, and position 0. The caps follow in the order that they were given.
pub type Pool { recipients: List<Recipient>, root: Group }

// Fails if the caps don't nest.
pub fn Pool.new(take recipients: List<Recipient>, caps: [Cap]) -> Pool {
  claim if succeeds { result.recipient_count() == recipients.size }

  everything = Cap { recipients: List.filled_by(recipients.size, at => at), room: Int.max_value() }
  all_caps = [everything] + caps
  nested = nesting.arrange(all_caps.map(cap => cap.recipients), recipients.size)
  recipients_in = directly_inside(nested.around_item, all_caps.size)
  caps_in = directly_inside(nested.around_set, all_caps.size)
  Pool { recipients, root: Group(0, all_caps, recipients_in, caps_in) }
}

fn Pool.uncapped(take recipients: List<Recipient>) -> Pool {
  all = positions(recipients.size)
  root = Group { position: 0, room: Int.max_value(), recipients: all, groups: [] }
  Pool { recipients, root }
}

// Given the cap around each thing, returns the things that are directly inside each cap.
fn directly_inside(around: [Size?], cap_count: Size) -> List<List<Size>> {
  var inside = List.filled(cap_count, List<Size>())
  for at, outer in around {
    if outer is some(cap) { inside[cap].push(at) }
  }

  inside
}

fn Group.new(
  position: Size,
  caps: [Cap],
  recipients_in: [List<Size>],
  caps_in: [List<Size>],
) -> Group {
  groups = caps_in[position].map(inner => Group(inner, caps, recipients_in, caps_in))
  Group { position, room: caps[position].room, recipients: recipients_in[position], groups }
}

pub spec fn Pool.recipient_count(self) -> Int { @recipients.size }

pub fn Pool.takers(self) -> List<Size> {
  positions(@recipients.size).filter(at => @recipients[at].can_take())
}

// The most that can be shared out.
pub fn Pool.capacity(self) -> Kg { @capacity_of(@root) }

fn Pool.capacity_of(self, group: Group) -> Kg {
  var inside: i128 = 0
  for recipient in group.recipients {
    if @recipients[recipient].weight > 0 { inside += @recipients[recipient].room }
  }

  for inner in group.groups { inside += @capacity_of(inner) }
  Int(min(inside, i128(group.room)))
}

// The positions of the outermost caps that are full once the whole capacity is shared out.
pub fn Pool.full_caps(self) -> List<Size> { @full_caps_in(@root) }

fn Pool.full_caps_in(self, group: Group) -> List<Size> {
  var full = List<Size>()
  for inner in group.groups {
    if @capacity_of(inner) == inner.room {
      full.push(inner.position - 1)
    } else {
      full.append(@full_caps_in(inner))
    }
  }

  full
}

// Returns each recipient's share of `amount`.
pub fn Pool.share(self, amount: Kg) -> List<Kg> {
  claim result.size == @recipient_count() and result.sum() == amount

  if amount > @capacity() { panic("callers ask for no more than the capacity") }

  var shares: List<Kg> = List.filled(@recipients.size, 0)
  @fill(@root, amount, edit shares)
  shares
}

// What a recipient lost when its share was rounded down. Only those at the same rate can be
// compared.
data Remainder { recipient: Size, size: i128 }

// What some recipients were given when their shares were rounded down, and those that may round up.
data Rounding { given: Kg = 0, remainders: List<Remainder> = [] }

fn Rounding.rank(edit self) {
  @remainders.sort_by(remainder => (-remainder.size, remainder.recipient))
}

// Keeps the largest remainders, and only as many as can round up within `room`.
fn Rounding.fit(edit self, room: Kg) {
  proved require @given <= room
  claim @given == old @given and @remainders.size == min(old @remainders.size, room - @given)

  spare = room - @given
  if @remainders.size > spare {
    @rank()
    @remainders.truncate(spare)
  }
}

// Gives a kilogram to each of the largest remainders, until `amount` has been given in all.
fn Rounding.round_up(take self, amount: Kg, edit shares: List<Kg>) {
  proved require @given <= amount <= @given + @remainders.size
  claim shares.size == old shares.size and shares.sum() == (old shares).sum() + amount - old @given

  @fit(amount)
  for done, remainder in @remainders {
    invariant shares.sum() == (old shares).sum() + done

    shares[remainder.recipient] += 1
  }
}

// Shares `amount` among the recipients inside a group.
fn Pool.fill(self, group: Group, amount: Kg, edit shares: List<Kg>) {
  claim shares.size == old shares.size and shares.sum() == (old shares).sum() + amount

  rounding = @give_rounded_down(group, @rate_for(group, amount), edit shares)
  rounding.round_up(amount, edit shares)
}

// The remainders that it returns can all round up without overfilling a cap inside the group.
fn Pool.give_rounded_down(self, group: Group, rate: Rate, edit shares: List<Kg>) -> Rounding {
  claim shares.size == old shares.size and shares.sum() == (old shares).sum() + result.given
  claim result.brackets(@exact_inside(group, rate), rate)

  var rounding = Rounding {}
  for done, recipient in group.recipients {
    invariant shares.size == old shares.size and shares.sum() == (old shares).sum() + rounding.given
    invariant rounding.brackets(group.recipients[..done].sum(at => @exact_share(at, rate)), rate)

    demand = @recipient_demand(recipient, rate)
    kg = Int(demand.rounded_down(rate))
    shares[recipient] += kg
    rounding.given += kg
    size = demand.remainder(rate)
    if size > 0 { rounding.remainders.push(Remainder { recipient, size }) }
  }

  for done, inner in group.groups {
    invariant rounding.brackets(@exact_so_far(group, done, rate), rate)

    if @demand_inside(inner, rate).rounded_down(rate) >= inner.room {
      @fill(inner, inner.room, edit shares)
      rounding.given += inner.room
    } else {
      var inside = @give_rounded_down(inner, rate, edit shares)
      inside.fit(inner.room)
      rounding.given += inside.given
      rounding.remainders.append(inside.remainders)
    }
  }

  rounding
}

// An exact fraction: so many kilograms for so much weight.
data Rate { kg: i128, per_weight: i128 } where per_weight > 0

// What some recipients take at a rate: `full_kg` for those that can take no more, and the rate
// times `weight` for the others.
data Demand { full_kg: i128 = 0, weight: i128 = 0 }

fn Demand.rounded_down(self, rate: Rate) -> i128 {
  claim result * rate.per_weight <= @exact(rate) < (result + 1) * rate.per_weight

  rest = @weight.mul_div(rate.kg, rate.per_weight, :floor) else panic("each share fits in an Int")
  @full_kg + rest
}

fn Demand.remainder(self, rate: Rate) -> i128 {
  claim result == @exact(rate).floor_mod(rate.per_weight)

  (@weight * rate.kg).floor_mod(rate.per_weight)
}

fn Demand.capped(self, room: Kg, rate: Rate) -> Demand {
  claim result.exact(rate) == min(@exact(rate), room * rate.per_weight)

  if @rounded_down(rate) >= room { Demand { full_kg: room } } else { self }
}

fn Demand.add(edit self, other: Demand) {
  @full_kg += other.full_kg
  @weight += other.weight
}

fn Pool.recipient_demand(self, recipient: Size, rate: Rate) -> Demand {
  claim result.exact(rate) == @exact_share(recipient, rate)

  Demand { weight: @recipients[recipient].weight }.capped(@recipients[recipient].room, rate)
}

// Leaves out the group's own cap.
fn Pool.demand_inside(self, group: Group, rate: Rate) -> Demand {
  claim result.exact(rate) == @exact_inside(group, rate)

  var demand = Demand {}
  for done, recipient in group.recipients {
    invariant demand.exact(rate) == group.recipients[..done].sum(at => @exact_share(at, rate))

    demand.add(@recipient_demand(recipient, rate))
  }

  for done, inner in group.groups {
    invariant demand.exact(rate) == @exact_so_far(group, done, rate)

    demand.add(@demand_inside(inner, rate).capped(inner.room, rate))
  }

  demand
}

// Finds the rate at which a group's recipients take exactly `amount`. Each round offers what the
// full ones can't take to the others, so the rate only rises, and a round that fills nothing is the
// last.
fn Pool.rate_for(self, group: Group, amount: Kg) -> Rate {
  claim amount * result.per_weight
    <= @exact_inside(group, result)
    < (amount + 1) * result.per_weight

  var rate = Rate { kg: 0, per_weight: 1 }
  loop {
    demand = @demand_inside(group, rate)
    if demand.rounded_down(rate) == amount { return rate }
    rate = Rate { kg: amount - demand.full_kg, per_weight: demand.weight }
  }
}
