// Shares out whole kilograms in proportion to weights, under nested caps.
//
// Every part takes the same rate per unit of weight, until it or a cap around it is full. A full
// cap shares its room among its own parts in the same way, at a lower rate. So a cap that isn't
// reached makes no difference. Exact shares are rounded down, and the kilograms that are left go to
// the largest remainders that the caps have room for.
import ./nesting

pub type Kg = Int where it >= 0
pub type Weight = Int where it >= 0

// `room` is the most that the part may take. One with no weight takes nothing.
pub data Part { weight: Weight, room: Kg }

// The most that some parts may take between them.
pub data Cap { parts: List<Size>, room: Kg }

// A cap's place in the tree. It lists just the parts and groups that are directly inside it.
data Group { room: Kg, outer: Size?, parts: List<Size> = [], groups: List<Size> = [] }

// The first group has every part, and the caps follow in the order that they were given.
const root = 0

pub type Pool { parts: List<Part>, groups: List<Group>, around_part: List<Size?> }

// Fails if the caps don't nest.
pub fn Pool.new(take parts: List<Part>, caps: [Cap]) -> Pool {
  everything = Cap { parts: List.filled_by(parts.size, at => at), room: Int.max_value() }
  all_caps = [everything] + caps
  nested = nesting.arrange(all_caps.map(cap => cap.parts), parts.size)

  var groups = List<Group>()
  for at, cap in all_caps {
    groups.push(Group { room: cap.room, outer: nested.around_set[at] })
  }

  for at, around in nested.around_set {
    if around is some(outer) { groups[outer].groups.push(at) }
  }

  for at, around in nested.around_item {
    if around is some(outer) { groups[outer].parts.push(at) }
  }

  Pool { parts, groups, around_part: nested.around_item }
}

// The most that can be shared out.
pub fn Pool.capacity(self) -> Kg { @capacity_of(root) }

fn Pool.capacity_of(self, at: Size) -> Kg {
  group = @groups[at]
  var inside: i128 = 0
  for part in group.parts {
    if @parts[part].weight > 0 { inside += @parts[part].room }
  }

  for inner in group.groups { inside += @capacity_of(inner) }
  Int(min(inside, i128(group.room)))
}

// The positions of the outermost caps that are full once the whole capacity is shared out.
pub fn Pool.full_caps(self) -> List<Size> { @full_caps_in(root) }

fn Pool.full_caps_in(self, at: Size) -> List<Size> {
  var full = List<Size>()
  for inner in @groups[at].groups {
    if @capacity_of(inner) == @groups[inner].room {
      full.push(inner - 1)
    } else {
      full.append(@full_caps_in(inner))
    }
  }

  full
}

// Returns each part's share of `amount`.
pub fn Pool.share(self, amount: Kg) -> List<Kg> {
  if amount > @capacity() { panic("callers ask for no more than the capacity") }

  var given = Given { parts: List.filled(@parts.size, 0), groups: List.filled(@groups.size, 0) }
  @fill(root, amount, edit given)
  given.parts
}

// What each part and each group has received so far.
data Given { parts: List<Kg>, groups: List<Kg> }

// What a part lost when its share was rounded down. Only those at the same rate can be compared.
data Remainder { part: Size, size: i128 }

// Shares `amount` among the parts inside a group.
fn Pool.fill(self, at: Size, amount: Kg, edit given: Given) {
  var remainders = List<Remainder>()
  @give_rounded_down(at, @rate_for(at, amount), edit given, edit remainders)

  // The exact shares fit the caps, and the caps nest, so this always finds room for what's left.
  remainders.sort_by(remainder => (-remainder.size, remainder.part))
  for remainder in remainders {
    if given.groups[at] == amount { break }
    if @has_room_around(remainder.part, given) { @give(remainder.part, 1, edit given) }
  }
}

fn Pool.give_rounded_down(
  self,
  at: Size,
  rate: Rate,
  edit given: Given,
  edit remainders: List<Remainder>,
) {
  for part in @groups[at].parts {
    demand = @part_demand(part, rate)
    @give(part, Int(demand.rounded_down(rate)), edit given)
    size = demand.weight * rate.kg % rate.per_weight
    if size > 0 { remainders.push(Remainder { part, size }) }
  }

  for inner in @groups[at].groups {
    room = @groups[inner].room
    if @demand_inside(inner, rate).rounded_down(rate) >= room {
      @fill(inner, room, edit given)
    } else {
      @give_rounded_down(inner, rate, edit given, edit remainders)
    }
  }
}

fn Pool.has_room_around(self, part: Size, given: Given) -> Bool {
  var around = @around_part[part]
  while around is some(at) {
    if given.groups[at] == @groups[at].room { return false }
    around = @groups[at].outer
  }

  true
}

fn Pool.give(self, part: Size, amount: Kg, edit given: Given) {
  given.parts[part] += amount
  var around = @around_part[part]
  while around is some(at) {
    given.groups[at] += amount
    around = @groups[at].outer
  }
}

// An exact fraction: so many kilograms for so much weight.
data Rate { kg: i128, per_weight: i128 } where per_weight > 0

// What some parts take at a rate: `full_kg` for those that can take no more, and the rate times
// `weight` for the others.
data Demand { full_kg: i128 = 0, weight: i128 = 0 }

fn Demand.rounded_down(self, rate: Rate) -> i128 {
  rest = @weight.mul_div(rate.kg, rate.per_weight, :floor) else panic("each share fits in an Int")
  @full_kg + rest
}

fn Demand.capped(self, room: Kg, rate: Rate) -> Demand {
  if @rounded_down(rate) >= room { Demand { full_kg: room } } else { self }
}

fn Demand.add(edit self, other: Demand) {
  @full_kg += other.full_kg
  @weight += other.weight
}

fn Pool.part_demand(self, part: Size, rate: Rate) -> Demand {
  Demand { weight: @parts[part].weight }.capped(@parts[part].room, rate)
}

// Leaves out the group's own cap.
fn Pool.demand_inside(self, at: Size, rate: Rate) -> Demand {
  var demand = Demand {}
  for part in @groups[at].parts { demand.add(@part_demand(part, rate)) }
  for inner in @groups[at].groups {
    demand.add(@demand_inside(inner, rate).capped(@groups[inner].room, rate))
  }

  demand
}

// Finds the rate at which a group's parts take exactly `amount`. Each round offers what the full
// ones can't take to the others, so the rate only rises, and a round that fills nothing is the
// last.
fn Pool.rate_for(self, at: Size, amount: Kg) -> Rate {
  var rate = Rate { kg: 0, per_weight: 1 }
  loop {
    demand = @demand_inside(at, rate)
    if demand.rounded_down(rate) == amount { return rate }
    rate = Rate { kg: amount - demand.full_kg, per_weight: demand.weight }
  }
}
