// Shares an amount on each of two sides that move opposite ways, under nested bounds on how far
// one side gets ahead of the other. This is a rebalance: the first side is the edited total's free
// rows, and the second is the other free rows of the lock around it. Each tie is a limit, whose
// figure changes by the difference between what the two sides take among its rows.
//
// The first side is shared first, and a recipient is held back only if no sharing of the second
// could make up for it. The second then makes up for just those whole shares. On each side, the
// recipients take the same rate per unit of weight as far as they can, and are rounded as a pool's
// are.
part of sharing

// Among these recipients, the first side may take at most `lead` more than the second, and at most
// `lag` less. The second side's recipients are numbered after the first's.
pub data Tie { recipients: List<Size>, lead: Kg, lag: Kg }

// A tie's place in the tree. The root has every recipient, and neither side may lead in it.
data Branch { outer: Size?, position: Size?, lead: Kg, lag: Kg }

// Each branch is listed before those inside it. `homes` has the smallest one around each recipient.
pub type Exchange { first: Pool, second: Pool, branches: List<Branch>, homes: List<Size> }

// Fails if the ties don't nest.
pub fn Exchange.new(
  take first: List<Recipient>,
  take second: List<Recipient>,
  ties: [Tie],
) -> Exchange {
  claim if succeeds { result.recipient_counts() == (first.size, second.size) }

  count = first.size + second.size
  order = positions(ties.size)
    .filter(at => not ties[at].recipients.is_empty())
    .sorted_by(at => -ties[at].recipients.size)
  nested = nesting.arrange([positions(count)] + order.map(at => ties[at].recipients), count)
  var branches: List<Branch> = [Branch { outer: none, position: none, lead: 0, lag: 0 }]
  for position in order {
    outer = nested.around_set[branches.size]
    branches.push(Branch { outer, position, lead: ties[position].lead, lag: ties[position].lag })
  }

  homes = nested.around_item.map(home => home else panic("the root has every recipient"))
  Exchange { first: Pool.uncapped(first), second: Pool.uncapped(second), branches, homes }
}

fn positions(count: Size) -> List<Size> { List.filled_by(count, at => at) }

pub spec fn Exchange.recipient_counts(self) -> (Int, Int) {
  (@first.recipient_count(), @second.recipient_count())
}

// The most that both sides can share out.
pub fn Exchange.capacity(self) -> Kg { @first_ledger().capacity(@first, @first.takers()) }

// The positions of the ties that stop them from sharing out more.
pub fn Exchange.full_ties(self) -> List<Size> {
  ledger = @first_ledger()
  loads = ledger.loads_at_most(@first, @first.takers())
  var is_stopped = List<Bool>(), full = List<Size>()
  for at, branch in @branches {
    // If the recipients around a branch are stopped and its own aren't, the first side lags there
    // by all that it may. If just its own are stopped, it leads by all that it may.
    is_outer_stopped = branch.outer is some(outer) and is_stopped[outer]
    account = ledger.accounts[at]
    is_stopped.push(
      loads[at] > account.room or (is_outer_stopped and loads[at] >= account.allowance)
    )
    if is_stopped[at] != is_outer_stopped and branch.position is some(tie) { full.push(tie) }
  }

  full.sorted()
}

// Returns the shares of the first side's recipients, and of the second's.
pub fn Exchange.share(self, amount: Kg) -> (List<Kg>, List<Kg>) {
  claim (result.0.size, result.1.size) == @recipient_counts()
  claim result.0.sum() == amount and result.1.sum() == amount

  if amount > @capacity() { panic("callers ask for no more than the capacity") }

  first_shares = @first_ledger().share(@first, amount)
  (first_shares, @second_ledger(first_shares).share(@second, amount))
}

fn Exchange.first_ledger(self) -> Ledger {
  count = @first.recipients.size
  most: List<Kg> =
    @second.recipients.map(recipient => if recipient.can_take() { recipient.room } else { 0 })
  Ledger(@branches, @homes[..count], @homes[count..], most)
}

fn Exchange.second_ledger(self, first_shares: [Kg]) -> Ledger {
  count = @first.recipients.size
  mirrored = @branches.map(branch => Branch { ..branch, lead: branch.lag, lag: branch.lead })
  Ledger(mirrored, @homes[count..], @homes[..count], first_shares)
}

// How much more one side may take in a branch. The first `allowance` of that is made up for by
// opposite recipients that can't help anyone outside the branch, so it doesn't count in the outer
// one.
data Account { outer: Size?, room: i128, allowance: i128 }

// What's left for one side to take, with an account for each branch and a home for each recipient.
data Ledger { accounts: List<Account>, homes: List<Size> }

// `opposite` is the most that each recipient of the opposite side may move.
fn Ledger.new(branches: [Branch], homes: [Size], opposite_homes: [Size], opposite: [Kg]) -> Ledger {
  // What the opposite side can make up for in each branch, without help from outside it.
  var cover = List.filled(branches.size, i128(0))
  for recipient, home in opposite_homes { cover[home] += opposite[recipient] }
  for at, branch in reverse branches {
    if branch.outer is some(outer) { cover[outer] += min(cover[at], i128(branch.lag)) }
  }

  accounts = positions(branches.size).map(at => Account {
    outer: branches[at].outer,
    room: cover[at] + branches[at].lead,
    allowance: max(cover[at] - branches[at].lag, 0),
  })

  Ledger { accounts, homes }
}

fn Ledger.record(edit self, recipient: Size, kg: Kg) {
  var next: Size? = @homes[recipient], counted = i128(kg)
  while next is some(at) and counted > 0 {
    edit account = @accounts[at]
    allowed = min(counted, account.allowance)
    account.room -= counted
    account.allowance -= allowed
    counted -= allowed
    next = account.outer
  }
}

fn Ledger.has_room_for(self, recipient: Size) -> Bool {
  var account = @accounts[@homes[recipient]]
  while account.room > 0 and account.allowance == 0 and account.outer is some(outer) {
    account = @accounts[outer]
  }

  account.room > 0
}

// Cuts each room down to what the outer ones leave, so that a branch is seen to be full even when
// it's another's room that has run out.
fn Ledger.tighten(edit self) {
  for at in 0..@accounts.size {
    account = @accounts[at]
    outer = account.outer else continue
    @accounts[at].room = min(account.room, account.allowance + @accounts[outer].room)
  }
}

fn Demand.exceeds(self, kg: i128, rate: Rate) -> Bool {
  rest = @weight.mul_div(rate.kg, rate.per_weight, :ceiling) else panic("each share fits in an Int")
  @full_kg + rest > kg
}

// Whether some of a branch's load counts in the outer one.
fn Account.spills(self, load: Demand, rate: Rate) -> Bool {
  @room > @allowance and load.exceeds(@allowance, rate)
}

// What some recipients ask of each branch, where the branches inside it pass on only what they have
// room for.
fn Ledger.loads(
  self,
  recipients: [Size],
  rate: Rate,
  demand_of: fn(Size) -> Demand,
) -> List<Demand> {
  var loads = List.filled(@accounts.size, Demand {})
  for recipient in recipients { loads[@homes[recipient]].add(demand_of(recipient)) }
  for at, account in reverse @accounts {
    load = loads[at]
    if account.outer is some(outer) and account.spills(load, rate) {
      kept = if load.exceeds(account.room, rate) { Demand { full_kg: account.room } } else { load }
      loads[outer].add(Demand { ..kept, full_kg: kept.full_kg - account.allowance })
    }
  }

  loads
}

// The loads when each of the recipients asks for all that it may take.
fn Ledger.loads_at_most(self, pool: Pool, recipients: [Size]) -> List<i128> {
  any_rate = Rate { kg: 0, per_weight: 1 }
  @loads(recipients, any_rate, recipient => Demand { full_kg: pool.recipients[recipient].room })
    .map(load => load.full_kg)
}

fn Ledger.capacity(self, pool: Pool, recipients: [Size]) -> Kg {
  var kg = recipients.sum(recipient => i128(pool.recipients[recipient].room))
  for at, load in @loads_at_most(pool, recipients) { kg -= max(load - @accounts[at].room, 0) }
  Int(kg)
}

// Splits recipients into layers, by which branch would be full if they all took the same rate. Each
// but the last ends up with all that it can take after the earlier ones.
fn Ledger.layers(self, pool: Pool, recipients: [Size], rate: Rate) -> List<List<Size>> {
  loads = @loads(recipients, rate, recipient => pool.recipient_demand(recipient, rate))

  // The full branch that each one's recipients go with. An overfull one has to lower its rate, so
  // those that spill into it may not stay full, and go with it.
  var stops = List<Size?>()
  for at, account in @accounts {
    around = if account.outer is some(outer) and account.spills(loads[at], rate) {
      stops[outer]
    } else {
      none
    }

    is_full = loads[at].rounded_down(rate) >= account.room
    is_in_overfull = around is some(stop) and loads[stop].exceeds(@accounts[stop].room, rate)
    stops.push(if is_full and not is_in_overfull { some(at) } else { around })
  }

  var stopped = List.filled(@accounts.size, List<Size>()), rest = List<Size>()
  for recipient in recipients {
    if stops[@homes[recipient]] is some(stop) {
      stopped[stop].push(recipient)
    } else {
      rest.push(recipient)
    }
  }

  (stopped.reversed() + [rest]).filter(layer => not layer.is_empty())
}

fn Ledger.share(take self, pool: Pool, amount: Kg) -> List<Kg> {
  claim result.size == pool.recipient_count() and result.sum() == amount

  var shares: List<Kg> = List.filled(pool.recipients.size, 0)
  @fill(pool, pool.takers(), amount, edit shares)
  shares
}

// Shares `amount` among some recipients. This is the decomposition algorithm for a polymatroid.
fn Ledger.fill(edit self, pool: Pool, recipients: [Size], amount: Kg, edit shares: List<Kg>) {
  claim shares.size == old shares.size and shares.sum() == (old shares).sum() + amount

  group = Group { position: 0, room: amount, recipients, groups: [] }
  rate = pool.rate_for(group, amount)
  @tighten()
  var layers = @layers(pool, recipients, rate)
  if layers.size <= 1 {
    var rounding = pool.give_rounded_down(group, rate, edit shares)
    for recipient in recipients { @record(recipient, shares[recipient]) }
    @pass_over(edit rounding, amount)
    return rounding.round_up(amount, edit shares)
  }

  last = layers.pop() else panic("there are several")
  var left = amount
  for layer in layers {
    // The last layer takes what's left, so the sum is exact whatever the layers are.
    invariant shares.size == old shares.size and shares.sum() + left == (old shares).sum() + amount

    left -= @fill_to_capacity(pool, layer, edit shares)
  }

  @fill(pool, last, left, edit shares)
}

// Gives some recipients all that they can take, and returns how much that was. They get a pool and
// a ledger of their own, since there may be as many layers as branches.
fn Ledger.fill_to_capacity(edit self, pool: Pool, recipients: [Size], edit shares: List<Kg>) -> Kg {
  claim shares.size == old shares.size and shares.sum() == (old shares).sum() + result

  own_pool = Pool.uncapped(recipients.map(at => pool.recipients[at]))
  own_ledger = @around(recipients)
  amount = own_ledger.capacity(own_pool, own_pool.takers())
  own_shares = own_ledger.share(own_pool, amount)
  for at, kg in own_shares {
    shares[recipients[at]] += kg
    @record(recipients[at], kg)
  }

  amount
}

// Just the accounts around some recipients, with those recipients numbered in the order that
// they're listed.
fn Ledger.around(self, recipients: [Size]) -> Ledger {
  var found = Set<Size>()
  for recipient in recipients {
    var next: Size? = @homes[recipient]
    while next is some(at) and not found.has(at) {
      found.add(at)
      next = @accounts[at].outer
    }
  }

  var accounts = List<Account>(), numbers = Map<Size, Size>()
  for at in found.keys().sorted() {
    numbers[at] = accounts.size
    accounts.push(Account {
      ..@accounts[at],
      outer: @accounts[at].outer.map(outer => numbers[outer]),
    })
  }

  Ledger { accounts, homes: recipients.map(recipient => numbers[@homes[recipient]]) }
}

// Records a spare kilogram for each of the largest remainders that has room, up to `amount` in all,
// and ranks the others last.
fn Ledger.pass_over(edit self, edit rounding: Rounding, amount: Kg) {
  claim rounding.given == old rounding.given
  claim rounding.remainders.size == old rounding.remainders.size

  rounding.rank()
  var spare = amount - rounding.given
  for edit remainder in rounding.remainders {
    if spare > 0 and @has_room_for(remainder.recipient) {
      @record(remainder.recipient, 1)
      spare -= 1
    } else {
      remainder.size = 0
    }
  }
}
