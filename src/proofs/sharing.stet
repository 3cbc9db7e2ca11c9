// The exact shares, before rounding. They're counted in kilograms times the rate's `per_weight`,
// which makes them whole numbers.
part of sharing

spec fn Demand.exact(self, rate: Rate) -> Int { @full_kg * rate.per_weight + @weight * rate.kg }

spec fn Pool.exact_share(self, at: Size, rate: Rate) -> Int {
  opaque
  recipient = @recipients.get(at) else return 0
  min(recipient.weight * rate.kg, recipient.room * rate.per_weight)
}

// What the recipients inside a group take, if its own cap is left out.
spec fn Pool.exact_inside(self, group: Group, rate: Rate) -> Int {
  group.recipients.sum(at => @exact_share(at, rate))
    + group.groups.sum(inner => min(@exact_inside(inner, rate), inner.room * rate.per_weight))
}

// The same, for the group's own recipients and its first `count` inner groups.
spec fn Pool.exact_so_far(self, group: Group, count: Int, rate: Rate) -> Int {
  require 0 <= count <= group.groups.size

  group.recipients.sum(at => @exact_share(at, rate)) + group.groups[..count].sum(
    inner => min(@exact_inside(inner, rate), inner.room * rate.per_weight)
  )
}

// What was given is no more than an exact amount, and there are enough remainders to make it up.
spec fn Rounding.brackets(self, exact: Int, rate: Rate) -> Bool {
  @given * rate.per_weight <= exact <= (@given + @remainders.size) * rate.per_weight
}
