import random
import ./plan { Measure }
import ./samples { figure_of, row_of, small_plan }

fn march(kg: Int, holds: [Str] = []) -> Request {
  Request { figure: figure_of("month=2027-03"), kg, holds: holds.map(figure_of) }
}

// Returns the refusal, or else each pen's weeks after the edit.
fn edited(take plan: Plan, request: Request) -> Text {
  _ = set_total(edit plan, request) catch refusal { return refusal.text() }
  rules.verify(plan)
  plan.rows.chunks(3).map(pen => pen.map(row => "{row.kg}").join(" ")).join(", ")
}

test "a change is shared in proportion to the amounts, and comes out exact" {
  expect edited(small_plan(), march(1800)) == "100 150 150, 200 300 300, 300 450 450"
  expect edited(small_plan(), march(1203)) == "100 100 100, 200 201 200, 300 301 301"
  expect edited(small_plan(), march(0)) == "100 0 0, 200 0 0, 300 0 0"
}

test "a change can be shared evenly, or by a measure" {
  var plan = small_plan()
  expect edited(plan, Request { ..march(1260), basis: :even })
    == "100 110 110, 200 210 210, 300 310 310"

  for edit row in plan.rows[..6] {
    row.measures.push(Measure { name: "fish", value: if row.key.pen == "P1" { 1.5 } else { 0.5 } })
  }

  expect edited(plan, Request { ..march(1280, ["pen=P3"]), basis: :measure("fish") })
    == "100 130 130, 200 210 210, 300 300 300"
  expect edited(plan, Request { ..march(1280), basis: :measure("fish") })
    == "the row site=Nordvik,pen=P3,week=2027-W09,feed=Grower has no 'fish' to share by"
}

test "a row stops at zero, and the others give the rest" {
  expect edited(small_plan(), Request { ..march(400), basis: :even })
    == "100 0 0, 200 50 50, 300 150 150"
}

test "an empty row stays empty, unless the change is shared some other way" {
  plan = Plan { rows: [row_of("P1", 9, 0), row_of("P1", 10, 0)] }
  expect edited(plan, march(5))
    == "the free rows can take month=2027-03 no higher than 0 kg, because of 2 rows with nothing to share by"
  expect edited(plan, Request { ..march(5), basis: :even }) == "3 2"
}

test "locked cells and subtotals stay, even one that reaches beyond the total" {
  var plan = small_plan()
  plan.lock("vet", figure_of("pen=P1"))
  plan.lock("cell", figure_of("pen=P3,week=2027-W09"))
  expect edited(plan, march(1900)) == "100 100 100, 200 400 400, 300 300 600"
  expect edited(plan, march(499))
    == "the free rows can take month=2027-03 no lower than 500 kg, because of lock 'vet', lock 'cell'"
}

test "a locked total can only be set to what it is" {
  var plan = small_plan()
  plan.lock("year", Figure.all())
  plan.lock("order", figure_of("month=2027-03"))
  expect edited(plan, march(1201)) == "month=2027-03 is fixed by lock 'order'"
  expect set_total(edit plan, march(1200)) == []
}

test "a hold that crosses a lock or another hold, or misses the total, is refused by name" {
  var plan = small_plan()
  expect edited(plan, march(1300, ["pen=P2", "week=2027-W09"]))
    == "hold 'pen=P2' and hold 'week=2027-W09' overlap without nesting"
  expect edited(plan, march(1300, ["week=2027-W08"]))
    == "hold 'week=2027-W08' has none of this edit's rows"
  plan.lock("vet", figure_of("pen=P1"))
  expect edited(plan, march(1300, ["week=2027-W09"]))
    == "lock 'vet' and hold 'week=2027-W09' overlap without nesting"
}

test "nested limits pass on what they can't take, and count their rows outside the total" {
  var plan = small_plan()
  plan.limit(Limit { name: "barge", figure: figure_of("pen=P2,pen=P3"), max: 1600 })
  plan.limit(Limit { name: "feeder", figure: figure_of("pen=P3"), min: 890, max: 920 })
  expect edited(plan, march(1500)) == "100 200 200, 200 240 240, 300 310 310"
  expect edited(plan, march(890)) == "100 50 50, 200 100 100, 300 295 295"
  expect edited(plan, march(1301, ["pen=P1"]))
    == "the free rows can take month=2027-03 no higher than 1300 kg, because of hold 'pen=P1', limit 'barge'"
}

test "a total may be as large as the plan can add up" {
  var plan = small_plan()
  expect set_total(edit plan, march(Int.max_value() - 599)) fails :too_many_kg
  _ = set_total(edit plan, march(Int.max_value() - 600))
  expect plan.total(Figure.all()) == Int.max_value()
  expect edited(plan, march(1200)) == "100 100 100, 200 200 200, 300 300 300"
}

fn rebalanced(figure: Str, kg: Int, holds: [Str] = []) -> Request {
  Request { figure: figure_of(figure), kg, holds: holds.map(figure_of), rebalance: true }
}

test "a rebalance stays in the smallest lock around the total, and skips the locks inside that" {
  var plan = small_plan()
  plan.lock("year", Figure.all())
  plan.lock("order", figure_of("month=2027-03"))
  plan.lock("vet", figure_of("month=2027-03,pen=P2"))
  expect edited(plan, rebalanced("pen=P2,week=2027-W09", 250))
    == "100 100 100, 200 250 150, 300 300 300"
  expect edited(plan, rebalanced("pen=P1,week=2027-W09", 30))
    == "100 30 110, 200 200 200, 300 330 330"
  expect edited(plan, rebalanced("pen=P1", 350)) == "150 100 100, 180 200 200, 270 300 300"
  expect edited(plan, rebalanced("pen=P1,month=2027-03", 801))
    == "the free rows can take pen=P1,month=2027-03 no higher than 800 kg, because of lock 'vet'"
}

test "a hold can be rebalanced too, unless it crosses a lock around the total" {
  var plan = small_plan()
  request = rebalanced("pen=P1,week=2027-W09", 120, ["pen=P1"])
  expect edited(plan, request) == "90 120 90, 200 200 200, 300 300 300"
  plan.lock("order", figure_of("month=2027-03"))
  expect edited(plan, request) == "lock 'order' and hold 'pen=P1' overlap without nesting"
}

test "repeating a rebalance changes nothing, even with a hold outside the total" {
  var plan = small_plan()
  plan.lock("order", figure_of("month=2027-03"))
  request = rebalanced("pen=P1,month=2027-03", 220, ["pen=P2"])
  expect set_total(edit plan, request).size == 4
  expect set_total(edit plan, request) == []
}

test "a full limit around a rebalance is no obstacle, but each side has to fit one inside it" {
  var plan = small_plan()
  plan.lock("order", figure_of("month=2027-03"))
  plan.limit(Limit { name: "silo", figure: Figure.all(), min: 1800, max: 1800 })
  expect edited(plan, rebalanced("week=2027-W09", 660)) == "100 110 90, 200 220 180, 300 330 270"
  plan.limit(Limit { name: "feeder", figure: figure_of("pen=P3"), max: 900 })
  expect edited(plan, rebalanced("week=2027-W09", 660)) == "100 120 90, 200 240 180, 300 300 270"
}

// The rest of this file compares the planner with a search of every possible result. Its plans have
// one row for each of five pens, so that a figure can be any set of rows, written as a mask.
const pen_count = 5

fn in_mask(mask: Int, pen: Int) -> Bool { ((mask >> pen) & 1) == 1 }

fn pens_in(mask: Int) -> List<Int> {
  List.filled_by(pen_count, pen => Int(pen)).filter(pen => in_mask(mask, pen))
}

fn figure_for(mask: Int) -> Figure { figure_of(pens_in(mask).map(pen => "pen=P{pen}").join(",")) }

fn sum_in(mask: Int, amounts: [Int]) -> Int { pens_in(mask).sum(pen => amounts[pen]) }

fn nested_masks(edit rng: random.Rng) -> List<Int> {
  var masks = List<Int>()
  for _ in 0..rng.below(5) {
    mask = 1 + rng.below(31)
    if masks.all(other => [0, mask, other].has(mask & other)) { masks.push(mask) }
  }

  masks
}

data Bound { mask: Int, min: Int, max: Int }
data World { amounts: List<Int>, locks: List<Int>, bounds: List<Bound>, total: Int, kg: Int }

fn World.new(edit rng: random.Rng) -> World {
  amounts: List<Int> = List.filled_by(pen_count, _ => rng.below(4))
  bounds = nested_masks(edit rng).map(mask => {
    sum = sum_in(mask, amounts)
    Bound { mask, min: rng.below(sum + 1), max: sum + rng.below(4) }
  })

  total = 1 + rng.below(31)
  kg = (sum_in(total, amounts) + rng.below(7) - 3).abs()
  World { amounts, locks: nested_masks(edit rng), bounds, total, kg }
}

fn World.plan(self) -> Plan {
  var plan = Plan { rows: List.filled_by(pen_count, pen => row_of("P{pen}", 9, @amounts[pen])) }
  for at, mask in @locks { plan.lock("{at}", figure_for(mask)) }
  for at, bound in @bounds {
    plan.limit(Limit {
      name: "{at}",
      figure: figure_for(bound.mask),
      min: bound.min,
      max: bound.max,
    })
  }

  plan
}

fn World.accepts(self, after: [Int]) -> Bool {
  sum_in(@total, after) == @kg
    and after.all(kg => kg >= 0)
    and @locks.all(mask => sum_in(mask, after) == sum_in(mask, @amounts))
    and @bounds.all(bound => bound.min <= sum_in(bound.mask, after) <= bound.max)
}

fn World.is_free(self, pen: Int) -> Bool {
  in_mask(@total, pen) and not @locks.any(mask => in_mask(mask, pen))
}

// Tries every way of moving the free rows toward the total, a kilogram at a time.
fn World.can_reach(self, amounts: [Int]) -> Bool {
  step = (@kg - sum_in(@total, amounts)).sign()
  if step == 0 { return @accepts(amounts) }
  for pen in 0..pen_count {
    var next = copy amounts
    next[pen] += step
    if @is_free(pen) and @can_reach(next) { return true }
  }

  false
}

test "an edit succeeds just if the free rows can absorb it, and moves no others" {
  var rng = random.new(2), successes = 0
  for _ in 0..4000 {
    world = World(edit rng)
    var plan = world.plan()
    request = Request { figure: figure_for(world.total), kg: world.kg, basis: :even }
    writes = set_total(edit plan, request) catch refusal {
      expect not world.can_reach(world.amounts) and plan == world.plan()
      if refusal is :cannot_absorb(shortfall) {
        beyond = shortfall.nearest + (world.kg - shortfall.nearest).sign()
        expect World { ..world, kg: shortfall.nearest }.can_reach(world.amounts)
        expect not World { ..world, kg: beyond }.can_reach(world.amounts)
      }

      continue
    }

    expect world.accepts(plan.rows.map(row => Int(row.kg)))
    expect writes.all(write => world.is_free(write.row))
    if not writes.is_empty() { successes += 1 }
  }

  expect successes > 1000
}

test "a rebalance keeps every lock and limit, and stays inside each lock around the total" {
  var rng = random.new(3), rebalances = 0
  for _ in 0..6000 {
    world = World(edit rng)
    var plan = world.plan()
    request = Request { figure: figure_for(world.total), kg: world.kg, rebalance: true }
    writes = set_total(edit plan, request) catch _ { continue }
    expect world.accepts(plan.rows.map(row => Int(row.kg)))
    for lock in world.locks.filter(mask => (mask & world.total) == world.total) {
      expect writes.all(write => in_mask(lock, write.row))
    }

    if writes.any(write => not in_mask(world.total, write.row)) { rebalances += 1 }
  }

  expect rebalances > 200
}
