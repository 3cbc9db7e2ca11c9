import random
import ./guards
import ./importing
import ./plan { Limit, Measure }
import ./request { Basis }
import ./samples { figure_of, plan_of, row_of, small_plan }
import ./worlds { World, mask_encloses, in_mask }

fn march(kg: Int, holds: [Str] = []) -> Request {
  Request { figure: figure_of("month=2027-03"), kg, holds: holds.map(figure_of) }
}

// Returns the refusal, or else each pen's weeks after the edit.
fn edited(take plan: Plan, request: Request) -> Text {
  _ = set_total(edit plan, request) catch refusal { return refusal.text() }
  rules.verify(plan)
  plan.rows.chunks(3).map(pen => pen.map(row => "{row.kg}").join(" ")).join(", ")
}

test "a change is shared in proportion to the amounts, and comes out exact" {
  expect edited(small_plan(), march(1800)) == "100 150 150, 200 300 300, 300 450 450"
  expect edited(small_plan(), march(1203)) == "100 100 100, 200 201 200, 300 301 301"
  expect edited(small_plan(), march(0)) == "100 0 0, 200 0 0, 300 0 0"
}

test "a change can be shared evenly, or by a measure" {
  var plan = small_plan()
  expect edited(plan, Request { ..march(1260), basis: :even })
    == "100 110 110, 200 210 210, 300 310 310"

  var measured = copy plan.rows[..6]
  for edit row in measured {
    row.measures.push(Measure { name: "fish", value: if row.key.pen == "P1" { 1.5 } else { 0.5 } })
  }

  importing.put_rows(edit plan, measured, ["fish"])
  expect edited(plan, Request { ..march(1280, ["pen=P3"]), basis: :measure("fish") })
    == "100 130 130, 200 210 210, 300 300 300"
  expect edited(plan, Request { ..march(1280), basis: :measure("fish") })
    == "the row site=Nordvik,pen=P3,week=2027-W09,feed=Grower has no 'fish' to share by"
}

test "a row stops at zero, and the others give the rest" {
  expect edited(small_plan(), Request { ..march(400), basis: :even })
    == "100 0 0, 200 50 50, 300 150 150"
}

test "an empty row stays empty, unless the change is shared some other way" {
  plan = plan_of([row_of("P1", 9, 0), row_of("P1", 10, 0)])
  expect edited(plan, march(5))
    == "the free rows can take month=2027-03 no higher than 0 kg, because of 2 rows with nothing to share by"
  expect edited(plan, Request { ..march(5), basis: :even }) == "3 2"
}

test "locked cells and subtotals stay, even one that reaches beyond the total" {
  var plan = small_plan()
  guards.lock(edit plan, "vet", figure_of("pen=P1"))
  guards.lock(edit plan, "cell", figure_of("pen=P3,week=2027-W09"))
  expect edited(plan, march(1900)) == "100 100 100, 200 400 400, 300 300 600"
  expect edited(plan, march(499))
    == "the free rows can take month=2027-03 no lower than 500 kg, because of lock 'vet', lock 'cell'"
}

test "a locked total can only be set to what it is" {
  var plan = small_plan()
  guards.lock(edit plan, "year", Figure.all())
  guards.lock(edit plan, "order", figure_of("month=2027-03"))
  expect edited(plan, march(1201)) == "month=2027-03 is fixed by lock 'order'"
  expect set_total(edit plan, march(1200)) == []
}

test "setting a total to what it is doesn't check its holds or measure" {
  var plan = small_plan()
  expect set_total(edit plan, Request { ..march(1200, ["pen=P9"]), basis: :measure("typo") }) == []
}

test "a hold that crosses a lock or another hold, or misses the total, is refused by name" {
  var plan = small_plan()
  expect edited(plan, march(1300, ["pen=P2", "week=2027-W09"]))
    == "hold 'pen=P2' and hold 'week=2027-W09' overlap without nesting"
  expect edited(plan, march(1300, ["week=2027-W08"]))
    == "hold 'week=2027-W08' has none of this edit's rows"
  guards.lock(edit plan, "vet", figure_of("pen=P1"))
  expect edited(plan, march(1300, ["week=2027-W09"]))
    == "lock 'vet' and hold 'week=2027-W09' overlap without nesting"
}

test "nested limits pass on what they can't take, and count their rows outside the total" {
  var plan = small_plan()
  guards.limit(edit plan, Limit { name: "barge", figure: figure_of("pen=P2,pen=P3"), max: 1600 })
  guards.limit(edit plan, Limit { name: "feeder", figure: figure_of("pen=P3"), min: 890, max: 920 })
  expect edited(plan, march(1500)) == "100 200 200, 200 240 240, 300 310 310"
  expect edited(plan, march(890)) == "100 50 50, 200 100 100, 300 295 295"
  expect edited(plan, march(1301, ["pen=P1"]))
    == "the free rows can take month=2027-03 no higher than 1300 kg, because of hold 'pen=P1', limit 'barge'"
}

test "a total may be as large as the plan can add up" {
  var plan = small_plan()
  expect set_total(edit plan, march(Int.max_value() - 599)) fails :too_many_kg
  _ = set_total(edit plan, march(Int.max_value() - 600))
  expect plan.total(Figure.all()) == Int.max_value()
  expect edited(plan, march(1200)) == "100 100 100, 200 200 200, 300 300 300"
}

fn rebalanced(figure: Str, kg: Int, holds: [Str] = []) -> Request {
  Request { figure: figure_of(figure), kg, holds: holds.map(figure_of), rebalance: true }
}

test "a rebalance stays in the smallest lock around the total, and skips the locks inside that" {
  var plan = small_plan()
  guards.lock(edit plan, "year", Figure.all())
  guards.lock(edit plan, "order", figure_of("month=2027-03"))
  guards.lock(edit plan, "vet", figure_of("month=2027-03,pen=P2"))
  expect edited(plan, rebalanced("pen=P2,week=2027-W09", 250))
    == "100 100 100, 200 250 150, 300 300 300"
  expect edited(plan, rebalanced("pen=P1,week=2027-W09", 30))
    == "100 30 110, 200 200 200, 300 330 330"
  expect edited(plan, rebalanced("pen=P1", 350)) == "150 100 100, 180 200 200, 270 300 300"
  expect edited(plan, rebalanced("pen=P1,month=2027-03", 801))
    == "the free rows can take pen=P1,month=2027-03 no higher than 800 kg, because of lock 'vet'"
}

test "a hold can be rebalanced too, unless it crosses a lock around the total" {
  var plan = small_plan()
  request = rebalanced("pen=P1,week=2027-W09", 120, ["pen=P1"])
  expect edited(plan, request) == "90 120 90, 200 200 200, 300 300 300"
  guards.lock(edit plan, "order", figure_of("month=2027-03"))
  expect edited(plan, request) == "lock 'order' and hold 'pen=P1' overlap without nesting"
}

test "repeating a rebalance changes nothing, even with a hold outside the total" {
  var plan = small_plan()
  guards.lock(edit plan, "order", figure_of("month=2027-03"))
  request = rebalanced("pen=P1,month=2027-03", 220, ["pen=P2"])
  expect set_total(edit plan, request).size == 4
  expect set_total(edit plan, request) == []
}

test "a full limit around a rebalance is no obstacle, and nor is a full one that splits both sides" {
  var plan = small_plan()
  guards.lock(edit plan, "order", figure_of("month=2027-03"))
  guards.limit(edit plan, Limit { name: "silo", figure: Figure.all(), min: 1800, max: 1800 })
  expect edited(plan, rebalanced("week=2027-W09", 660)) == "100 110 90, 200 220 180, 300 330 270"
  guards.limit(edit plan, Limit { name: "feeder", figure: figure_of("pen=P3"), max: 900 })
  expect edited(plan, rebalanced("week=2027-W09", 660)) == "100 110 90, 200 220 180, 300 330 270"
}

test "a limit between a rebalanced total and its lock counts just its own net change" {
  var plan = small_plan()
  guards.lock(edit plan, "order", figure_of("month=2027-03"))
  (min, max, expected) = each(
    (0, 670, "100 90 90, 200 180 180, 300 390 270"),
    (600, 9999, "100 90 90, 200 180 180, 300 390 270"),
    (0, 630, "100 95 95, 200 190 190, 300 390 240"),
    (600, 600, "100 100 100, 200 200 200, 300 390 210"),
  )
  guards.limit(edit plan, Limit {
    name: "feeder",
    figure: figure_of("pen=P3,month=2027-03"),
    min,
    max,
  })

  expect edited(plan, rebalanced("pen=P3,week=2027-W09", 390)) == expected
}

test "a rebalance stops once the limit around it is full and has no other feed to give" {
  var plan = small_plan()
  guards.lock(edit plan, "order", figure_of("month=2027-03"))
  guards.limit(edit plan, Limit {
    name: "feeder",
    figure: figure_of("pen=P3,month=2027-03"),
    max: 630,
  })

  expect edited(plan, rebalanced("pen=P3,week=2027-W09", 631))
    == "the free rows can take pen=P3,week=2027-W09 no higher than 630 kg, because of limit 'feeder'"
}

test "a fallow pen outside a full limit doesn't stop a rebalance inside it" {
  var plan = small_plan()
  _ = set_total(edit plan, Request { figure: figure_of("pen=P1"), kg: 0 })
  guards.lock(edit plan, "order", figure_of("month=2027-03"))
  guards.limit(edit plan, Limit { name: "barge", figure: figure_of("pen=P2,pen=P3"), max: 1500 })
  expect edited(plan, rebalanced("week=2027-W09", 550)) == "0 0 0, 200 220 180, 300 330 270"
}

test "a refusal names the limits that tie the two sides" {
  var plan = plan_of([
    row_of("P1", 9, 100),
    row_of("P1", 10, 100),
    row_of("P2", 9, 100),
    row_of("P2", 10, 100),
  ])
  guards.lock(edit plan, "order", Figure.all())
  guards.limit(edit plan, Limit {
    name: "feeder",
    figure: figure_of("pen=P1,week=2027-W10"),
    max: 110,
  })

  guards.limit(edit plan, Limit { name: "barge", figure: figure_of("week=2027-W09"), max: 205 })
  expect edited(plan, rebalanced("pen=P1", 316))
    == "the free rows can take pen=P1 no higher than 315 kg, because of limit 'feeder', limit 'barge'"
  guards.unlimit(edit plan, "barge")
  guards.limit(edit plan, Limit { name: "order", figure: figure_of("week=2027-W10"), min: 193 })
  expect edited(plan, rebalanced("pen=P1", 318))
    == "the free rows can take pen=P1 no higher than 317 kg, because of limit 'feeder', limit 'order'"
}

// Makes a world's edit, and expects just what the model does. Returns how it ended.
fn check_edit(world: World, searches: Bool) -> Text {
  var plan = world.plan()
  writes = set_total(edit plan, world.request()) catch refusal {
    expect plan == world.plan()
    :cannot_absorb(shortfall) = refusal else {
      expect world.objections().has(refusal)
      return "objection"
    }

    expect world.objections() == []
    nearest = World { ..world, kg: shortfall.nearest }
    beyond = World { ..world, kg: shortfall.nearest + (world.kg - shortfall.nearest).sign() }
    expect world.shared_out() is none and beyond.shared_out() is none
    expect nearest.shared_out() is not none

    // The limits that are named are enough to stop it there.
    named = world.named_bounds(shortfall.obstacles)
    expect World { ..beyond, bounds: named }.shared_out() is none
    if searches {
      expect not world.can_reach() and nearest.can_reach() and not beyond.can_reach()
    }

    return "shortfall"
  }

  after = plan.rows.map(row => Int(row.kg))
  expect world.objections() == []
  expect world.accepts(after) and world.shared_out() == after
  expect writes.size == world.plan().rows.count(row => not plan.rows.has(row))
  for write in writes {
    expect in_mask(world.free(), write.row)
    expect write.before == world.amounts[write.row] and write.after == after[write.row]
    expect world.locks.all(mask => in_mask(mask, write.row) or not mask_encloses(mask, world.total))
  }

  if writes.is_empty() { return "no change" }
  if searches { expect world.can_reach() }
  if world.has_split_sides() { return "netted" }
  expect world.shared_apart() == after
  if writes.all(write => in_mask(world.total, write.row)) { "shared" } else { "rebalanced" }
}

// Checks many worlds, and that enough of them ended in each way.
fn check_edits(scale: Int, searches: Bool) {
  basis = each(Basis.amounts, :even, :measure("fish"))
  rebalance = each(false, true)
  var rng = random.new(2), endings = Map<Text, Int>()
  for _ in 0..8000 {
    endings.increment(check_edit(World(edit rng, scale, basis, rebalance), searches))
  }

  expect endings["shared"] > 1000 and endings["objection"] > 500 and endings["shortfall"] > 500
  expect if rebalance { endings["rebalanced"] > 200 } else { not endings.has("rebalanced") }
}

test "an edit is refused just if a rule forbids it, or a search finds no result" {
  check_edits(4, searches: true)
}

test "each side of an edit shares its change as the model does, to the kilogram" {
  check_edits(60, searches: false)
}

fn check_crowded_edits(pens: Size, scale: Int, searches: Bool) {
  basis = each(Basis.amounts, :even, :measure("fish"))
  var rng = random.new(4), endings = Map<Text, Int>()
  for _ in 0..1600 {
    endings.increment(check_edit(World.crowded(edit rng, pens, scale, basis), searches))
  }

  expect endings["netted"] > 200 and endings["shortfall"] > 100
}

test "a rebalance under many limits is refused just if a search finds no result" {
  check_crowded_edits(6, 4, searches: true)
}

test "a rebalance under many limits shares its change as the model does, to the kilogram" {
  scale = each(6, 60)  // With small amounts, exact shares often just reach a limit.
  check_crowded_edits(8, scale, searches: false)
}

// What a world's edit leaves in each row, or none if it's refused.
fn amounts_after(world: World) -> List<Int>? {
  var plan = world.plan()
  _ = set_total(edit plan, world.request()) catch _ { return none }
  plan.rows.map(row => Int(row.kg))
}

test "a limit that an edit would stay clear of makes no difference" {
  basis = each(Basis.amounts, :even, :measure("fish"))
  var rng = random.new(3), rebalances = 0
  for _ in 0..8000 {
    world = World(edit rng, 60, basis, rebalance: true)
    bound = world.bounds.first() else continue
    after = amounts_after(World { ..world, bounds: world.bounds[1..] }) else continue

    // Each row is rounded by less than a kilogram, so the exact shares are clear of it too.
    if after == world.amounts or bound.clearance(after) < after.size { continue }
    expect amounts_after(world) == after
    if after.sum() == world.amounts.sum() { rebalances += 1 }
  }

  expect rebalances > 100
}
