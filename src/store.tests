import system { FakeDisk }
import ./guards
import ./refusal { Refusal }
import ./samples { figure_of, plan_of, row_of, small_plan }

with Fs, Disk, FileInfo, FileControl = FakeDisk.new()

fn put(next: Plan) -> Outcome {
  change("farm", (edit plan, _) => {
    plan = next
    "put"
  })
}

fn locked_plan() -> Plan {
  var plan = small_plan()
  guards.lock(edit plan, "vet", figure_of("pen=P1"))
  plan
}

test "a change makes one revision, unless it changes nothing" {
  create("farm")
  expect put(locked_plan()) == :committed(1)
  expect put(locked_plan()) == :unchanged(1)
  expect load("farm") == Snapshot { plan: locked_plan(), history: ["put"] }
}

test "a plan is made only on request, and never over another" {
  expect put(small_plan()) fails Problem.no_plan
  expect load("farm") fails Problem.no_plan
  create("farm")
  expect create("farm") fails Problem.has_plan
}

test "a change that breaks a lock isn't saved" {
  create("farm")
  var plan = locked_plan()
  _ = put(plan)
  plan.set_kg(0, 101)
  expect put(plan) fails Refusal.lock_broken(_, 300, 301)
  expect load("farm").plan == locked_plan()
}

test "a file that's cut short or has any bit flipped is reported as damaged" {
  file = encode(Snapshot { plan: locked_plan(), history: ["put"] })
  for at in 0..file.size {
    expect decode(file[..at]) fails :damaged
    for bit in 0..8 {
      var flipped = copy file
      flipped[at] ^= u8(1 << bit)
      expect decode(flipped) fails :damaged
    }
  }
}

test "any snapshot reads back as it was written" (snapshot: Snapshot) {
  expect decode(encode(snapshot)) == snapshot
}

test "a file whose rows are out of order or repeated isn't read, even with a good checksum" {
  (first_pen, is_read) = each(("P0", true), ("P2", false), ("P3", false))
  saved = encode(Snapshot { plan: plan_of([row_of("P1", 9, 5), row_of("P2", 9, 5)]) })
  var file = saved[..saved.size - checksum_size].replace("P1", first_pen)
  file.put_le32(crc.crc32c(0, file))
  if is_read { expect decode(file) succeeds } else { expect decode(file) fails :unknown_format }
}

// The first version of the program wrote this, from the demo's rows.
const first_version_file: [u8] = embed "../test/golden/plan"

test "a file from the first version is read, and nothing is lost when it's saved again" {
  snapshot = decode(first_version_file)
  expect snapshot.revision() == 3 and snapshot.plan.total(figure_of("all")) == 24_900
  expect snapshot.plan.locks.map(lock => snapshot.plan.total(lock.figure)) == [2100]
  expect snapshot.plan.limits.map(limit => snapshot.plan.total(limit.figure)) == [3300]
  expect snapshot.plan.limits.all(limit => limit.each.is_empty())
  expect decode(encode(snapshot)) == snapshot
}

// That plan, after the first version with --each gave it a lock and a limit.
const file_with_parts: [u8] = embed "../test/golden/plan-with-parts"

test "a file with parts is read, and written back as it was" {
  snapshot = decode(file_with_parts)
  expect snapshot.plan.locks.map(lock => lock.parts.map(part => part.kg)) == [[], [720, 800, 880]]
  expect snapshot.plan.limits.map(limit => limit.each) == [[], [:pen]]
  expect rules.verify(snapshot.plan) succeeds
  expect encode(snapshot) == file_with_parts
}
