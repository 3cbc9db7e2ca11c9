import system { FakeDisk }
import ./refusal { Refusal }
import ./samples { figure_of, small_plan }

with Fs, Disk, FileInfo, FileControl = FakeDisk.new()

fn put(next: Plan) -> Outcome {
  change("farm", (edit plan, _) => {
    plan = next
    "put"
  })
}

fn locked_plan() -> Plan {
  var plan = small_plan()
  plan.lock("vet", figure_of("pen=P1"))
  plan
}

test "a change makes one revision, unless it changes nothing" {
  create("farm")
  expect put(locked_plan()) == :committed(1)
  expect put(locked_plan()) == :unchanged(1)
  expect load("farm") == Snapshot { plan: locked_plan(), history: ["put"] }
}

test "a plan is made only on request, and never over another" {
  expect put(small_plan()) fails Problem.no_plan
  expect load("farm") fails Problem.no_plan
  create("farm")
  expect create("farm") fails Problem.has_plan
}

test "a change that breaks a lock isn't saved" {
  create("farm")
  var plan = locked_plan()
  _ = put(plan)
  plan.rows[0].kg += 1
  expect put(plan) fails Refusal.lock_broken(_, 300, 301)
  expect load("farm").plan == locked_plan()
}

test "a file that's cut short or has any bit flipped is reported as damaged" {
  file = encode(Snapshot { plan: locked_plan(), history: ["put"] })
  for at in 0..file.size {
    expect decode(file[..at]) fails :damaged
    for bit in 0..8 {
      var flipped = copy file
      flipped[at] ^= u8(1 << bit)
      expect decode(flipped) fails :damaged
    }
  }
}

test "any snapshot reads back as it was written" (snapshot: Snapshot) {
  expect decode(encode(snapshot)) == snapshot
}
