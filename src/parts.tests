import random
import ./plan { Plan }
import ./planner { Basis, Request }
import ./random_plans { gist, random_plan, random_rows, random_terms, separately, typed, verdict }
import ./samples { figure_of }

fn ending(take plan: Plan, request: Request) -> Text {
  writes = planner.set_total(edit plan, request) catch refusal { return "refused {gist(refusal)}" }
  expect verdict(plan) == "ok"
  kind = if writes.is_empty() {
    "unchanged"
  } else if writes.sum(write => write.change()) == 0 {
    "rebalanced"
  } else {
    "shared"
  }

  "{kind} {writes}"
}

test "an edit has the same writes or refusal as with a separate lock or limit on each part" {
  basis = each(Basis.amounts, :even, :measure("fish"))
  var rng = random.new(5), endings = Map<Text, Int>()
  for _ in 0..200 {
    (plan, made) = random_plan(edit rng)
    separate = separately(made, plan.rows)
    for _ in 0..15 {
      figure = typed(random_terms(edit rng, rng.below(5)))
      holds = random_terms(edit rng, rng.below(4) / 3).map(figure_of)
      kg = (plan.total(figure) + rng.below(81) - 40).abs()
      request = Request { figure, kg, basis, holds, rebalance: rng.below(5) > 0 }
      ended = ending(plan, request)
      expect ended == ending(separate, request)
      endings.increment(ended.cut(' ').0)
    }
  }

  expect endings["shared"] > 200 and endings["rebalanced"] > 100 and endings["refused"] > 200
}

test "an import is refused just as if each part, old or new, had a separate lock or limit" {
  var rng = random.new(6), verdicts = Map<Bool, Int>()
  for _ in 0..300 {
    (plan, made) = random_plan(edit rng)
    for _ in 0..5 {
      var imported = copy plan
      imported.put_rows(random_rows(edit rng, 24), ["fish"], allows_new_names: true)
      expect verdict(imported) == verdict(separately(made, imported.rows))
      verdicts.increment(verdict(imported) == "ok")
    }
  }

  expect verdicts[true] > 200 and verdicts[false] > 200
}
