// Tests that commands take turns, and that each is saved whole or not at all.
import server/scenarios { check_all_or_nothing, check_concurrent }
import ./commands { printed, raise_march, with_farm }

const state_commands: List<Text> = ["farm export", "farm history"]

table Concurrent | arguments: Str {
  import_pen     | "farm import pen.csv --new-names"
  import_known   | "farm import fish.csv"
  import_at_1    | "farm import fish.csv --revision 1"
  import_fish    | "farm import fish.csv --measures-only"
  remove_pen     | "farm remove pen=P5"
  rename_pen     | "farm rename pen P2 P5"
  lock_pen       | "farm lock vet pen=P2"
  lock_march     | "farm lock order month=2027-03"
  lock_months    | "farm lock order all --each month"
  limit_weeks    | "farm limit feeder all --each site,pen,week --max 3400"
  set_march      | "farm set month=2027-03 20000 --commit"
  set_pen        | "farm set pen=P2 4000 --commit --revision 1"
  show           | "farm show --by pen"
}

test "two commands at once act as if one ran after the other" (
  first: Concurrent,
  second: Concurrent,
) with scenarios {
  with_farm(() => check_concurrent(first.arguments, second.arguments, reads: state_commands))
}

test "whatever fails, an import is saved whole or not at all" with scenarios {
  with_farm(() => check_all_or_nothing("farm import pen.csv --new-names", reads: state_commands))
}

test "whatever fails, an edit is saved whole or not at all" with scenarios {
  with_farm(() => check_all_or_nothing("farm {raise_march} --commit", reads: state_commands))
}

test "whatever fails, a rename is saved with its locks or not at all" with scenarios {
  with_farm(() => {
    _ = printed("lock vet pen=P2")
    check_all_or_nothing("farm rename pen P2 P9", reads: state_commands + ["farm locks"])
  })
}
