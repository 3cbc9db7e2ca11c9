import ./plan { Measure, Plan, Row }
import ./samples { plan_of, row_of }

// Each row is written as its site, pen and feed, and its kilograms.
fn plan_with(lines: [Str]) -> Plan {
  plan_of(lines.map(line => {
    [site, pen, feed, digits] = line.words().list() else panic("that's a row")
    kg = digits.to_int() else panic("that's a number")
    key = Key { ..row_of(pen, 9, kg).key, site, feed }
    Row { key, kg, measures: [Measure { name: "fish", value: plan.Quantity(kg + 1) }] }
  }))
}

fn farm() -> Plan {
  plan_with(["A P1 X 1", "A P2 X 2", "A P2 Y 4", "B P1 X 8", "B P3 Z 16"])
}

fn renamed(take edited: Plan, dimension: Named, from: Str, to: Str, site: Name? = none) -> Plan {
  edited.rename(Rename { dimension, from, to, site })
  edited
}

test "rows keep their kilograms and measures, in the order of their new names" {
  expect renamed(farm(), :site, "A", "C")
    == plan_with(["B P1 X 8", "B P3 Z 16", "C P1 X 1", "C P2 X 2", "C P2 Y 4"])
  expect renamed(farm(), :feed, "X", "Z9")
    == plan_with(["A P1 Z9 1", "A P2 Y 4", "A P2 Z9 2", "B P1 Z9 8", "B P3 Z 16"])
}

test "a pen is renamed at every site, or at one" {
  expect renamed(farm(), :pen, "P1", "P4")
    == plan_with(["A P2 X 2", "A P2 Y 4", "A P4 X 1", "B P3 Z 16", "B P4 X 8"])
  expect renamed(farm(), :pen, "P1", "P4", site: "B")
    == plan_with(["A P1 X 1", "A P2 X 2", "A P2 Y 4", "B P3 Z 16", "B P4 X 8"])
}

test "a name that no row has is refused, even if it's to stay the same" {
  expect renamed(farm(), :feed, "P1", each("P1", "X")) fails :nothing_to_rename(_)
  expect renamed(farm(), :pen, "P2", "P4", site: "B") fails :nothing_to_rename(_)
  expect renamed(farm(), :feed, "X", "X") == farm()
}

test "two names are never merged, even if no two rows would have one key" {
  expect renamed(farm(), :site, "A", "B") fails :in_use(_, _)
  expect renamed(farm(), :feed, "Y", "Z") fails :in_use(_, _)
  expect renamed(farm(), :pen, "P1", "P3") fails :in_use(_, "B")
  expect renamed(farm(), :pen, "P1", "P2", site: "A") fails :in_use(_, "A")
}

test "a pen may take a name that only other sites have" {
  expect renamed(farm(), :pen, "P1", "P3", site: "A") succeeds
  expect renamed(farm(), :pen, "P2", "P3") succeeds
}
