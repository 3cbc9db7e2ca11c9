// Puts the rows of an import into a plan, unless they'd bring it a name that it shouldn't gain.
import ./figure { Key, Name }
import ./invisible { adds_only_visible }
import ./plan { Measure, Plan, Row, has_no_key_twice }
import ./refusal { Refusal }

// Each given row has its kilograms afterward, and no other row is changed, lost or added.
pub spec fn is_imported(before: [Row], rows: [Row], after: [Row]) -> Bool {
  every given in rows {
    any row in after { row.key == given.key and row.kg == given.kg }
  }
    and every row in before {
      after.has(row) or any given in rows { given.key == row.key }
    }
    and every row in after {
      before.has(row) or any given in rows { given.key == row.key }
    }
}

// Whether some row has the key's pen at the key's site, and some row has its feed.
spec fn has_names_of(rows: [Row], key: Key) -> Bool {
  any row in rows { row.key.site == key.site and row.key.pen == key.pen }
    and any row in rows { row.key.feed == key.feed }
}

// No site or feed is new, and no pen is new at its site. A plan with no rows takes any names.
pub spec fn brings_no_names(before: [Row], after: [Row]) -> Bool {
  before.is_empty() or every row in after { has_names_of(before, row.key) }
}

// Adds the rows, replacing any with the same keys. A replaced row keeps the measures that aren't
// among `measure_names`.
pub fn put_rows(
  edit plan: Plan,
  take rows: List<Row>,
  measure_names: [Name],
  allows_new_names: Bool = false,
) {
  proved require has_no_key_twice(rows)

  claim if succeeds { is_imported(old plan.rows, rows, plan.rows) }

  // Only an import adds a row, and a rename checks its new name, so a plan never gains a name
  // with an invisible character.
  claim adds_only_visible(old plan.rows, plan.rows)
  claim allows_new_names or brings_no_names(old plan.rows, plan.rows)
  claim succeeds
    == (adds_only_visible(old plan.rows, rows)
      and (allows_new_names or brings_no_names(old plan.rows, rows)))

  invisible.verify_new_rows(plan, rows)
  if not allows_new_names { verify_known_names(plan.rows, rows) }
  var added = List<Row>()
  for done, row in take rows {
    invariant every at, was in old plan.rows {
      plan.rows[at].key == was.key
        and (plan.rows[at] == was or any given in (old rows)[..done] { given.key == was.key })
    }

    invariant every given in (old rows)[..done] {
      added.has(given) or any kept in plan.rows { kept.key == given.key and kept.kg == given.kg }
    }

    invariant has_no_key_twice(added)
    invariant every new in added {
      (old rows)[..done].has(new) and every was in old plan.rows { was.key != new.key }
    }

    if plan.position_of(row.key) is some(at) {
      plan.set_kg(at, row.kg)
      plan.set_measures(at, merged(plan.rows[at].measures, row.measures, measure_names))
    } else {
      added.push(row)
    }
  }

  plan.add_rows(added)
}

fn verify_known_names(known: [Row], rows: [Row]) {
  claim succeeds == brings_no_names(known, rows)

  if known.is_empty() { return }
  var sites = Set<Name>(), pens = Set<(Name, Name)>(), feeds = Set<Name>()
  for at, row in known {
    invariant every done in known[..at] {
      sites.has(done.key.site)
        and pens.has((done.key.site, done.key.pen))
        and feeds.has(done.key.feed)
    }

    invariant every pen in pens {
      any done in known[..at] { (done.key.site, done.key.pen) == pen }
    }

    invariant every feed in feeds {
      any done in known[..at] { done.key.feed == feed }
    }

    sites.add(row.key.site)
    pens.add((row.key.site, row.key.pen))
    feeds.add(row.key.feed)
  }

  for row in rows {
    key = row.key
    if not sites.has(key.site) { fail Refusal.new_name(:site, key.site, key) }
    if not pens.has((key.site, key.pen)) { fail Refusal.new_name(:pen, key.pen, key) }
    if not feeds.has(key.feed) { fail Refusal.new_name(:feed, key.feed, key) }
  }
}

// Whether the same rows have the same kilograms.
pub spec fn has_same_kilograms(before: [Row], after: [Row]) -> Bool {
  after.size == before.size
    and every at, row in before { after[at].key == row.key and after[at].kg == row.kg }
}

// Gives the rows' measures to the plan's own rows, as `put_rows` does, and ignores their kilograms.
pub fn put_measures(edit plan: Plan, rows: [Row], measure_names: [Name]) {
  claim has_same_kilograms(old plan.rows, plan.rows)
  claim succeeds == every given in rows {
    any row in old plan.rows { row.key == given.key }
  }

  invisible.verify_new_rows(plan, rows)  // This says why a row that looks familiar is unknown.
  for row in rows {
    at = plan.position_of(row.key) else fail Refusal.unknown_row(row.key)
    plan.set_measures(at, merged(plan.rows[at].measures, row.measures, measure_names))
  }
}

// A measure keeps its place when it's replaced, so that giving it the same value isn't a change.
fn merged(earlier: [Measure], given: [Measure], names: [Name]) -> List<Measure> {
  var measures = earlier.filter(measure => {
    not names.has(measure.name) or given.any(other => other.name == measure.name)
  })

  for measure in given {
    if measures.find_where(other => other.name == measure.name) is some(at) {
      measures[at] = measure
    } else {
      measures.push(measure)
    }
  }

  measures
}
