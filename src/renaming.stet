// Gives a site, a pen or a feed a new name, in a plan's rows and in its locks and limits.
import ./figure { Dimension, Figure, Key, Member, Name, meets }
import ./guards
import ./invisible { has_invisible }
import ./plan { Limit, Lock, Plan, Row }
import ./refusal { Label, Refusal }

// The dimensions whose values are names.
pub type Named = site | pen | feed

// With a `site`, only the rows at that site are renamed.
pub data Rename { dimension: Named, from: Name, to: Name, site: Name? = none }

pub Rename is Shown {
  fn text(self) -> Text { "{@dimension.name} '{@from}' to '{@to}'{@place()}" }
}

pub fn Rename.place(self) -> Text {
  if @site is some(site) { " at site '{site}'" } else { "" }
}

fn Rename.has_name(self, key: Key, name: Name) -> Bool {
  match @dimension {
    :site => key.site == name
    :pen => key.pen == name
    :feed => key.feed == name
  }
}

fn Rename.covers(self, key: Key) -> Bool {
  @has_name(key, @from) and (@site is none or @site == key.site)
}

fn Rename.has_new_name(self, key: Key) -> Bool { @has_name(key, @to) }

// Whether `now` is what a rename should make of the key `was`.
spec fn is_new_key(was: Key, rename: Rename, now: Key) -> Bool {
  is_here = rename.site is none or rename.site == was.site
  site = if rename.dimension is :site and is_here and was.site == rename.from {
    rename.to
  } else {
    was.site
  }

  pen = if rename.dimension is :pen and is_here and was.pen == rename.from {
    rename.to
  } else {
    was.pen
  }

  feed = if rename.dimension is :feed and is_here and was.feed == rename.from {
    rename.to
  } else {
    was.feed
  }

  now == Key { site, pen, week: was.week, feed }
}

fn Rename.new_key(self, key: Key) -> Key {
  claim is_new_key(key, self, result)

  if not @covers(key) { return key }
  match @dimension {
    :site => Key { ..key, site: @to }
    :pen => Key { ..key, pen: @to }
    :feed => Key { ..key, feed: @to }
  }
}

fn Rename.member(self, name: Name) -> Member {
  match @dimension {
    :site => :site(name)
    :pen => :pen(name)
    :feed => :feed(name)
  }
}

// The figure with the new name in place of the old, unless it's only about other sites.
fn Rename.new_figure(self, figure: Figure) -> Figure {
  claim every key: Key {
    if @dimension is :pen
        and not @covers(key)
        and not @is_on_other_pen(figure, key)
        and meets(key, figure) {
      meets(key, result)
    }
  }

  if @site is some(site) and not takes_in(figure, site) { return figure }
  (from, to) = (@member(@from), @member(@to))
  conditions = figure.conditions.map(members => {
    if members.has(to) { return members.filter(member => member != from) }
    members.map(member => if member == from { to } else { member })
  })

  Figure { conditions }
}

// Whether a figure is on the renamed pen and on the key's pen too, which keeps the old name at
// another site. Neither name would then do for the figure, whatever rows it has.
fn Rename.is_on_other_pen(self, figure: Figure, key: Key) -> Bool {
  site = @site else return false
  key.pen == @from
    and key.site != site
    and figure.conditions.any(members => members.has(:pen(@from)))
    and takes_in(figure, site)
    and takes_in(figure, key.site)
}

// A figure that names no site takes in them all.
fn takes_in(figure: Figure, site: Name) -> Bool {
  figure.conditions.all(
    members => members.any(member => member is not :site(_) or member == :site(site))
  )
}

// The same rows are there afterward, with their kilograms and measures, under their new keys.
pub spec fn is_renamed(before: [Row], rename: Rename, after: [Row]) -> Bool {
  is_permutation(after, before.map(row => Row { ..row, key: rename.new_key(row.key) }))
}

// Whether `now` has just the rows that `was` had before a rename, and splits them in the same way.
spec fn follows(rows: [Row], rename: Rename, was: Figure, now: Figure, each: [Dimension]) -> Bool {
  opaque
  every row in rows { meets(rename.new_key(row.key), now) == meets(row.key, was) }
    and every a in rows {
      every b in rows {
        if meets(a.key, was) and meets(b.key, was) {
          (a.key.members(each) == b.key.members(each))
            == (rename.new_key(a.key).members(each) == rename.new_key(b.key).members(each))
        }
      }
    }
}

// Whether `now` covers all that `was` did of each pen that a pen's rename leaves alone, even in a
// week or with a feed that it has no row for yet.
spec fn stays_on_other_pens(rows: [Row], rename: Rename, was: Figure, now: Figure) -> Bool {
  opaque
  rename.dimension is not :pen or every row in rows {
    every key: Key {
      is_same_pen = key.site == row.key.site and key.pen == row.key.pen
      if is_same_pen and not rename.covers(key) and meets(key, was) { meets(key, now) }
    }
  }
}

// Each lock and limit keeps its name, its value or bounds, its rows, its parts and its other pens.
pub spec fn are_guards_renamed(before: Plan, rename: Rename, after: Plan) -> Bool {
  after.locks.size == before.locks.size
    and after.limits.size == before.limits.size
    and every at, was in before.locks {
      now = after.locks[at]
      (now.name, now.kg, now.each) == (was.name, was.kg, was.each)
        and follows(before.rows, rename, was.figure, now.figure, was.each)
        and stays_on_other_pens(before.rows, rename, was.figure, now.figure)
    }
    and every at, was in before.limits {
      now = after.limits[at]
      now == Limit { ..was, figure: now.figure }
        and follows(before.rows, rename, was.figure, now.figure, was.each)
        and stays_on_other_pens(before.rows, rename, was.figure, now.figure)
    }
}

// Whether a rename would give rows a name that others have already.
spec fn merges(rows: [Row], rename: Rename) -> Bool {
  any other in rows {
    match rename.dimension {
      :site => other.key.site == rename.to
      :feed => other.key.feed == rename.to
      :pen => other.key.pen == rename.to
        and any row in rows { rename.covers(row.key) and row.key.site == other.key.site }
    }
  }
}

// Gives rows a new name, and takes their locks and limits with them.
pub fn apply(edit plan: Plan, rename: Rename) {
  claim if succeeds { is_renamed(old plan.rows, rename, plan.rows) }
  claim if succeeds { are_guards_renamed(old plan, rename, plan) }
  claim if succeeds and rename.to != rename.from {
    not merges(old plan.rows, rename) and not has_invisible(rename.to)
  }

  if not plan.rows.any(row => rename.covers(row.key)) { fail Refusal.nothing_to_rename(rename) }
  if rename.to == rename.from { return }
  invisible.verify_name(rename.to, () => :name(rename.to))
  verify_unused(plan.rows, rename)

  rows = plan.rows.map(row => Row { ..row, key: rename.new_key(row.key) })
  var locks = plan.locks.map(lock => {
    label = Label { kind: :lock, name: lock.name }
    Lock { ..lock, figure: follow(plan.rows, rows, rename, label, lock.figure, lock.each) }
  })

  limits = plan.limits.map(limit => {
    label = Label { kind: :limit, name: limit.name }
    Limit { ..limit, figure: follow(plan.rows, rows, rename, label, limit.figure, limit.each) }
  })

  plan.replace_rows(rows)

  // Each part has the rows that it had, so it comes to its locked value under its new figure.
  for edit lock in locks {
    lock.parts = guards.parts_to_lock(plan, lock.figure, lock.each)
  }

  (plan.locks, plan.limits) = (locks, limits)
}

// The figure that a lock or a limit needs after a rename, to have the same rows in the same parts.
// It keeps the old name if the new one would bring it other rows. The rename is refused if neither
// name will do, or if the figure is also on another site's pen that keeps the old name.
fn follow(
  before: [Row],
  after: [Row],
  rename: Rename,
  label: Label,
  figure: Figure,
  each: [Dimension],
) -> Figure {
  proved require after == before.map(row => Row { ..row, key: rename.new_key(row.key) })
  claim if succeeds { follows(before, rename, figure, result, each) }
  claim if succeeds { stays_on_other_pens(before, rename, figure, result) }

  renamed = rename.new_figure(figure)
  takes_new_name = has_same_parts(before, figure, after, renamed, each)
  if not takes_new_name and not has_same_parts(before, figure, after, figure, each) {
    fail Refusal.regrouped(label)
  }

  if before.first_where(row => rename.is_on_other_pen(figure, row.key)) is some(row) {
    fail Refusal.on_other_pen(label, row.key.pen, row.key.site)
  }

  if takes_new_name { renamed } else { figure }
}

// `before` and `after` have the same rows at the same positions, but for their names.
fn has_same_parts(
  before: [Row],
  was: Figure,
  after: [Row],
  now: Figure,
  each: [Dimension],
) -> Bool {
  proved require after.size == before.size
  claim if result {
    every at, row in before { meets(after[at].key, now) == meets(row.key, was) }
  }

  claim if result {
    every a in 0..before.size {
      every b in 0..before.size {
        if meets(before[a].key, was) and meets(before[b].key, was) {
          (before[a].key.members(each) == before[b].key.members(each))
            == (after[a].key.members(each) == after[b].key.members(each))
        }
      }
    }
  }

  var went_to = Map<List<Member>, List<Member>>(), came_from = Map<List<Member>, List<Member>>()
  for at, row in before {
    invariant every done in 0..at {
      meets(after[done].key, now) == meets(before[done].key, was)
        and if meets(before[done].key, was) and not each.is_empty() {
          went_to.get(before[done].key.members(each)) == after[done].key.members(each)
            and came_from.get(after[done].key.members(each)) == before[done].key.members(each)
        }
    }

    is_covered = was.covers(row.key)
    if is_covered != now.covers(after[at].key) { return false }
    if not is_covered or each.is_empty() { continue }
    (from, to) = (row.key.members(each), after[at].key.members(each))
    if went_to.get_or_insert(from, to) != to { return false }
    if came_from.get_or_insert(to, from) != from { return false }
  }

  true
}

// A pen's name has to be free only at the sites where it's renamed.
fn verify_unused(rows: [Row], rename: Rename) {
  claim fails == merges(rows, rename)

  var sites = Set<Name>()
  for at, row in rows {
    invariant every site: Name {
      sites.has(site)
        == any done in rows[..at] { rename.covers(done.key) and done.key.site == site }
    }

    if rename.covers(row.key) { sites.add(row.key.site) }
  }

  for row in rows {
    if rename.has_new_name(row.key) and (rename.dimension is not :pen or sites.has(row.key.site)) {
      fail Refusal.in_use(rename, row.key.site)
    }
  }
}
