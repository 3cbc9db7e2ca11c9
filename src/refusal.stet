// The reasons for which the plan refuses a request that is well formed.
import ./figure { Figure, Key, Member, Name, in_show_order }
import ./renaming { Named, Rename }
import ./sharing { Kg }

// A hold is a lock that lasts for one edit, and its name is its figure.
pub type Kind = lock | hold | limit

// A lock, a hold or a limit, or one of its parts, as a message names it.
pub data Label { kind: Kind, name: Text, part: Figure? = none }

pub Label is Shown {
  fn text(self) -> Text {
    part = @part else return "{@kind.name} '{@name}'"
    "{@kind.name} '{@name}' for {part}"
  }
}

// How the user saw the revision that a command names.
pub type View = preview | export

// What has an invisible character: a row of an import, or a name in a rename.
pub type Culprit = new_row(Text) | name(Text)

fn Culprit.text(self) -> Text {
  match self {
    :new_row(row) => "the new row {row}"
    :name(name) => "the name '{name}'"
  }
}

pub type Refusal =
  | no_rows(Figure)
  | unused_member(Figure, Member)
  | not_empty(Figure, kg: Kg)
  | too_many_kg
  | name_taken(Name)
  | unknown_name(Label)
  | overlap(Label, Label)
  | lock_broken(Label, locked: Kg, kg: Kg)
  | below_limit(Label, min: Kg, kg: Kg)
  | above_limit(Label, max: Kg, kg: Kg)
  | total_locked(Figure, Label)
  | inside_lock(Figure, Label)
  | idle_hold(Label)
  | no_measure(Key, name: Text)
  | cannot_absorb(Shortfall)
  | stale(View, expected_revision: Int, revision: Size)
  | unknown_row(Key)
  | new_name(Named, Name, row: Key)
  | invisible(Culprit, Char)
  | nothing_to_rename(Rename)
  | in_use(Rename, site: Name)
  | regrouped(Label)
  | on_other_pen(Label, pen: Name, other_site: Name)

pub Refusal is Shown {
  fn text(self) -> Text {
    match self {
      :no_rows(figure) => "no row matches {figure}"
      :unused_member(figure, member) => "no row of {figure} has {member}"
      :not_empty(figure, kg) => "{figure} still has {kg} kg, so set it to 0 first"
      :too_many_kg => "the whole plan can't have more than {Int.max_value()} kg"
      :name_taken(name) => "the name '{name}' is in use for another figure"
      :unknown_name(label) => "there is no {label}"
      :overlap(first, second) => "{first} and {second} overlap without nesting"
      :lock_broken(label, locked, kg) => "{label} is fixed at {locked} kg, but would be {kg} kg"
      :below_limit(label, min, kg) => "{label} needs at least {min} kg, but would have {kg} kg"
      :above_limit(label, max, kg) => "{label} allows at most {max} kg, but would have {kg} kg"
      :total_locked(figure, label) => "{figure} is fixed by {label}"
      :inside_lock(figure, label) =>
        "{figure} is inside {label}, whose other rows only move with --rebalance"
      :idle_hold(label) => "{label} has none of this edit's rows"
      :no_measure(key, name) => "the row {key} has no '{name}' to share by"
      :cannot_absorb(shortfall) => shortfall.text()
      :stale(view, expected_revision, revision) =>
        "the plan is at revision {revision}, not {expected_revision}, so {view.name} again"
      :unknown_row(key) => "the plan has no row {key}, and --measures-only adds none"
      :new_name(dimension, name, row) => {
        place = if dimension is :pen { " at site '{row.site}'" } else { "" }
        "the {dimension.name} '{name}' is new{place}, in the row {row}. "
          + "If that's what you mean, add --new-names"
      }
      :invisible(culprit, c) => "{culprit.text()} has the invisible character {code_point(c)}"
      :nothing_to_rename(rename) =>
        "there is no {rename.dimension.name} '{rename.from}'{rename.place()}"
      :in_use(rename, site) => {
        place = if rename.dimension is :pen { " at site '{site}'" } else { "" }
        "the {rename.dimension.name} name '{rename.to}' is in use{place}"
      }
      :regrouped(label) =>
        "this would change which rows {label} adds up, so un{label.kind.name} it first"
      :on_other_pen(label, pen, site) =>
        "{label} is also on pen '{pen}' at site '{site}', so un{label.kind.name} it first"
    }
  }
}

fn code_point(c: Char) -> Text { "U+{Int(c).hex(4).upper_ascii()}" }

// Why a total can't be reached. `nearest` is the closest that the same request could make it.
pub data Shortfall {
  figure: Figure,
  wanted: Kg,
  nearest: Kg,
  obstacles: List<Label>,
  weightless_rows: Int,
}

fn Shortfall.text(self) -> Text {
  var causes = name_obstacles(@obstacles)
  if @weightless_rows > 0 {
    causes.push("{@weightless_rows.with_noun("row", "rows")} with nothing to share by")
  }

  further = if @wanted > @nearest { "higher" } else { "lower" }
  because = if causes.is_empty() { "" } else { ", because of {causes.join(", ")}" }
  "the free rows can take {@figure} no {further} than {@nearest} kg{because}"
}

const most_parts_named = 3

// The parts of one lock or limit are named together, where the first of them was found.
fn name_obstacles(obstacles: [Label]) -> List<Text> {
  var parts = obstacles.group_by(label => (label.kind, label.name)), names = List<Text>()
  for label in obstacles {
    if label.part is none {
      names.push(label.text())
    } else if parts.swap_remove((label.kind, label.name)) is some(all) {
      ordered = in_show_order(all, each => each.part else panic("they're all parts"))
      names.append(ordered.first_items(most_parts_named).map(each => each.text()))
      if all.size > most_parts_named { names.push("and {all.size - most_parts_named} more") }
    }
  }

  names
}
