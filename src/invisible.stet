// Refuses a site, a pen or a feed with a character that can't be seen, which would make it look
// like another name.
//
// Most such names can't be refused as they're read. An earlier version let them into plans, and
// those rows still have to be imported and renamed, so only the plan can say whether one is new.
// But text with a direction mark, or with nothing but zero-width characters, has never been a valid
// Name. No plan has it, and it can't be carried any further, so `read_name` refuses it at once.
import ./figure { Key, Name }
import ./plan { Plan, Row }
import ./refusal { Culprit, Refusal }

fn is_invisible(c: Char) -> Bool {
  c is '\u{ad}' | '\u{200b}'..='\u{200f}' | '\u{202a}'..='\u{202e}' | '\u{2060}' | '\u{feff}'
}

pub spec fn has_invisible(text: Str) -> Bool {
  any c in text.chars { is_invisible(c) }
}

spec fn is_visible(key: Key) -> Bool {
  opaque
  not (has_invisible(key.site) or has_invisible(key.pen) or has_invisible(key.feed))
}

fn first_invisible(text: Str) -> Char? {
  claim (result is not none) == has_invisible(text)

  for c in text.chars {
    if is_invisible(c) { return c }
  }

  none
}

// Every refusal for an invisible character is made here.
pub fn verify_name(text: Str, culprit: fn() -> Culprit) {
  claim fails == has_invisible(text)

  if first_invisible(text) is some(c) { fail Refusal.invisible(culprit(), c) }
}

// Returns none if the text isn't a Name for some other reason than an invisible character.
pub fn read_name(text: Str, culprit: fn() -> Culprit) -> Name? {
  name = figure.read_name(text)
  if name is none { verify_name(text, culprit) }
  name
}

// Whether each row with an invisible character in its key was there before.
pub spec fn adds_only_visible(before: [Row], after: [Row]) -> Bool {
  every row in after {
    is_visible(row.key) or any had in before { had.key == row.key }
  }
}

pub fn verify_new_rows(plan: Plan, rows: [Row]) {
  claim succeeds == adds_only_visible(plan.rows, rows)

  for row in rows {
    if name_with_invisible(row.key) is some(name) and plan.position_of(row.key) is none {
      verify_name(name, () => :new_row(row.key.text()))
    }
  }
}

// The first of a key's names that has an invisible character.
fn name_with_invisible(key: Key) -> Str? {
  claim if result is some(name) {
    has_invisible(name) and not is_visible(key)
  } else {
    is_visible(key)
  }

  [key.site[..], key.pen[..], key.feed[..]].first_where(name => first_invisible(name) is not none)
}
