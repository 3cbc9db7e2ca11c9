// A figure is any number that a planner can point at, from one cell to the grand total. It's
// written as conditions on a row's key, such as `site=Nordvik,month=2027-03`.
part proofs/figure

import bytes { Bytes }
import csv
import time
import unicode
import ./week { Week, read_year }

// The name of a site, a pen, a feed, a lock or a limit.
pub type Name = Text where is_name(it)

fn is_name(text: Str) -> Bool {
  not text.is_blank() and not text.chars.any(c => c.is_unsafe_to_print())
}

// Names are normalized, so that an å matches however it was typed.
pub fn read_name(typed: Str) -> Name? { Name.of(unicode.nfc(unicode.trim(typed))) }

// What tells one row from another. Two sites may each have a pen of the same name.
pub data Key { site: Name, pen: Name, week: Week, feed: Name }

pub Key is Ordered, Bytes

pub Key is Shown {
  fn text(self) -> Text { key_text(@site, @pen, @week.text(), @feed) }
}

// How a message names a row, even one whose cells don't make a valid Key.
pub fn key_text(site: Str, pen: Str, week: Str, feed: Str) -> Text {
  "site={site},pen={pen},week={week},feed={feed}"
}

pub type Dimension = site | pen | feed | week | month | year

pub Dimension is Bytes

// One value of one dimension.
pub type Member =
  | site(Name)
  | pen(Name)
  | feed(Name)
  | week(Week)
  | month(time.YearMonth)
  | year(time.Year)

pub Member is Bytes

pub Member is Shown {
  fn text(self) -> Text { "{@dimension().name}={@label()}" }
}

fn Member.dimension(self) -> Dimension {
  match self {
    :site(_) => :site
    :pen(_) => :pen
    :feed(_) => :feed
    :week(_) => :week
    :month(_) => :month
    :year(_) => :year
  }
}

pub fn Member.label(self) -> Text {
  match self {
    :site(name) | :pen(name) | :feed(name) => name
    :week(week) => week.text()
    :month(month) => "{month}"
    :year(year) => year.zero_pad(4)
  }
}

// A row belongs to its site, pen, feed and week, and to the month and year of that week's Thursday.
spec fn belongs(key: Key, member: Member) -> Bool {
  opaque
  thursday = key.week.thursday
  match member {
    :site(name) => key.site == name
    :pen(name) => key.pen == name
    :feed(name) => key.feed == name
    :week(week) => thursday == week.thursday
    :month(month) => thursday.year == month.year and thursday.month == month.month
    :year(year) => thursday.year == year
  }
}

pub fn Member.covers(self, key: Key) -> Bool {
  claim result == belongs(key, self)

  match self {
    :site(name) => key.site == name
    :pen(name) => key.pen == name
    :feed(name) => key.feed == name
    :week(week) => key.week == week
    :month(month) => key.week.month() == month
    :year(year) => key.week.year() == year
  }
}

pub fn Key.member(self, dimension: Dimension) -> Member {
  claim result.dimension() == dimension and result.covers(self)

  match dimension {
    :site => :site(@site)
    :pen => :pen(@pen)
    :feed => :feed(@feed)
    :week => :week(@week)
    :month => :month(@week.month())
    :year => :year(@week.year())
  }
}

// Each condition lists members of one dimension. A row has to match a member of every condition.
pub data Figure { conditions: List<List<Member>> }

pub Figure is Bytes

pub fn Figure.all() -> Figure { Figure { conditions: [] } }

pub spec fn meets(key: Key, figure: Figure) -> Bool {
  opaque
  every members in figure.conditions {
    any member in members { belongs(key, member) }
  }
}

pub fn Figure.covers(self, key: Key) -> Bool {
  claim result == meets(key, self)

  @conditions.all(members => members.any(member => member.covers(key)))
}

pub fn Figure.members(self) -> List<Member> { @conditions.flat_map(members => members) }

// Whether two figures name the same values. `==` also compares the order that they were typed in.
pub fn Figure.is_same_as(self, other: Figure) -> Bool {
  Set.of(@members()) == Set.of(other.members())
}

pub fn Key.members(self, dimensions: [Dimension]) -> List<Member> {
  dimensions.map(dimension => @member(dimension))
}

// Whether `part` is the one that a key falls in, when a figure is split by some dimensions.
pub spec fn is_part_for(key: Key, figure: Figure, each: [Dimension], part: Figure) -> Bool {
  opaque
  meets(key, figure)
    and part.conditions
      == figure.conditions.filter(members => not is_on(members, each))
        + key.members(each).map(member => [member])
}

// A part has just those of the figure's rows that have its values.
pub proof fn part_covers_alike(key: Key, figure: Figure, each: [Dimension], part: Figure) {
  require is_part_for(key, figure, each, part)
  claim meets(key, figure)
  claim every other: Key {
    meets(other, part) == (meets(other, figure) and other.members(each) == key.members(each))
  } by {
    alike_is_in_part(key, figure, each, part, other)
  }
}

// The figure's conditions on the other dimensions, and then a part's own values.
pub fn Figure.part(self, each: [Dimension], values: [Member]) -> Figure {
  claim every key: Key {
    if meets(key, self) and key.members(each) == values { is_part_for(key, self, each, result) }
  }

  claim every key: Key {
    every part: Figure {
      if is_part_for(key, self, each, part) and key.members(each) == values { part == result }
    }
  }

  others = @conditions.filter(members => not is_on(members, each))
  Figure { conditions: others + values.map(member => [member]) }
}

fn is_on(condition: [Member], dimensions: [Dimension]) -> Bool {
  condition.all(member => dimensions.has(member.dimension()))
}

// Puts things in the order that `show` lists their parts, which are all of one figure.
pub fn in_show_order<T: Copy>(items: [T], part_of: fn(T) -> Figure) -> List<T> {
  claim is_permutation(result, items)

  var labeled = items.map(item => (part_of(item).members().map(member => member.label()), item))
  labeled.sort_with((a, b) => a.0 < b.0)
  labeled.map(((_, item)) => item)
}

// The text is one row of CSV, so a condition is put in double quotes if its name has a comma.
pub Figure is Shown {
  fn text(self) -> Text {
    if @conditions.is_empty() { return "all" }
    var row = csv.Writer.for_programs(',', line_ending: :lf)
    row.write_row(@members().map(member => member.text()))
    row.take_text().trim_suffix("\n")
  }
}

pub type BadFigure = not_conditions(Text) | unknown_dimension(Text) | bad_member(Dimension, Text)

pub BadFigure is Shown {
  fn text(self) -> Text {
    match self {
      :not_conditions(text) => "'{text}' isn't a figure, such as site=Nordvik,month=2027-03 or all"
      :unknown_dimension(word) => "'{word}' isn't one of site, pen, feed, week, month and year"
      :bad_member(dimension, label) => "'{label}' isn't {expected(dimension)}"
    }
  }
}

table expected(dimension: Dimension) -> Str {
  :site or :pen or :feed => "a name"
  :week                  => "an ISO week, such as 2027-W09"
  :month                 => "a month, such as 2027-03"
  :year                  => "a year, such as 2027"
}

pub fn Dimension.parse(word: Str) -> Dimension {
  Dimension.from_name(word.trim()) else fail BadFigure.unknown_dimension(word)
}

fn read_member(dimension: Dimension, label: Str) -> Member? {
  match dimension {
    :site => :site(try read_name(label))
    :pen => :pen(try read_name(label))
    :feed => :feed(try read_name(label))
    :week => :week(try Week.read(label))
    :month => :month(try time.YearMonth.parse(label))
    :year => :year(try read_year(label))
  }
}

// Proofs are far slower if they look inside this.
spec fn dimension_of(member: Member) -> Dimension {
  opaque
  member.dimension()
}

// Whether a row belongs to one of the listed members in every dimension that the list mentions.
spec fn picks(members: [Member], key: Key) -> Bool {
  every member in members {
    any other in members {
      dimension_of(other) == dimension_of(member) and belongs(key, other)
    }
  }
}

pub fn Figure.parse(text: Str) -> Figure {
  // A figure covers just the rows that its members pick, in whatever order they were typed.
  claim if succeeds {
    every key: Key { meets(key, result) == picks(read_members(text), key) }
  }

  Figure.of(read_members(text))
}

fn Figure.of(members: [Member]) -> Figure {
  claim every key: Key { meets(key, result) == picks(members, key) }

  Figure { conditions: members.group_by(member => member.dimension()).values() }
}

fn read_members(text: Str) -> List<Member> {
  if text == "all" { return [] }
  rows = csv.rows(text, ',') catch _ { fail BadFigure.not_conditions(text) }
  [terms] = rows else fail BadFigure.not_conditions(text)
  terms.map(term => {
    (word, some(label)) = term.cut('=') else fail BadFigure.not_conditions(text)
    dimension = Dimension.parse(word)
    read_member(dimension, label.trim()) else fail BadFigure.bad_member(dimension, label)
  })
}
