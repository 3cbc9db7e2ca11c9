// A new name for a site, a pen or a feed, and what it does to a key or a figure.
import ./figure { Figure, Key, Member, Name, meets }

// The dimensions whose values are names.
pub type Named = site | pen | feed

// With a `site`, only the rows at that site are renamed.
pub data Rename { dimension: Named, from: Name, to: Name, site: Name? = none }

pub Rename is Shown {
  fn text(self) -> Text { "{@dimension.name} '{@from}' to '{@to}'{@place()}" }
}

pub fn Rename.place(self) -> Text {
  if @site is some(site) { " at site '{site}'" } else { "" }
}

fn Rename.has_name(self, key: Key, name: Name) -> Bool {
  match @dimension {
    :site => key.site == name
    :pen => key.pen == name
    :feed => key.feed == name
  }
}

pub fn Rename.covers(self, key: Key) -> Bool {
  @has_name(key, @from) and (@site is none or @site == key.site)
}

pub fn Rename.has_new_name(self, key: Key) -> Bool { @has_name(key, @to) }

// Whether `now` is what a rename should make of the key `was`.
pub spec fn is_new_key(was: Key, rename: Rename, now: Key) -> Bool {
  is_here = rename.site is none or rename.site == was.site
  site = if rename.dimension is :site and is_here and was.site == rename.from {
    rename.to
  } else {
    was.site
  }

  pen = if rename.dimension is :pen and is_here and was.pen == rename.from {
    rename.to
  } else {
    was.pen
  }

  feed = if rename.dimension is :feed and is_here and was.feed == rename.from {
    rename.to
  } else {
    was.feed
  }

  now == Key { site, pen, week: was.week, feed }
}

pub fn Rename.new_key(self, key: Key) -> Key {
  claim is_new_key(key, self, result)

  if not @covers(key) { return key }
  match @dimension {
    :site => Key { ..key, site: @to }
    :pen => Key { ..key, pen: @to }
    :feed => Key { ..key, feed: @to }
  }
}

fn Rename.member(self, name: Name) -> Member {
  match @dimension {
    :site => :site(name)
    :pen => :pen(name)
    :feed => :feed(name)
  }
}

// The figure with the new name in place of the old, unless it's only about other sites.
pub fn Rename.new_figure(self, figure: Figure) -> Figure {
  claim every key: Key {
    if @dimension is :pen
        and not @covers(key)
        and not @leaves_behind(key, figure)
        and meets(key, figure) {
      meets(key, result)
    }
  }

  if @site is some(site) and not takes_in(figure, site) { return figure }
  (from, to) = (@member(@from), @member(@to))
  conditions = figure.conditions.map(members => {
    if members.has(to) { return members.filter(member => member != from) }
    members.map(member => if member == from { to } else { member })
  })

  Figure { conditions }
}

// Whether the key's pen keeps the old name at another site, while the figure names that pen and
// takes in both sites. No one name would then do for the figure, whatever rows it has.
pub fn Rename.leaves_behind(self, key: Key, figure: Figure) -> Bool {
  site = @site else return false
  key.pen == @from
    and key.site != site
    and figure.conditions.any(members => members.has(:pen(@from)))
    and takes_in(figure, site)
    and takes_in(figure, key.site)
}

// A figure that names no site takes in them all.
fn takes_in(figure: Figure, site: Name) -> Bool {
  figure.conditions.all(
    members => members.any(member => member is not :site(_) or member == :site(site))
  )
}
