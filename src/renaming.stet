// A new name for a site, a pen or a feed, and what it does to one key.
import ./figure { Key, Name }

// The dimensions whose values are names.
pub type Named = site | pen | feed

// With a `site`, only the rows at that site are renamed.
pub data Rename { dimension: Named, from: Name, to: Name, site: Name? = none }

pub Rename is Shown {
  fn text(self) -> Text { "{@dimension.name} '{@from}' to '{@to}'{@place()}" }
}

pub fn Rename.place(self) -> Text {
  if @site is some(site) { " at site '{site}'" } else { "" }
}

fn Rename.has_name(self, key: Key, name: Name) -> Bool {
  match @dimension {
    :site => key.site == name
    :pen => key.pen == name
    :feed => key.feed == name
  }
}

pub fn Rename.covers(self, key: Key) -> Bool {
  @has_name(key, @from) and (@site is none or @site == key.site)
}

pub fn Rename.has_new_name(self, key: Key) -> Bool { @has_name(key, @to) }

pub fn Rename.new_key(self, key: Key) -> Key {
  if not @covers(key) { return key }
  match @dimension {
    :site => Key { ..key, site: @to }
    :pen => Key { ..key, pen: @to }
    :feed => Key { ..key, feed: @to }
  }
}
