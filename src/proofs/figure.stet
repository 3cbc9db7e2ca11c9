// Why a part's conditions pick just its own rows.
part of figure

proof fn alike_is_in_part(key: Key, figure: Figure, each: [Dimension], part: Figure, other: Key) {
  require is_part_for(key, figure, each, part)
  claim meets(other, part) == (meets(other, figure) and other.members(each) == key.members(each))

  values = key.members(each)

  // A row meets one of the part's own conditions just if it has that value.
  prove every at, value in values { belongs(other, value) == (other.members(each)[at] == value) }
  prove if other.members(each) == values {
    every member: Member {
      if each.has(member.dimension()) { belongs(other, member) == belongs(key, member) }
    }
  }

  // The part's own values stand in for the conditions that it leaves out.
  prove if meets(other, part) { meets(other, figure) }
}
