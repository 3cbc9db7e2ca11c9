// Arranges sets of items by which lies inside which. Two sets nest if they share nothing, or if
// one has every item of the other.

// Sets are known by their position in the list that was arranged.
pub type Nesting {
  pub readonly around_item: List<Size?>,  // the smallest set that has each item
  pub readonly around_set: List<Size?>,   // the next set outward from each set
}

// Two sets that share an item, though each has one that the other lacks.
pub data Overlap { first: Size, second: Size }

// Each set lists different items from 0 up to `item_count`. Of two equal sets, the later is inside.
pub fn arrange(sets: [List<Size>], item_count: Size) -> Nesting {
  var around_item: List<Size?> = List.filled(item_count, none)
  var around_set: List<Size?> = List.filled(sets.size, none)

  // Larger sets are placed first, so a set nests only if its items all have the same set around
  // them by then.
  positions: List<Size> = List.filled_by(sets.size, at => at)
  for at in positions.sorted_by(position => -sets[position].size) {
    first = sets[at].first() else continue
    around = around_item[first]
    for item in sets[at] {
      if around_item[item] != around {
        other = separating_set(sets, around, around_item[item], item)
        fail Overlap { first: min(at, other), second: max(at, other) }
      }

      around_item[item] = at
    }

    around_set[at] = around
  }

  Nesting { around_item, around_set }
}

// Given the different sets around two items, returns one that has just one of those items.
fn separating_set(
  sets: [List<Size>],
  around_first: Size?,
  around_second: Size?,
  second: Size,
) -> Size {
  if around_first is some(set) and not sets[set].has(second) { return set }
  around_second else panic("the second item is in a smaller set than the first")
}
