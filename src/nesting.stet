// Arranges sets of items by which lies inside which. Two sets nest if they share nothing, or if
// one has every item of the other.
part proofs/nesting

// Sets are known by their position in the list that was arranged.
pub type Nesting {
  pub readonly around_item: List<Size?>,  // the smallest set that has each item
  pub readonly around_set: List<Size?>,   // the next set outward from each set
}

// Two sets that share an item, though each has one that the other lacks.
pub data Overlap { first: Size, second: Size }

// Whether two sets overlap without nesting.
pub spec fn cross(a: [Size], b: [Size]) -> Bool {
  any item in a { b.has(item) }
    and any item in a { not b.has(item) }
    and any item in b { not a.has(item) }
}

pub spec fn is_inside(inner: [Size], outer: [Size]) -> Bool {
  every item in inner { outer.has(item) }
}

pub spec fn has_no_repeats(items: [Size]) -> Bool { items.all_distinct(item => item) }

// Each set lists different items from 0 up to `item_count`. Of two equal sets, the later is inside.
pub fn arrange(sets: [List<Size>], item_count: Size) -> Nesting {
  claim if succeeds {
    every a in sets {
      every b in sets { not cross(a, b) }
    }
  }

  claim if fails overlap and every set in sets { has_no_repeats(set) } {
    overlap.first < overlap.second < sets.size and cross(sets[overlap.first], sets[overlap.second])
  }

  var around_item: List<Size?> = List.filled(item_count, none)
  var around_set: List<Size?> = List.filled(sets.size, none)

  // Larger sets are placed first, so a set nests only if its items all have the same set around
  // them by then.
  order = largest_first(sets)
  for done, at in order {
    invariant is_arranged(sets, order[..done], around_item)

    around_set[at] = place(sets, at, edit around_item, proof_only(order[..done]))
  }

  Nesting { around_item, around_set }
}

// Of sets that don't nest, finds the first that crosses an earlier one, and the first that it
// crosses.
pub fn first_overlap(sets: [List<Size>], item_count: Size) -> Overlap {
  claim result.first < result.second < sets.size and cross(sets[result.first], sets[result.second])

  positions: List<Size> = List.filled_by(sets.size, at => at)
  second = positions.partition_point(at => all_nest(sets[..=at], item_count))
  items = Set.of(sets[second])
  first = sets[..second].find_where(set => {
    set.any(item => items.has(item))
      and set.any(item => not items.has(item))
      and not Set.of(set).has_all(items)
  })

  Overlap { first: first else panic("the earlier sets nest without it"), second }
}

fn all_nest(sets: [List<Size>], item_count: Size) -> Bool {
  _ = arrange(sets, item_count) catch _ { return false }
  true
}

fn largest_first(sets: [List<Size>]) -> List<Size> {
  claim every at in result { at < sets.size }
  claim every at in 0..sets.size { result.has(at) }
  claim every later in 0..result.size {
    every at in 0..later {
      result[at] != result[later] and sets[result[at]].size >= sets[result[later]].size
    }
  }

  positions: List<Size> = List.filled_by(sets.size, at => at)
  positions.sorted_by(position => -sets[position].size)
}

// Puts a set inside those that have been placed, and returns the next one outward from it.
fn place(
  sets: [List<Size>],
  at: Size,
  edit around_item: List<Size?>,
  placed: ProofOnly<List<Size>>,
) -> Size? {
  proved require at < sets.size and not placed.has(at) and is_arranged(sets, placed, around_item)
  proved require every other in placed { sets[other].size >= sets[at].size }
  claim if succeeds { is_arranged(sets, placed + [at], around_item) }
  claim if fails overlap and every set in sets { has_no_repeats(set) } {
    overlap.first < overlap.second < sets.size and cross(sets[overlap.first], sets[overlap.second])
  }

  first = sets[at].first() else return none
  around = around_item[first]
  for done, item in sets[at] {
    invariant every other in 0..around_item.size {
      around_item[other]
        == if sets[at][..done].has(other) { some(at) } else { (old around_item)[other] }
    }

    if around_item[item] != around {
      other = separating_set(sets, around, around_item[item], item)
      proof if every set in sets { has_no_repeats(set) } {
        prove around_item[item] == (old around_item)[item]
        prove placed.has(other) and sets[other].has(first) != sets[other].has(item)
        larger_set_crosses(sets[at], sets[other], first, item)
      }

      fail Overlap { first: min(at, other), second: max(at, other) }
    }

    around_item[item] = at
  }

  proof placing_keeps_arranged(sets, placed, old around_item, around_item, at, around)
  around
}

// Given the different sets around two items, returns one that has just one of those items.
fn separating_set(
  sets: [List<Size>],
  around_first: Size?,
  around_second: Size?,
  second: Size,
) -> Size {
  if around_first is some(set) and not sets[set].has(second) { return set }
  around_second else panic("the second item is in a smaller set than the first")
}
