test "each item and set gets the smallest set around it" {
  nesting = arrange([[1], [0, 1, 2], [], [1, 2], [2, 1], [4]], 5)
  expect nesting.around_item == [1, 0, 4, none, 5]
  expect nesting.around_set == [4, none, none, 1, 3, none]
}

fn items_of(bits: Int) -> List<Size> {
  items: List<Size> = [0, 1, 2, 3]
  items.filter(item => ((bits >> item) & 1) == 1)
}

fn cross(a: [Size], b: [Size]) -> Bool {
  a.any(item => b.has(item)) and a.any(item => not b.has(item)) and b.any(item => not a.has(item))
}

test "any four sets of four items are refused just if two cross, and those two are named" {
  for bits in 0..65_536 {
    sets = [0, 4, 8, 12].map(shift => items_of(bits >> shift))
    _ = arrange(sets, 4) catch overlap {
      expect cross(sets[overlap.first], sets[overlap.second])
      continue
    }

    expect not sets.any(a => sets.any(b => cross(a, b)))
  }
}

test "the first overlap is the one that's met first, if the sets are added in turn" {
  for bits in 0..65_536 by 7 {
    sets = [0, 4, 8, 12].map(shift => items_of(bits >> shift))
    pairs = [(0, 1), (0, 2), (1, 2), (0, 3), (1, 3), (2, 3)]
    (first, second) = pairs.first_where(((a, b)) => cross(sets[a], sets[b])) else continue
    expect first_overlap(sets, 4) == Overlap { first, second }
  }
}
