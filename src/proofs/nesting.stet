// Why placing the sets one at a time finds two that cross, if there are any.
part of nesting

// The placed sets nest, and `around` has the smallest of them for each item.
spec fn is_arranged(sets: [List<Size>], placed: [Size], around: [Size?]) -> Bool {
  every set in placed { set < sets.size }
    and every a in placed {
      every b in placed { not cross(sets[a], sets[b]) }
    }
    and every item in 0..around.size {
      if around[item] is some(set) { placed.has(set) and sets[set].has(item) }
    }
    and every set in placed {
      every item in sets[set] {
        item < around.size
          and around[item] is some(smallest)
          and is_inside(sets[smallest], sets[set])
      }
    }
    and every a in 0..around.size {
      every b in 0..around.size {
        if around[a] is some(set_a)
            and around[b] is some(set_b)
            and sets[set_a].has(b)
            and sets[set_b].has(a) {
          set_a == set_b
        }
      }
    }
}

// A set can be placed if its items all had the same set around them.
proof fn placing_keeps_arranged(
  sets: [List<Size>],
  placed: [Size],
  earlier: [Size?],
  later: [Size?],
  at: Size,
  around: Size?,
) {
  require at < sets.size and is_arranged(sets, placed, earlier) and later.size == earlier.size
  require every item in sets[at] { item < earlier.size and earlier[item] == around }
  require every item in 0..later.size {
    later[item] == if sets[at].has(item) { some(at) } else { earlier[item] }
  }

  claim is_arranged(sets, placed + [at], later)
}

// A set that's no smaller than another, and has just one of two of its items, crosses it.
proof fn larger_set_crosses(smaller: [Size], larger: [Size], one: Size, other: Size) {
  require has_no_repeats(larger) and larger.size >= smaller.size
  require smaller.has(one) and smaller.has(other) and larger.has(one) != larger.has(other)
  claim cross(smaller, larger) and cross(larger, smaller)

  if is_inside(larger, smaller) { pigeonhole(larger, item => item, smaller) }
}
