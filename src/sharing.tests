import random

fn uncapped(weights: [Int]) -> List<Part> {
  weights.map(weight => Part { weight, room: Int.max_value() })
}

test "what's left goes to the largest remainders, and to the earlier of two that tie" {
  expect Pool(uncapped([1, 1, 1]), []).share(100) == [34, 33, 33]
  expect Pool(uncapped([10, 0, 26, 64]), []).share(10) == [1, 0, 3, 6]
}

test "a full part leaves the rest to the others" {
  parts = [Part { weight: 8, room: 10 }] + uncapped([1, 2])
  expect Pool(parts, []).share(100) == [10, 30, 60]
}

test "what a full cap can't take goes to all the others, and not just to its neighbors" {
  caps = [Cap { parts: [0, 1, 2], room: 90 }, Cap { parts: [0, 1], room: 20 }]
  pool = Pool(uncapped([1, 3, 2, 2]), caps)
  expect pool.share(100) == [5, 15, 40, 40]
  expect pool.share(200) == [5, 15, 70, 110]
}

test "rounding doesn't overfill a cap that the exact shares fit" {
  expect Pool(uncapped([1, 1, 1, 1, 1]), [Cap { parts: [0, 1], room: 1 }]).share(2)
    == [1, 0, 1, 0, 0]
}

test "the caps that stop a pool from taking more are known" {
  caps = [Cap { parts: [0, 1], room: 50 }, Cap { parts: [0], room: 7 }, Cap { parts: [2], room: 3 }]
  pool = Pool(uncapped([1, 0, 1]), caps)
  expect pool.capacity() == 10 and pool.full_caps() == [1, 2]
}

test "the largest amounts and weights are shared exactly" {
  most = Int.max_value()
  pool = Pool(uncapped([most, most, most, most, 1]), [Cap { parts: [0, 1, 2, 3], room: most - 9 }])
  expect pool.share(most) == [most / 4 - 1, most / 4 - 1, most / 4 - 2, most / 4 - 2, 9]
  expect Pool(uncapped([most, most, most, 1]), [Cap { parts: [0, 1, 2], room: 3 }]).share(most)
    == [1, 1, 1, most - 3]
}

// The model pours into all the open parts at once, and closes each part or cap as it fills. It
// stops early if they all close.
fn poured(parts: [Part], caps: [Cap], amount: Int) -> List<F64> {
  var vessels = caps + [Cap { parts: List.filled_by(parts.size, at => at), room: amount }]
  for at, part in parts { vessels.push(Cap { parts: [at], room: part.room }) }
  var levels = List.filled(parts.size, 0.0), speeds = parts.map(part => F64(part.weight))
  loop {
    filling = vessels.filter(vessel => vessel.parts.any(at => speeds[at] > 0.0))
    next = filling.min_by(vessel => time_to_fill(vessel, levels, speeds)) else return levels
    time = time_to_fill(next, levels, speeds)
    for at in 0..parts.size { levels[at] += speeds[at] * time }
    for at in next.parts { speeds[at] = 0.0 }
  }
}

fn time_to_fill(vessel: Cap, levels: [F64], speeds: [F64]) -> F64 {
  (F64(vessel.room) - vessel.parts.sum(at => levels[at])) / vessel.parts.sum(at => speeds[at])
}

fn random_caps(parts: [Size], edit rng: random.Rng) -> List<Cap> {
  var caps = List<Cap>()
  while rng.below(5) < 2 {
    caps.push(Cap { parts, room: rng.below(12 * parts.size + 1) })
  }

  if parts.size > 1 {
    cut = 1 + rng.below(parts.size - 1)
    caps.append(random_caps(parts[..cut], edit rng))
    caps.append(random_caps(parts[cut..], edit rng))
  }

  rng.shuffle(edit caps)
  caps
}

test "shares add up, fit every cap, and are less than a kilogram from the model's" {
  var rng = random.new(1)
  for _ in 0..5000 {
    parts = List.filled_by(rng.below(10), _ => Part { weight: rng.below(8), room: rng.below(30) })
    var order: List<Size> = List.filled_by(parts.size, at => at)
    rng.shuffle(edit order)
    caps = random_caps(order, edit rng)
    pool = Pool(parts, caps)
    expect F64(pool.capacity()) == poured(parts, caps, 1000).sum().round()

    amount = rng.below(pool.capacity() + 1)
    shares = pool.share(amount)
    expect shares.sum() == amount
    expect caps.all(cap => cap.parts.sum(at => shares[at]) <= cap.room)
    for at, exact in poured(parts, caps, amount) {
      expect shares[at] <= parts[at].room and (F64(shares[at]) - exact).abs() < 0.9999
    }
  }
}
