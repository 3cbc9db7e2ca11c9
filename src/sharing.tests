import random
import ./exact_shares { Fraction, level_of, positions_of, poured, rounded }

fn uncapped(weights: [Int]) -> List<Recipient> {
  weights.map(weight => Recipient { weight, room: Int.max_value() })
}

test "what's left goes to the largest remainders, and to the earlier of two that tie" {
  expect Pool(uncapped([1, 1, 1]), []).share(100) == [34, 33, 33]
  expect Pool(uncapped([10, 0, 26, 64]), []).share(10) == [1, 0, 3, 6]
}

test "a full recipient leaves the rest to the others" {
  recipients = [Recipient { weight: 8, room: 10 }] + uncapped([1, 2])
  expect Pool(recipients, []).share(100) == [10, 30, 60]
}

test "what a full cap can't take goes to all the others, and not just to its neighbors" {
  caps = [Cap { recipients: [0, 1, 2], room: 90 }, Cap { recipients: [0, 1], room: 20 }]
  pool = Pool(uncapped([1, 3, 2, 2]), caps)
  expect pool.share(100) == [5, 15, 40, 40]
  expect pool.share(200) == [5, 15, 70, 110]
}

test "rounding doesn't overfill a cap that the exact shares fit" {
  expect Pool(uncapped([1, 1, 1, 1, 1]), [Cap { recipients: [0, 1], room: 1 }]).share(2)
    == [1, 0, 1, 0, 0]
}

test "a cap that the exact shares reach is filled, though others have larger remainders" {
  pool = Pool(uncapped([2, 2, 2, 3, 3]), [Cap { recipients: [0, 1, 2], room: 1 }])
  expect pool.share(2) == [1, 0, 0, 1, 0]
}

test "a spare kilogram passes over a cap that the larger remainders have filled" {
  pool = Pool(uncapped([6, 7, 6, 5, 6]), [Cap { recipients: [0, 1, 2], room: 2 }])
  expect pool.share(3) == [1, 1, 0, 0, 1]
}

test "the caps that stop a pool from taking more are known" {
  caps = [
    Cap { recipients: [0, 1], room: 50 },
    Cap { recipients: [0], room: 7 },
    Cap { recipients: [2], room: 3 },
  ]
  pool = Pool(uncapped([1, 0, 1]), caps)
  expect pool.capacity() == 10 and pool.full_caps() == [1, 2]
}

test "the largest amounts and weights are shared exactly" {
  most = Int.max_value()
  pool =
    Pool(uncapped([most, most, most, most, 1]), [Cap { recipients: [0, 1, 2, 3], room: most - 9 }])
  expect pool.share(most) == [most / 4 - 1, most / 4 - 1, most / 4 - 2, most / 4 - 2, 9]
  expect Pool(uncapped([most, most, most, 1]), [Cap { recipients: [0, 1, 2], room: 3 }]).share(most)
    == [1, 1, 1, most - 3]
}

fn random_caps(recipients: [Size], edit rng: random.Rng) -> List<Cap> {
  var caps = List<Cap>()
  while rng.below(5) < 2 {
    caps.push(Cap { recipients, room: rng.below(12 * recipients.size + 1) })
  }

  if recipients.size > 1 {
    cut = 1 + rng.below(recipients.size - 1)
    caps.append(random_caps(recipients[..cut], edit rng))
    caps.append(random_caps(recipients[cut..], edit rng))
  }

  rng.shuffle(edit caps)
  caps
}

fn check_random_pool(edit rng: random.Rng, weight_count: Int) {
  recipients = List.filled_by(rng.below(10), _ => {
    Recipient { weight: rng.below(weight_count), room: rng.below(30) }
  })

  var order = positions_of(recipients)
  rng.shuffle(edit order)
  caps = random_caps(order, edit rng)
  pool = Pool(recipients, caps)
  expect Fraction(pool.capacity()) == level_of(order, poured(recipients, caps, 1000))

  amount = rng.below(pool.capacity() + 1)
  shares = pool.share(amount)
  expect shares.sum() == amount
  expect caps.all(cap => cap.recipients.sum(at => shares[at]) <= cap.room)
  for at, exact in poured(recipients, caps, amount) {
    expect shares[at] <= recipients[at].room
    expect (shares[at] * exact.bottom - exact.top).abs() < exact.bottom
  }

  expect shares.map(share => Int(share)) == rounded(recipients, caps, amount)
}

test "shares add up, fit every cap, and are the model's to the kilogram" {
  weight_count = each(8, 3)  // With few weights, remainders often tie.
  var rng = random.new(1)
  for _ in 0..5000 { check_random_pool(edit rng, weight_count) }
}

fn with_rooms(rooms: [Int]) -> List<Recipient> { rooms.map(room => Recipient { weight: 1, room }) }

test "the second side gives way to a tie, and the first only when the second can't" {
  ties = [Tie { recipients: [0, 2], lead: 10, lag: 99 }]
  exchange = Exchange(uncapped([3, 1]), with_rooms([50, 50]), ties)
  expect exchange.share(20) == ([15, 5], [10, 10])
  expect exchange.share(60) == ([45, 15], [35, 25])
  expect exchange.share(100) == ([60, 40], [50, 50])
}

test "what only a tie's own recipients can use is kept for them" {
  ties = [Tie { recipients: [0, 2], lead: 99, lag: 10 }]
  exchange = Exchange(uncapped([1, 9]), with_rooms([50, 20]), ties)
  expect exchange.share(30) == ([3, 27], [13, 17])
  expect exchange.share(60) == ([30, 30], [40, 20])
}

test "a spare kilogram passes over a recipient that the other side can't make up for" {
  ties = [Tie { recipients: [0, 1, 5], lead: 0, lag: 0 }]
  exchange = Exchange(uncapped([1, 1, 1, 1, 1]), with_rooms([1, 9]), ties)
  expect exchange.share(2) == ([1, 0, 1, 0, 0], [1, 1])
}

test "the ties that stop an exchange from taking more are known" {
  ties = [
    Tie { recipients: [0, 3], lead: 5, lag: 99 },
    Tie { recipients: [1, 4], lead: 99, lag: 7 },
    Tie { recipients: [], lead: 0, lag: 0 },
  ]
  leading = Exchange(with_rooms([99, 2, 1]), with_rooms([10, 50, 50]), ties)
  expect leading.capacity() == 18 and leading.full_ties() == [0]
  lagging = Exchange(with_rooms([99, 2, 99]), with_rooms([10, 50, 50]), ties)
  expect lagging.capacity() == 69 and lagging.full_ties() == [1]
}

test "the largest amounts and weights are exchanged exactly" {
  most = Int.max_value()
  first = [Recipient { weight: most, room: most - 10 }, Recipient { weight: most, room: 10 }]
  ties = [Tie { recipients: [1, 2, 3], lead: most, lag: 3 }]
  exchange = Exchange(first, uncapped([most, most, 1]), ties)
  expect exchange.capacity() == most
  expect exchange.share(most) == ([most - 10, 10], [7, 6, most - 13])
}

test "an exchange is quick even if thousands of its ties fill" {
  count = 20_000
  ties: List<Tie> =
    List.filled_by(count, at => Tie { recipients: [at, count + 1 + at], lead: 1, lag: 0 })
  first = uncapped(List.filled(count + 1, 1))
  exchange = Exchange(first, with_rooms(List.filled(count, 1) + [count + 5]), ties)
  expect exchange.share(2 * count + 5)
    == (List.filled(count, 2) + [5], List.filled(count, 1) + [count + 5])
}
