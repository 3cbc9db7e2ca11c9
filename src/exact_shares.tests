// A slow model of sharing, in exact fractions. It's written from the rules in NOTES.md, and uses
// none of the code in sharing.stet.
import ./sharing { Cap, Recipient }

// A fraction in its lowest terms.
pub data Fraction { top: Int, bottom: Int } where bottom > 0

pub fn Fraction.new(top: Int, bottom: Int = 1) -> Fraction {
  divisor = top.gcd(bottom)
  Fraction { top: top / divisor, bottom: bottom / divisor }
}

fn Fraction.plus(self, other: Fraction) -> Fraction {
  Fraction(@top * other.bottom + other.top * @bottom, @bottom * other.bottom)
}

fn Fraction.is_below(self, other: Fraction) -> Bool { @top * other.bottom < other.top * @bottom }

fn Fraction.whole(self) -> Int { @top / @bottom }

fn Fraction.remainder(self) -> Fraction { Fraction(@top % @bottom, @bottom) }

pub fn level_of(recipients: [Size], levels: [Fraction]) -> Fraction {
  var sum = Fraction(0)
  for at in recipients { sum = sum.plus(levels[at]) }
  sum
}

pub fn positions_of(recipients: [Recipient]) -> List<Size> {
  List.filled_by(recipients.size, at => at)
}

// Pours into all the open recipients at once, and closes each recipient or cap as it fills. It
// stops early if they all close.
pub fn poured(recipients: [Recipient], caps: [Cap], amount: Int) -> List<Fraction> {
  var vessels = caps + [Cap { recipients: positions_of(recipients), room: amount }]
  for at, recipient in recipients { vessels.push(Cap { recipients: [at], room: recipient.room }) }
  var levels = List.filled(recipients.size, Fraction(0))
  var speeds = recipients.map(recipient => Int(recipient.weight))
  loop {
    var filling = vessels.filter(vessel => vessel.recipients.any(at => speeds[at] > 0))
    filling.sort_with((a, b) => {
      time_to_fill(a, levels, speeds).is_below(time_to_fill(b, levels, speeds))
    })

    next = filling.first() else return levels
    time = time_to_fill(next, levels, speeds)
    for at, edit level in levels {
      level = level.plus(Fraction(speeds[at] * time.top, time.bottom))
    }

    for at in next.recipients { speeds[at] = 0 }
  }
}

fn time_to_fill(vessel: Cap, levels: [Fraction], speeds: [Int]) -> Fraction {
  level = level_of(vessel.recipients, levels)
  Fraction(
    vessel.room * level.bottom - level.top,
    level.bottom * vessel.recipients.sum(at => speeds[at]),
  )
}

// Tries every way of rounding the exact shares up or down, and returns the first that fits. They're
// tried in the order that favors the largest remainder, then the next largest, and so on.
pub fn rounded(recipients: [Recipient], caps: [Cap], amount: Int) -> List<Int> {
  exact = poured(recipients, caps, amount)
  var ranked = positions_of(recipients).filter(at => exact[at].bottom > 1)
  ranked.sort_with((a, b) => exact[b].remainder().is_below(exact[a].remainder()))
  reached = caps.filter(cap => level_of(cap.recipients, exact) == Fraction(cap.room))

  for choice in reverse 0..(1 << ranked.size) {
    var shares = exact.map(share => share.whole())
    for rank, at in ranked { shares[at] += (choice >> (ranked.size - 1 - rank)) & 1 }
    fits = shares.sum() == amount
      and caps.all(cap => cap.recipients.sum(at => shares[at]) <= cap.room)
      and reached.all(cap => cap.recipients.sum(at => shares[at]) == cap.room)
    if fits { return shares }
  }

  panic("some rounding fits")
}
