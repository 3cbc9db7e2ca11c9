// What a user asks of an edit.
import ./figure { Figure }
import ./sharing { Kg }

// What the change is shared in proportion to.
pub type Basis = amounts | even | measure(Text)

pub data Request {
  figure: Figure,
  kg: Kg,
  basis: Basis = :amounts,
  holds: List<Figure> = [],
  rebalance: Bool = false,  // whether a lock around the total may be kept by moving its other rows
}
