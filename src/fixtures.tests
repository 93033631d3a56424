// Contracts for the tests, written briefly or generated.
import ./cover { Contract, Cover, Layer }
import ./insurers { Pounds, Seat, seat_count }

// Each deal is a buyer, a seller, and the two amounts of a layer.
pub fn cover_of(deals: [(Seat, Seat, Pounds, Pounds)]) -> Cover {
  var cover = Cover()
  for (buyer, seller, from, to) in deals {
    cover.add(Contract { buyer, seller, layer: Layer { from, to }, premium: 1 })
  }

  cover
}

// Amounts are small, so that generated layers often meet and form circles.
pub type Small = Int where 0 <= it <= 12

pub data Deal { buyer: Seat, seller: Seat, from: Small, extra_width: Small }

// Keeps the deals that the market would allow.
pub fn tangle_of(deals: [Deal]) -> Cover {
  var cover = Cover()
  for deal in deals {
    layer = Layer { from: deal.from, to: deal.from + 1 + deal.extra_width }
    if deal.buyer != deal.seller and cover.has_room(deal.buyer, layer) {
      cover.add(Contract { buyer: deal.buyer, seller: deal.seller, layer, premium: 1 })
    }
  }

  cover
}
