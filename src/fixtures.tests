// Frames, contracts, markets and outcomes for the tests.
import random
import ./book { Book, Quote }
import ./cover { Contract, Cover, Layer }
import ./insurers { Amounts, Pounds, Seat, seat_count }
import ./market { Market, Request, layer_step, starting_cash }
import ./mill { Frame, Outcome, Shaft, frames_per_shaft }

pub const a1 = Frame { shaft: :a, place: 0 }
pub const a2 = Frame { shaft: :a, place: 1 }
pub const a3 = Frame { shaft: :a, place: 2 }
pub const b1 = Frame { shaft: :b, place: 0 }
pub const b2 = Frame { shaft: :b, place: 1 }

pub fn on_shaft_a(buyer: Seat, from: Pounds, to: Pounds) -> Request {
  Request { buyer, shaft: :a, layer: Layer { from, to } }
}

// Each deal is a buyer, a seller, and the two amounts of a layer.
pub fn cover_of(deals: [(Seat, Seat, Pounds, Pounds)]) -> Cover {
  var cover = Cover()
  for (buyer, seller, from, to) in deals {
    cover.add(Contract { buyer, seller, layer: Layer { from, to }, premium: 1 })
  }

  cover
}

// Amounts are small, so that generated layers often meet and form circles.
pub type Small = Int where 0 <= it <= 12

pub fn amounts(small: [Small; seat_count]) -> Amounts { [small[0], small[1], small[2], small[3]] }

pub data Deal { buyer: Seat, seller: Seat, from: Small, extra_width: Small }

// Keeps the deals that the market would allow.
pub fn tangle_of(deals: [Deal]) -> Cover {
  var cover = Cover()
  for deal in deals {
    layer = Layer { from: deal.from, to: deal.from + 1 + deal.extra_width }
    if deal.buyer != deal.seller and cover.has_room(deal.buyer, layer) {
      cover.add(Contract { buyer: deal.buyer, seller: deal.seller, layer, premium: 1 })
    }
  }

  cover
}

// Every shaft has frames worth 100, 200, 300 and 400, and nothing is insured.
pub fn empty_market() -> Market {
  book = Book([100, 200, 300, 400])
  Market([book, book, book])
}

// The same, but this insurer already pays so much for cover on shaft C that it has this to spare.
pub fn market_with_spare(buyer: Seat, spare_cash: Int) -> Market {
  var books = empty_market().books
  books[Int(Shaft.c)].cover.add(Contract {
    buyer,
    seller: (buyer + 1) % seat_count,
    layer: Layer { from: 0, to: 1000 },
    premium: starting_cash - spare_cash,
  })

  Market(books)
}

// Gives the frames of a shaft to these insurers, in order. A none leaves that frame as it is.
pub fn insure(edit market: Market, shaft: Shaft, insurers: [Seat?], premium: Pounds = 10) {
  for place, insurer in insurers {
    seat = insurer else continue
    expect market.award(Frame { shaft, place }, [Quote { seat, premium }]) is not none
  }
}

pub const quiet = Outcome { snapped: [false, false, false, false] }
pub const first_snaps = Outcome { snapped: [true, false, false, false] }
pub const first_jams = Outcome { ..first_snaps, is_jammed: true }

// Ruins an insurer by a jam on shaft A, all of whose frames it takes over.
pub fn ruin(edit market: Market, seat: Seat) {
  insure(edit market, :a, [seat; 4])
  _ = market.pay_for(:a, first_jams)
  market.wind_up(seat)
}

// Frames and cover are dealt out by chance, at any premium that the rules allow. Up to two shifts
// have run since and ruined nobody, so there are often circles, levies and insurers with little
// cash.
pub fn drawn_market(edit luck: random.Rng) -> Market {
  var books = empty_market().books
  for edit book in books {
    for edit listing in book.frames {
      listing.value = layer_step * luck.between(2, 6)
      if luck.below(5) == 0 { continue }
      listing.policy = Quote {
        seat: luck.below(seat_count),
        premium: luck.between(1, listing.value),
      }
    }

    for _ in 0..luck.below(10) {
      (buyer, seller) = (luck.below(seat_count), luck.below(seat_count))
      layer = drawn_layer(edit luck, book)
      if buyer == seller or not book.cover.has_room(buyer, layer) { continue }
      book.cover.add(Contract { buyer, seller, layer, premium: luck.between(1, layer.limit()) })
    }
  }

  var market = Market(books)
  for _ in 0..luck.below(3) {
    _ = market.pay_premiums()
    _ = market.pay_levies()
    for shaft in Shaft.all {
      var later = market
      _ = later.pay_for(shaft, all_breakdowns()[luck.below(30)])
      if not later.is_ruined.has(true) { market = later }
    }
  }

  market
}

pub fn drawn_layer(edit luck: random.Rng, book: Book) -> Layer {
  steps = book.value() / layer_step
  from = luck.below(steps)
  Layer { from: from * layer_step, to: luck.between(from + 1, steps) * layer_step }
}

// Every set of threads that can snap, with and without a jam.
pub fn all_breakdowns() -> List<Outcome> {
  var outcomes = List<Outcome>()
  for threads in 1..1 << frames_per_shaft {
    snapped = [(threads & 1) > 0, (threads & 2) > 0, (threads & 4) > 0, (threads & 8) > 0]
    outcomes.extend([Outcome { snapped }, Outcome { snapped, is_jammed: true }])
  }

  outcomes
}
