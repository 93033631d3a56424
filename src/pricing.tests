import random
import ./cover { Contract }
import ./fixtures {
  a2, all_breakdowns, b1, b2, drawn_layer, drawn_market, empty_market, insure, market_with_spare,
}
import ./insurers { seats }
import ./market { set_cash }
import ./mill { Condition, Outcome }

const request = Request { buyer: 1, shaft: :b, layer: Layer { from: 0, to: 300 } }

fn view_of(market: Market, seat: Seat, frame: Frame, condition: Condition) -> View {
  View { market, seat, inspections: [Inspection { frame, condition }] }
}

test "a bid rises with the wear on the frame next door" {
  var last = 0
  for condition in Condition.all {
    bid = try view_of(empty_market(), 1, b1, condition).bid(b2)
    expect bid.premium > last
    last = bid.premium
  }
}

test "an insurer bids the average loss for a frame that its cover would pay for in full" {
  var market = empty_market()
  market.sign(request, Quote { seat: 2, premium: 5 })

  // B2 is worth £200, and runs with a chance of 0.855 * 0.925 * 0.9275 * 0.9275, so it loses
  // £63.93.
  expect view_of(market, 1, b1, :worn).bid(b2) == Quote { seat: 1, premium: 64 }
}

test "a seller asks more if the same jam would hit its own frames" {
  var market = empty_market()
  insure(edit market, :b, [1, 1])
  unexposed = try view_of(market, 2, b1, :worn).quote(request)
  insure(edit market, :b, [1, 1, 2])
  exposed = try view_of(market, 2, b1, :worn).quote(request)
  expect exposed.premium > unexposed.premium
}

test "an insurer unloads the shaft where it has seen a rickety frame" {
  var market = empty_market()
  for shaft in Shaft.all { insure(edit market, shaft, [1, 1]) }
  shaft = each(Shaft.all)
  expect view_of(market, 1, Frame { shaft, place: 1 }, :rickety).worst_risk()?.shaft == shaft
}

test "an insurer with nothing at risk wants no cover" {
  expect view_of(empty_market(), 1, b1, :rickety).worst_risk() is none
}

test "a buyer turns down dear cover, and cheap cover from a seller with no cash" {
  var market = empty_market()
  insure(edit market, :a, [2, 2, 2])
  set_cash(edit market, 2, 0)
  insure(edit market, :b, [1, 1])
  buyer = view_of(market, 1, b1, :worn)
  quotes = [Quote { seat: 2, premium: 5 }, Quote { seat: 3, premium: 60 }]
  expect buyer.choose(request, quotes) == quotes[1]
  expect buyer.choose(request, [Quote { seat: 3, premium: 250 }]) is none
}

test "a buyer takes the best of the quotes that it can pay for" {
  // The cheaper seller will have only £110, so the dearer one is the better buy.
  (poor, sound) = (Quote { seat: 3, premium: 5 }, Quote { seat: 2, premium: 41 })
  (spare_cash, chosen): (Int, Quote?) =
    each((41, sound), (40, poor), (5, poor), (4, none), (-5, none))
  var market = market_with_spare(1, spare_cash - 20)
  insure(edit market, :b, [1, 1])  // These earn the other £20.
  insure(edit market, :a, [3])
  set_cash(edit market, 3, 100)
  expect view_of(market, 1, b1, :rickety).choose(request, [sound, poor]) == chosen
}

test "an insurer doesn't ask for the same layer twice" {
  var market = empty_market()
  insure(edit market, :b, [1, 1])
  first = try view_of(market, 1, b1, :rickety).worst_risk()
  market.announce(first)
  expect view_of(market, 1, b1, :rickety).worst_risk() is some(second) and second != first
}

// What a change to a shaft's book would cost this insurer if there were no levy.
fn View.cost_without_levy(self, shaft: Shaft, changed: Book) -> F64 {
  scenarios = @forecast(shaft)
  @cost(@exposure(changed, scenarios)) - @cost(@exposure(@market.book(shaft), scenarios))
}

test "a bid counts the levy that the frame would add, before the markup" {
  // A2 is worth £200, and A3 £300.
  (has_a3, condition, levy, does_bid): (Bool, Condition, F64, Bool) =
    each((false, :sound, 0.0, true), (true, :sound, 100.0, true), (true, :rickety, 100.0, false))
  var market = empty_market()
  if has_a3 { insure(edit market, :a, [none, none, 3]) }
  view = view_of(market, 3, a2, condition)

  insure(edit market, :a, [none, 3])
  cost = view.cost_without_levy(:a, market.book(:a))
  wanted = try (1.1 * (cost + levy)).ceil().to_int()
  expect 1.1 * cost <= 200.0 and (wanted <= 200) == does_bid
  expect view.bid(a2) == if does_bid { Quote { seat: 3, premium: wanted } } else { none }
}

test "a buyer will pay more for a layer by just the levy that it saves" {
  var market = empty_market()
  insure(edit market, :b, [1, 1, 1])  // Its levy on £600 is £150, and the layer saves all of that.
  buyer = view_of(market, 1, b1, :worn)
  relief = -buyer.cost_without_levy(:b, buyer.book_with(request, 2))
  most = try (relief + 150.0).floor().to_int()
  expect buyer.choose(request, [Quote { seat: 2, premium: most }]) is not none
  expect buyer.choose(request, [Quote { seat: 2, premium: most + 1 }]) is none
}

test "a seller that pays a levy on the shaft quotes as if there were none" {
  var market = empty_market()
  insure(edit market, :b, [1, 1, 2, 2])
  seller = view_of(market, 2, b1, :worn)
  cost = seller.cost_without_levy(:b, seller.book_with(request, 2))
  expect seller.quote(request)?.premium == (1.1 * cost).ceil().to_int()
}

test "a seller counts as having its spare cash less its levies on every shaft, or nothing" {
  (spare_cash, counted) = each((400, 250), (120, 0), (-5, 0))
  var books = empty_market().books
  layer = Layer { from: 950, to: 1000 }
  books[0].cover.add(Contract { buyer: 2, seller: 3, layer, premium: 630 - spare_cash })

  var market = Market(books)
  insure(edit market, :a, [1, 2, 2])
  insure(edit market, :c, [none, none, none, 2])
  expect market.spare_cash(2) == spare_cash
  expect Shaft.all.map(shaft => market.book(shaft).levy(2)) == [100, 0, 50]

  // The layer would pay for both of these frames, which are worth £300.
  insure(edit market, :b, [1, 1])
  buyer = view_of(market, 1, b1, :worn)
  expect buyer.exposure(buyer.book_with(request, 2), buyer.forecast(:b)).worst == 300 - counted
}

// Any insurer in a drawn market. It has seen one frame of each shaft.
fn drawn_view(edit luck: random.Rng) -> View {
  inspections = Shaft.all.map(shaft => {
    Inspection {
      frame: Frame { shaft, place: luck.below(4) },
      condition: Condition.all[luck.below(3)],
    }
  })

  View { market: drawn_market(edit luck), seat: luck.below(seat_count), inspections }
}

fn View.loss_if(self, book: Book, outcome: Outcome) -> Int {
  @exposure(book, [Scenario { outcome, chance: 1.0 }]).worst
}

test "if no cover lapses, each figure is what that breakdown would cost after the bell" (
  seed: Int,
) {
  var luck = random.new(seed)
  view = drawn_view(edit luck)
  shaft = Shaft.all[luck.below(3)]
  var after_bell = copy view.market
  if not after_bell.pay_premiums().is_empty() { return }
  _ = after_bell.pay_levies()

  // A figure can be more than its insurer has, and then the breakdown takes all of that.
  cash_left = after_bell.cash[view.seat]
  book = view.market.book(shaft)
  var dearest = 0
  for outcome in all_breakdowns() {
    var market = copy after_bell
    cost = market.pay_for(shaft, outcome).borne[view.seat]
    expect cost == min(view.loss_if(book, outcome), cash_left)
    dearest = max(dearest, cost)
  }

  expect dearest == min(view.exposure(book, view.forecast(shaft)).worst, cash_left)
}

test "whichever frames an insurer wins, its bids pay for their losses on average" (seed: Int) {
  var luck = random.new(seed)
  view = drawn_view(edit luck)
  for shaft in Shaft.all {
    for place, listing in view.market.book(shaft).frames {
      if listing.policy is not none { continue }
      bid = view.bid(Frame { shaft, place }) else continue
      expect F64(bid.premium) >= view.forecast(shaft).sum(scenario => {
        if scenario.outcome.stops(place) { scenario.chance * F64(listing.value) } else { 0.0 }
      })
    }
  }
}

// The highest premium at which some shift would still leave the buyer better off.
fn View.dearest_worth_paying(self, wanted: Request, seller: Seat) -> Int {
  (book, covered) = (@market.book(wanted.shaft), @book_with(wanted, seller))
  gains = (all_breakdowns() + [fixtures.quiet]).map(outcome => {
    (@loss_if(book, outcome) + book.levy(@seat))
      - (@loss_if(covered, outcome) + covered.levy(@seat))
  })

  (gains.max() else panic("there are outcomes")) - 1
}

test "a buyer passes over just the quotes that can't leave it better off" (seed: Int) {
  var luck = random.new(seed)
  drawn = drawn_view(edit luck)

  // Only a buyer with little cash is nervous enough to pay so much.
  view = View { ..drawn, seat: try seats.min_by(seat => drawn.market.cash[seat]) }
  for _ in 0..10 {
    shaft = Shaft.all[luck.below(3)]
    wanted = Request {
      buyer: view.seat,
      shaft,
      layer: drawn_layer(edit luck, view.market.book(shaft)),
    }

    if view.market.refusal(wanted) is not none { continue }

    // Each seller asks the most that's worth paying it, or £1 more.
    var quotes = List<Quote>(), worthwhile = List<Quote>()
    for seat in seats.filter(seat => seat != view.seat) {
      dearest = view.dearest_worth_paying(wanted, seat)
      quote = Quote { seat, premium: max(dearest + luck.below(2), 1) }
      quotes.push(quote)
      if quote.premium <= dearest { worthwhile.push(quote) }
    }

    best = worthwhile
      .filter(quote => quote.premium <= view.market.spare_cash(view.seat))
      .map(quote => {
        (
          F64(quote.premium)
            + view.cost_of_change(view.weigh(shaft, view.book_with(wanted, quote.seat))),
          quote,
        )
      })
      .filter(((cost, _)) => cost < 0.0)
      .min_by(((cost, _)) => cost)
    expect view.choose(wanted, quotes) == best?.1
  }
}
