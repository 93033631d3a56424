// How a computer insurer prices risks and unloads them. Every decision is a method of a View.
import ./book { Book, Quote, levy_due, mill_loss }
import ./cover { Layer }
import ./insurers { Pounds, Seat, seat_count }
import ./market { Market, Request, layer_step, spare }
import ./mill { Frame, Inspection, Outcome, Shaft }
import ./odds { Scenario, chance_that }
import ./settlement { settle }

// All that one insurer knows. package.stet lets only the game make one, and no other module can
// change one, so an insurer's seat can't be paired with another's inspections.
pub type View {
  pub readonly market: Market,
  pub readonly seat: Seat,
  pub readonly inspections: List<Inspection>,
}

pub fn View.new(take market: Market, seat: Seat, take inspections: List<Inspection>) -> View {
  View { market, seat, inspections }
}

// `caution` is how much an insurer dislikes swings, and `markup` multiplies its costs into prices.
data Temperament { caution: F64, markup: F64 }

const temperaments: [Temperament; seat_count] = [
  Temperament { caution: 0.8, markup: 1.10 },  // The player's clerk
  Temperament { caution: 1.1, markup: 1.12 },  // Nervous
  Temperament { caution: 0.8, markup: 1.10 },  // Steady
  Temperament { caution: 0.6, markup: 1.10 },  // Bold
]

// An insurer feels this much richer than it is, so that one with no cash still has a price.
const nerve = 100

// A layer that no bill reaches today isn't free, since its buyer may take on more tomorrow. So a
// seller supposes that a jam would cost it at least this share of the layer's limit.
const least_share_lost_in_a_jam = 0.5

pub fn View.forecast(self, shaft: Shaft) -> List<Scenario> {
  odds.forecast(@market.book(shaft), shaft, @inspections)
}

// What the mill loses on this frame in an average shift, by this insurer's odds.
pub fn View.average_loss(self, frame: Frame) -> F64 {
  stop_chance = chance_that(@forecast(frame.shaft), outcome => outcome.stops(frame.place))
  stop_chance * F64(@market.book(frame.shaft).frames[frame.place].value)
}

// What an insurer stands to lose on one shaft in one shift.
pub data Exposure {
  losses: List<Int>,  // One for each scenario. These and the next three leave out the levy.
  mean: F64,
  variance: F64,
  worst: Int,
  levy: Pounds,
}

// Returns this insurer's loss in each scenario, including what a seller would fail to pay it. The
// others have what the bell will leave them as the market stands, even if `book` has a new deal.
// But it supposes that this insurer pays its own bills in full, or one that's nearly broke would
// think that every risk was free.
fn View.losses(self, book: Book, scenarios: [Scenario]) -> List<Int> {
  // However often a bill goes round, nobody stands to lose more than the mill did.
  claim result.size == scenarios.size
  claim every at, loss in result { 0 <= loss <= mill_loss(book, scenarios[at].outcome) }

  after_bell = @market.cash_after_bell()
  scenarios.map(scenario => {
    bill = book.bill(scenario.outcome)
    if bill.loss() == 0 { return 0 }

    var cash = copy after_bell
    cash[@seat] = bill.loss()
    settle(bill, book.cover, cash).borne[@seat]
  })
}

fn View.exposure(self, book: Book, scenarios: [Scenario]) -> Exposure {
  losses = @losses(book, scenarios)
  var mean = 0.0, mean_square = 0.0, worst = 0
  for at, loss in losses {
    chance = scenarios[at].chance
    mean += chance * F64(loss)
    mean_square += chance * F64(loss * loss)
    worst = max(worst, loss)
  }

  Exposure { losses, mean, variance: mean_square - mean * mean, worst, levy: book.levy(@seat) }
}

pub fn View.current_exposure(self, shaft: Shaft) -> Exposure {
  @exposure(@market.book(shaft), @forecast(shaft))
}

// An insurer's exposure on one shaft, before and after a bid or a deal that it's weighing.
pub data Change { before: Exposure, after: Exposure }

// Compares the shaft's book with `changed`.
fn View.weigh(self, shaft: Shaft, changed: Book) -> Change {
  scenarios = @forecast(shaft)
  Change { before: @exposure(@market.book(shaft), scenarios), after: @exposure(changed, scenarios) }
}

// What it would mean for this insurer if that seller took the layer, apart from the premium.
pub fn View.weigh_deal(self, request: Request, seller: Seat) -> Change {
  @weigh(request.shaft, @book_with(request, seller))
}

// The shaft's book as it would be if this seller took the layer.
fn View.book_with(self, request: Request, seller: Seat) -> Book {
  var book = copy @market.book(request.shaft)

  // allow(slow-guard): a shaft has room for only a few dozen contracts.
  book.cover.add(request.at(Quote { seat: seller, premium: 0 }))
  book
}

// The most that a change could save in one shift, in losses and levy.
fn Change.greatest_saving(self) -> Int {
  cuts = List.filled_by(@before.losses.size, at => @before.losses[at] - @after.losses[at])
  largest_cut = cuts.max() else panic("a forecast has scenarios")
  largest_cut + @before.levy - @after.levy
}

// What this insurer would pay each shift to be rid of an exposure's losses.
fn View.cost(self, exposure: Exposure) -> F64 {
  exposure.mean + temperaments[@seat].caution * exposure.variance / F64(@market.cash[@seat] + nerve)
}

// A levy is certain, so it counts pound for pound.
fn View.cost_of_change(self, change: Change) -> F64 {
  risk = @cost(change.after) - @cost(change.before)
  risk + F64(change.after.levy - change.before.levy)
}

// Returns none if the premium would be more than the risk could ever pay.
fn View.price(self, cost: F64, limit: Pounds) -> Quote? {
  claim (result is none) == (cost * temperaments[@seat].markup > F64(limit))

  // Nobody turns down a premium for a risk that would cost them nothing.
  claim if cost <= 0.0 { result is not none }

  wanted = cost * temperaments[@seat].markup
  if wanted > F64(limit) { return none }

  // The least premium is £1, even for a risk that this insurer's cover would pay for.
  Quote { seat: @seat, premium: wanted.ceil().to_int_clamped(1, limit) }
}

pub fn View.bid(self, frame: Frame) -> Quote? uses nothing {
  claim if result is some(bid) {
    bid.seat == @seat and 1 <= bid.premium <= @market.book(frame.shaft).frames[frame.place].value
  }

  // Whatever cover it holds, and whichever other frames it wins, a bid pays for the frame's losses.
  claim if result is some(bid) { F64(bid.premium) >= @average_loss(frame) }

  var insured = copy @market.book(frame.shaft)
  insured.frames[frame.place].policy = Quote { seat: @seat, premium: 0 }
  value = insured.frames[frame.place].value
  bid = try @price(@cost_of_change(@weigh(frame.shaft, insured)), value)

  // This floor is on the premium, so it comes after the markup. It only has to break even.
  break_even =
    @average_loss(frame).ceil().to_int(0, value) else panic("a chance is between 0 and 1")
  Quote { ..bid, premium: max(bid.premium, break_even) }
}

pub fn View.quote(self, request: Request) -> Quote? uses nothing {
  claim if result is some(quote) {
    quote.seat == @seat and 1 <= quote.premium <= request.layer.to - request.layer.from
  }

  cost = @cost_of_change(@weigh_deal(request, @seat))

  // This floor is a guess at what the layer will cost, so it's marked up like any other cost.
  jam_chance = chance_that(@forecast(request.shaft), outcome => outcome.is_jammed)
  least_cost = least_share_lost_in_a_jam * jam_chance * F64(request.layer.limit())
  @price(max(cost, least_cost), request.layer.limit())
}

// Of the quotes that this buyer can pay for and could gain by, returns the one that leaves it best
// off, which needn't be the cheapest if that seller is short of cash. Returns none if it would
// rather keep the risk.
pub fn View.choose(self, request: Request, quotes: [Quote]) -> Quote? uses nothing {
  claim if result is some(quote) { quotes.has(quote) and quote.premium <= spare(@market, @seat) }

  // There's some way for the shift to go in which the deal leaves the buyer better off. This
  // makes its own comparison, so that it doesn't share a slip with `weigh_deal`.
  claim if result is some(quote) {
    (book, covered) = (@market.book(request.shaft), @book_with(request, quote.seat))
    scenarios = @forecast(request.shaft)
    (without, with_deal) = (@losses(book, scenarios), @losses(covered, scenarios))
    any at in 0..scenarios.size {
      with_deal[at] + levy_due(covered, @seat) + quote.premium < without[at] + levy_due(book, @seat)
    }
  }

  spare_cash = @market.spare_cash(@seat)
  var best: Quote? = none, lowest_cost = 0.0
  for quote in quotes {
    invariant if best is some(chosen) {
      chosen.premium < @weigh_deal(request, chosen.seat).greatest_saving()
    }

    if quote.premium > spare_cash { continue }

    // A buyer with little cash is so nervous that it would pay more for safety than it could save.
    change = @weigh_deal(request, quote.seat)
    if quote.premium >= change.greatest_saving() { continue }

    cost = F64(quote.premium) + @cost_of_change(change)
    if cost < lowest_cost {
      best = quote
      lowest_cost = cost
    }
  }

  best
}

// Returns the layer that this insurer most wants to be rid of: the one that costs it most, beyond
// what a seller would ask who had inspected nothing. It doesn't ask for the same layer twice.
pub fn View.worst_risk(self) -> Request? uses nothing {
  claim if result is some(request) { may_ask(self, request) }

  sellers = @market.standing()
    .filter(seat => seat != @seat)
    .map(seat => View { market: @market, seat, inspections: [] })
  var worst: Request? = none, best_gain = 0.0
  for request in @possible_requests() {
    for seller in sellers {
      relief = -@cost_of_change(@weigh_deal(request, seller.seat))
      if relief <= best_gain { continue }

      guess = seller.quote(request) else continue
      gain = relief - F64(guess.premium)
      if gain > best_gain {
        worst = request
        best_gain = gain
      }
    }
  }

  worst
}

// An insurer asks for itself, for a layer that the market allows and that it hasn't asked for yet.
pub spec fn may_ask(view: View, request: Request) -> Bool {
  request.buyer == view.seat
    and view.market.refusal(request) is none
    and not view.market.requests.has(request)
}

fn View.possible_requests(self) -> List<Request> {
  claim every request in result { may_ask(self, request) }

  var requests = List<Request>()
  for shaft in Shaft.all {
    top = @market.book(shaft).value()
    for from in 0..top by layer_step {
      for to in from + layer_step..=top by layer_step {
        requests.push(Request { buyer: @seat, shaft, layer: Layer { from, to } })
      }
    }
  }

  requests.filter(request => @market.refusal(request) is none and not @market.requests.has(request))
}
