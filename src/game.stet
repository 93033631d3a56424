// A week at the mill. This is the only module that holds both the market and the secrets.
//
// The claims write out the rules' 6 shifts and £18 fee, and don't use `days` or `inspection_fee`.
// That's a second check, which fails if one of those is changed by mistake.
import random { Rng }
import ./book { Book, Quote, is_absent }
import ./cover { Contract }
import ./insurers { Pounds, Seat, seat_count, seats, you }
import ./market { Levy, Market, Request, inspection_fee, is_wound_up, layer_step, spare }
import ./mill { Frame, Inspection, Outcome, Shaft, frames_per_shaft }
import ./pricing { View }
import ./secrets { Secrets }
import ./settlement { Bill, Settlement }

// The mill works one shift on each of these.
pub const days = ["Monday", "Tuesday", "Wednesday", "Thursday", "Friday", "Saturday"]

pub type Game {
  pub readonly market: Market,
  pub readonly day: Size = 0,
  pub readonly has_inspected_today: Bool = false,
  secrets: Secrets,
}
  claim @day <= days.size
  // Whoever is ruined is wound up before that shift ends, and never does business again.
  claim is_wound_up(@market)
  // Only an inspection uses up the day's look, and only a shift brings another.
  claim every method except [inspect, work_shift] {
    @has_inspected_today == old @has_inspected_today
  }

pub fn Game.new(seed: Int) -> Game {
  var luck = random.new(seed)
  market = Market([deal_book(edit luck), deal_book(edit luck), deal_book(edit luck)])
  Game { market, secrets: Secrets(luck) }
}

fn deal_book(edit luck: Rng) -> Book {
  var values: [Pounds; frames_per_shaft] = [0; frames_per_shaft]
  for edit value in values { value = layer_step * luck.between(2, 6) }
  Book(values)
}

pub fn Game.is_over(self) -> Bool {
  claim result
    == (@day >= 6
      or @market.is_ruined[0]
      or every seat in 1..seat_count { @market.is_ruined[seat] })

  @day == days.size or @market.is_ruined[you] or @market.standing().size == 1
}

// One more shaft starts each day, until they're all turning.
pub fn Game.running_shafts(self) -> List<Shaft> { Shaft.all.filter(shaft => Int(shaft) <= @day) }

// A different insurer goes first each day, and wins any tie.
pub fn Game.turn_order(self) -> List<Seat> {
  claim every seat in seats {
    result.count(each => each == seat) == if @market.is_ruined[seat] { 0 } else { 1 }
  }

  @market.standing().sorted_by(seat => (seat - @day).floor_mod(seat_count))
}

pub fn Game.view(self, seat: Seat) -> View { View(@market, seat, @secrets.inspected_by(seat)) }

// Two games that differ only in what an insurer can't know get the same decisions from it.
pub proof fn secrets_change_no_decision(
  one: Game,
  other: Game,
  seat: Seat,
  frame: Frame,
  request: Request,
  quotes: [Quote],
) {
  require one.market == other.market
  require secrets.have_same_inspections(one.secrets, other.secrets, seat)

  claim one.view(seat).bid(frame) == other.view(seat).bid(frame)
  claim request.buyer == seat or one.view(seat).quote(request) == other.view(seat).quote(request)
  claim one.view(seat).worst_risk() == other.view(seat).worst_risk()
  claim one.view(seat).choose(request, quotes) == other.view(seat).choose(request, quotes)
}

pub type InspectionRefusal = already_seen | once_a_day | short_of_cash

// Returns the first reason why you can't inspect this frame now.
pub fn Game.inspection_refusal(self, frame: Frame) -> InspectionRefusal? {
  claim (result is none)
    == ((every seen in @view(you).inspections { seen.frame != frame })
      and not @has_inspected_today
      and @market.cash[you] >= 18)

  if @secrets.inspected_by(you).any(seen => seen.frame == frame) { return :already_seen }
  if @has_inspected_today { return :once_a_day }
  if @market.cash[you] < inspection_fee { return :short_of_cash }
  none
}

// You pay for a look at one more frame. Only the payment is public.
pub fn Game.inspect(edit self, frame: Frame) -> Inspection {
  require not @is_over()
  proved require @inspection_refusal(frame) is none

  claim @market.cash[you] == (old @market).cash[you] - 18
  claim result.frame == frame
  claim @view(you).inspections == (old self).view(you).inspections + [result]
  claim @has_inspected_today and @day == old @day

  // Opponents see nothing new, and the mill and its luck stay as they were dealt.
  claim every seat in 1..seat_count { secrets.have_same_inspections(@secrets, old @secrets, seat) }

  claim secrets.have_same_luck(@secrets, old @secrets)

  @market.pay_inspection_fee()
  @has_inspected_today = true
  @secrets.show(you, frame)
}

// Whichever frames you inspect in two games, and whatever you find, an opponent still can't tell
// them apart, so `secrets_change_no_decision` goes on applying to them. Nothing calls this. It
// exists only to be proved, since a claim can't itself make calls that edit a game.
pub fn inspections_stay_secret(
  edit one: Game,
  first: Frame,
  edit other: Game,
  second: Frame,
  seat: Seat,
) {
  proved require seat != you and one.market == other.market
  proved require secrets.have_same_inspections(one.secrets, other.secrets, seat)
  proved require one.inspection_refusal(first) is none and other.inspection_refusal(second) is none

  claim one.market == other.market
  claim secrets.have_same_inspections(one.secrets, other.secrets, seat)

  _ = one.inspect(first)
  _ = other.inspect(second)
}

pub fn Game.uninsured_frames(self, shaft: Shaft) -> List<Frame> {
  var frames = List<Frame>()
  for place, listing in @market.book(shaft).frames {
    if listing.policy is none { frames.push(Frame { shaft, place }) }
  }

  frames
}

// Gathers sealed prices in turn order: yours as given, and each opponent's from its own view.
fn Game.sealed_prices(self, yours: Pounds?, price: fn(View) -> Quote?) -> List<Quote> {
  @turn_order().filter_map(seat => {
    if seat == you { yours.map(premium => Quote { seat, premium }) } else { price(@view(seat)) }
  })
}

// Says whether these prices have yours, if you gave one and aren't ruined, and no other in your
// name.
spec fn Game.enters(self, prices: [Quote], yours: Pounds?) -> Bool {
  (every price in prices { price.seat != you or yours == price.premium })
    and if not @market.is_ruined[you] and yours is some(premium) {
      prices.has(Quote { seat: you, premium })
    }
}

pub data Tender { frame: Frame, bids: List<Quote>, winner: Quote? = none }

// Takes your bid for each frame. No bid is opened until they've all been made.
pub fn Game.hold_tenders(edit self, your_bids: [(Frame, Pounds?)]) -> List<Tender> {
  // Each opponent bids from its own view, as it was before any bid was opened.
  claim every tender in result {
    every bid in tender.bids {
      bid.seat == you or (old self).view(bid.seat).bid(tender.frame) == bid
    }
  }

  claim every tender in result {
    every seat in 1..seat_count {
      if not @market.is_ruined[seat] and (old self).view(seat).bid(tender.frame) is some(bid) {
        tender.bids.has(bid)
      }
    }
  }

  // Each frame is put up, and your bid for it is entered just as you made it.
  claim result.size == your_bids.size
  claim every at, tender in result {
    tender.frame == your_bids[at].0 and @enters(tender.bids, your_bids[at].1)
  }

  // The winner has a lowest of the opened bids, unless they were all too dear.
  claim every tender in result {
    if tender.winner is some(winner) {
      tender.bids.has(winner) and every bid in tender.bids { winner.premium <= bid.premium }
    } else {
      every bid in tender.bids {
        bid.premium > (old @market).books[Int(tender.frame.shaft)].frames[tender.frame.place].value
      }
    }
  }

  var tenders = your_bids.map(((frame, yours)) => {
    Tender { frame, bids: @sealed_prices(yours, view => view.bid(frame)) }
  })

  for edit tender in tenders {
    invariant every each in tenders {
      every bid in each.bids { not @market.is_ruined[bid.seat] }
    }

    tender.winner = @market.award(tender.frame, tender.bids)
  }

  tenders
}

pub fn Game.call_for_quotes(edit self, request: Request, yours: Pounds?) -> List<Quote> {
  require request.buyer != you or yours is none

  // Each opponent quotes from its own view, to which only the request has been added.
  claim @market.requests == old @market.requests + [request]
  claim @market.books == old @market.books and @market.cash == old @market.cash
  claim every quote in result {
    quote.seat == you or @view(quote.seat).quote(request) == quote
  }

  claim every seat in 1..seat_count {
    if seat != request.buyer
        and not @market.is_ruined[seat]
        and @view(seat).quote(request) is some(quote) {
      result.has(quote)
    }
  }

  // Your quote is entered just as you made it.
  claim @enters(result, yours)

  @market.announce(request)
  @sealed_prices(yours, view => if view.seat == request.buyer { none } else { view.quote(request) })
}

pub fn Game.sign(edit self, request: Request, quote: Quote) {
  proved require quote.premium <= spare(@market, request.buyer)

  // allow(slow-guard): a shaft has room for only a few dozen contracts.
  @market.sign(request, quote)
}

pub data Run { shaft: Shaft, outcome: Outcome, bill: Bill, settled: Settlement }

pub data Shift {
  lapsed: List<(Shaft, Contract)>,
  levies: List<Levy>,
  runs: List<Run>,
  ruined: List<Seat>,
}

pub fn Game.work_shift(edit self) -> Shift {
  require not @is_over()
  claim @day == old @day + 1
  claim every seat in seats {
    result.ruined.has(seat) == (@market.is_ruined[seat] and not (old @market).is_ruined[seat])
  }

  // Levies are paid once, after the premiums and lapses, and before any shaft runs.
  claim Market.pay_levies.calls.size == 1
  claim before Market.pay_levies(_) { Market.pay_premiums called }
  claim before Market.pay_for(_, _, _) { Market.pay_levies called }

  standing = @market.standing()
  lapsed = @market.pay_premiums()
  prove every seat in 0..seat_count {
    if @market.is_ruined[seat] {
      every book in @market.books { is_absent(book, seat) }
    }
  }

  prove every seat in 0..seat_count {
    if @market.is_ruined[seat] { @market.cash[seat] == 0 }
  } by {
    // It has no business on any shaft, so no premium reaches it.
    book.the_absent_earn_nothing(@market.books[0], seat)
    book.the_absent_earn_nothing(@market.books[1], seat)
    book.the_absent_earn_nothing(@market.books[2], seat)
  }

  levies = @market.pay_levies()
  var runs = List<Run>()
  for shaft in @running_shafts() {
    invariant every seat in 0..seat_count {
      if @market.is_ruined[seat] { @market.cash[seat] == 0 }
    }

    outcome = @secrets.spin(shaft)
    bill = @market.book(shaft).bill(outcome)
    runs.push(Run { shaft, outcome, bill, settled: @market.pay_for(shaft, outcome) })
  }

  ruined = standing.filter(seat => @market.is_ruined[seat])
  for at, seat in ruined {
    invariant every gone in 0..seat_count {
      if (old @market).is_ruined[gone] or ruined[..at].has(gone) {
        every book in @market.books { is_absent(book, gone) }
      }
    }

    @market.wind_up(seat)
  }

  @day += 1
  @has_inspected_today = false
  Shift { lapsed, levies, runs, ruined }
}
