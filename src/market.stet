// All that's public, and every movement of money. This file has the market and the morning's
// trading, bell.stet has the premiums, lapses and levies, and breakdowns.stet the bills and ruin.
part bell, breakdowns

import ./book {
  Book, Quote, earnings, insured_loss, is_absent, kept_risk, levy_due, mill_loss, policy_premiums,
}
import ./cover { Contract, Layer, as_buyer, as_seller, cost_of_cover, part_between }
import ./insurers { Amounts, Pounds, Seat, seat_count, seats, you }
import ./mill { Frame, Outcome, Shaft, shaft_count }
import ./settlement { Settlement, falls_short, settle }

pub const starting_cash = 600

// Layers begin and end at multiples of this, as frames' values do.
pub const layer_step = 50

// It divides evenly among one, two or three opponents.
pub const inspection_fee = 18

pub type Market {
  pub readonly books: [Book; shaft_count],
  pub readonly cash: Amounts = [starting_cash; seat_count],
  pub readonly is_ruined: [Bool; seat_count] = [false; seat_count],
  pub readonly requests: List<Request> = [],  // Every call for quotes so far.
  pub readonly mill_premiums: Int = 0,
  pub readonly mill_losses: Int = 0,
  pub readonly unpaid: Int = 0,
  pub readonly levies_paid: Int = 0,  // The total so far, without what was forgiven.
}
  // Money only enters as the mill's premiums, and only leaves as levies and the part of its losses
  // that's paid.
  claim @cash.sum()
    == seat_count * starting_cash + @mill_premiums - (@mill_losses - @unpaid) - @levies_paid

pub fn Market.new(take books: [Book; shaft_count]) -> Market { Market { books } }

pub fn Market.book(self, shaft: Shaft) -> read Book { @books[Int(shaft)] }

// The insurers that aren't ruined.
pub fn Market.standing(self) -> List<Seat> { seats.filter(seat => not @is_ruined[seat]) }

// An insurer's cash plus its net premiums on all three shafts. It may be below zero.
pub spec fn spare(market: Market, seat: Seat) -> Int {
  market.cash[seat] + market.books.sum(book => earnings(book, seat))
}

// The highest premium that an insurer may sign for.
pub fn Market.spare_cash(self, seat: Seat) -> Int {
  claim result == spare(self, seat)

  @cash[seat] + @books.sum(book => book.net_premiums(seat))
}

// The richest of the insurers that aren't ruined.
pub fn Market.leaders(self) -> List<Seat> {
  claim every seat in seats {
    result.has(seat)
      == (not @is_ruined[seat]
        and every other in seats { @is_ruined[other] or @cash[other] <= @cash[seat] })
  }

  standing = @standing()
  standing.filter(seat => standing.all(other => @cash[other] <= @cash[seat]))
}

// Gives a frame to the lowest bid, or the first of several. The mill won't pay more for a shift's
// cover than it would lose by a stop, so it may take none.
pub fn Market.award(edit self, frame: Frame, bids: [Quote]) -> Quote? {
  spec value = (old @books)[Int(frame.shaft)].frames[frame.place].value
  claim @books[Int(frame.shaft)].frames[frame.place].policy == result
  claim if result is some(winner) {
    bids.has(winner)
      and winner.premium <= value
      and every bid in bids { winner.premium <= bid.premium }
  } else {
    every bid in bids { bid.premium > value }
  }

  edit listing = @books[Int(frame.shaft)].frames[frame.place]
  listing.policy = bids.filter(bid => bid.premium <= listing.value).min_by(bid => bid.premium)
  listing.policy
}

// A call for quotes on a layer of the buyer's bills from one shaft.
pub data Request { buyer: Seat, shaft: Shaft, layer: Layer }

pub fn Request.at(self, quote: Quote) -> Contract {
  Contract { buyer: @buyer, seller: quote.seat, layer: @layer, premium: quote.premium }
}

pub type Refusal = off_step | above_shaft_value | already_covered

pub fn Market.refusal(self, request: Request) -> Refusal? {
  Request { buyer, shaft, layer } = request
  if layer.from % layer_step != 0 or layer.to % layer_step != 0 { return :off_step }
  if layer.to > @book(shaft).value() { return :above_shaft_value }
  if not @book(shaft).cover.has_room(buyer, layer) { return :already_covered }
  none
}

pub fn Market.announce(edit self, request: Request) { @requests.push(request) }

pub fn Market.sign(edit self, request: Request, quote: Quote) {
  require @refusal(request) is none
  require not @is_ruined[request.buyer] and not @is_ruined[quote.seat]

  // Nobody signs for a premium that's above their spare cash.
  proved require quote.premium <= spare(self, request.buyer)

  // The contract is the one that was agreed, and no money moves until the shift starts.
  claim @books[Int(request.shaft)].cover.contracts
    == (old @books)[Int(request.shaft)].cover.contracts + [
      Contract {
        buyer: request.buyer,
        seller: quote.seat,
        layer: request.layer,
        premium: quote.premium,
      },
    ]
  claim @cash == old @cash

  // It raises nobody's levy on any shaft, and changes none but the buyer's.
  claim every at, before in old @books {
    every seat in 0..seat_count {
      levy_due(@books[at], seat) <= levy_due(before, seat)
        and (seat == request.buyer or levy_due(@books[at], seat) == levy_due(before, seat))
    }
  }

  @books[Int(request.shaft)].cover.add(request.at(quote))
}

// Takes the fee for an inspection from your cash, whatever your spare cash, and shares it among
// your opponents. One that's ruined is out of the game, so the others have its share.
pub fn Market.pay_inspection_fee(edit self) {
  require @cash[you] >= inspection_fee
  require @is_ruined[1..].has(false)

  // The rules' £18 is written out here as a second check on `inspection_fee`.
  spec standing = (old @is_ruined)[1..].count(is_out => not is_out)
  claim @cash[you] == (old @cash)[you] - 18
  claim every seat in 1..seat_count {
    gain = @cash[seat] - (old @cash)[seat]
    if @is_ruined[seat] { gain == 0 } else { gain * standing == 18 }
  }

  // Nobody is ruined by it, and it leaves no other trace in the public record.
  claim identical(self, Market { ..old self, cash: @cash })

  payees = seats.count(seat => seat != you and not @is_ruined[seat])
  share = inspection_fee / payees
  @cash[you] -= inspection_fee
  for seat in 1..seat_count {
    if not @is_ruined[seat] { @cash[seat] += share }
  }
}
