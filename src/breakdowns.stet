// Paying for what stopped in a shift, and winding up whoever it ruined.
part of market

// Records a shaft's shift and pays for what stopped. An insurer that can't pay in full is ruined,
// but stays in the books until `wind_up`, so that it's still billed for the rest of the shift.
pub fn Market.pay_for(edit self, shaft: Shaft, outcome: Outcome) -> Settlement {
  spec book = (old @books)[Int(shaft)]

  // The cash that leaves the insurers, plus what goes unpaid, is the value of the stopped frames.
  claim every seat in 0..seat_count { @cash[seat] == (old @cash)[seat] - result.borne[seat] }
  claim result.borne.sum() + result.unpaid == mill_loss(book, outcome)
  claim @mill_losses == old @mill_losses + mill_loss(book, outcome)
  claim @unpaid == old @unpaid + result.unpaid
  claim every payout in result.paid {
    0 <= payout.amount <= payout.contract.layer.to - payout.contract.layer.from
  }

  // It's this shaft's bill and cover, and the insurers' real cash, that are settled.
  claim result == settle(book.bill(outcome), book.cover, old @cash)

  // Each contract owes its layer of what its buyer is billed, for frames and for cover that it
  // sold.
  claim result.journey.owed.size == book.cover.contracts.size
  claim every position, contract in book.cover.contracts {
    billed =
      insured_loss(book, outcome, contract.buyer) + as_seller(result.journey.owed, contract.buyer)
    result.journey.owed[position].contract == contract
      and result.journey.owed[position].amount == part_between(contract.layer, billed)
  }

  // Each insurer pays for its own frames and the cover that it sold, and collects on what it
  // bought.
  claim every seat in 0..seat_count {
    result.borne[seat]
      == insured_loss(book, outcome, seat)
        - result.unmet_claims[seat]
        + as_seller(result.paid, seat)
        - as_buyer(result.paid, seat)
  }

  // Nobody profits, and nobody leaves the mill or a buyer short while they still have cash.
  claim every seat in 0..seat_count { @cash[seat] <= (old @cash)[seat] }
  claim every seat in 0..seat_count {
    if falls_short(result, seat) { @cash[seat] == 0 }
  }

  // Whoever leaves anyone short is ruined, and nobody else is.
  claim every seat in 0..seat_count {
    @is_ruined[seat] == ((old @is_ruined)[seat] or falls_short(result, seat))
  }

  // A breakdown ends no policy or contract.
  claim every at, before in old @books {
    @books[at].cover == before.cover and every place, listing in before.frames {
      @books[at].frames[place].policy == listing.policy
    }
  }

  bill = @book(shaft).bill(outcome)
  settled = settle(bill, @book(shaft).cover, @cash)
  for seat in 0..seat_count {
    @cash[seat] -= settled.borne[seat]
    is_short = settled.shortfall(seat) > 0

    // The shortfall that the code tests is the one that the claims speak of.
    prove is_short == falls_short(settled, seat)
    if is_short { @is_ruined[seat] = true }
  }

  @mill_losses += bill.loss()
  @unpaid += settled.unpaid
  @books[Int(shaft)].record(outcome)
  settled
}

pub fn Market.wind_up(edit self, seat: Seat) {
  require @is_ruined[seat]
  claim every book in @books { is_absent(book, seat) }
  claim every other in 0..seat_count {
    every at, book in old @books {
      if is_absent(book, other) { is_absent(@books[at], other) }
    }
  }

  for edit book in @books { book.strike_off(seat) }
}

// Says whether each ruined insurer is out of the game, with no cash, policies or contracts.
pub spec fn is_wound_up(market: Market) -> Bool {
  every seat in 0..seat_count {
    if market.is_ruined[seat] {
      market.cash[seat] == 0 and every book in market.books { is_absent(book, seat) }
    }
  }
}
