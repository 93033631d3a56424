// What happens when the bell starts a shift: cover that can't be paid for lapses, the premiums are
// paid, and then the levies are.
part of market

// Pays one shift's premiums, netted. Returns the contracts that have lapsed because their buyers
// couldn't pay, in the order that they lapsed.
pub fn Market.pay_premiums(edit self) -> List<(Shaft, Contract)> {
  // If everyone's spare cash is zero or more, no cover lapses.
  claim if every seat in seats { spare(old self, seat) >= 0 } {
    result.is_empty() and @books == old @books
  }

  // What lapses is just what was foretold, in the same order.
  claim result == (old self).coming_lapses()
  claim if result.is_empty() { @books == old @books }

  // Each insurer gets just what it earns from the policies, and from the contracts that are left.
  claim every seat in 0..seat_count {
    @cash[seat] == (old @cash)[seat] + @books.sum(book => earnings(book, seat))
  }

  claim @mill_premiums == old @mill_premiums + @books.sum(book => policy_premiums(book))
  claim every at, book in @books {
    book.frames == (old @books)[at].frames
      and every contract in book.cover.contracts { (old @books)[at].cover.contracts.has(contract) }
  }

  lapsed = @lapse_unpaid_cover()
  proof book.earnings_come_from_the_mill(@books[0])
  proof book.earnings_come_from_the_mill(@books[1])
  proof book.earnings_come_from_the_mill(@books[2])
  var left: Amounts = [0; seat_count]
  for seat in 0..seat_count { left[seat] = @spare_cash(seat) }
  @cash = left
  @mill_premiums += @books.sum(book => book.mill_premiums())
  lapsed
}

// The contracts that would lapse if the bell rang now, in the order of lapsing.
pub fn Market.coming_lapses(self) -> List<(Shaft, Contract)> {
  var rehearsal = copy self
  rehearsal.lapse_unpaid_cover()
}

// A lapse leaves its seller with less, so the search starts again after each one.
fn Market.lapse_unpaid_cover(edit self) -> List<(Shaft, Contract)> {
  // Everyone can pay for the cover that's left.
  claim every seat in seats { spare(self, seat) >= 0 }
  claim if result.is_empty() { @books == old @books }
  claim if every seat in seats { spare(old self, seat) >= 0 } {
    result.is_empty() and @books == old @books
  }

  claim every at, book in @books {
    book.frames == (old @books)[at].frames
      and every contract in book.cover.contracts { (old @books)[at].cover.contracts.has(contract) }
  }

  var lapsed = List<(Shaft, Contract)>()
  while @first_unpaid() is some((shaft, position)) {
    lapsed.push((shaft, @books[Int(shaft)].cover.remove(position)))
  }

  lapsed
}

// Returns the shaft and position of the first contract whose premium its buyer's purse can't meet.
fn Market.first_unpaid(self) -> (Shaft, Int)? {
  claim (result is none) == every seat in seats { spare(self, seat) >= 0 }

  var purses: Amounts = [0; seat_count]
  for seat in 0..seat_count { purses[seat] = @purse(seat) }
  for at, book in @books {
    invariant every seat in 0..seat_count {
      purses[seat]
        == spare(self, seat) + @books[at..].sum(later => cost_of_cover(later.cover.contracts, seat))
    }

    if book.cover.charge(edit purses) is some(position) { return (Shaft.all[at], position) }
  }

  none
}

// What an insurer has at the bell to pay for cover: its cash and all the premiums that it's due.
fn Market.purse(self, seat: Seat) -> Pounds {
  claim result == spare(self, seat) + @books.sum(book => cost_of_cover(book.cover.contracts, seat))

  @cash[seat] + @books.sum(book => book.income(seat))
}

// One insurer's levy on one shaft, for one shift.
pub data Levy { shaft: Shaft, seat: Seat, kept: Pounds, due: Pounds, paid: Pounds }

spec fn is_charged(levy: Levy, books: [Book; shaft_count], cash: Amounts) -> Bool {
  book = books[Int(levy.shaft)]
  left = left_after(cash[levy.seat], books[..Int(levy.shaft)], levy.seat)
  levy.kept == kept_risk(book, levy.seat)
    and levy.due == levy_due(book, levy.seat)
    and levy.paid == min(levy.due, left)
}

// Takes one shift's levies, and returns those that were due, in the order of paying. Whoever is
// short pays all that it has, and the rest is forgiven.
pub fn Market.pay_levies(edit self) -> List<Levy> {
  // Each insurer pays its levies on all three shafts, or all the cash that it has.
  claim every seat in 0..seat_count { @cash[seat] == left_after((old @cash)[seat], @books, seat) }

  // On each shaft, it pays what's due or all that the earlier shafts' levies have left it.
  claim every levy in result { is_charged(levy, @books, old @cash) }

  // Nobody is ruined, no business ends, and nothing is added to the mill's unpaid loss.
  claim identical(self, Market { ..old self, cash: @cash, levies_paid: @levies_paid })

  var levies = List<Levy>()
  for at, book in @books {
    invariant every seat in 0..seat_count {
      @cash[seat] == left_after((old @cash)[seat], @books[..at], seat)
    }

    for seat in 0..seat_count {
      due = book.levy(seat)
      if due == 0 { continue }

      paid = min(due, @cash[seat])
      @cash[seat] -= paid
      @levies_paid += paid
      levies.push(Levy { shaft: Shaft.all[at], seat, kept: book.kept(seat), due, paid })
    }
  }

  levies
}

// What an insurer has left once it has paid all that it can of its levies on these shafts.
spec fn left_after(cash: Int, books: [Book], seat: Int) -> Int {
  max(cash - books.sum(book => levy_due(book, seat)), 0)
}

// What each insurer will have left to pay bills with, once it has paid its premiums and levies as
// they stand. It supposes that no cover lapses.
pub fn Market.cash_after_bell(self) -> Amounts {
  claim every seat in 0..seat_count { result[seat] == left_after(spare(self, seat), @books, seat) }

  var left: Amounts = [0; seat_count]
  for seat in 0..seat_count {
    left[seat] = max(@spare_cash(seat) - @books.sum(book => book.levy(seat)), 0)
  }

  left
}

// Unless cover lapses, the bell leaves each insurer just the cash that the estimates counted on.
// Nothing calls this. It exists only to be proved, since a claim can't itself make calls that edit
// a market.
pub fn bell_leaves_what_was_counted(market: Market) -> Bool {
  claim result

  var rehearsal = copy market
  lapsed = rehearsal.pay_premiums()
  _ = rehearsal.pay_levies()
  not lapsed.is_empty() or rehearsal.cash == market.cash_after_bell()
}
