// Who finally bears a breakdown, given that an insurer can't pay more than it has.
//
// An insurer collects on its own cover, and then pays the mill first and its contracts oldest
// first. What it can't pay under a contract goes back to the buyer, who may fall short in turn.
import ./cover { Cover, Payout, as_buyer, as_seller, part_between }
import ./insurers { Amounts, Pounds, Seat, seat_count }
import ./journey { Hop, Journey, carried, follow }

// The mill's loss from one breakdown: its claim on each insurer, and the part that nobody insured.
pub data Bill { claims: Amounts, uninsured: Pounds = 0 }

pub fn Bill.loss(self) -> Int { @claims.sum() + @uninsured }

pub data Settlement {
  journey: Journey,
  returns: List<Hop>,               // What went back from sellers to buyers, in order.
  paid: List<Payout>,               // One for each contract, in the cover's order.
  borne: [Int; seat_count],         // What comes out of each insurer's cash.
  unmet_claims: [Int; seat_count],  // What each insurer owes the mill and can't pay.
  unpaid: Int,                      // The unmet claims, and the part that nobody insured.
}

pub fn settle(bill: Bill, cover: Cover, cash: Amounts) -> Settlement {
  claim terminates

  // What the insurers bear, plus what goes unpaid, is exactly what the mill lost.
  claim result.borne.sum() + result.unpaid == bill.claims.sum() + bill.uninsured
  claim result.unpaid == result.unmet_claims.sum() + bill.uninsured

  // No contract pays above its limit.
  claim result.paid.size == cover.contracts.size
  claim every position, contract in cover.contracts {
    result.paid[position].contract == contract
      and 0 <= result.paid[position].amount <= contract.layer.to - contract.layer.from
  }

  // What an insurer bears is what it paid the mill and its buyers, less what its sellers paid it.
  claim every seat in 0..seat_count {
    result.borne[seat]
      == bill.claims[seat]
        - result.unmet_claims[seat]
        + as_seller(result.paid, seat)
        - as_buyer(result.paid, seat)
  }

  // Nobody profits or pays more than they have, and nobody falls short while they still have cash.
  claim every seat in 0..seat_count { 0 <= result.borne[seat] <= cash[seat] }
  claim every seat in 0..seat_count { 0 <= result.unmet_claims[seat] <= bill.claims[seat] }
  claim every seat in 0..seat_count {
    result.unmet_claims[seat] == 0 or result.borne[seat] == cash[seat]
  }

  claim result.journey == follow(bill.claims, cover)
  claim result.journey.owed.size == cover.contracts.size
  claim every position, contract in cover.contracts {
    billed = bill.claims[contract.buyer] + as_seller(result.journey.owed, contract.buyer)
    result.journey.owed[position].contract == contract
      and result.journey.owed[position].amount == part_between(contract.layer, billed)
  }

  claim every position, payout in result.paid {
    payout.amount == result.journey.owed[position].amount
      or (payout.amount < result.journey.owed[position].amount
        and result.borne[payout.contract.seller] == cash[payout.contract.seller])
  }

  // The returns add up to just what each contract owed and didn't pay.
  claim every position, payout in result.paid {
    payout.amount + carried(result.returns, position) == result.journey.owed[position].amount
  }

  journey = follow(bill.claims, cover)
  var paid = journey.owed, borne = journey.held, returns = List<Hop>()
  while paid.find_last_where(payout => is_unaffordable(payout, borne, cash)) is some(position) {
    decreases paid.sum(payout => max(payout.amount, 0))
    invariant paid.size == journey.owed.size
    invariant every at, payout in paid {
      payout.contract == cover.contracts[at] and 0 <= payout.amount <= journey.owed[at].amount
    }

    invariant every at, payout in paid {
      payout.amount == journey.owed[at].amount
        or borne[payout.contract.seller] >= cash[payout.contract.seller]
    }

    invariant every seat in 0..seat_count {
      0 <= borne[seat]
        and borne[seat] == bill.claims[seat] + as_seller(paid, seat) - as_buyer(paid, seat)
    }

    invariant borne.sum() == bill.claims.sum()

    contract = paid[position].contract
    returned = min(paid[position].amount, borne[contract.seller] - cash[contract.seller])
    paid[position].amount -= returned
    borne[contract.seller] -= returned
    borne[contract.buyer] += returned
    returns.push(Hop { position, amount: returned })
  }

  // Whoever still holds too much has nobody left to send it back to but the mill.
  var unmet_claims = [0; seat_count]
  for seat in 0..seat_count {
    unmet_claims[seat] = max(borne[seat] - cash[seat], 0)
    borne[seat] -= unmet_claims[seat]
  }

  unpaid = unmet_claims.sum() + bill.uninsured
  Settlement { journey, returns, paid, borne, unmet_claims, unpaid }
}

fn is_unaffordable(payout: Payout, borne: [Int; seat_count], cash: Amounts) -> Bool {
  payout.amount > 0 and borne[payout.contract.seller] > cash[payout.contract.seller]
}

// What the contract at this position owed and didn't pay.
fn Settlement.returned(self, position: Int) -> Int {
  @journey.owed[position].amount - @paid[position].amount
}

// Says whether an insurer paid the mill, or the buyers of its cover, less than it owed them.
pub spec fn falls_short(settled: Settlement, seat: Int) -> Bool {
  (settled.unmet_claims.get(seat) else 0) > 0
    or as_seller(settled.paid, seat) < as_seller(settled.journey.owed, seat)
}

// All that an insurer owed and didn't pay, to the mill or to other insurers.
pub fn Settlement.shortfall(self, seat: Seat) -> Int {
  claim if @paid.map(payout => payout.contract) == @journey.owed.map(payout => payout.contract) {
    result == @unmet_claims[seat] + as_seller(@journey.owed, seat) - as_seller(@paid, seat)
  }

  var total = @unmet_claims[seat]
  for position, payout in @paid {
    if payout.contract.seller == seat { total += @returned(position) }
  }

  total
}
