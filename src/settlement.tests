import ./fixtures { Deal, Small, amounts, cover_of, tangle_of }

fn payments(settled: Settlement) -> List<Int> { settled.paid.map(payout => payout.amount) }

test "what a seller can't pay goes back to the buyer" {
  settled = settle(Bill { claims: [500, 0, 0, 0] }, cover_of([(0, 1, 100, 500)]), [900, 150, 0, 0])
  expect settled.borne == [350, 150, 0, 0]
  expect (settled.shortfall(0), settled.shortfall(1), settled.unpaid) == (0, 250, 0)
}

test "one failure can bring down the buyer, and leave the mill unpaid" {
  bill = Bill { claims: [500, 0, 0, 0], uninsured: 70 }
  settled = settle(bill, cover_of([(0, 1, 100, 500)]), [200, 150, 900, 900])
  expect settled.borne == [200, 150, 0, 0]
  expect (settled.shortfall(0), settled.unpaid) == (150, 220)
}

test "the mill is paid first, and then the oldest contract" {
  cover = cover_of([(2, 0, 0, 100), (1, 0, 0, 100)])
  settled = settle(Bill { claims: [100, 100, 100, 0] }, cover, [230, 500, 500, 500])
  expect payments(settled) == [100, 30]
  expect settled.unpaid == 0
}

test "an insurer with no cash can pay out of its cover" {
  settled = settle(Bill { claims: [300, 0, 0, 0] }, cover_of([(0, 1, 0, 300)]), [0, 300, 0, 0])
  expect settled.borne == [0, 300, 0, 0]
  expect (settled.shortfall(0), settled.shortfall(1)) == (0, 0)
}

test "two penniless insurers can't pay the mill by covering each other" {
  cover = cover_of([(0, 1, 0, 500), (1, 0, 0, 500)])
  settled = settle(Bill { claims: [50, 0, 0, 0] }, cover, [0, 0, 0, 0])
  expect payments(settled) == [0, 0]
  expect settled.unpaid == 50
}

test "payments match a model in which everyone pays in order from what they collect" (
  claims: [Small; seat_count],
  cash: [Small; seat_count],
  deals: List<Deal>,
) {
  cover = tangle_of(deals)
  bill = Bill { claims: amounts(claims) }
  settled = settle(bill, cover, amounts(cash))

  // Hope that every contract pays in full, and lower the hopes until they come true.
  owed = settled.journey.owed.map(payout => payout.amount)
  var hoped = copy owed
  loop {
    var funds = cash.map(amount => Int(amount)), unpaid = 0, paid = List<Int>()
    for position, contract in cover.contracts { funds[contract.buyer] += hoped[position] }
    for seat, claimed in claims {
      unpaid += max(claimed - funds[seat], 0)
      funds[seat] = max(funds[seat] - claimed, 0)
    }

    for position, contract in cover.contracts {
      paid.push(min(owed[position], funds[contract.seller]))
      funds[contract.seller] -= paid[position]
    }

    if paid == hoped {
      expect (payments(settled), settled.unpaid) == (paid, unpaid)
      for seat in 0..seat_count { expect settled.borne[seat] == cash[seat] - funds[seat] }
      return
    }

    hoped = paid
  }
}
