import ./fixtures { a1, empty_market, first_jams, insure, on_shaft_a, ruin }

// Every test that needs an insurer to have certain cash gets it from here. The difference counts as
// a loss that it bore, so the books still balance. This can't be in fixtures.tests, since only the
// market's own tests may write its fields.
pub fn set_cash(edit market: Market, seat: Seat, amount: Pounds) {
  var cash = copy market.cash
  cash[seat] = amount
  market = Market { ..market, cash, mill_losses: market.mill_losses + market.cash[seat] - amount }
}

test "the first of the lowest bids wins, unless it's above the frame's value" {
  var market = empty_market()
  expect market.award(a1, []) is none
  expect market.award(a1, [Quote { seat: 1, premium: 101 }]) is none
  bids = [
    Quote { seat: 2, premium: 31 },
    Quote { seat: 3, premium: 30 },
    Quote { seat: 0, premium: 30 },
  ]
  expect market.award(a1, bids) == bids[1]
}

test "a layer has to be in steps, within the shaft's value and not yet covered" {
  var market = empty_market()
  market.sign(on_shaft_a(0, 100, 300), Quote { seat: 1, premium: 5 })
  expect market.refusal(on_shaft_a(0, 300, 1000)) is none
  expect market.refusal(on_shaft_a(0, 300, 1050)) == :above_shaft_value
  expect market.refusal(on_shaft_a(0, 310, 400)) == :off_step
  expect market.refusal(on_shaft_a(0, 250, 400)) == :already_covered
}

test "either end of a layer can be off step, and its buyer needn't insure a frame" {
  expect empty_market().refusal(on_shaft_a(0, 0, 50)) is none
  expect empty_market().refusal(each(on_shaft_a(0, 25, 50), on_shaft_a(0, 0, 25))) == :off_step
}

test "a ruined insurer doesn't share the win with one that has no cash left" {
  var market = empty_market()
  for seat in [Seat(0), 1, 3] { ruin(edit market, seat) }
  insure(edit market, :b, [2, 2, 2])
  _ = market.pay_for(:b, first_jams)
  expect market.cash == [0, 0, 0, 0] and market.leaders() == [2]
}

test "the opponents who aren't ruined share the whole fee for an inspection" {
  (ruined, cash): (List<Seat>, Amounts) = each(
    ([], [582, 606, 606, 606]),
    ([1], [582, 0, 609, 609]),
    ([3], [582, 609, 609, 0]),
    ([1, 3], [582, 0, 618, 0]),
  )
  var market = empty_market()
  for seat in ruined { ruin(edit market, seat) }
  market.pay_inspection_fee()
  expect market.cash == cash
}
