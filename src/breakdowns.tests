import ./fixtures { empty_market, first_jams, first_snaps, insure, on_shaft_a }

test "a snap costs one frame, and a jam costs the whole shaft" {
  var market = empty_market()
  insure(edit market, :a, [0, 1, 2])
  expect market.pay_for(:a, first_snaps).borne == [100, 0, 0, 0]
  expect market.pay_for(:a, first_jams).borne == [100, 200, 300, 0]
  expect (market.mill_losses, market.unpaid) == (1100, 400)
  expect market.book(:a).frames.map(listing => listing.snaps) == [2, 0, 0, 0]
}

test "falling short ruins an insurer and ends its business, but paying its last pound doesn't" {
  var market = empty_market()
  insure(edit market, :a, [0, 0, 1, 1])
  market.sign(on_shaft_a(1, 650, 700), Quote { seat: 2, premium: 5 })
  market.sign(on_shaft_a(0, 900, 950), Quote { seat: 1, premium: 5 })
  market.sign(on_shaft_a(0, 950, 1000), Quote { seat: 3, premium: 5 })
  expect market.pay_for(:a, first_jams).unpaid == 50
  market.wind_up(1)
  expect market.book(:a).cover.contracts.map(contract => contract.seller) == [3]
  expect market.pay_for(:a, first_jams).unpaid == 700
  expect market.cash == [0, 0, 550, 600]
  expect market.is_ruined == [false, true, false, false]
}

test "a seller that leaves only its buyer short is ruined too" {
  var market = empty_market()
  insure(edit market, :a, [0, 0, 0, 0])
  market.sign(on_shaft_a(0, 0, 700), Quote { seat: 1, premium: 5 })
  expect market.pay_for(:a, first_jams).unpaid == 0
  expect market.cash == [200, 0, 600, 600]
  expect market.is_ruined == [false, true, false, false]
}

test "cover on one shaft pays nothing for another" {
  var market = empty_market()
  insure(edit market, :b, [0, 2])
  market.sign(on_shaft_a(0, 0, 100), Quote { seat: 1, premium: 5 })
  expect market.pay_for(:b, first_jams).borne == [100, 0, 200, 0]
}
