import ./fixtures { empty_market, first_jams, first_snaps, insure }

test "the richest insurers that still stand win" {
  var market = empty_market()
  insure(edit market, :a, [1])
  _ = market.pay_for(:a, first_snaps)
  expect verdict(market) == "You, Murray and Strutt share the win."

  for seat in reverse seats {
    if seat == you { expect verdict(market) == "You win!" }
    insure(edit market, :a, [seat; 4])
    _ = market.pay_for(:a, first_jams)
  }

  expect verdict(market) == "Every insurer is ruined, and nobody wins."
}
