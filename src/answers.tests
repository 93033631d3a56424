import ./fixtures { a1, a2, empty_market, market_with_spare, on_shaft_a }

test "a bid is a dash, or from a pound up to the frame's value" {
  expect bids(words_of(" £100\t- "), empty_market(), [a1, a2]) == [(a1, 100), (a2, none)]

  wrong =
    each("5", "5 5 5", "0 5", "101 5", "-5 5", "1.5 5", "1,5 5", "five 5", "5 99999999999999999999")
  expect bids(words_of(wrong), empty_market(), [a1, a2]) fails Mistake { .. }
}

test "a request names a turning shaft and a layer that the market allows" {
  expect request(words_of("b £100 1000"), empty_market(), [:a, :b])
    == Request { buyer: you, shaft: :b, layer: Layer { from: 100, to: 1000 } }

  (wrong, message) = each(
    ("A 100", "Name a shaft and two amounts, as in A 100 300."),
    ("A -50 100", "Name a shaft and two amounts, as in A 100 300."),
    ("C 0 100", "Name a shaft that's turning: A, B."),
    ("A 100 100", "The second amount has to be above the first."),
    ("A 0 75", "Layers begin and end at multiples of £50."),
    ("A 0 £1,050", "No layer goes above the shaft's value, £1,000."),
  )
  _ = request(words_of(wrong), empty_market(), [:a, :b]) catch mistake {
    expect mistake.message == message
    return
  }

  panic("a wrong request was accepted")
}

test "only an insurer who quoted can be chosen" {
  quotes = [Quote { seat: 1, premium: 9 }, Quote { seat: 3, premium: 8 }]
  expect seller(words_of(each("s", "Strutt")), empty_market(), quotes) == quotes[1]
  expect seller(words_of("murray"), empty_market(), quotes) fails Mistake { .. }
}

test "you may sign for all your spare cash, and no more" {
  all_of_it = Quote { seat: 1, premium: 41 }
  expect seller(["h"], market_with_spare(you, 41), [all_of_it]) == all_of_it

  (spare_cash, asked, message): (Int, Pounds, Text) = each(
    (41, 42, "You can't afford £42 a shift: you have £41 to spare."),
    (1, 1000, "You can't afford £1,000 a shift: you have £1 to spare."),
    (0, 1, "You can't afford £1 a shift: you have nothing to spare."),
    (-5, 1, "You can't afford £1 a shift: you have nothing to spare."),
  )
  market = market_with_spare(you, spare_cash)
  expect seller(["h"], market, [Quote { seat: 1, premium: asked }]) fails Mistake { message }
}

test "a price for cover is from a pound up to the layer's limit" {
  wanted = on_shaft_a(1, 100, 300)
  expect (price(["1"], wanted), price(["£200"], wanted)) == (1, 200)
  expect price(words_of(each("0", "201", "-", "1 0")), wanted) fails Mistake { .. }
}

test "each bid is limited by its own frame's value" {
  expect bids(["-", "200"], empty_market(), [a1, a2]) == [(a1, none), (a2, 200)]
  expect bids(["-", "201"], empty_market(), [a1, a2]) fails Mistake { .. }
}
