import ./fixtures { empty_market }

const a1 = Frame { shaft: :a, place: 0 }
const a2 = Frame { shaft: :a, place: 1 }

test "a bid is a dash, or from a pound up to the frame's value" {
  expect bids(words_of(" £100\t- "), empty_market(), [a1, a2]) == [(a1, 100), (a2, none)]

  wrong = each("5", "5 5 5", "0 5", "101 5", "-5 5", "1.5 5", "five 5", "5 99999999999999999999")
  expect bids(words_of(wrong), empty_market(), [a1, a2]) fails Mistake { .. }
}
