import ./fixtures { a1, a2, first_snaps, quiet }

fn new_book() -> Book { Book([100, 200, 300, 400]) }

test "a frame's record moves the estimate, unless the frame has been inspected" {
  var book = new_book()
  expect snap_chance(book, a1, []).to_fixed(4) == "0.1450"
  book.record(first_snaps)

  // (0.5 * 0.04² + 0.3 * 0.15² + 0.2 * 0.4²) / 0.145
  expect snap_chance(book, a1, []).to_fixed(4) == "0.2728"
  expect snap_chance(book, a2, []).to_fixed(4) == "0.1233"
  expect snap_chance(book, a1, [Inspection { frame: a1, condition: :sound }]) == 0.04
  book.record(quiet)
  expect snap_chance(book, a1, []).to_fixed(4) == "0.2438"
}

test "a rickety frame endangers the frames on its own shaft, and no others" {
  seen = [Inspection { frame: a1, condition: :rickety }]

  // 1 - 0.855 * (1 - 0.3 * 0.4) * (1 - 0.3 * 0.145)²
  expect chance_that(forecast(new_book(), :a, seen), next => next.stops(3)).to_fixed(4) == "0.3116"
  expect chance_that(forecast(new_book(), :a, []), next => next.stops(3)).to_fixed(4) == "0.2518"
  expect forecast(new_book(), :b, seen) == forecast(new_book(), :b, [])
}
