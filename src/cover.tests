import ./fixtures { cover_of }

const middle = Layer { from: 100, to: 300 }

test "a layer takes the part of a bill between its two amounts" {
  expect [0, 100, 101, 300, 900].map(bill => middle.share_of(bill)) == [0, 0, 1, 200, 200]
  expect middle.limit() == 200
}

test "a buyer's layers may touch, but not overlap" {
  var cover = Cover()
  cover.add(Contract { buyer: 0, seller: 1, layer: middle, premium: 10 })
  expect cover.has_room(0, Layer { from: 0, to: 100 })
  expect cover.has_room(0, Layer { from: 300, to: 400 })
  expect not cover.has_room(0, Layer { from: 250, to: 400 })
  expect not cover.has_room(0, Layer { from: 0, to: 400 })
  expect cover.has_room(1, middle)
}

test "layers that touch make one stretch" {
  cover = cover_of([(0, 1, 200, 300), (0, 1, 400, 500), (1, 0, 300, 400), (0, 2, 100, 200)])
  expect cover.stretches(0) == [middle, Layer { from: 400, to: 500 }]
}
