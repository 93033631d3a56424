import ./fixtures { Deal, Small, amounts, cover_of, tangle_of }

fn route(journey: Journey) -> List<(Int, Int)> {
  journey.hops.map(hop => (hop.position, hop.amount))
}

test "a bill passes down a chain of layers" {
  journey = follow([500, 0, 0, 0], cover_of([(1, 2, 200, 900), (0, 1, 100, 400)]))
  expect route(journey) == [(1, 300), (0, 100)]
  expect journey.held == [200, 200, 100, 0]
  expect journey.homecoming(each(0, 1, 2)) is none
}

test "a bill comes home by way of a third insurer" {
  cover = cover_of([(0, 1, 0, 300), (1, 2, 0, 200), (2, 0, 0, 100)])
  expect follow([300, 0, 0, 0], cover).homecoming(0) == 2
  expect follow([300, 0, 0, 0], cover).homecoming(1) is none
}

test "a bill goes round a circle until a layer is used up" {
  journey = follow([250, 0, 0, 0], cover_of([(0, 1, 100, 350), (1, 0, 100, 500)]))
  expect route(journey) == [(0, 150), (1, 50), (0, 50), (1, 50), (0, 50), (1, 50)]
  expect journey.held == [150, 100, 0, 0]
}

test "a buyer's lowest layer fills first" {
  journey = follow([250, 0, 0, 0], cover_of([(0, 1, 200, 400), (0, 2, 0, 200)]))
  expect route(journey) == [(1, 200), (0, 50)]
}

test "a circle makes no bill out of nothing" {
  journey = follow([0, 0, 300, 0], cover_of([(0, 1, 0, 500), (1, 0, 0, 500)]))
  expect journey.hops.is_empty()
}

test "the bill rests where it would if it traveled a pound at a time" (
  claims: [Small; seat_count],
  deals: List<Deal>,
) {
  cover = tangle_of(deals)
  var seen = [0; seat_count], held = [0; seat_count]
  var owed = List.filled(cover.contracts.size, 0)
  for first, claimed in claims {
    for _ in 0..claimed {
      var holder: Int = first
      loop {
        seen[holder] += 1
        position = cover.contracts.find_where(contract => {
          contract.buyer == holder and contract.layer.from < seen[holder] <= contract.layer.to
        }) else break

        owed[position] += 1
        holder = cover.contracts[position].seller
      }

      held[holder] += 1
    }
  }

  journey = follow(amounts(claims), cover)
  expect journey.held == held
  expect journey.owed.map(payout => payout.amount) == owed
}

// Who takes the nth pound that this insurer is billed?
fn taker(cover: Cover, buyer: Int, nth: Int) -> Seat? {
  cover.contracts.first_where(
    held => held.buyer == buyer and held.layer.from < nth <= held.layer.to
  )?.seller
}

// Bills one pound to `first`, and says whether it gets to `goal` before it comes to rest.
fn gets_to(goal: Seat, first: Int, cover: Cover, edit seen: [Int; seat_count]) -> Bool {
  var holder = first
  while holder != goal {
    seen[holder] += 1
    holder = taker(cover, holder, seen[holder]) else return false
  }

  true
}

test "a bill comes home just when a pound that the insurer passed on gets back to it" (
  claims: [Small; seat_count],
  deals: List<Deal>,
  seat: Seat,
) {
  // The insurer waits until all the other bills are at rest, so whatever moves after that is its
  // own.
  cover = tangle_of(deals)
  var seen = [0; seat_count], waiting = 0, has_come_home = false
  for first, claimed in claims {
    for _ in 0..claimed {
      if gets_to(seat, first, cover, edit seen) { waiting += 1 }
    }
  }

  for nth in 1..=waiting {
    seller = taker(cover, seat, nth) else continue
    if gets_to(seat, seller, cover, edit seen) { has_come_home = true }
  }

  journey = follow(amounts(claims), cover)
  expect (journey.homecoming(seat) is not none) == has_come_home
  if journey.homecoming(seat) is some(at) {
    expect cover.contracts[journey.hops[at].position].seller == seat
    expect journey.hops[..at].any(hop => cover.contracts[hop.position].buyer == seat)
  }
}
