// How the bill for a breakdown travels through the contracts, before anyone asks who can pay.
//
// A layer measures all that its buyer has been billed, by the mill and by other insurers alike. So
// a bill can come back to an insurer, push it further into its own layers, and go round again.
import ./cover { Cover, Payout, as_buyer, as_seller, part_between }
import ./insurers { Amounts, Seat, seat_count }

// Part of the bill passes between the parties to the contract at this position in the cover.
pub data Hop { position: Int, amount: Int }

pub data Journey {
  claims: Amounts,          // What the mill billed each insurer.
  hops: List<Hop>,          // From buyers to sellers, in order.
  owed: List<Payout>,       // One for each contract, in the cover's order.
  held: [Int; seat_count],  // What each insurer couldn't pass on.
}

// All that an insurer has been billed, which counts a pound again each time that it comes back.
pub spec fn billed(claims: Amounts, owed: [Payout], seat: Int) -> Int {
  (claims.get(seat) else 0) + as_seller(owed, seat)
}

pub spec fn carried(hops: [Hop], position: Int) -> Int {
  hops.sum(hop => if hop.position == position { hop.amount } else { 0 })
}

// Passes the mill's claims on from insurer to insurer, until no contract has more to take.
pub fn follow(claims: Amounts, cover: Cover) -> Journey {
  claim terminates
  claim result.held.sum() == claims.sum()
  claim result.owed.size == cover.contracts.size
  claim every position, payout in result.owed {
    payout.contract == cover.contracts[position]
      and 0 <= payout.amount <= payout.contract.layer.to - payout.contract.layer.from
  }

  // Each contract owes exactly its layer of its buyer's bills, and the hops add up to that.
  claim every payout in result.owed {
    payout.amount
      == part_between(payout.contract.layer, billed(claims, result.owed, payout.contract.buyer))
  }

  claim every position, payout in result.owed { payout.amount == carried(result.hops, position) }

  // Each insurer holds what came in less what went out, and never passes on more than came in.
  claim every seat in 0..seat_count {
    result.held[seat] == billed(claims, result.owed, seat) - as_buyer(result.owed, seat)
  }

  claim every seat in 0..seat_count { result.held[seat] >= 0 }

  var owed = cover.contracts.map(contract => Payout { contract, amount: 0 })
  var bills: [Int; seat_count] = [claims[0], claims[1], claims[2], claims[3]]
  var held = bills
  var hops = List<Hop>()
  while next_to_take(owed, bills) is some(position) {
    decreases owed.sum(payout => max(payout.contract.layer.to - payout.amount, 0))
    invariant every at, payout in owed {
      payout.contract == cover.contracts[at]
        and 0 <= payout.amount <= part_between(payout.contract.layer, bills[payout.contract.buyer])
    }

    invariant every seat in 0..seat_count { bills[seat] == billed(claims, owed, seat) }

    // The bills swell with each lap of a circle, but what's held only changes hands.
    invariant held.sum() == claims.sum()

    contract = owed[position].contract
    amount = contract.layer.share_of(bills[contract.buyer]) - owed[position].amount
    owed[position].amount += amount
    bills[contract.seller] += amount
    held[contract.seller] += amount
    held[contract.buyer] -= amount
    hops.push(Hop { position, amount })
  }

  prove every seat in 0..seat_count { as_buyer(owed, seat) <= bills[seat] } by {
    layers_fit_between(owed, seat, 0, bills[seat])
  }

  Journey { claims, hops, owed, held }
}

// Any order gives the same totals, but the journey reads best if the lowest layers fill first.
fn next_to_take(owed: [Payout], bills: [Int; seat_count]) -> Int? {
  claim if result is some(position) {
    0 <= position < owed.size and is_behind(owed[position], bills)
  } else {
    every payout in owed { not is_behind(payout, bills) }
  }

  position = try owed.find_min_by(payout => {
    if is_behind(payout, bills) { Int(payout.contract.layer.from) } else { Int.max_value() }
  })

  if is_behind(owed[position], bills) { position } else { none }
}

// Says whether a contract has yet to take some of its share of what its buyer has been billed.
fn is_behind(payout: Payout, bills: [Int; seat_count]) -> Bool {
  payout.amount < payout.contract.layer.share_of(bills[payout.contract.buyer])
}

// Finds the first hop that brings back part of what this insurer passed on. That's the first to
// bill it for more than it would have owed under that contract anyway.
pub fn Journey.homecoming(self, seat: Seat) -> Int? {
  var anyway = Map.of(@owed_if_kept_by(seat), payout => (payout.contract, payout.amount))
  for at, hop in @hops {
    contract = @owed[hop.position].contract
    if contract.seller != seat { continue }

    edit left = anyway.get(contract) else panic("nobody sells cover to itself")
    left -= hop.amount
    if left < 0 { return at }
  }

  none
}

// What the other buyers' contracts would owe if this insurer passed nothing on.
fn Journey.owed_if_kept_by(self, seat: Seat) -> List<Payout> {
  var others = Cover()
  for payout in @owed {
    // allow(slow-guard): a shaft has room for only a few dozen contracts.
    if payout.contract.buyer != seat { others.add(payout.contract) }
  }

  follow(@claims, others).owed
}

// How much of the stretch from `low` to `high` lies in a buyer's layers.
spec fn covered_between(owed: [Payout], buyer: Int, low: Int, high: Int) -> Int {
  owed.sum(payout => if payout.contract.buyer == buyer {
    part_between(payout.contract.layer, high) - part_between(payout.contract.layer, low)
  } else {
    0
  })
}

// Layers that don't overlap can't add up to more than the stretch that they lie in. The last layer
// splits the stretch in two, and all the others lie below it or above it.
proof fn layers_fit_between(owed: [Payout], buyer: Int, low: Int, high: Int) {
  require low <= high
  require every later in 0..owed.size {
    every earlier in 0..later {
      owed[earlier].contract.buyer != owed[later].contract.buyer
        or not owed[earlier].contract.layer.overlaps(owed[later].contract.layer)
    }
  }

  decreases owed.size
  claim covered_between(owed, buyer, low, high) <= high - low

  if owed.last() is some(last) {
    others = owed[..owed.size - 1]
    if last.contract.buyer == buyer {
      bottom = min(max(last.contract.layer.from, low), high)
      top = min(max(last.contract.layer.to, low), high)
      layers_fit_between(others, buyer, low, bottom)
      layers_fit_between(others, buyer, top, high)
      prove covered_between(others, buyer, low, high)
        == covered_between(others, buyer, low, bottom) + covered_between(others, buyer, top, high)
    } else {
      layers_fit_between(others, buyer, low, high)
    }
  }
}
