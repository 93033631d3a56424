// Layers of cover, and the contracts by which insurers sell them to one another.
import ./insurers { Amounts, Pounds, Seat, seat_count }

// The part of a loss between two amounts.
pub data Layer { from: Pounds, to: Pounds } where from < to

// The most that a layer pays for one breakdown.
pub fn Layer.limit(self) -> Pounds { @to - @from }

// Returns the part of a bill that falls in this layer.
pub fn Layer.share_of(self, bill: Int) -> Pounds {
  claim result == part_between(self, bill)

  if bill <= @from { 0 } else { min(bill, @to) - @from }
}

pub spec fn part_between(layer: Layer, bill: Int) -> Int {
  min(bill, layer.to) - min(bill, layer.from)
}

pub fn Layer.overlaps(self, other: Layer) -> Bool { @from < other.to and other.from < @to }

// The buyer pays the premium each shift, and the seller takes that layer of the buyer's bills.
pub data Contract { buyer: Seat, seller: Seat, layer: Layer, premium: Pounds } where buyer != seller

// The contracts in force on one shaft, oldest first.
pub type Cover { pub readonly contracts: List<Contract> = [] }
  claim covers_nothing_twice(@contracts)

// If a buyer's layers overlapped, it could collect twice for one pound, and profit by a breakdown.
pub spec fn covers_nothing_twice(contracts: [Contract]) -> Bool {
  every later in 0..contracts.size {
    every earlier in 0..later {
      contracts[earlier].buyer != contracts[later].buyer
        or not contracts[earlier].layer.overlaps(contracts[later].layer)
    }
  }
}

pub fn Cover.new() -> Cover { Cover {} }

// Says whether the buyer has yet to buy any part of this layer.
pub fn Cover.has_room(self, buyer: Seat, layer: Layer) -> Bool {
  @contracts.all(held => held.buyer != buyer or not held.layer.overlaps(layer))
}

// Returns a buyer's layers from the lowest up, joining those that touch.
pub fn Cover.stretches(self, buyer: Seat) -> List<Layer> {
  var joined = List<Layer>()
  bought = @contracts.filter(contract => contract.buyer == buyer).map(contract => contract.layer)
  for layer in bought.sorted_by(each => each.from) {
    if joined.last() is some(below) and below.to == layer.from {
      joined[joined.size - 1] = Layer { from: below.from, to: layer.to }
    } else {
      joined.push(layer)
    }
  }

  joined
}

pub fn Cover.add(edit self, contract: Contract) {
  require @has_room(contract.buyer, contract.layer)
  claim @contracts == old @contracts + [contract]

  @contracts.push(contract)
}

// What a buyer pays each shift for its cover.
pub spec fn cost_of_cover(contracts: [Contract], buyer: Int) -> Int {
  contracts.sum(contract => if contract.buyer == buyer { contract.premium } else { 0 })
}

// Takes each premium from its buyer's purse, oldest first. Stops at one that the purse can't meet,
// and returns its position.
pub fn Cover.charge(self, edit purses: Amounts) -> Int? {
  claim if result is none {
    every seat in 0..seat_count {
      purses[seat] == (old purses)[seat] - cost_of_cover(@contracts, seat)
    }
  } else {
    any seat in 0..seat_count { (old purses)[seat] < cost_of_cover(@contracts, seat) }
  }

  for position, contract in @contracts {
    invariant every seat in 0..seat_count {
      purses[seat] == (old purses)[seat] - cost_of_cover(@contracts[..position], seat)
    }

    if purses[contract.buyer] < contract.premium { return position }
    purses[contract.buyer] -= contract.premium
  }

  none
}

pub fn Cover.remove(edit self, position: Int) -> Contract { @contracts.remove(position) }

pub spec fn is_party(contract: Contract, seat: Int) -> Bool {
  contract.buyer == seat or contract.seller == seat
}

pub fn Cover.remove_party(edit self, seat: Seat) {
  claim @contracts == (old @contracts).filter(contract => not is_party(contract, seat))

  for position in reverse 0..@contracts.size {
    invariant @contracts
      == (old @contracts)[..position]
        + (old @contracts)[position..].filter(contract => not is_party(contract, seat))

    contract = @contracts[position]
    if contract.buyer == seat or contract.seller == seat { _ = @remove(position) }
  }
}

// What a contract's seller owes or pays its buyer for one breakdown.
pub data Payout { contract: Contract, amount: Int }

pub spec fn as_seller(payouts: [Payout], seat: Int) -> Int {
  payouts.sum(payout => if payout.contract.seller == seat { payout.amount } else { 0 })
}

pub spec fn as_buyer(payouts: [Payout], seat: Int) -> Int {
  payouts.sum(payout => if payout.contract.buyer == seat { payout.amount } else { 0 })
}
