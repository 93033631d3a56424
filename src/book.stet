// The public record of one shaft: its frames, who insures them, and the cover that's been traded.
import ./cover { Contract, Cover, cost_of_cover, is_party, part_between }
import ./insurers { Pounds, Seat, seat_count }
import ./mill { Outcome, frames_per_shaft }
import ./settlement { Bill }

// An insurer's price for a risk, as a premium for each shift.
pub data Quote { seat: Seat, premium: Pounds }

pub data Listing {
  value: Pounds,  // What the mill loses each time that this frame stops.
  policy: Quote? = none,
  snaps: Size = 0,
}

pub data Book { frames: [Listing; frames_per_shaft], cover: Cover, shifts_run: Size = 0 }

pub fn Book.new(values: [Pounds; frames_per_shaft]) -> Book {
  var frames = [Listing { value: 0 }; frames_per_shaft]
  for place, value in values { frames[place].value = value }
  Book { frames, cover: Cover() }
}

pub fn Book.value(self) -> Pounds { @frames.sum(listing => listing.value) }

pub spec fn mill_loss(book: Book, outcome: Outcome) -> Int {
  [0, 1, 2, 3].sum(place => {
    if outcome.is_jammed or outcome.snapped.get(place) == true {
      book.frames.get(place)?.value else 0
    } else {
      0
    }
  })
}

// The value of the stopped frames that this insurer insures.
pub spec fn insured_loss(book: Book, outcome: Outcome, seat: Int) -> Int {
  [0, 1, 2, 3].sum(place => {
    has_stopped = outcome.is_jammed or outcome.snapped.get(place) == true
    if has_stopped and book.frames.get(place) is some(listing) and is_insured_by(listing, seat) {
      listing.value
    } else {
      0
    }
  })
}

pub spec fn is_insured_by(listing: Listing, seat: Int) -> Bool {
  listing.policy is some(policy) and policy.seat == seat
}

pub fn Book.bill(self, outcome: Outcome) -> Bill {
  claim result.claims.sum() + result.uninsured == mill_loss(self, outcome)
  claim every seat in 0..seat_count { result.claims[seat] == insured_loss(self, outcome, seat) }

  var bill = Bill { claims: [0; seat_count] }
  for place, listing in @frames {
    if not outcome.stops(place) { continue }
    if listing.policy is some(policy) {
      bill.claims[policy.seat] += listing.value
    } else {
      bill.uninsured += listing.value
    }
  }

  bill
}

// What the mill pays each shift for this shaft's policies.
pub spec fn policy_premiums(book: Book) -> Int {
  book.frames.sum(listing => listing.policy?.premium else 0)
}

// What an insurer earns each shift from this shaft: its policies and the cover that it sold, less
// the cover that it bought.
pub spec fn earnings(book: Book, seat: Int) -> Int {
  from_policies(book.frames, seat) + from_contracts(book.cover.contracts, seat)
}

spec fn from_policies(frames: [Listing], seat: Int) -> Int {
  frames.sum(listing => {
    if listing.policy is some(policy) and policy.seat == seat { policy.premium } else { 0 }
  })
}

spec fn from_contracts(contracts: [Contract], seat: Int) -> Int {
  contracts.sum(contract => {
    if contract.seller == seat {
      contract.premium
    } else if contract.buyer == seat {
      -contract.premium
    } else {
      0
    }
  })
}

// What an insurer is due each shift for its policies and the cover that it sold.
pub fn Book.income(self, seat: Seat) -> Pounds {
  claim result == earnings(self, seat) + cost_of_cover(@cover.contracts, seat)

  policies = @frames.sum(listing => {
    if listing.policy is some(policy) and policy.seat == seat { policy.premium } else { 0 }
  })

  policies
    + @cover.contracts.sum(contract => if contract.seller == seat { contract.premium } else { 0 })
}

pub fn Book.net_premiums(self, seat: Seat) -> Int {
  claim result == earnings(self, seat)

  @income(seat)
    - @cover.contracts.sum(contract => if contract.buyer == seat { contract.premium } else { 0 })
}

pub fn Book.mill_premiums(self) -> Pounds {
  claim result == policy_premiums(self)

  @frames.sum(listing => listing.policy?.premium else 0)
}

// Each premium for cover goes from one insurer to another, so only the mill's are new money.
pub proof fn earnings_come_from_the_mill(book: Book) {
  claim earnings(book, 0) + earnings(book, 1) + earnings(book, 2) + earnings(book, 3)
    == policy_premiums(book)
}

// What an insurer may keep on a shaft with no levy.
pub const levy_allowance = 300

// The whole value of an insurer's frames, less each part of that amount in a layer that it bought.
pub spec fn kept_risk(book: Book, seat: Int) -> Int {
  insured = book.frames.sum(listing => if is_insured_by(listing, seat) { listing.value } else { 0 })
  insured - book.cover.contracts.sum(contract => {
    if contract.buyer == seat { part_between(contract.layer, insured) } else { 0 }
  })
}

// The rules' £300 is written out here as a second check on `levy_allowance`.
pub spec fn levy_due(book: Book, seat: Int) -> Int { max(kept_risk(book, seat) - 300, 0) / 2 }

pub fn Book.insured_value(self, seat: Seat) -> Pounds {
  @frames.sum(listing => if listing.policy?.seat == seat { listing.value } else { 0 })
}

pub fn Book.kept(self, seat: Seat) -> Pounds {
  claim result == kept_risk(self, seat)

  insured = @insured_value(seat)
  insured - @cover.contracts.sum(contract => {
    if contract.buyer == seat { contract.layer.share_of(insured) } else { 0 }
  })
}

// What an insurer owes the mill each shift for this shaft, whether or not it can pay. Frames and
// layers go in steps of £50, so the half is a whole number of pounds.
pub fn Book.levy(self, seat: Seat) -> Pounds {
  claim result == levy_due(self, seat)

  max(@kept(seat) - levy_allowance, 0) / 2
}

pub fn Book.record(edit self, outcome: Outcome) {
  @shifts_run += 1
  for place, has_snapped in outcome.snapped {
    if has_snapped { @frames[place].snaps += 1 }
  }
}

// Says whether an insurer has no policy on this shaft, and has neither bought nor sold cover on it.
pub spec fn is_absent(book: Book, seat: Int) -> Bool {
  (every listing in book.frames { not is_insured_by(listing, seat) })
    and every contract in book.cover.contracts { not is_party(contract, seat) }
}

pub proof fn the_absent_earn_nothing(book: Book, seat: Int) {
  claim if is_absent(book, seat) { earnings(book, seat) == 0 }
}

// Ends an insurer's policies, and every contract that it bought or sold.
pub fn Book.strike_off(edit self, seat: Seat) {
  // All other business stays as it was.
  claim @cover.contracts == (old @cover.contracts).filter(contract => not is_party(contract, seat))
  claim every place, listing in old @frames {
    @frames[place]
      == if is_insured_by(listing, seat) { Listing { ..listing, policy: none } } else { listing }
  }

  @cover.remove_party(seat)
  for edit listing in @frames {
    if listing.policy?.seat == seat { listing.policy = none }
  }
}
