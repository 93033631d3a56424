// The four insurers, who are known by their seats at the table.

pub const seat_count = 4

pub type Seat = Int where 0 <= it < seat_count

pub const seats: [Seat; seat_count] = [0, 1, 2, 3]

// The person who's playing. The other seats are the computer's.
pub const you: Seat = 0

// All money is in whole pounds, so nothing is ever lost to rounding.
pub type Pounds = Int where it >= 0

// An amount for each seat.
pub type Amounts = [Pounds; seat_count]
