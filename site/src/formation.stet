// Where the riders stand. They ride in three lanes of three, so that no banner hides another.
import ./house { Seat }
import ./scenery { width }

const lane_size = 3
const margin = 88
const spacing = 152

pub fn ground_y(seat: Seat) -> Int { 250 + seat / lane_size * 193 }

// Between votes they gather in the middle, with the lanes staggered.
pub fn resting_x(seat: Seat) -> Int {
  stagger = if seat / lane_size == 1 { 35 } else { -20 }
  width / 2 + (seat % lane_size - 1) * 185 + stagger
}

// The ayes go to the right and the noes to the left. Each lane fills from its edges, in an order
// that never has a rider overtake another on the same side.
pub fn voting_x(seat: Seat, votes: [Bool]) -> Int {
  first = seat - seat % lane_size
  if votes[seat] {
    width - margin - spacing * votes[seat + 1..first + lane_size].count(is_aye => is_aye)
  } else {
    margin + spacing * votes[first..seat].count(is_aye => not is_aye)
  }
}
