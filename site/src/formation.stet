// Where the riders stand. They ride in three lanes of three, so that no banner hides another.
import ./house { Seat }
import ./scenery { width }

const lane_size = 3

pub fn ground_y(seat: Seat) -> Int { 250 + seat / lane_size * 193 }

// Between votes they gather in the middle, with the lanes staggered.
pub fn resting_x(seat: Seat) -> Int {
  stagger = if seat / lane_size == 1 { 35 } else { -20 }
  width / 2 + (seat % lane_size - 1) * 185 + stagger
}
