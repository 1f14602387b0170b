test "however the house votes, each banner is wholly on its own side, and clear of the others" {
  ayes = each(0..512)
  votes = List.filled_by(9, seat => (ayes >> seat) % 2 == 1)
  for seat in 0..9 {
    x = voting_x(seat, votes)
    expect if votes[seat] { 480 + 72 < x < 960 - 72 } else { 72 < x < 480 - 72 }
    for other in 0..seat {
      expect ground_y(other) != ground_y(seat) or (voting_x(other, votes) - x).abs() > 144
    }
  }
}
