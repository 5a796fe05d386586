test "one throw clears a wish, and needs the reflected stones to do it" (number: u16) {
  courtyard = wish(number)
  expect courtyard.prizes.size == 4 and rehearse(courtyard, courtyard.solution).is_won

  real_stones = courtyard.stones.filter(stone => stone.world == :courtyard)
  expect not rehearse(Courtyard { ..courtyard, stones: real_stones }, courtyard.solution).is_won
}

test "a wish depends on its number, and on nothing else" {
  expect wish(7) == wish(7) and wish(7).stones != wish(8).stones
}
