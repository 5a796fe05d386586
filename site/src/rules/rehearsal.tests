import ./courtyards

test "a glimpse is the start of the path that the throw takes" (aim: Aim) {
  courtyard = courtyards.all[3]
  glimpsed = glimpse(Round(courtyard), aim)
  whole = rehearse(courtyard, Solution(aim)).path
  expect glimpsed.size > 0 and glimpsed == whole[..glimpsed.size]
}

test "a glimpse ends a quarter of a second after the first bounce" {
  // Level at 900 a second, the ball takes 131 ticks to reach the pillar, and comes back at 702.
  glimpsed = glimpse(Round(courtyards.all[1]), Aim { angle: 0, power: 100 })
  expect glimpsed.size == 131 + 60
}
