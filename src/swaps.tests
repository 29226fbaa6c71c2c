import ./cast { Openings, Score }
import ./samples { candidate, with_specialists }

// The swaps of a lone team, as the numbers of who comes in and who goes, and the gain. Everyone
// would come, and the team makes its offers in the order of `hired`.
fn swaps_for(fits: [Score], hired: [Size], openings: Openings) -> List<(Place, Place, Int)> {
  people = fits.map(fit => candidate([30], fit))
  var market = Market(with_specialists(people, teams: 1, openings))
  for her in hired { market.make_offer(0, her, 1) }
  for _ in 0..21 { market.pass_night() }
  bringing_in(market, 0, newcomers(market, 0)).map(one => (one.hire, one.instead_of, one.gain))
}

test "the worst place goes to the best newcomer, for as long as her fit is higher" {
  expect swaps_for([72, 44, 58, 58, 66, 81], hired: [0, 1, 2], openings: 4)
    == [(some(5), some(1), 37), (some(4), none, 16)]
}

test "a hire below the bar whom nobody replaces is swapped for an empty opening" {
  expect swaps_for([50, 47, 40, 55], hired: [0, 1, 2], openings: 3)
    == [(some(3), some(2), 15), (none, some(1), 3)]

  // An empty opening is better than the 49 too.
  expect swaps_for([30, 49], hired: [0], openings: 2) == [(none, some(0), 20)]
}

test "in a tie, a hire goes before an empty opening" {
  expect swaps_for([60, 50], hired: [1], openings: 2) == [(some(0), some(1), 10)]
}

test "in any other tie the lower number comes first, whichever was hired first" {
  expect swaps_for([55, 55, 70], hired: [1, 0], openings: 2) == [(some(2), some(0), 15)]
  expect swaps_for([70, 55, 70], hired: [1], openings: 1) == [(some(0), some(1), 15)]
}

test "a team with the best people has no swaps" {
  expect swaps_for([80, 70, 70], hired: [0, 2], openings: 2) == []
  expect swaps_for([], hired: [], openings: 5) == []
}
