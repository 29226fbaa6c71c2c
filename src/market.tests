import ./cast { Candidate }
import ./samples { candidate, with_candidates }

test "a company can't have more live offers than openings" {
  var market = Market(with_candidates(List.filled(3, candidate([10, 20, 30])), openings: 2))
  market.make_offer(0, 0, 5)
  market.make_offer(0, 1, 5)
  expect market.make_offer(0, 2, 5) fails :no_free_opening
  expect market.make_offer(1, 2, 5) succeeds

  market.take_back_offer(0, 1)
  expect market.make_offer(0, 2, 5) succeeds
}

test "a company has one live offer to a candidate, and takes back only its own" {
  var market = Market(with_candidates([candidate([10, 20, 30])], openings: 2))
  market.make_offer(0, 0, 5)
  expect market.make_offer(0, 0, 6) fails :already_offered
  expect market.take_back_offer(1, 0) fails :no_unseen_offer
}

test "a candidate who hasn't arrived is refused like one who doesn't exist" {
  var market = Market(with_candidates([Candidate { ..candidate([10]), arrives_on: 2 }]))
  expect market.make_offer(0, each(0, 1), 5) fails :no_such_candidate
}
