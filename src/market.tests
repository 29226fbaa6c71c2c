import ./cast { Candidate }
import ./samples { candidate, with_candidates }

test "a company can't have more live offers than openings" {
  var market = Market(with_candidates(List.filled(3, candidate([10, 20, 30])), openings: 2))
  market.make_offer(0, 0, 5)
  market.make_offer(0, 1, 5)
  expect market.make_offer(0, 2, 5) fails :no_free_opening
  expect market.make_offer(1, 2, 5) succeeds

  market.take_back_offer(0, 1)
  expect market.make_offer(0, 2, 5) succeeds
}

test "a company has one live offer to a candidate, and takes back only its own" {
  var market = Market(with_candidates([candidate([10, 20, 30])], openings: 2))
  market.make_offer(0, 0, 5)
  expect market.make_offer(0, 0, 6) fails :already_offered
  expect market.take_back_offer(1, 0) fails :no_unseen_offer
}

test "a candidate who hasn't arrived is refused like one who doesn't exist" {
  var market = Market(with_candidates([Candidate { ..candidate([10]), arrives_on: 2 }]))
  expect market.make_offer(0, each(0, 1), 5) fails :no_such_candidate
}

fn Market.statuses(self) -> List<Status> { @offers.map(offer => offer.status) }

fn Market.pass_nights(edit self, count: Int) {
  for _ in 0..count { @pass_night() }
}

test "she accepts her first choice at once, and declines the rest" {
  var market = Market(with_candidates([candidate([10, 30, 0])]))
  for company in 0..3 { market.make_offer(company, 0, 9) }
  market.pass_night()
  expect market.statuses()
    == [:declined(:prefers_another_offer), :accepted, :declined(:not_interested)]
  expect market.whereabouts(0) == :hired(1)
  expect market.free_openings(0) == 1 and market.free_openings(1) == 0
  expect market.make_offer(0, 0, 9) fails :candidate_gone
}

test "she holds an offer, trades up, and accepts at the deadline" {
  var market = Market(with_candidates([candidate([10, 20, 30])]))
  market.make_offer(0, 0, 9)
  market.pass_night()
  expect market.statuses() == [:held]
  expect market.take_back_offer(0, 0) fails :no_unseen_offer
  expect market.make_offer(1, 0, 1) fails :deadline_passed

  market.make_offer(1, 0, 3)
  market.pass_night()
  expect market.statuses() == [:declined(:prefers_another_offer), :held]
  market.pass_night()
  expect market.whereabouts(0) == :hired(1)
}

test "she stops waiting once the companies that she'd like more are full" {
  var market = Market(with_candidates([candidate([10, 20, 0]), candidate([0, 20, 0])]))
  market.make_offer(0, 0, 9)
  market.make_offer(1, 1, 9)
  market.pass_night()
  expect market.statuses() == [:held, :accepted]
  market.pass_night()
  expect market.statuses() == [:accepted, :accepted]
}

test "she lets a rushed offer run out, until she's ready to settle" {
  var market = Market(with_candidates([candidate([10, 20, 30], settles_on: 2)]))
  for day in 1..=2 {
    market.make_offer(0, 0, day)
    market.pass_night()
  }

  expect market.statuses() == [:declined(:waiting_for_better), :accepted]
}

test "she doesn't let an offer run out once she has turned another down for it" {
  var market = Market(with_candidates([candidate([10, 20, 30], settles_on: 9)]))
  deadline = each(1, 2)
  market.make_offer(0, 0, 9)
  market.make_offer(1, 0, deadline)
  market.pass_nights(deadline)
  expect market.whereabouts(0) == :hired(1)
}

test "of two offers that she likes as well, she takes the earlier" {
  var market = Market(with_candidates([candidate([20, 20, 20])]))
  for company in [1, 0, 2] { market.make_offer(company, 0, 9) }
  market.pass_night()
  expect market.whereabouts(0) == :hired(1)
}

test "on her last night she takes what she holds, or walks away" {
  var market = Market(with_candidates(List.filled(2, candidate([10, 20, 30], leaves_on: 3))))
  market.make_offer(0, 0, 21)
  market.pass_nights(2)
  expect market.whereabouts(0) == :looking and market.whereabouts(1) == :looking
  market.pass_night()
  expect market.whereabouts(0) == :hired(0) and market.whereabouts(1) == :walked_away
  expect market.make_offer(1, 1, 9) fails :candidate_gone
}

test "nothing happens after the 21st night" {
  var market = Market(with_candidates([candidate([10])]))
  market.pass_nights(21)
  expect market.pass_night() fails :season_over
  expect market.make_offer(0, 0, 21) fails :season_over
}

test "whoever turns a company down for another offer ends up somewhere she likes as well" (
  seed: Int,
) {
  market = samples.played_at_random(seed)
  for offer in market.offers {
    expect not offer.is_live()
    if offer.status is :declined(:prefers_another_offer) {
      appeal = market.cast.candidates[offer.candidate].appeal
      expect market.whereabouts(offer.candidate) is :hired(at)
        and appeal[at] >= appeal[offer.company]
    }
  }
}
