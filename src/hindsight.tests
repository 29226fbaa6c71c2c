import ./cast { Candidate }
import ./market as markets
import ./samples { candidate, with_candidates }

// Plays out a season in which these are the only offers.
fn after_hiring(take people: List<Candidate>, hires: [(Seat, Size)]) -> Market {
  var market = Market(with_candidates(people))
  for (company, hired) in hires { market.make_offer(company, hired, 1) }
  for _ in 0..21 { market.pass_night() }
  market
}

fn pairs(market: Market) -> List<(Int, Int)> {
  missed_matches(market).map(pair => (Int(pair.company), Int(pair.candidate)))
}

test "a company that hired someone worse missed a candidate who likes it more" {
  people = [candidate([30, 20, 10], fit: 80), candidate([30, 0, 0], fit: 60)]
  market = after_hiring(people, [(1, 0), (0, 1)])
  expect pairs(market) == [(0, 0)]
  expect missed_by(market, 0) == [0]
    and missed_by(market, 1) == []
    and missed_by(market, 2) == [0, 1]
  expect [0, 1, 2].map(company => score(market, company)) == [10, 30, 0]
}

test "a tie on either side isn't a missed match" {
  expect pairs(after_hiring([candidate([20, 20, 0])], [(1, 0)])) == []
  expect pairs(after_hiring(List.filled(2, candidate([20, 0, 0])), [(0, 0)])) == []
}

test "an empty opening is missed only by someone above the bar who would have come" {
  people = [candidate([1, 0, -5], fit: 51), candidate([9, 9, 9], fit: 50)]
  expect pairs(after_hiring(people, [])) == [(0, 0)]
}

test "a hire below the bar costs points, and another below it isn't missed" {
  market = after_hiring([candidate([9], fit: 30), candidate([9], fit: 45)], [(0, 0)])
  expect score(market, 0) == -20 and pairs(market) == []
}

test "companies that know the truth and make offers in order of fit miss nobody" {
  people = [
    candidate([10, 20, 30], fit: 90),
    candidate([10, 20, 30], fit: 80),
    candidate([20, 10, 30], fit: 70),
    candidate([30, 30, 30], fit: 60),
  ]

  var market = Market(with_candidates(people))
  for day in 1..=21 {
    for company in 0..3 {
      if day <= people.size {
        market.make_offer(company, day - 1, 21) catch _ {}
      }
    }

    market.pass_night()
  }

  expect [0, 1, 2].map(at => market.whereabouts(at)) == [:hired(2), :hired(1), :hired(0)]
  expect pairs(market) == []
}

test "a team's missed matches are the willing among those it missed" (seed: Int) {
  market = samples.played_at_random(seed)
  for company in 0..market.cast.companies.size {
    willing = missed_by(market, company).filter(missed => is_willing(market, company, missed))
    listed = missed_matches(market).filter(pair => pair.company == company)
    expect willing.sorted() == listed.map(pair => pair.candidate)
  }
}

test "an older save keeps every chance that a team had, and gains none after her last night" (
  seed: Int,
  day: Day,
) {
  market = samples.played_at_random(seed)
  var older = copy market
  markets.forget_closing_nights(edit older)
  for seat in 0..market.cast.companies.size {
    for her, person in market.cast.candidates {
      if had_chance_after(market, seat, her, day) { expect had_chance_after(older, seat, her, day) }
      if day >= person.leaves_on { expect not had_chance_after(older, seat, her, day) }
    }
  }
}
