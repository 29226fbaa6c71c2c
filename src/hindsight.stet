// Who would rather have had whom, judged by the truth and not by anyone's notes.
import ./cast { Day, Seat, bar, max_teams }
import ./market { Market, Offer }

pub data Match { company: Seat, candidate: Size }

// The pairs who would both have preferred each other to what they got.
pub fn missed_matches(market: Market) -> List<Match> {
  // Every missed match is one that both sides would prefer.
  claim every pair in result {
    pair.company < market.cast.companies.size
      and pair.candidate < market.cast.candidates.size
      and would_rather_hire(market, pair.company, pair.candidate)
      and would_rather_join(market, pair.company, pair.candidate)
  }

  // None is left out.
  claim every company in 0..market.cast.companies.size {
    every candidate in 0..market.cast.candidates.size {
      if would_rather_hire(market, company, candidate)
          and would_rather_join(market, company, candidate) {
        result.has(Match { company, candidate })
      }
    }
  }

  all_pairs(market.cast.companies.size, market.cast.candidates.size).filter(pair => {
    is_wanted(market, pair.company, pair.candidate)
      and is_willing(market, pair.company, pair.candidate)
  })
}

fn all_pairs(companies: Size, candidates: Size) -> List<Match> {
  require companies <= max_teams
  claim every pair in result { pair.company < companies and pair.candidate < candidates }
  claim every company in 0..companies {
    every candidate in 0..candidates { result.has(Match { company, candidate }) }
  }

  var pairs = List<Match>()
  for company in 0..companies {
    for candidate in 0..candidates { pairs.push(Match { company, candidate }) }
  }

  pairs
}

// She's above the company's bar, and it has an empty opening or has hired someone worse.
pub spec fn would_rather_hire(market: Market, company: Seat, candidate: Size) -> Bool {
  employer = market.cast.companies[company]
  people = market.cast.candidates
  her_fit = employer.fit(people[candidate].skills)
  filled = market.offers.count(offer => offer.company == company and offer.status is :accepted)
  has_hired_worse = any offer in market.offers {
    offer.company == company
      and offer.status is :accepted
      and employer.fit(people[offer.candidate].skills) < her_fit
  }

  her_fit > bar and (filled < employer.openings or has_hired_worse)
}

// She likes the company more than her old job, and more than any that she accepted.
pub spec fn would_rather_join(market: Market, company: Seat, candidate: Size) -> Bool {
  appeal = market.cast.candidates[candidate].appeal
  appeal[company] > 0 and every offer in market.offers {
    if offer.candidate == candidate and offer.status is :accepted {
      appeal[offer.company] < appeal[company]
    }
  }
}

pub spec fn has_hired(market: Market, company: Int, candidate: Size) -> Bool {
  any offer in market.offers {
    offer.company == company and offer.candidate == candidate and offer.status is :accepted
  }
}

// The company would rather have had her, whether or not she'd have come.
pub spec fn has_missed(market: Market, company: Seat, candidate: Size) -> Bool {
  would_rather_hire(market, company, candidate) and not has_hired(market, company, candidate)
}

pub spec fn names_her_employer(name: Text?, market: Market, her: Size) -> Bool {
  match name {
    some(named) => any seat, company in market.cast.companies {
      company.name == named and has_hired(market, seat, her)
    }
    none => every seat in 0..market.cast.companies.size { not has_hired(market, seat, her) }
  }
}

// The name of the company that hired her, if one did.
pub fn hired_by(market: Market, candidate: Size) -> Text? {
  claim names_her_employer(result, market, candidate)

  :hired(seat) = market.whereabouts(candidate) else return none
  market.cast.companies[seat].name
}

pub fn true_fit(market: Market, company: Seat, candidate: Size) -> Int {
  market.cast.companies[company].fit(market.cast.candidates[candidate].skills)
}

fn is_wanted(market: Market, company: Seat, candidate: Size) -> Bool {
  claim result == would_rather_hire(market, company, candidate)

  fit = true_fit(market, company, candidate)
  hires = market.hires(company)
  has_room = hires.size < market.cast.companies[company].openings
  fit > bar and (has_room or hires.any(hire => true_fit(market, company, hire.candidate) < fit))
}

pub fn is_willing(market: Market, company: Seat, candidate: Size) -> Bool {
  claim result == would_rather_join(market, company, candidate)

  appeal = market.cast.candidates[candidate].appeal
  settled_for = if market.whereabouts(candidate) is :hired(seat) { max(appeal[seat], 0) } else { 0 }
  appeal[company] > settled_for
}

// The candidates whom a company would rather have hired, willing or not, with the best first.
pub fn missed_by(market: Market, company: Seat) -> List<Size> {
  claim every candidate in result {
    candidate < market.cast.candidates.size and has_missed(market, company, candidate)
  }

  claim every candidate in 0..market.cast.candidates.size {
    if has_missed(market, company, candidate) { result.has(candidate) }
  }

  claim result.all_distinct(candidate => candidate)
  claim every at, candidate in result {
    every better in 0..at {
      true_fit(market, company, result[better]) >= true_fit(market, company, candidate)
    }
  }

  var missed = List<Size>()
  for candidate in 0..market.cast.candidates.size {
    invariant missed.all_distinct(her => her) and every her in missed { her < candidate }

    is_hired_here = market.whereabouts(candidate) == :hired(company)
    if not is_hired_here and is_wanted(market, company, candidate) { missed.push(candidate) }
  }

  missed.sorted_by(candidate => -true_fit(market, company, candidate))
}

// Whether there was a morning after this day when she was still looking, and the company had an
// opening to offer her.
pub fn had_chance_after(market: Market, company: Seat, candidate: Size, day: Day) -> Bool {
  hire = market.offers.first_where(offer => offer.candidate == candidate and offer.is_accepted())
  leaves_on = market.cast.candidates[candidate].leaves_on
  last_night = if hire is some(offer) { min(closing_night(offer), leaves_on) } else { leaves_on }
  offers = market.offers.filter(offer => offer.company == company)
  any night in day..last_night {
    tied_up = offers.count(offer => {
      offer.made_on <= night and (offer.is_accepted() or closing_night(offer) > night)
    })

    tied_up < market.cast.companies[company].openings
  }
}

// If an older save doesn't say, this is the night that would have left a team the most chances.
fn closing_night(offer: Offer) -> Day {
  offer.closed_on else if offer.status is :declined(_) { offer.made_on } else { offer.deadline }
}

// Each hire earns the points by which her fit is above the bar, and loses those by which it's
// below.
pub spec fn points_earned(market: Market, company: Seat) -> Int {
  (employer, people) = (market.cast.companies[company], market.cast.candidates)
  hires = market.offers.filter(offer => offer.company == company and offer.status is :accepted)
  hires.sum(hire => employer.fit(people[hire.candidate].skills) - 50)
}

pub fn score(market: Market, company: Seat) -> Int {
  require company < market.cast.companies.size
  claim result == points_earned(market, company)

  market.hires(company).sum(hire => true_fit(market, company, hire.candidate) - bar)
}
