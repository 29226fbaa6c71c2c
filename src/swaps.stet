// The changes to one team's hires that would have raised its score the most.
part swaps_lemmas

import ./cast { Seat, bar }
import ./hindsight { has_hired, has_missed, points_earned, true_fit, would_rather_join }
import ./market { Market }

// The number of the candidate who has one of a team's openings, or none if it's empty.
pub type Place = Size?

pub data Swap { hire: Place, instead_of: Place, gain: Int }

// What this place adds to the team's score.
spec fn worth(market: Market, seat: Seat, place: Place) -> Int {
  company = market.cast.companies.get(seat) else return 0
  her = place else return 0
  person = market.cast.candidates.get(her) else return 0
  company.fit(person.skills) - 50
}

spec fn is_missed_match(market: Market, seat: Seat, her: Size) -> Bool {
  seat < market.cast.companies.size
    and her < market.cast.candidates.size
    and has_missed(market, seat, her)
    and would_rather_join(market, seat, her)
}

// These people are one way of filling the team's openings from its hires and missed matches.
spec fn could_be_staff(market: Market, seat: Seat, people: [Size]) -> Bool {
  market.cast.companies.get(seat) is some(company)
    and people.size <= company.openings
    and people.all_distinct(her => her)
    and every her in people {
      has_hired(market, seat, her) or is_missed_match(market, seat, her)
    }
}

pub spec fn is_unbeaten(market: Market, seat: Seat, score: Int) -> Bool {
  every people: List<Size> {
    if could_be_staff(market, seat, people) { people.sum(her => worth(market, seat, her)) <= score }
  }
}

// Each swap is sound, nobody comes or goes twice, and there are enough empty openings.
pub spec fn can_all_be_made(market: Market, seat: Seat, swaps: [Swap]) -> Bool {
  company = market.cast.companies.get(seat) else return false
  filled = market.offers.count(offer => offer.company == seat and offer.status is :accepted)
  swaps.count(swap => swap.instead_of is none) <= company.openings - filled
    and (every swap in swaps { swap.is_sound(market, seat) })
    and are_apart(swaps)
}

spec fn are_apart(swaps: [Swap]) -> Bool {
  every at, swap in swaps {
    every earlier in 0..at {
      (swap.hire is none or swap.hire != swaps[earlier].hire)
        and (swap.instead_of is none or swap.instead_of != swaps[earlier].instead_of)
    }
  }
}

// Only a missed match comes in, only a hire goes, and the score rises by just the gain.
spec fn Swap.is_sound(self, market: Market, seat: Seat) -> Bool {
  (if @hire is some(her) { is_missed_match(market, seat, her) })
    and (if @instead_of is some(her) { has_hired(market, seat, her) })
    and @gain == worth(market, seat, @hire) - worth(market, seat, @instead_of)
    and @gain > 0
}

// Those whom the team missed and who would have come, with the best first.
pub fn newcomers(market: Market, seat: Seat) -> List<Size> {
  require seat < market.cast.companies.size
  claim are_newcomers(market, seat, result) and are_all_newcomers(market, seat, result)

  hindsight.missed_by(market, seat).filter(her => hindsight.is_willing(market, seat, her))
}

// The worst place goes to the first newcomer, the next worst to the second, and so on, where that
// raises the score. Once they run out, an empty opening is all that there is to bring in.
pub fn bringing_in(market: Market, seat: Seat, best_first: [Size]) -> List<Swap> {
  require seat < market.cast.companies.size
  proved require are_newcomers(market, seat, best_first)
  claim can_all_be_made(market, seat, result)

  // If every newcomer is there to bring in, no other way of filling the openings scores more.
  claim if are_all_newcomers(market, seat, best_first) {
    is_unbeaten(market, seat, points_earned(market, seat) + result.sum(swap => swap.gain))
  }

  ranked = places(market, seat)
  var swaps = List<Swap>()
  spec var lineup: [Place] = []
  for at, instead_of in ranked {
    invariant lineup.size == at and keeps_the_better(market, seat, lineup, ranked, best_first)
    invariant lineup.sum(place => worth(market, seat, place))
      == ranked[..at].sum(place => worth(market, seat, place)) + swaps.sum(swap => swap.gain)
    invariant swaps.count(swap => swap.instead_of is none)
      <= ranked[..at].count(place => place is none)
    invariant every swap in swaps {
      swap.is_sound(market, seat) and any earlier in 0..at {
        swap.instead_of == ranked[earlier] and swap.hire == best_first.get(earlier)
      }
    }

    hire: Place = best_first.get(at)
    gain = points(market, seat, hire) - points(market, seat, instead_of)
    if gain > 0 { swaps.push(Swap { hire, instead_of, gain }) }
    spec lineup = lineup + [if gain > 0 { hire } else { instead_of }]
  }

  proof {
    if are_all_newcomers(market, seat, best_first) {
      lineup_is_unbeaten(market, seat, lineup, ranked, best_first)
    }
  }

  swaps
}

// The worst comes first. In a tie, a hire goes before an empty opening, and then the lower number.
fn places(market: Market, seat: Seat) -> List<Place> {
  require seat < market.cast.companies.size
  claim are_the_places(market, seat, result)
  claim result.sum(place => worth(market, seat, place)) == points_earned(market, seat)
  claim result.count(place => place is none)
    == result.size
      - market.offers.count(offer => offer.company == seat and offer.status is :accepted)
  claim every at, place in result {
    every earlier in 0..at { place is none or place != result[earlier] }
  }

  var all: List<Place> = hires(market, seat).map(her => some(her))
  all.grow_to(market.cast.companies[seat].openings, none)
  prove every her: Size { all.has(her) == has_hired(market, seat, her) }
  prove all.sum(place => worth(market, seat, place)) == points_earned(market, seat)
  prove every at, place in all {
    every earlier in 0..at { place is none or place != all[earlier] }
  }

  prove all.count(place => place is none) == all.size - hires(market, seat).size
  worst_first(market, seat, all)
}

fn worst_first(market: Market, seat: Seat, all: [Place]) -> List<Place> {
  claim is_permutation(result, all)
  claim every at, place in result {
    every earlier in 0..at {
      worth(market, seat, result[earlier]) <= worth(market, seat, place)
    }
  }

  all.sorted_by(place => points(market, seat, place))
}

// The numbers of the team's hires, with the lowest first.
fn hires(market: Market, seat: Seat) -> List<Size> {
  require seat < market.cast.companies.size
  claim result.all_distinct(her => her)
  claim every her: Size { result.has(her) == has_hired(market, seat, her) }
  claim result.sum(her => worth(market, seat, her)) == points_earned(market, seat)
  claim result.size
    == market.offers.count(offer => offer.company == seat and offer.status is :accepted)
  claim result.size <= market.cast.companies[seat].openings

  market.hires(seat).map(offer => offer.candidate).sorted()
}

fn points(market: Market, seat: Seat, place: Place) -> Int {
  claim result == worth(market, seat, place)

  true_fit(market, seat, place else return 0) - bar
}
