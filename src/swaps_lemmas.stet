// The terms and steps of swaps.stet's proofs.
part of swaps

// Missed matches, with no repeats and the best first.
pub spec fn are_newcomers(market: Market, seat: Seat, people: [Size]) -> Bool {
  people.all_distinct(her => her) and every at, her in people {
    is_missed_match(market, seat, her) and every earlier in 0..at {
      worth(market, seat, people[earlier]) >= worth(market, seat, her)
    }
  }
}

pub spec fn are_all_newcomers(market: Market, seat: Seat, people: [Size]) -> Bool {
  every her in 0..market.cast.candidates.size {
    if is_missed_match(market, seat, her) { people.has(her) }
  }
}

// There's one for each opening, they hold just the team's hires, and the worst comes first.
spec fn are_the_places(market: Market, seat: Seat, places: [Place]) -> Bool {
  market.cast.companies.get(seat) is some(company)
    and places.size == company.openings
    and (every her: Size { places.has(her) == has_hired(market, seat, her) })
    and every at, place in places {
      every earlier in 0..at {
        worth(market, seat, places[earlier]) <= worth(market, seat, place)
      }
    }
}

// Each position of the lineup has the better of its place and its newcomer.
spec fn keeps_the_better(
  market: Market,
  seat: Seat,
  lineup: [Place],
  places: [Place],
  people: [Size],
) -> Bool {
  lineup.size <= places.size and every at, kept in lineup {
    newcomer: Place = people.get(at)
    kept
      == if worth(market, seat, newcomer) > worth(market, seat, places[at]) {
        newcomer
      } else {
        places[at]
      }
  }
}

// Whoever is left out of the lineup is worth no more than its weakest place, so trading her in
// can't raise the score.
proof fn lineup_is_unbeaten(
  market: Market,
  seat: Seat,
  lineup: [Place],
  places: [Place],
  people: [Size],
) {
  require are_the_places(market, seat, places)
  require are_newcomers(market, seat, people), are_all_newcomers(market, seat, people)
  require lineup.size == places.size, keeps_the_better(market, seat, lineup, places, people)
  claim is_unbeaten(market, seat, lineup.sum(place => worth(market, seat, place)))

  spec floor = lowest(lineup.map(place => worth(market, seat, place)))
  prove every her in people { lineup.has(her) or worth(market, seat, her) <= floor }
  prove every place in places { lineup.has(place) or worth(market, seat, place) <= floor }
  prove every staff: List<Size> {
    if could_be_staff(market, seat, staff) {
      staff.sum(her => worth(market, seat, her)) <= lineup.sum(place => worth(market, seat, place))
    }
  } by {
    no_trade_helps(market, seat, staff, lineup, floor)
  }
}

spec fn lowest(numbers: [Int]) -> Int {
  claim every number in numbers { result <= number }
  claim numbers.size == 0 or numbers.has(result)

  last = numbers.last() else return 0
  if numbers.size == 1 { last } else { min(lowest(numbers[..numbers.size - 1]), last) }
}

proof fn no_trade_helps(market: Market, seat: Seat, staff: [Size], lineup: [Place], floor: Int) {
  require staff.all_distinct(her => her)
  require every place in lineup { worth(market, seat, place) >= floor }
  require every her in staff { lineup.has(her) or worth(market, seat, her) <= floor }
  claim staff.sum(her => worth(market, seat, her)) + floor * (lineup.size - staff.size)
    <= lineup.sum(place => worth(market, seat, place))
  decreases staff.size

  if staff.last() is some(her) {
    spec rest = if lineup.find_where(place => place == her) is some(at) {
      lineup.without(at)
    } else {
      lineup
    }

    no_trade_helps(market, seat, staff[..staff.size - 1], rest, floor)
  }
}
