// The changes to one team's hires that would have raised its score the most.
import ./cast { Seat, bar }
import ./hindsight { true_fit }
import ./market { Market }

// The number of the candidate who has one of a team's openings, or none if it's empty.
pub type Place = Size?

pub data Swap { hire: Place, instead_of: Place, gain: Int }

// Those whom the team missed and who would have come, with the best first.
pub fn newcomers(market: Market, seat: Seat) -> List<Size> {
  hindsight.missed_by(market, seat).filter(her => hindsight.is_willing(market, seat, her))
}

// The worst place goes to the first newcomer, the next worst to the second, and so on, where that
// raises the score. Once they run out, an empty opening is all that there is to bring in.
pub fn bringing_in(market: Market, seat: Seat, best_first: [Size]) -> List<Swap> {
  var swaps = List<Swap>()
  for at, instead_of in places(market, seat) {
    hire: Place = best_first.get(at)
    gain = points(market, seat, hire) - points(market, seat, instead_of)
    if gain > 0 { swaps.push(Swap { hire, instead_of, gain }) }
  }

  swaps
}

// The worst comes first. In a tie, a hire goes before an empty opening, and then the lower number.
fn places(market: Market, seat: Seat) -> List<Place> {
  hires = market.hires(seat).map(offer => offer.candidate).sorted()
  all = List.filled_by(market.cast.companies[seat].openings, at => hires.get(at))
  all.sorted_by(place => points(market, seat, place))
}

fn points(market: Market, seat: Seat, place: Place) -> Int {
  true_fit(market, seat, place else return 0) - bar
}
