// The terms and steps of par.stet's proofs.
part of par

// Everyone whose fit is above this one would turn the company down.
spec fn would_all_refuse(cast: Cast, kept: [Seat?], seat: Seat, fit: Int) -> Bool {
  every her, person in cast.candidates {
    fit_at(cast, seat, her) <= fit or not would_keep(person, seat, kept[her])
  }
}

spec fn is_next(cast: Cast, kept: [Seat?], seat: Seat, her: Size) -> Bool {
  cast.candidates.get(her) is some(person)
    and fit_at(cast, seat, her) > 50
    and would_keep(person, seat, kept[her])
    and would_all_refuse(cast, kept, seat, fit_at(cast, seat, her))
}

// How far her job is from the best that there could be. It falls with each offer that she keeps.
spec fn shortfall(cast: Cast, kept: [Seat?], her: Int) -> Int {
  claim result >= 0

  (some(person), some(some(seat))) = (cast.candidates.get(her), kept.get(her)) else return 800
  8 * (100 - person.appeal[seat]) + seat
}

spec fn total_shortfall(cast: Cast, kept: [Seat?]) -> Int {
  claim result >= 0

  range_list(0, kept.size).sum(her => shortfall(cast, kept, her))
}

proof fn offer_is_progress(cast: Cast, kept: [Seat?], seat: Seat, her: Size) {
  require kept.size == cast.candidates.size,
    seat < cast.companies.size,
    is_next(cast, kept, seat, her)
  claim total_shortfall(cast, kept.with_item_at(her, seat)) < total_shortfall(cast, kept)

  sum_differs_at(
    range_list(0, kept.size),
    her,
    one => shortfall(cast, kept, one),
    one => shortfall(cast, kept.with_item_at(her, seat), one),
  )
}
