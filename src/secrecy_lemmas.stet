// The steps of secrecy.stet's proofs. Each says that something is the same in two states that look
// alike.
part of secrecy

proof fn filter_within(offers: [Offer], wide: fn(Offer) -> Bool, narrow: fn(Offer) -> Bool) {
  require every offer in offers { wide(offer) or not narrow(offer) }
  claim offers.filter(wide).filter(narrow) == offers.filter(narrow)

  if offers.size > 0 { filter_within(offers[..offers.size - 1], wide, narrow) }
}

// Lists that agree on the offers that pass one test also agree on those that pass a narrower one.
proof fn same_within(a: [Offer], b: [Offer], wide: fn(Offer) -> Bool, narrow: fn(Offer) -> Bool) {
  require a.filter(wide) == b.filter(wide)
  require every offer: Offer { wide(offer) or not narrow(offer) }
  claim a.filter(narrow) == b.filter(narrow) and a.count(narrow) == b.count(narrow)

  filter_within(a, wide, narrow)
  filter_within(b, wide, narrow)
}

proof fn same_whereabouts(a: Market, b: Market, her: Size) {
  require agree_in_public(a, b), her < a.cast.candidates.size
  claim a.whereabouts(her) == b.whereabouts(her)
}

proof fn same_hires(a: Market, b: Market, seat: Seat) {
  require agree_in_public(a, b)
  claim a.hires(seat) == b.hires(seat)

  same_within(
    a.offers,
    b.offers,
    offer => offer.status is :accepted,
    offer => offer.company == seat and offer.is_accepted(),
  )
}

proof fn same_free_openings(a: Game, b: Game, seat: Seat) {
  require agree_in_public(a.market, b.market), seat < a.schedules.size, agree_for_team(a, b, seat)
  claim a.market.free_openings(seat) == b.market.free_openings(seat)

  same_within(
    a.market.offers,
    b.market.offers,
    offer => offer.company == seat,
    offer => offer.company == seat and (offer.is_live() or offer.is_accepted()),
  )
}

proof fn same_candidates(a: Market, b: Market) {
  require agree_in_public(a, b)
  claim of_candidates(a) == of_candidates(b)

  prove every her in 0..a.cast.candidates.size { a.whereabouts(her) == b.whereabouts(her) } by {
    same_whereabouts(a, b, her)
  }
}

proof fn same_season(a: Season, b: Season, viewer: Str, id: Str) {
  require agree_for_member(a, b, viewer)
  claim if of_season(id, a, viewer) returns x and of_season(id, b, viewer) returns y { x == y }

  if a.game?.market is some(one) and b.game?.market is some(twin) {
    prove every seat in 0..a.teams.size { one.hires(seat) == twin.hires(seat) } by {
      same_hires(one, twin, seat)
    }

    prove every seat in 0..a.teams.size {
      if views.of_company(one, seat) returns x and views.of_company(twin, seat) returns y { x == y }
    }
  }
}

proof fn same_desk(a: Game, b: Game, seat: Seat) {
  require agree_in_public(a.market, b.market), seat < a.schedules.size, agree_for_team(a, b, seat)
  claim if desk.of_team(a, seat) returns x and desk.of_team(b, seat) returns y { x == y }

  same_free_openings(a, b, seat)
}

proof fn same_views(a: State, b: State, viewer: Str, id: Str) {
  claim if look_alike(a, b, viewer, id)
      and a.stored(id) is some(one)
      and b.stored(id) is some(twin)
      and one.is_open_to(viewer) {
    (if of_season(id, one, viewer) returns x and of_season(id, twin, viewer) returns y { x == y })
      and if one.game is some(first) and twin.game is some(second) {
        (if of_candidates(first.market) returns x and of_candidates(second.market) returns y {
          x == y
        })
          and if one.seat_of(viewer) is some(seat)
              and desk.of_team(first, seat) returns x
              and desk.of_team(second, seat) returns y {
                x == y
              }
      }
  }

  if look_alike(a, b, viewer, id)
      and a.stored(id) is some(one)
      and b.stored(id) is some(twin)
      and one.is_open_to(viewer) {
    same_season(one, twin, viewer, id)
    if one.game is some(first) and twin.game is some(second) {
      same_candidates(first.market, second.market)
      if one.seat_of(viewer) is some(seat) { same_desk(first, second, seat) }
    }
  }
}
