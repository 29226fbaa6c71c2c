// The steps of secrecy.stet's proofs. Each says that something is the same in two states that look
// alike.
part of secrecy

proof fn filter_within(offers: [Offer], wide: fn(Offer) -> Bool, narrow: fn(Offer) -> Bool) {
  require every offer in offers { wide(offer) or not narrow(offer) }
  claim offers.filter(wide).filter(narrow) == offers.filter(narrow)

  if offers.size > 0 { filter_within(offers[..offers.size - 1], wide, narrow) }
}

// Lists that agree on the offers that pass one test also agree on those that pass a narrower one.
proof fn same_within(a: [Offer], b: [Offer], wide: fn(Offer) -> Bool, narrow: fn(Offer) -> Bool) {
  require a.filter(wide) == b.filter(wide)
  require every offer: Offer { wide(offer) or not narrow(offer) }
  claim a.filter(narrow) == b.filter(narrow) and a.count(narrow) == b.count(narrow)

  filter_within(a, wide, narrow)
  filter_within(b, wide, narrow)
}

proof fn same_whereabouts(a: Market, b: Market, her: Size) {
  require agree_in_public(a, b), her < a.cast.candidates.size
  claim a.whereabouts(her) == b.whereabouts(her)
}

proof fn same_hires(a: Market, b: Market, seat: Seat) {
  require agree_in_public(a, b)
  claim a.hires(seat) == b.hires(seat)

  same_within(
    a.offers,
    b.offers,
    offer => offer.status is :accepted,
    offer => offer.company == seat and offer.is_accepted(),
  )
}

proof fn same_free_openings(a: Game, b: Game, seat: Seat) {
  require agree_in_public(a.market, b.market), seat < a.schedules.size, agree_for_team(a, b, seat)
  claim a.market.free_openings(seat) == b.market.free_openings(seat)

  same_within(
    a.market.offers,
    b.market.offers,
    offer => offer.company == seat,
    offer => offer.company == seat and (offer.is_live() or offer.is_accepted()),
  )
}

proof fn same_candidates(a: Market, b: Market) {
  require agree_in_public(a, b)
  claim of_candidates(a) == of_candidates(b)

  prove every her in 0..a.cast.candidates.size { a.whereabouts(her) == b.whereabouts(her) } by {
    same_whereabouts(a, b, her)
  }
}

proof fn same_season(a: Season, b: Season, viewer: Str, id: Str) {
  require agree_for_member(a, b, viewer)
  claim if of_season(id, a, viewer) returns x and of_season(id, b, viewer) returns y { x == y }

  if a.game?.market is some(one) and b.game?.market is some(twin) {
    prove every seat in 0..a.teams.size { one.hires(seat) == twin.hires(seat) } by {
      same_hires(one, twin, seat)
    }

    prove every seat in 0..a.teams.size {
      if views.of_company(one, seat) returns x and views.of_company(twin, seat) returns y { x == y }
    }
  }
}

proof fn same_desk(a: Game, b: Game, seat: Seat) {
  require agree_in_public(a.market, b.market), seat < a.schedules.size, agree_for_team(a, b, seat)
  claim if desk.of_team(a, seat) returns x and desk.of_team(b, seat) returns y { x == y }

  same_free_openings(a, b, seat)
}

proof fn same_views(a: State, b: State, viewer: Str, id: Str) {
  claim if look_alike(a, b, viewer, id)
      and a.stored(id) is some(one)
      and b.stored(id) is some(twin)
      and one.is_open_to(viewer) {
    (if of_season(id, one, viewer) returns x and of_season(id, twin, viewer) returns y { x == y })
      and if one.game is some(first) and twin.game is some(second) {
        (if of_candidates(first.market) returns x and of_candidates(second.market) returns y {
          x == y
        })
          and if one.seat_of(viewer) is some(seat)
              and desk.of_team(first, seat) returns x
              and desk.of_team(second, seat) returns y {
                x == y
              }
      }
  }

  if look_alike(a, b, viewer, id)
      and a.stored(id) is some(one)
      and b.stored(id) is some(twin)
      and one.is_open_to(viewer) {
    same_season(one, twin, viewer, id)
    if one.game is some(first) and twin.game is some(second) {
      same_candidates(first.market, second.market)
      if one.seat_of(viewer) is some(seat) { same_desk(first, second, seat) }
    }
  }
}

proof fn same_progress(a: State, b: State, viewer: Str, id: Str) {
  claim if look_alike(a, b, viewer, id)
      and agree_for_host(a, b, viewer, id)
      and a.stored(id) is some(one)
      and b.stored(id) is some(twin)
      and progress.of_season(one, viewer) returns x
      and progress.of_season(twin, viewer) returns y {
    x == y
  }

  if look_alike(a, b, viewer, id)
      and a.stored(id)?.host == viewer
      and a.stored(id)?.game is some(one)
      and b.stored(id)?.game is some(twin) {
    prove every seat in 0..one.schedules.size {
      if agree_for_team(one, twin, seat)
          and desk.of_team(one, seat) returns x
          and desk.of_team(twin, seat) returns y {
        x == y
      }
    } by {
      if agree_for_team(one, twin, seat) { same_desk(one, twin, seat) }
    }
  }
}

proof fn filter_without_first(offers: [Offer], wide: fn(Offer) -> Bool, narrow: fn(Offer) -> Bool) {
  require every offer: Offer { wide(offer) or not narrow(offer) }
  claim if offers.find_where(narrow) is some(at) {
    offers.filter(wide).find_where(narrow) is some(within)
      and offers.without(at).filter(wide) == offers.filter(wide).without(within)
  }

  if offers.find_where(narrow) is some(at) {
    spec front = offers[..at].filter(wide)
    prove offers.filter(wide) == front + [offers[at]] + offers[at + 1..].filter(wide)
  }
}

fn played(game: Game, seat: Seat, move: Move) -> Game {
  var next = copy game
  next.play(seat, move)
  next
}

proof fn same_move(a: Game, b: Game, seat: Seat, move: Move) {
  require agree_in_public(a.market, b.market), seat < a.schedules.size, agree_for_team(a, b, seat)
  claim a.is_fair(seat, move) == b.is_fair(seat, move)
  claim if played(a, seat, move) fails x and played(b, seat, move) fails y { x == y }
  claim if played(a, seat, move) returns x and played(b, seat, move) returns y {
    agree_for_team(x, y, seat) and agree_in_public(x.market, y.market)
  }

  same_free_openings(a, b, seat)
  prove every her in 0..a.market.cast.candidates.size {
    a.market.whereabouts(her) == b.market.whereabouts(her)
  } by {
    same_whereabouts(a.market, b.market, her)
  }

  move_is_unseen(a, seat, move)
  move_is_unseen(b, seat, move)
  if move is :take_back_offer(her) {
    filter_without_first(
      a.market.offers,
      offer => offer.company == seat,
      offer => offer.is_between(seat, her) and offer.status is :sent,
    )
    filter_without_first(
      b.market.offers,
      offer => offer.company == seat,
      offer => offer.is_between(seat, her) and offer.status is :sent,
    )
  }
}

proof fn move_is_unseen(game: Game, seat: Seat, move: Move) {
  claim if played(game, seat, move) returns next {
    agree_in_public(game.market, next.market) and every rival in 0..game.schedules.size {
      rival == seat or agree_for_team(game, next, rival)
    }
  }

  if played(game, seat, move) returns next {
    prove every rival in 0..game.schedules.size {
      if rival != seat { agree_for_team(game, next, rival) }
    } by {
      same_within(
        game.market.offers,
        next.market.offers,
        offer => offer.company != seat,
        offer => offer.company == rival,
      )
    }
  }
}

// The game that this member plays in, and their seat.
spec fn game_of(state: State, member: Str, id: Str) -> (Game, Seat)? {
  season = try state.stored(id)
  (try season.game, try season.seat_of(member))
}

fn refused_for(why: Refusal) -> Outcome<Desk> {
  outcome(() => refusal.as_error<Desk>(() => fail why))
}

// Makes a move as its route does. The claims put that in terms of `played`.
fn try_move(edit state: State, tx: Tx, id: Str, move: Move) -> Outcome<Desk> {
  claim if result is :refused(_) { state.stored(id) == (old state).stored(id) }
  claim if game_of(old state, tx.user_id, id) is some((game, seat)) {
    (result is :replied(_)) == game.is_fair(seat, move)
  } else {
    result is :refused(_)
  }

  claim if result is :replied(shown) {
    game_of(old state, tx.user_id, id) is some((game, seat))
      and (old state).stored(id) is some(was)
      and state.stored(id) is some(now)
      and now.settings == was.settings
      and now.host == was.host
      and now.teams == was.teams
      and now.night_falls_at == was.night_falls_at
      and played(game, seat, move) returns next
      and now.game == next
      and desk.of_team(next, seat) returns _
      and desk.of_team(next, seat) == shown
  }

  claim if game_of(old state, tx.user_id, id) is some((game, seat)) and result is :refused(_) {
    played(game, seat, move) fails why and identical(result, refused_for(why))
  }

  claim if game_of(old state, tx.user_id, id) is none {
    identical(
      result,
      if (old state).stored(id) is some(was) and was.is_open_to(tx.user_id) {
        refused_for(if was.seat_of(tx.user_id) is none { :not_playing } else { :not_started })
      } else {
        :refused(error.not_found())
      },
    )
  }

  outcome(() => replies.make_move(edit state, tx, id, move))
}
