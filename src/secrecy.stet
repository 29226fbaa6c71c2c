// Proves that no reply depends on what its reader may not know. Nothing calls this code.
part secrecy_lemmas

import error
import server/saved_state { Tx }
import ./cast { Seat, panel_size }
import ./debrief { Debrief }
import ./desk { Desk }
import ./game { Game, Move }
import ./market { Market, Offer }
import ./progress { Progress }
import ./refusal { Refusal }
import ./replies
import ./review { Review }
import ./season { Season }
import ./state { State }
import ./story { Story }
import ./views { CandidatesView, SeasonView, of_candidates, of_season }

// Whether this season looks the same to `viewer` in both states. To an outsider it always does,
// even if one state has no such season.
pub spec fn look_alike(state: State, other: State, viewer: Str, id: Str) -> Bool {
  match (state.stored(id), other.stored(id)) {
    (some(a), some(b)) =>
      agree_for_member(a, b, viewer) or not (a.is_open_to(viewer) or b.is_open_to(viewer))
    (some(only), none) | (none, some(only)) => not only.is_open_to(viewer)
    (none, none) => true
  }
}

// This lists all that a member may know before the end. Whatever it leaves out is a secret, such as
// the seed, skills, appeal, tempers, blind spots, and a rival's needs, interviews and open offers.
spec fn agree_for_member(season: Season, other: Season, viewer: Str) -> Bool {
  season.settings == other.settings
    and season.host == other.host
    and season.teams == other.teams
    and season.night_falls_at == other.night_falls_at
    and match (season.game, other.game) {
      (none, none) => true
      (some(a), some(b)) => agree_in_public(a.market, b.market)
        and if season.seat_of(viewer) is some(seat) { agree_for_team(a, b, seat) }
      else => false
    }
}

// Every member may know the day, the companies, their hires, and a little of each candidate.
spec fn agree_in_public(a: Market, b: Market) -> Bool {
  same_companies = a.cast.companies.size == b.cast.companies.size
    and every seat, one in a.cast.companies {
      twin = b.cast.companies[seat]
      one.name == twin.name
        and one.business == twin.business
        and one.perks == twin.perks
        and one.openings == twin.openings
    }

  a.nights == b.nights
    and same_companies
    and a.offers.filter(offer => offer.status is :accepted)
      == b.offers.filter(offer => offer.status is :accepted)
    and a.cast.candidates.size == b.cast.candidates.size
    and every her in 0..a.cast.candidates.size { agree_on_candidate(a, b, her) }
}

// Her résumé is public, and so is whether she has walked away.
spec fn agree_on_candidate(a: Market, b: Market, her: Size) -> Bool {
  (one, twin) = (a.cast.candidates[her], b.cast.candidates[her])
  is_hired = any offer in a.offers { offer.candidate == her and offer.status is :accepted }
  one.name == twin.name
    and one.background == twin.background
    and one.resume_stars == twin.resume_stars
    and one.arrives_on == twin.arrives_on
    and (is_hired or (one.leaves_on <= a.nights) == (twin.leaves_on <= b.nights))
}

// A team may also know its own needs, interviews, notes and offers, and its interviewers' names.
spec fn agree_for_team(a: Game, b: Game, seat: Seat) -> Bool {
  (one, twin) = (a.market.cast.companies[seat], b.market.cast.companies[seat])
  one.needs == twin.needs
    and a.schedules[seat] == b.schedules[seat]
    and a.market.offers.filter(offer => offer.company == seat)
      == b.market.offers.filter(offer => offer.company == seat)
    and every at in 0..panel_size { one.panel[at].name == twin.panel[at].name }
}

type Outcome<T> = replied(T) | refused(error.Error)

fn outcome<T>(reply: fn() -> T fails error.Error) -> Outcome<T> {
  :replied(reply() catch failure { return :refused(failure) })
}

// Each GET under /seasons/:id. Add a case for each new one.
pub type Get = season | candidates | desk | progress | review | debrief | story(Size?)

type Page =
  | season(SeasonView)
  | candidates(CandidatesView)
  | desk(Desk)
  | progress(Progress)
  | review(Review)
  | debrief(Debrief)
  | story(Story)

fn page(state: State, viewer: Str, id: Str, get: Get) -> Page {
  match get {
    :season => :season(replies.show_season(state, viewer, id))
    :candidates => :candidates(replies.list_candidates(state, viewer, id))
    :desk => :desk(replies.show_desk(state, viewer, id))
    :progress => :progress(replies.show_progress(state, viewer, id))
    :review => :review(replies.show_review(state, viewer, id))
    :debrief => :debrief(replies.show_debrief(state, viewer, id))
    :story(number) => :story(replies.show_story(state, viewer, id, number))
  }
}

spec fn is_over_for(state: State, viewer: Str, id: Str) -> Bool {
  state.stored(id) is some(season)
    and season.is_open_to(viewer)
    and season.game is some(game)
    and game.market.nights == 21
}

// From the progress, a host who has no team may also learn what each team knows of itself. A host
// who plays may only once the season is over.
spec fn agree_for_host(a: State, b: State, viewer: Str, id: Str) -> Bool {
  season = a.stored(id) else return true
  (some(one), some(twin)) = (season.game, b.stored(id)?.game) else return true
  if season.host == viewer and (season.seat_of(viewer) is none or one.market.nights == 21) {
    one.schedules.size == twin.schedules.size
      and every seat in 0..one.schedules.size { agree_for_team(one, twin, seat) }
  }
}

// No secret changes the reply to a GET, or its refusal, apart from a member's review and debrief at
// the end, and what the host may learn from the progress.
pub fn reads_keep_secrets(a: State, b: State, viewer: Str, id: Str, get: Get) -> ProofOnly<Bool>
    fails nothing {
  claim result

  spec applies = look_alike(a, b, viewer, id)
    and not (get is :review | :debrief | :story(_) and is_over_for(a, viewer, id))
    and (get is not :progress or agree_for_host(a, b, viewer, id))
  proof same_views(a, b, viewer, id)
  proof same_progress(a, b, viewer, id)
  first = outcome(() => page(a, viewer, id, get))
  second = outcome(() => page(b, viewer, id, get))
  proof_only(not applies or identical(first, second))
}

// Whenever the review is refused, the debrief and any story are refused in just the same way.
pub fn debrief_is_refused_alike(
  state: State,
  viewer: Str,
  id: Str,
  number: Size?,
) -> ProofOnly<Bool> fails nothing {
  claim result

  reviewed = outcome(() => page(state, viewer, id, :review))
  debriefed = outcome(() => page(state, viewer, id, :debrief))
  told = outcome(() => page(state, viewer, id, :story(number)))
  proof_only(
    reviewed is :replied(_) or (identical(debriefed, reviewed) and identical(told, reviewed))
  )
}

// No secret changes the reply to a move, or its refusal. The states then still look alike, so a
// run of moves and reads tells nothing either.
pub fn moves_keep_secrets(
  edit a: State,
  edit b: State,
  tx: Tx,
  id: Str,
  move: Move,
) -> ProofOnly<Bool> fails nothing {
  claim result

  viewer = tx.user_id
  spec applies = look_alike(a, b, viewer, id)
  proof {
    if applies
        and game_of(a, viewer, id) is some((one, seat))
        and game_of(b, viewer, id) is some((twin, _)) {
      same_move(one, twin, seat, move)
    }
  }

  first = try_move(edit a, tx, id, move)
  second = try_move(edit b, tx, id, move)
  prove if applies { look_alike(a, b, viewer, id) }
  proof same_views(a, b, viewer, id)
  prove if applies and first is :replied(_) { identical(first, second) }

  // The other case is a refusal, which is the same in both too.
  prove if applies and first is :refused(_) { identical(first, second) }
  proof_only(not applies or (identical(first, second) and look_alike(a, b, viewer, id)))
}

// To everyone else, a season looks the same after a team's move as it did before.
pub fn moves_are_secret(
  edit state: State,
  tx: Tx,
  id: Str,
  move: Move,
  viewer: Str,
) -> ProofOnly<Bool> fails nothing {
  claim result

  spec before = state
  proof {
    if game_of(state, tx.user_id, id) is some((game, seat)) { move_is_unseen(game, seat, move) }
  }

  _ = outcome(() => replies.make_move(edit state, tx, id, move))
  proof_only(viewer == tx.user_id or look_alike(before, state, viewer, id))
}
