// What a member is told, as functions of the stored data. secrecy.stet proves that these keep the
// game's secrets, so a handler only passes its inputs on, and any new logic goes here.
import json { Json }
import server/saved_state { Tx }
import ./debrief { Debrief }
import ./desk { Desk }
import ./game { Move }
import ./progress { Progress }
import ./refusal
import ./review { Review }
import ./state { State }
import ./story { Story }
import ./views { CandidatesView, SeasonView }

pub data Seasons is Json { seasons: List<SeasonView> }

pub fn list_seasons(state: State, member: Str) -> Seasons {
  // The list has only what the member could ask for one season at a time.
  claim every shown in result.seasons {
    state.stored(shown.id) is some(season)
      and season.is_open_to(member)
      and shown == views.of_season(shown.id, season, member)
  }

  Seasons {
    seasons: state.seasons_of(member).map(((id, season)) => views.of_season(id, season, member)),
  }
}

pub fn show_season(state: State, member: Str, id: Str) -> SeasonView {
  views.of_season(id, state.season(member, id), member)
}

pub fn list_candidates(state: State, member: Str, id: Str) -> CandidatesView {
  season = state.season(member, id)
  refusal.as_error(() => views.of_candidates(season.started_game().market))
}

pub fn show_desk(state: State, member: Str, id: Str) -> Desk {
  season = state.season(member, id)
  refusal.as_error(() => desk.of_team(season.started_game(), season.player_seat(member)))
}

// Every move is answered with the team's desk as it then is.
pub fn make_move(edit state: State, tx: Tx, id: Str, move: Move) -> Desk {
  state.change_season(tx, id, season => season.play(tx.user_id, move))
  show_desk(state, tx.user_id, id)
}

pub fn show_progress(state: State, member: Str, id: Str) -> Progress {
  // The host gets it once the season has started, and nobody else ever does.
  claim succeeds
    == (state.stored(id) is some(season) and season.host == member and season.game is not none)

  // It agrees with the season's page and with each team's desk. A host who plays is shown none of a
  // rival's moves until the last night has passed.
  claim if succeeds and state.stored(id) is some(season) and season.game is some(game) {
    page = views.of_season(id, season, member)
    result.day == page.day
      and result.teams.size == page.teams.size
      and every seat, team in result.teams {
        team.agrees_with_page(page.teams[seat])
          and if page.your_team is some(own) and own != seat and game.market.nights < 21 {
            team.shows_no_moves()
          } else {
            team.agrees_with_desk(desk.of_team(game, seat))
          }
      }
  }

  season = state.season(member, id)
  refusal.as_error(() => progress.of_season(season, member))
}

pub fn show_review(state: State, member: Str, id: Str) -> Review {
  // Every member gets the true review once the last night has passed, and nobody gets it sooner.
  claim if state.stored(id) is some(season) and season.game is some(game) {
    succeeds == (season.is_open_to(member) and game.market.nights == 21)
      and if succeeds { result.is_true_of(game.market) }
  } else {
    fails
  }

  season = state.season(member, id)
  refusal.as_error(() => review.of_game(season.started_game()))
}

pub fn show_debrief(state: State, member: Str, id: Str) -> Debrief {
  // Every member gets the true debrief once the last night has passed, and nobody gets it sooner.
  claim if state.stored(id) is some(season) and season.game is some(game) {
    succeeds == (season.is_open_to(member) and game.market.nights == 21)
      and if succeeds { result.is_true_of(game.market) }
  } else {
    fails
  }

  season = state.season(member, id)
  refusal.as_error(() => debrief.of_game(season.started_game()))
}

pub fn show_story(state: State, member: Str, id: Str, number: Size?) -> Story {
  // Every member gets each candidate's story once the last night has passed, and nobody gets one
  // sooner.
  claim if state.stored(id) is some(season) and season.game is some(game) {
    succeeds
      == (season.is_open_to(member)
        and game.market.nights == 21
        and number is some(her)
        and her < game.market.cast.candidates.size)
  } else {
    fails
  }

  season = state.season(member, id)
  refusal.as_error(() => story.of_candidate(season.started_game(), number))
}
