// The routes for playing a season.
import json { Json }
import server/http { Request, Response, SignedIn }
import server/verbs { Verbs }
import ./cast { Day, Panelist }
import ./desk { Desk }
import ./game { Move }
import ./interviews { Hours }
import ./refusal
import ./review { Review }
import ./season { Season }
import ./state { database, run_nights }
import ./views { CandidatesView }

pub fn add_routes(edit router: http.Router<Text>) {
  router.read("GET /seasons/:id/candidates", list_candidates)
  router.read("GET /seasons/:id/desk", show_desk)
  router.write("POST /seasons/:id/interviews", book_interview)
  router.write("DELETE /seasons/:id/interviews/:candidate", cancel_interview)
  router.write("POST /seasons/:id/offers", make_offer)
  router.write("DELETE /seasons/:id/offers/:candidate", take_back_offer)
  router.write("POST /seasons/:id/ready", declare_ready)
  router.read("GET /seasons/:id/review", show_review)
  router.background(() => run_nights())
}

fn list_candidates(caller: SignedIn<Text>, request: Request, id: Str) -> CandidatesView {
  database.read(request, state => {
    season = state.season(caller.id, id)
    refusal.as_error(() => views.of_candidates(season.started_game().market))
  })
}

fn desk_for(season: Season, member: Str) -> Desk {
  refusal.as_error(() => desk.of_team(season.started_game(), season.player_seat(member)))
}

fn show_desk(caller: SignedIn<Text>, request: Request, id: Str) -> Desk {
  database.read(request, state => desk_for(state.season(caller.id, id), caller.id))
}

// Every move is answered with the team's desk as it then is.
fn make_move(caller: SignedIn<Text>, request: Request, id: Str, move: Move) -> Response {
  database.write(request, caller, (state, tx) => {
    season = state.change_season(tx, id, season => season.play(tx.user_id, move))
    http.json_of(200, desk_for(season, caller.id))
  })
}

data NewInterview is Json { candidate: Size, interviewer: Panelist, hours: Hours = 1 }

fn book_interview(
  caller: SignedIn<Text>,
  request: Request,
  id: Str,
  new: NewInterview,
) -> Response {
  make_move(caller, request, id, :interview(new.candidate, new.interviewer, new.hours))
}

fn cancel_interview(
  caller: SignedIn<Text>,
  request: Request,
  id: Str,
  candidate: Size,
) -> Response {
  make_move(caller, request, id, :cancel_interview(candidate))
}

data NewOffer is Json { candidate: Size, deadline: Day }

fn make_offer(caller: SignedIn<Text>, request: Request, id: Str, new: NewOffer) -> Response {
  make_move(caller, request, id, :offer(new.candidate, new.deadline))
}

fn take_back_offer(caller: SignedIn<Text>, request: Request, id: Str, candidate: Size) -> Response {
  make_move(caller, request, id, :take_back_offer(candidate))
}

data Ready is Json { day: Day }

fn declare_ready(caller: SignedIn<Text>, request: Request, id: Str, ready: Ready) -> Response {
  database.write(request, caller, (state, tx) => {
    season =
      state.change_season(tx, id, season => season.declare_ready(tx.user_id, ready.day, tx.now))
    http.json_of(200, views.of_season(id, season, caller.id))
  })
}

fn show_review(caller: SignedIn<Text>, request: Request, id: Str) -> Review {
  database.read(request, state => {
    season = state.season(caller.id, id)
    refusal.as_error(() => review.of_game(season.started_game()))
  })
}
