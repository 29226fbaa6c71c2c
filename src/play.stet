// The routes for playing a season.
import error
import json { Json }
import server/http { Request, Response, SignedIn }
import server/verbs { Verbs }
import ./cast { Day, Panelist }
import ./debrief { Debrief }
import ./desk { Desk }
import ./game { Move }
import ./interviews { Hours }
import ./progress { Progress }
import ./replies
import ./review { Review }
import ./state { database, run_nights }
import ./story { Story }
import ./views { CandidatesView }

pub fn add_routes(edit router: http.Router<Text>) {
  router.read("GET /seasons/:id/candidates", list_candidates)
  router.read("GET /seasons/:id/desk", show_desk)
  router.write("POST /seasons/:id/interviews", book_interview)
  router.write("DELETE /seasons/:id/interviews/:candidate", cancel_interview)
  router.write("POST /seasons/:id/offers", make_offer)
  router.write("DELETE /seasons/:id/offers/:candidate", take_back_offer)
  router.write("POST /seasons/:id/ready", declare_ready)
  router.read("GET /seasons/:id/progress", show_progress)
  router.read("GET /seasons/:id/review", show_review)
  router.read("GET /seasons/:id/debrief", show_debrief)
  router.read("GET /seasons/:id/debrief/:candidate", show_story)
  router.background(() => run_nights())
}

fn list_candidates(caller: SignedIn<Text>, request: Request, id: Str) -> CandidatesView {
  database.read(request, state => replies.list_candidates(state, caller.id, id))
}

fn show_desk(caller: SignedIn<Text>, request: Request, id: Str) -> Desk {
  database.read(request, state => replies.show_desk(state, caller.id, id))
}

fn make_move(caller: SignedIn<Text>, request: Request, id: Str, move: Move) -> Response {
  database.write(request, caller, (state, tx) => {
    http.json_of(200, replies.make_move(edit state, tx, id, move))
  })
}

data NewInterview is Json { candidate: Size, interviewer: Panelist, hours: Hours = 1 }

fn book_interview(
  caller: SignedIn<Text>,
  request: Request,
  id: Str,
  new: NewInterview,
) -> Response {
  make_move(caller, request, id, :interview(new.candidate, new.interviewer, new.hours))
}

fn cancel_interview(
  caller: SignedIn<Text>,
  request: Request,
  id: Str,
  candidate: Size,
) -> Response {
  make_move(caller, request, id, :cancel_interview(candidate))
}

data NewOffer is Json { candidate: Size, deadline: Day }

fn make_offer(caller: SignedIn<Text>, request: Request, id: Str, new: NewOffer) -> Response {
  make_move(caller, request, id, :offer(new.candidate, new.deadline))
}

fn take_back_offer(caller: SignedIn<Text>, request: Request, id: Str, candidate: Size) -> Response {
  make_move(caller, request, id, :take_back_offer(candidate))
}

data Ready is Json { day: Day }

fn declare_ready(caller: SignedIn<Text>, request: Request, id: Str, ready: Ready) -> Response {
  database.write(request, caller, (state, tx) => {
    state.change_season(tx, id, season => season.declare_ready(tx.user_id, ready.day, tx.now))
    http.json_of(200, replies.show_season(state, caller.id, id))
  })
}

fn show_progress(caller: SignedIn<Text>, request: Request, id: Str) -> Progress {
  database.read(request, state => replies.show_progress(state, caller.id, id))
}

fn show_review(caller: SignedIn<Text>, request: Request, id: Str) -> Review {
  database.read(request, state => replies.show_review(state, caller.id, id))
}

fn show_debrief(caller: SignedIn<Text>, request: Request, id: Str) -> Debrief {
  database.read(request, state => replies.show_debrief(state, caller.id, id))
}

// With a plain Size, the router would refuse a path such as /debrief/-1 before the season could.
fn show_story(
  caller: SignedIn<Text>,
  request: Request,
  id: Str,
  candidate: http.Later<Size>,
) -> Story {
  number: Size? = candidate.read() catch error.Error { status: 404, .. } { none }
  database.read(request, state => replies.show_story(state, caller.id, id, number))
}
