// The routes for hosting, finding, joining, starting and leaving a season.
import codec
import json { Json }
import unicode
import server/http { Created, Request, Response, SignedIn }
import server/verbs { Verbs }
import ./cast { Openings }
import ./replies { Seasons }
import ./season { DayMinutes, Settings, Title }
import ./state { database }
import ./views { SeasonView }

pub fn add_routes(edit router: http.Router<Text>) {
  router.write("POST /seasons", host)
  router.read("GET /seasons", list)
  router.read("GET /seasons/:id", show)
  router.write("POST /seasons/:id/teams", join)
  router.write("DELETE /seasons/:id/teams/me", give_up_team)
  router.write("POST /seasons/:id/start", start)
  router.write("DELETE /seasons/:id/me", leave)
}

// This is stricter than the stored type, which still has to read the titles of older seasons.
type NewTitle = Title
  where not unicode.trim(it).is_empty() and not it.has_controls(),
    "can't be all white space or have a control character"

data NewSeason is Json { title: NewTitle, openings: Openings = 3, day_minutes: DayMinutes = 1440 }

fn host(caller: SignedIn<Text>, request: Request, new: NewSeason) -> Response {
  // The id is also the invitation, so it mustn't be guessable.
  id = codec.hex(Random.bytes(16))
  settings = Settings { title: new.title, openings: new.openings, day_minutes: new.day_minutes }
  database.write(request, caller, (state, tx) => {
    state.host_season(tx, id, settings)
    Created(replies.show_season(state, caller.id, id)).respond()
  })
}

fn list(caller: SignedIn<Text>, request: Request) -> Seasons {
  database.read(request, state => replies.list_seasons(state, caller.id))
}

fn show(caller: SignedIn<Text>, request: Request, id: Str) -> SeasonView {
  database.read(request, state => replies.show_season(state, caller.id, id))
}

fn join(caller: SignedIn<Text>, request: Request, id: Str) -> Response {
  database.write(request, caller, (state, tx) => {
    state.join_season(tx, id)
    Created(replies.show_season(state, caller.id, id)).respond()
  })
}

fn give_up_team(caller: SignedIn<Text>, request: Request, id: Str) -> Response {
  database.write(request, caller, (state, tx) => {
    state.change_season(tx, id, season => season.give_up_team(tx.user_id))
    http.empty(204)
  })
}

fn start(caller: SignedIn<Text>, request: Request, id: Str) -> Response {
  seed = Random.bytes(8).load_le64(0)
  database.write(request, caller, (state, tx) => {
    state.change_season(tx, id, season => season.start(tx.user_id, seed, tx.now))
    http.json_of(200, replies.show_season(state, caller.id, id))
  })
}

fn leave(caller: SignedIn<Text>, request: Request, id: Str) -> Response {
  database.write(request, caller, (state, tx) => {
    state.leave_season(tx, id)
    http.empty(204)
  })
}
