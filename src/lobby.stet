// The routes for setting up a season.
import codec
import json { Json }
import server/http { Created, Request, Response, SignedIn }
import server/verbs { Verbs }
import ./season { DayMinutes, Openings, Settings, Title }
import ./state { database }

pub fn add_routes(edit router: http.Router<Text>) { router.write("POST /seasons", host) }

data NewSeason is Json { title: Title, openings: Openings = 3, day_minutes: DayMinutes = 1440 }
data Hosted is Json { id: Text }

fn host(caller: SignedIn<Text>, request: Request, new: NewSeason) -> Response {
  // The id is also the invitation, so it mustn't be guessable.
  id = codec.hex(Random.bytes(16))
  settings = Settings { title: new.title, openings: new.openings, day_minutes: new.day_minutes }
  database.write(request, caller, (state, tx) => {
    state.host_season(tx, id, settings)
    Created(Hosted { id }).respond()
  })
}
