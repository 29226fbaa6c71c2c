// The routes for playing a season.
import server/http { Request, SignedIn }
import server/verbs { Verbs }
import ./refusal
import ./state { database }
import ./views { CandidatesView }

pub fn add_routes(edit router: http.Router<Text>) {
  router.read("GET /seasons/:id/candidates", list_candidates)
}

fn list_candidates(caller: SignedIn<Text>, request: Request, id: Str) -> CandidatesView {
  database.read(request, state => {
    season = state.season(caller.id, id)
    refusal.as_error(() => views.of_candidates(season.started_game().market))
  })
}
