// Seasons whose truth a scene has chosen. These only work under `main.with_rigged_server`.
import json { Json }
import server/http { Request, Response, SignedIn }
import server/scenarios { Reply, TestClient }
import server/verbs { Verbs }
import ../cast { Candidate }
import ../game { Game }
import ../samples
import ../season as seasons
import ../state { database }
import ./steps { ready, sign_up, start_season }

pub type Truth = usual | other_secrets | one_candidate | two_teams
pub Truth is Json

fn Truth.game(self) -> Game {
  match self {
    :usual => usual_game()
    :other_secrets => game_with_other_secrets()
    :one_candidate => game_with_one_candidate()
    :two_teams => game_for_two()
  }
}

// A candidate holds an offer from team 0 until its deadline, since she likes the other teams more.
fn usual_game() -> Game {
  her = samples.candidate([10, 20, 30])
  Game.with_cast(0, samples.with_candidates([her, her, Candidate { ..her, arrives_on: 12 }]))
}

// It has the usual game's names and résumés, but differs in the seed, the candidates' skills and
// tastes, and the interviewers' flaws.
fn game_with_other_secrets() -> Game {
  var cast = copy usual_game().market.cast
  for edit person in cast.candidates {
    person = Candidate {
      ..samples.candidate([60, -5, 0], fit: 35, settles_on: 15),
      name: person.name,
      arrives_on: person.arrives_on,
      cares_about: :high_pay,
    }
  }

  for edit company in cast.companies {
    for at in 0..4 {
      company.panel[at].harshness = 7
      company.panel[at].blind_spot = samples.company(1).panel[3 - at].blind_spot
    }
  }

  Game.with_cast(1, cast)
}

// Her last night is 15, and she likes Bo's company best, then Cy's, then Ann's.
fn game_with_one_candidate() -> Game {
  her = samples.candidate([10, 30, 20], settles_on: 15, leaves_on: 15)
  Game.with_cast(0, samples.with_candidates([her]))
}

// Two companies with two openings each. Candidate 1 will hold team 0's offer, and 3 will decline
// it.
fn game_for_two() -> Game {
  var people = List.filled(6, samples.candidate([10, 20]))
  people[3] = samples.candidate([-5, 20])
  var cast = samples.with_candidates(people, openings: 2)
  cast.companies.truncate(2)
  Game.with_cast(0, cast)
}

const truth_route = "POST /seasons/:id/rig/:truth"
const title_route = "POST /seasons/:id/garble-title"
pub const routes: [Str; 2] = [truth_route, title_route]

pub fn add_routes(edit router: http.Router<Text>) {
  router.write(truth_route, set_truth)
  router.write(title_route, set_garbled_title)
}

fn set_truth(caller: SignedIn<Text>, request: Request, id: Str, truth: Truth) -> Response {
  database.write(request, caller, (state, tx) => {
    state.change_season(tx, id, season => seasons.rig(edit season, truth.game()))
    http.text(200, truth.name)
  })
}

fn set_garbled_title(caller: SignedIn<Text>, request: Request, id: Str) -> Response {
  database.write(request, caller, (state, tx) => {
    state.change_season(tx, id, season => seasons.retitle(edit season, "a\nb"))
    http.empty(204)
  })
}

// Swaps a started season's game for a new one that has this truth.
pub fn rig(member: TestClient, season: Str, truth: Truth) -> Reply {
  member.post("{season}/rig/{truth.name}", "")
}

// Gives a season the title "a\nb", which an older release would have accepted.
pub fn garble_title(member: TestClient, season: Str) -> Reply {
  member.post("{season}/garble-title", "")
}

// A season's path and its people, with a stranger who isn't in it.
pub data Class { season: Text, host: TestClient, teams: List<TestClient>, stranger: TestClient }

// Starts a season for Ann, Bo and Cy. If the host plays, it's Cy.
pub fn start_class(truth: Truth = :usual, host_plays: Bool = false) -> Class {
  teams = ["ann", "bo", "cy"].map(name => sign_up(name))
  host = if host_plays { teams[2] } else { sign_up("host") }
  season = start_season(host, teams, `{"title":"Spring","openings":1}`)
  expect rig(host, season, truth).status() == 200
  Class { season, host, teams, stranger: sign_up("stranger") }
}

pub fn Class.pass_nights(self, first: Int, last: Int) {
  for today in first..=last {
    for team in @teams { expect ready(team, @season, today).status() == 200 }
  }
}
