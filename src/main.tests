// A scene runs the real server on a simulated network, disk and clock. This file starts that
// server, and has the two tests that find every route by themselves. src/scenes has the rest, by
// topic.
import json
import server/access_test { Customer }
import server/request_search
import server/scenarios
import ./scenes/rigged
import ./scenes/steps { host_season, interview, log_in, offer, ready, sign_up, start_season }

pub fn with_server(scenario: fn()) { scenarios.run(main, scenario) }

pub fn with_rigged_server(scenario: fn()) {
  scenarios.run(() => rigged_main() catch _ { panic("the server failed") }, scenario)
}

fn rigged_main() -> u8 {
  with saved_state.Store = database.open() {
    http.serve(
      "127.0.0.1",
      8090,
      http.Config {},
      sign_in,
      http.coded_errors,
      add_rigged_routes,
      store: database.upkeep(),
    )
  }

  0
}

// The real routes, and those by which a scene rigs a season.
fn add_rigged_routes(edit router: http.Router<Text>) {
  add_routes(edit router)
  rigged.add_routes(edit router)
}

// Both tests start from this set-up.
fn set_up_customer(name: Str) -> Customer {
  (owner, spare) = (sign_up(name), log_in(name))
  settings = json.object().put("title", name).put("openings", 1).finish()
  lobby = host_season(owner, [owner], settings)
  expect owner.delete("{lobby}/teams/me").status() == 204

  finished = start_season(owner, [owner], settings)
  for today in 1..=21 { expect ready(owner, finished, today).status() == 200 }

  // Every season has a candidate 0, so that number isn't any one customer's.
  expect owner.get("{finished}/debrief/0").status() == 200

  season = start_season(owner, [owner], settings)
  expect interview(owner, season, 0).status() == 200
  expect ready(owner, season, 1).status() == 200
  expect offer(owner, season, 0, 9).status() == 200
  expect owner.delete("{season}/offers/0").status() == 200
  expect interview(owner, season, 1).status() == 200
  Customer { people: [owner], leavers: [(spare, spare.new_request("POST", "/logout", ""))] }
}

test "each route keeps customers apart" with scenarios {
  set_time_limit(5m)
  access_test.run(with_server, set_up_customer, [:shared("POST /seasons/:id/teams")])
}

test "no sequence of requests breaks a rule" (seed: request_search.Seed) with scenarios {
  set_time_limit(120s)
  request_search.run(with_server, seed, set_up_customer)
}
