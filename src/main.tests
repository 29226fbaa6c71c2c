// These tests run the real server on a simulated network, disk and clock.
import json
import tasks
import server/access_test { Customer }
import server/request_search
import server/scenarios {
  Reply, TestClient, anonymous, as_user, becomes_true, day, kill, power_loss, set_disk_fault, start,
  stored_rows, wait,
}
import ./scenes/rigged { Class, garble_title, rig, start_class }
import ./scenes/steps {
  expect_same, host_season, interview, log_in, offer, ready, sign_up, start_season,
}

pub fn with_server(scenario: fn()) { scenarios.run(main, scenario) }

pub fn with_rigged_server(scenario: fn()) {
  scenarios.run(() => rigged_main() catch _ { panic("the server failed") }, scenario)
}

fn rigged_main() -> u8 {
  with saved_state.Store = database.open() {
    http.serve(
      "127.0.0.1",
      8090,
      http.Config {},
      sign_in,
      http.coded_errors,
      add_rigged_routes,
      store: database.upkeep(),
    )
  }

  0
}

// The real routes, and those by which a scene rigs a season.
fn add_rigged_routes(edit router: http.Router<Text>) {
  add_routes(edit router)
  rigged.add_routes(edit router)
}

test "after the last night, every member is sent the same review, and a stranger none"
    with scenarios {
  with_rigged_server(() => {
    class = start_class()
    (season, bo) = (class.season, class.teams[1])
    expect interview(bo, season, 0).status() == 200
    class.pass_nights(1, 1)
    expect offer(bo, season, 0, 2).status() == 200
    class.pass_nights(2, 21)

    review = class.host.get("{season}/review")
    expect review.text_at("teams.0.company") == "Bobbin" and review.int_at("teams.0.score") == 20
    expect review.json_at("teams.1.missed.0")
      == `{"candidate":0,"name":"Ada","true_fit":70,"notes_said":[],"why":"never_interviewed",`
        + `"would_have_come":false,"hired_by":"Bobbin"}`
    expect review.int_at("missed_matches.size") == 5
    expect review.json_at("missed_matches.2")
      == `{"team":2,"company":"Cog","candidate":0,"name":"Ada","true_fit":70,"hired_by":"Bobbin"}`
    expect class.teams.all(team => team.get("{season}/review").body == review.body)
    expect class.stranger.get("{season}/review").status() == 404
  })
}

test "the debrief and the stories are refused as the review is, and are the same for every member"
    with scenarios {
  with_rigged_server(() => {
    class = start_class()
    (season, bo) = (class.season, class.teams[1])
    expect interview(bo, season, 0).status() == 200
    class.pass_nights(1, 1)
    expect offer(bo, season, 0, 2).status() == 200
    class.pass_nights(2, 20)

    unknown = ["999", "-1", "99999999999999999999", "Ada"].map(number => "/debrief/{number}")
    pages = ["/debrief", "/debrief/0"] + unknown
    lobby = host_season(class.host)
    missing = class.stranger.get("/seasons/unknown/review")
    expect missing.status() == 404
    expect bo.get("{season}/review").text_at("error") == "not_over"
    for page in pages {
      expect_same(bo.get(season + page), bo.get("{season}/review"))
      expect_same(class.stranger.get(season + page), missing)
      expect_same(class.host.get(lobby + page), class.host.get("{lobby}/review"))
      expect_same(anonymous().get(season + page), anonymous().get("{season}/review"))
    }

    class.pass_nights(21, 21)
    replies = pages.map(page => class.host.get(season + page))
    panel = replies[0].json_at("teams.0.panel")
    expect replies[0].int_at("teams.0.panel.0.notes") == 1
    expect replies[0].json_at("teams.0.panel.1") == `{"name":"Hal","notes":0,"wrong_side":0}`
    expect replies[0].json_at("teams.0")
      == `{"team":1,"company":"Bobbin","score":20,"par":20,`
        + `"par_hires":[{"candidate":1,"name":"Bea","true_fit":70}],"swaps":[],"within_reach":20,`
        + `"close_calls":[],"panel":`
        + panel
        + "}"
    expect replies[0].json_at("teams.1.swaps")
      == `[{"hire":{"candidate":1,"name":"Bea","true_fit":70},"gain":20,`
        + `"cause":"never_interviewed"}]`

    expect replies[1].text_at("hired_by") == "Bobbin" and replies[1].int_at("last_night") == 21
    expect replies[1].json_at("companies.0")
      == `{"team":2,"company":"Cog","appeal":30,"true_fit":70,"notes":[],"offers":[]}`
    expect replies[1].json_at("companies.1.offers")
      == `[{"made_on":2,"deadline":2,"status":"accepted","answered_on":2}]`
    for reply in replies[2..] {
      expect reply.status() == 404 and reply.text_at("error") == "no_such_candidate"
    }

    // A team whose recruiter has left is debriefed like any other.
    expect bo.delete("{season}/me").status() == 204
    kill()
    start([])
    for at, page in pages {
      for member in [class.host, class.teams[0], class.teams[2]] {
        expect_same(member.get(season + page), replies[at])
      }

      for outsider in [class.stranger, bo] { expect_same(outsider.get(season + page), missing) }
    }
  })
}

// Checks that only the host gets this season's progress, and returns what they get.
fn Class.progress(self) -> Reply {
  path = "{@season}/progress"
  refused = @teams[0].get(path)
  expect refused.status() == 403 and refused.text_at("error") == "not_host"
  missing = @stranger.get("/seasons/unknown/progress")
  expect missing.status() == 404
  expect_same(@stranger.get(path), missing)
  expect anonymous().get(path).status() == 401
  @host.get(path)
}

test "the host, and nobody else, follows two teams' progress through a season" with scenarios {
  with_rigged_server(() => {
    (host, ann, bo) = (sign_up("host"), sign_up("ann"), sign_up("bo"))
    season = host_season(host, [ann, bo], `{"title":"Spring","openings":2,"day_minutes":10}`)
    class = Class { season, host, teams: [ann, bo], stranger: sign_up("stranger") }
    expect class.progress().status() == 409 and class.progress().text_at("error") == "not_started"

    expect host.post("{season}/start", "").status() == 200
    expect rig(host, season, :two_teams).status() == 200
    idle = `"hours_left":30,"free_openings":2,"interviews_today":[],"live_offers":[]}`
    anns = `{"team":0,"recruiter":"ann","is_ready":false,"company":"Anvil",`
    bos = `{"team":1,"recruiter":"bo","is_ready":false,"company":"Bobbin",`
    expect class.progress().body == `{"day":1,"teams":[` + anns + idle + "," + bos + idle + "]}"

    expect ann.post("{season}/interviews", `{"candidate":3,"interviewer":2,"hours":2}`).status()
      == 200
    expect interview(ann, season, 1).status() == 200 and ready(ann, season, 1).status() == 200
    expect interview(bo, season, 3).status() == 200
    expect bo.delete("{season}/interviews/3").status() == 200
    expect class.progress().json_at("teams.0")
      == `{"team":0,"recruiter":"ann","is_ready":true,"company":"Anvil",`
        + `"hours_left":27,"free_openings":2,"last_move_on":1,"interviews_today":[`
        + `{"candidate":3,"name":"Dee","interviewer":"Sol","hours":2},`
        + `{"candidate":1,"name":"Bea","interviewer":"Fay","hours":1}],"live_offers":[]}`
    expect class.progress().json_at("teams.1") == bos + idle

    expect ready(bo, season, 1).int_at("day") == 2
    expect offer(ann, season, 1, 9).status() == 200 and offer(ann, season, 3, 4).status() == 200
    expect class.progress().json_at("teams.0")
      == anns
        + `"hours_left":27,"free_openings":0,"last_move_on":2,"interviews_today":[],"live_offers":[`
        + `{"candidate":3,"name":"Dee","made_on":2,"deadline":4,"status":"sent"},`
        + `{"candidate":1,"name":"Bea","made_on":2,"deadline":9,"status":"sent"}]}`

    for her in [1, 3] { expect ann.delete("{season}/offers/{her}").status() == 200 }
    empty = `"interviews_today":[],"live_offers":[]}`
    expect class.progress().json_at("teams.0")
      == anns + `"hours_left":27,"free_openings":2,"last_move_on":1,` + empty
    for her in [3, 1] { expect offer(ann, season, her, 6).status() == 200 }
    expect class.progress().json_at("teams.0.live_offers")
      == `[{"candidate":1,"name":"Bea","made_on":2,"deadline":6,"status":"sent"},`
        + `{"candidate":3,"name":"Dee","made_on":2,"deadline":6,"status":"sent"}]`

    class.pass_nights(2, 2)
    expect interview(bo, season, 5).status() == 200 and bo.delete("{season}/me").status() == 204
    expect class.progress().int_at("day") == 3
    expect class.progress().json_at("teams.0")
      == anns
        + `"hours_left":27,"free_openings":1,"last_move_on":2,"interviews_today":[],"live_offers":[`
        + `{"candidate":1,"name":"Bea","made_on":2,"deadline":6,"status":"held"}]}`
    gone = `{"team":1,"is_ready":true,"company":"Bobbin",`
      + `"hours_left":29,"free_openings":2,"last_move_on":3,`
    expect class.progress().json_at("teams.1")
      == gone
        + `"interviews_today":[{"candidate":5,"name":"Flo","interviewer":"Fay","hours":1}],`
        + `"live_offers":[]}`

    for _ in 3..=21 { wait(11m) }
    finished = anns + `"hours_left":27,"free_openings":1,"last_move_on":2,` + empty
    at_the_end = `{"teams":[` + finished + "," + gone + empty + "]}"
    expect class.progress().body == at_the_end
    kill()
    start([])
    expect class.progress().body == at_the_end

    // Nobody takes over from a host who has left.
    expect host.delete("{season}/me").status() == 204
    expect_same(class.progress(), host.get("/seasons/unknown/progress"))
  })
}

test "while teams move at once, the host sees each move whole, and as soon as it's made"
    with scenarios {
  with_rigged_server(() => {
    class = start_class()
    simulate(only: [], () => {
      _ = tasks.map_index(3, mover => {
        expect interview(class.teams[mover], class.season, 0).status() == 200
        shown = class.host.get("{class.season}/progress")
        expect shown.int_at("teams.{mover}.interviews_today.size") == 1
        for team in 0..3 {
          booked = shown.int_at("teams.{team}.interviews_today.size")
          expect shown.int_at("teams.{team}.hours_left") == 20 - booked
        }
      })
    })
  })
}

// The next two tests find each route by themselves, starting from this set-up.
fn set_up_customer(name: Str) -> Customer {
  (owner, spare) = (sign_up(name), log_in(name))
  settings = json.object().put("title", name).put("openings", 1).finish()
  lobby = host_season(owner, [owner], settings)
  expect owner.delete("{lobby}/teams/me").status() == 204

  finished = start_season(owner, [owner], settings)
  for today in 1..=21 { expect ready(owner, finished, today).status() == 200 }

  // Every season has a candidate 0, so that number isn't any one customer's.
  expect owner.get("{finished}/debrief/0").status() == 200

  season = start_season(owner, [owner], settings)
  expect interview(owner, season, 0).status() == 200
  expect ready(owner, season, 1).status() == 200
  expect offer(owner, season, 0, 9).status() == 200
  expect owner.delete("{season}/offers/0").status() == 200
  expect interview(owner, season, 1).status() == 200
  Customer { people: [owner], leavers: [(spare, spare.new_request("POST", "/logout", ""))] }
}

test "each route keeps customers apart" with scenarios {
  set_time_limit(5m)
  access_test.run(with_server, set_up_customer, [:shared("POST /seasons/:id/teams")])
}

test "no sequence of requests breaks a rule" (seed: request_search.Seed) with scenarios {
  set_time_limit(120s)
  request_search.run(with_server, seed, set_up_customer)
}
