// These tests run the real server on a simulated network, disk and clock.
import json
import tasks
import server/access_test { Customer }
import server/request_search
import server/scenarios {
  Reply, TestClient, anonymous, as_user, becomes_true, day, kill, power_loss, set_disk_fault, start,
  stored_rows, wait,
}
import server/two_worlds
import ./scenes/rigged { Class, garble_title, rig, start_class }
import ./scenes/steps {
  expect_same, host_season, interview, log_in, offer, ready, sign_up, start_season,
}

pub fn with_server(scenario: fn()) { scenarios.run(main, scenario) }

pub fn with_rigged_server(scenario: fn()) {
  scenarios.run(() => rigged_main() catch _ { panic("the server failed") }, scenario)
}

fn rigged_main() -> u8 {
  with saved_state.Store = database.open() {
    http.serve(
      "127.0.0.1",
      8090,
      http.Config {},
      sign_in,
      http.coded_errors,
      add_rigged_routes,
      store: database.upkeep(),
    )
  }

  0
}

// The real routes, and those by which a scene rigs a season.
fn add_rigged_routes(edit router: http.Router<Text>) {
  add_routes(edit router)
  rigged.add_routes(edit router)
}

test "a season is saved once for each idempotency key, and survives a crash" with scenarios {
  with_server(() => {
    ann = sign_up("ann").with_header("idempotency-key", "k")
    for _ in 0..2 {
      expect ann.post("/seasons", `{"title":"Spring"}`).status() == 201
    }

    kill()
    start([])
    expect ann.get("/seasons").int_at("seasons.size") == 1
  })
}

test "a season is called off if its host leaves before it starts" with scenarios {
  with_server(() => {
    (ann, bo) = (sign_up("ann"), sign_up("bo"))
    season = host_season(ann, [bo])
    expect ann.delete("{season}/me").status() == 204
    expect bo.get(season).status() == 404 and stored_rows("seasons").is_empty()
  })
}

test "a started season outlasts its host, and is deleted when its last member leaves"
    with scenarios {
  with_server(() => {
    (ann, bo) = (sign_up("annabel"), sign_up("bo"))
    season = start_season(ann, [ann, bo])
    expect ann.delete("/me").status() == 204
    expect becomes_true(1m, () => not bo.get(season).contains("annabel"))
    expect bo.get(season).int_at("your_team") == 1
    expect bo.delete("{season}/me").status() == 204
    expect stored_rows("seasons").is_empty()
  })
}

test "a team whose recruiter left is shown as ready, and once all have left the host gets the review"
    with scenarios {
  with_server(() => {
    (host, ann, bo) = (sign_up("host"), sign_up("ann"), sign_up("bo"))
    season = start_season(host, [ann, bo])

    expect bo.delete("{season}/me").status() == 204
    shown = host.get(season)
    expect ann.delete("{season}/me").status() == 204
    expect host.get("{season}/review").status() == 200
    expect shown.json_at("teams.0.is_ready") == "false"
      and shown.json_at("teams.1.is_ready") == "true"
  })
}

test "a rival can't tell whom a team has made an offer" with scenarios {
  two_worlds.run(with_server, worlds => {
    (ann, bo) = (sign_up("ann"), sign_up("bo"))
    season = start_season(ann, [ann, bo])
    for team in [ann, bo] {
      expect interview(team, season, 0).status() == 200 and ready(team, season, 1).status() == 200
    }

    _ = worlds.secretly(owner: ann, outsiders: [bo, anonymous()], () => offer(ann, season, 0, 9))
    _ = host_season(bo)
    expect bo.delete("{season}/teams/me").status() == 409
    expect offer(bo, season, 0, 9).status() == 200
    expect bo.delete("{season}/offers/0").status() == 200
  })
}

// Those from whom team 0's secrets are kept.
fn Class.onlookers(self) -> List<TestClient> { [@teams[1], @host, @stranger] }

// Team 1 makes every kind of move on the first candidate, whom it has met, and takes each back.
fn Class.probe(self) {
  rival = @teams[1]
  expect interview(rival, @season, 0).status() == 200
  expect rival.delete("{@season}/interviews/0").status() == 200
  expect offer(rival, @season, 0, 21).status() == 200
  expect rival.delete("{@season}/offers/0").status() == 200
}

const pages_for_members: List<Text> = [
  "", "/candidates", "/desk", "/review", "/debrief", "/debrief/0",
]

const all_pages = pages_for_members + ["/progress"]

// Plays on to the last day, while the onlookers look at these pages each morning.
fn Class.watch_from(self, first: Int, pages: [Text] = all_pages) {
  for onlooker in @onlookers() { _ = onlooker.delete("{@season}/teams/me") }
  for today in first..21 {
    for onlooker in @onlookers() {
      for page in pages { _ = onlooker.get(@season + page) }
    }

    @pass_nights(today, today)
  }
}

test "on no day can a rival, even the host, tell of a team's interviews, or of its offer that she holds"
    with scenarios {
  set_time_limit(5m)
  two_worlds.run(with_rigged_server, worlds => {
    class = start_class(host_plays: true)
    (season, ann) = (class.season, class.teams[0])
    for team in class.teams { expect interview(team, season, 0).status() == 200 }
    class.pass_nights(1, 1)

    _ = worlds.secretly(owner: ann, outsiders: class.onlookers(), () => {
      expect interview(ann, season, 1).status() == 200
      offer(ann, season, 0, 21)
    })

    class.watch_from(2)

    // In the world that has the secret, she has now held the offer for 19 nights.
    desk = ann.get("{season}/desk")
    expect desk.int_at("interviews.size") == 1 or desk.text_at("offers.0.status") == "held"
    class.probe()
  }, except: rigged.routes)
}

test "on no day does anything but the progress tell a host with no team of a team's moves"
    with scenarios {
  set_time_limit(5m)
  two_worlds.run(with_rigged_server, worlds => {
    class = start_class()
    (season, ann) = (class.season, class.teams[0])
    expect interview(ann, season, 0).status() == 200
    class.pass_nights(1, 1)

    _ = worlds.secretly(owner: ann, outsiders: [class.host], () => {
      expect interview(ann, season, 1).status() == 200
      offer(ann, season, 0, 21)
    })

    class.watch_from(2, pages_for_members)

    // After the scene the host is made to call every GET, and the progress is meant to tell.
    expect class.host.delete("{season}/me").status() == 204
  }, except: rigged.routes)
}

test "on no day can a team with no notes, or the host, tell the truth about anyone" with scenarios {
  set_time_limit(5m)
  two_worlds.run(with_rigged_server, worlds => {
    class = start_class()
    (season, ann) = (class.season, class.teams[0])
    _ = worlds.secretly_either(
      owner: ann,
      outsiders: class.onlookers(),
      () => rig(ann, season, :usual),
      () => rig(ann, season, :other_secrets),
    )

    expect interview(ann, season, 0).status() == 200
    class.watch_from(1)
    expect interview(class.teams[1], season, 0).status() == 200
  }, except: rigged.routes)
}

test "after the last night, every member is sent the same review, and a stranger none"
    with scenarios {
  with_rigged_server(() => {
    class = start_class()
    (season, bo) = (class.season, class.teams[1])
    expect interview(bo, season, 0).status() == 200
    class.pass_nights(1, 1)
    expect offer(bo, season, 0, 2).status() == 200
    class.pass_nights(2, 21)

    review = class.host.get("{season}/review")
    expect review.text_at("teams.0.company") == "Bobbin" and review.int_at("teams.0.score") == 20
    expect review.json_at("teams.1.missed.0")
      == `{"candidate":0,"name":"Ada","true_fit":70,"notes_said":[],"why":"never_interviewed",`
        + `"would_have_come":false,"hired_by":"Bobbin"}`
    expect review.int_at("missed_matches.size") == 5
    expect review.json_at("missed_matches.2")
      == `{"team":2,"company":"Cog","candidate":0,"name":"Ada","true_fit":70,"hired_by":"Bobbin"}`
    expect class.teams.all(team => team.get("{season}/review").body == review.body)
    expect class.stranger.get("{season}/review").status() == 404
  })
}

test "the debrief and the stories are refused as the review is, and are the same for every member"
    with scenarios {
  with_rigged_server(() => {
    class = start_class()
    (season, bo) = (class.season, class.teams[1])
    expect interview(bo, season, 0).status() == 200
    class.pass_nights(1, 1)
    expect offer(bo, season, 0, 2).status() == 200
    class.pass_nights(2, 20)

    unknown = ["999", "-1", "99999999999999999999", "Ada"].map(number => "/debrief/{number}")
    pages = ["/debrief", "/debrief/0"] + unknown
    lobby = host_season(class.host)
    missing = class.stranger.get("/seasons/unknown/review")
    expect missing.status() == 404
    expect bo.get("{season}/review").text_at("error") == "not_over"
    for page in pages {
      expect_same(bo.get(season + page), bo.get("{season}/review"))
      expect_same(class.stranger.get(season + page), missing)
      expect_same(class.host.get(lobby + page), class.host.get("{lobby}/review"))
      expect_same(anonymous().get(season + page), anonymous().get("{season}/review"))
    }

    class.pass_nights(21, 21)
    replies = pages.map(page => class.host.get(season + page))
    panel = replies[0].json_at("teams.0.panel")
    expect replies[0].int_at("teams.0.panel.0.notes") == 1
    expect replies[0].json_at("teams.0.panel.1") == `{"name":"Hal","notes":0,"wrong_side":0}`
    expect replies[0].json_at("teams.0")
      == `{"team":1,"company":"Bobbin","score":20,"par":20,`
        + `"par_hires":[{"candidate":1,"name":"Bea","true_fit":70}],"swaps":[],"within_reach":20,`
        + `"close_calls":[],"panel":`
        + panel
        + "}"
    expect replies[0].json_at("teams.1.swaps")
      == `[{"hire":{"candidate":1,"name":"Bea","true_fit":70},"gain":20,`
        + `"cause":"never_interviewed"}]`

    expect replies[1].text_at("hired_by") == "Bobbin" and replies[1].int_at("last_night") == 21
    expect replies[1].json_at("companies.0")
      == `{"team":2,"company":"Cog","appeal":30,"true_fit":70,"notes":[],"offers":[]}`
    expect replies[1].json_at("companies.1.offers")
      == `[{"made_on":2,"deadline":2,"status":"accepted","answered_on":2}]`
    for reply in replies[2..] {
      expect reply.status() == 404 and reply.text_at("error") == "no_such_candidate"
    }

    // A team whose recruiter has left is debriefed like any other.
    expect bo.delete("{season}/me").status() == 204
    kill()
    start([])
    for at, page in pages {
      for member in [class.host, class.teams[0], class.teams[2]] {
        expect_same(member.get(season + page), replies[at])
      }

      for outsider in [class.stranger, bo] { expect_same(outsider.get(season + page), missing) }
    }
  })
}

// Checks that only the host gets this season's progress, and returns what they get.
fn Class.progress(self) -> Reply {
  path = "{@season}/progress"
  refused = @teams[0].get(path)
  expect refused.status() == 403 and refused.text_at("error") == "not_host"
  missing = @stranger.get("/seasons/unknown/progress")
  expect missing.status() == 404
  expect_same(@stranger.get(path), missing)
  expect anonymous().get(path).status() == 401
  @host.get(path)
}

test "the host, and nobody else, follows two teams' progress through a season" with scenarios {
  with_rigged_server(() => {
    (host, ann, bo) = (sign_up("host"), sign_up("ann"), sign_up("bo"))
    season = host_season(host, [ann, bo], `{"title":"Spring","openings":2,"day_minutes":10}`)
    class = Class { season, host, teams: [ann, bo], stranger: sign_up("stranger") }
    expect class.progress().status() == 409 and class.progress().text_at("error") == "not_started"

    expect host.post("{season}/start", "").status() == 200
    expect rig(host, season, :two_teams).status() == 200
    idle = `"hours_left":30,"free_openings":2,"interviews_today":[],"live_offers":[]}`
    anns = `{"team":0,"recruiter":"ann","is_ready":false,"company":"Anvil",`
    bos = `{"team":1,"recruiter":"bo","is_ready":false,"company":"Bobbin",`
    expect class.progress().body == `{"day":1,"teams":[` + anns + idle + "," + bos + idle + "]}"

    expect ann.post("{season}/interviews", `{"candidate":3,"interviewer":2,"hours":2}`).status()
      == 200
    expect interview(ann, season, 1).status() == 200 and ready(ann, season, 1).status() == 200
    expect interview(bo, season, 3).status() == 200
    expect bo.delete("{season}/interviews/3").status() == 200
    expect class.progress().json_at("teams.0")
      == `{"team":0,"recruiter":"ann","is_ready":true,"company":"Anvil",`
        + `"hours_left":27,"free_openings":2,"last_move_on":1,"interviews_today":[`
        + `{"candidate":3,"name":"Dee","interviewer":"Sol","hours":2},`
        + `{"candidate":1,"name":"Bea","interviewer":"Fay","hours":1}],"live_offers":[]}`
    expect class.progress().json_at("teams.1") == bos + idle

    expect ready(bo, season, 1).int_at("day") == 2
    expect offer(ann, season, 1, 9).status() == 200 and offer(ann, season, 3, 4).status() == 200
    expect class.progress().json_at("teams.0")
      == anns
        + `"hours_left":27,"free_openings":0,"last_move_on":2,"interviews_today":[],"live_offers":[`
        + `{"candidate":3,"name":"Dee","made_on":2,"deadline":4,"status":"sent"},`
        + `{"candidate":1,"name":"Bea","made_on":2,"deadline":9,"status":"sent"}]}`

    for her in [1, 3] { expect ann.delete("{season}/offers/{her}").status() == 200 }
    empty = `"interviews_today":[],"live_offers":[]}`
    expect class.progress().json_at("teams.0")
      == anns + `"hours_left":27,"free_openings":2,"last_move_on":1,` + empty
    for her in [3, 1] { expect offer(ann, season, her, 6).status() == 200 }
    expect class.progress().json_at("teams.0.live_offers")
      == `[{"candidate":1,"name":"Bea","made_on":2,"deadline":6,"status":"sent"},`
        + `{"candidate":3,"name":"Dee","made_on":2,"deadline":6,"status":"sent"}]`

    class.pass_nights(2, 2)
    expect interview(bo, season, 5).status() == 200 and bo.delete("{season}/me").status() == 204
    expect class.progress().int_at("day") == 3
    expect class.progress().json_at("teams.0")
      == anns
        + `"hours_left":27,"free_openings":1,"last_move_on":2,"interviews_today":[],"live_offers":[`
        + `{"candidate":1,"name":"Bea","made_on":2,"deadline":6,"status":"held"}]}`
    gone = `{"team":1,"is_ready":true,"company":"Bobbin",`
      + `"hours_left":29,"free_openings":2,"last_move_on":3,`
    expect class.progress().json_at("teams.1")
      == gone
        + `"interviews_today":[{"candidate":5,"name":"Flo","interviewer":"Fay","hours":1}],`
        + `"live_offers":[]}`

    for _ in 3..=21 { wait(11m) }
    finished = anns + `"hours_left":27,"free_openings":1,"last_move_on":2,` + empty
    at_the_end = `{"teams":[` + finished + "," + gone + empty + "]}"
    expect class.progress().body == at_the_end
    kill()
    start([])
    expect class.progress().body == at_the_end

    // Nobody takes over from a host who has left.
    expect host.delete("{season}/me").status() == 204
    expect_same(class.progress(), host.get("/seasons/unknown/progress"))
  })
}

test "while teams move at once, the host sees each move whole, and as soon as it's made"
    with scenarios {
  with_rigged_server(() => {
    class = start_class()
    simulate(only: [], () => {
      _ = tasks.map_index(3, mover => {
        expect interview(class.teams[mover], class.season, 0).status() == 200
        shown = class.host.get("{class.season}/progress")
        expect shown.int_at("teams.{mover}.interviews_today.size") == 1
        for team in 0..3 {
          booked = shown.int_at("teams.{team}.interviews_today.size")
          expect shown.int_at("teams.{team}.hours_left") == 20 - booked
        }
      })
    })
  })
}

test "once her only rival has left, each of a team's offers is accepted or isn't wanted"
    with scenarios {
  with_server(() => {
    (ann, bo) = (sign_up("ann"), sign_up("bo"))
    for _ in 0..5 {
      season = start_season(ann, [ann, bo], `{"title":"Spring","openings":4}`)
      for her in 0..4 {
        expect interview(ann, season, her, interviewer: her).status() == 200
      }

      expect bo.delete("{season}/me").status() == 204
      expect ready(ann, season, 1).int_at("day") == 2
      for her, deadline in [2, 21, 2, 21] {
        expect offer(ann, season, her, deadline).status() == 200
      }

      expect ready(ann, season, 2).int_at("day") == 3

      desk = ann.get("{season}/desk")
      for at in 0..4 {
        status = desk.text_at("offers.{at}.status")
        expect status == "accepted"
          or (status == "declined" and desk.text_at("offers.{at}.reason") == "not_interested")
      }
    }
  })
}

// It's day 3, every team has a note on the one candidate, and Ann has made her an offer.
fn class_with_anns_offer() -> Class {
  class = start_class(:one_candidate)
  for team in class.teams { expect interview(team, class.season, 0).status() == 200 }
  class.pass_nights(1, 2)
  expect offer(class.teams[0], class.season, 0, 10).status() == 200
  class
}

fn Class.anns_offer(self, field: Str = "status") -> Text {
  @teams[0].get("{@season}/desk").text_at("offers.0.{field}")
}

test "she holds an offer until the last company that she'd like more has lost its recruiter"
    with scenarios {
  with_rigged_server(() => {
    class = class_with_anns_offer()
    (season, ann, bo, cy) = (class.season, class.teams[0], class.teams[1], class.teams[2])
    class.pass_nights(3, 3)
    expect class.anns_offer() == "held"

    expect bo.delete("{season}/me").status() == 204
    for team in [ann, cy] { expect ready(team, season, 4).status() == 200 }
    expect class.anns_offer() == "held"

    expect ready(ann, season, 5).int_at("day") == 5
    expect cy.delete("/me").status() == 204
    expect ann.get(season).int_at("day") == 6
    expect class.anns_offer() == "accepted"
  })
}

test "she can still take the offer of a company whose recruiter has left" with scenarios {
  with_rigged_server(() => {
    class = class_with_anns_offer()
    (season, ann, bo, cy) = (class.season, class.teams[0], class.teams[1], class.teams[2])
    expect offer(bo, season, 0, 10).status() == 200
    expect bo.delete("{season}/me").status() == 204
    for team in [ann, cy] { expect ready(team, season, 3).status() == 200 }
    expect class.anns_offer("reason") == "prefers_another_offer"
    expect ann.get("{season}/candidates").text_at("candidates.0.hired_by") == "Bobbin"

    for team in [ann, cy] { expect team.delete("{season}/me").status() == 204 }
    review = class.host.get("{season}/review")
    expect review.text_at("teams.0.company") == "Bobbin"
    expect review.text_at("teams.0.hired.0.name") == "Ada"
  })
}

test "she doesn't wait for a company on a night that falls just after its account was deleted"
    with scenarios {
  with_rigged_server(() => {
    class = class_with_anns_offer()
    (season, ann, bo, cy) = (class.season, class.teams[0], class.teams[1], class.teams[2])
    for team in [bo, cy] { expect ready(team, season, 3).status() == 200 }
    simulate(only: [], () => {
      expect tasks.map_index(2, i => class.teams[1 + i].delete("/me").status()) == [204, 204]
      expect ready(ann, season, 3).int_at("day") == 4
    })

    expect class.anns_offer() == "accepted"
  })
}

test "whatever fails, nobody is still in a season once told that their account is deleted"
    with scenarios {
  with_server(() => {
    (ann, leavers) = (sign_up("ann"), [sign_up("bo"), sign_up("cy")])
    seasons_played = List.filled_by(2, _ => start_season(ann, [ann] + leavers))
    simulate(() => {
      _ = tasks.map_index(2, i => {
        if leavers[i].delete("/me").end is not :status(204) { return }
        for season in seasons_played {
          shown = ann.get(season)
          if shown.end is :status(200) { expect not shown.contains(json.quote(leavers[i].name)) }
        }
      })
    })
  })
}

// The next two tests find each route by themselves, starting from this set-up.
fn set_up_customer(name: Str) -> Customer {
  (owner, spare) = (sign_up(name), log_in(name))
  settings = json.object().put("title", name).put("openings", 1).finish()
  lobby = host_season(owner, [owner], settings)
  expect owner.delete("{lobby}/teams/me").status() == 204

  finished = start_season(owner, [owner], settings)
  for today in 1..=21 { expect ready(owner, finished, today).status() == 200 }

  // Every season has a candidate 0, so that number isn't any one customer's.
  expect owner.get("{finished}/debrief/0").status() == 200

  season = start_season(owner, [owner], settings)
  expect interview(owner, season, 0).status() == 200
  expect ready(owner, season, 1).status() == 200
  expect offer(owner, season, 0, 9).status() == 200
  expect owner.delete("{season}/offers/0").status() == 200
  expect interview(owner, season, 1).status() == 200
  Customer { people: [owner], leavers: [(spare, spare.new_request("POST", "/logout", ""))] }
}

test "each route keeps customers apart" with scenarios {
  set_time_limit(5m)
  access_test.run(with_server, set_up_customer, [:shared("POST /seasons/:id/teams")])
}

test "no sequence of requests breaks a rule" (seed: request_search.Seed) with scenarios {
  set_time_limit(120s)
  request_search.run(with_server, seed, set_up_customer)
}

test "an old session needs the password to delete the account" with scenarios {
  with_server(() => {
    ann = sign_up("ann")
    wait(day)
    expect ann.delete("/me").status() == 403
    expect ann.call("DELETE", "/me", `{"password":"ann password"}`).status() == 204
  })
}

fn expect_bad_password(reply: Reply) {
  expect reply.status() == 403 and reply.text_at("error") == "bad_password"
}

test "a new session deletes the account with the right password or none, but not with a wrong one"
    with scenarios {
  with_server(() => {
    (ann, bob, cat) = (sign_up("ann"), sign_up("bob"), sign_up("cat"))
    season = start_season(ann, [ann])
    expect_bad_password(ann.call("DELETE", "/me", `{"password":"not the password"}`))
    expect ann.get(season).int_at("your_team") == 0
    expect ann.call("DELETE", "/me", `{"password":"ann password"}`).status() == 204

    wait(9m)
    expect bob.delete("/me").status() == 204
    wait(2m)
    expect_bad_password(cat.delete("/me"))
  })
}

// What a client might send as a password. Only text could be the right one.
type Guess = text(Text) | form(Text) | number(Int) | flag(Bool) | list(List<Text>)
type SessionMinutes = Int where 0 <= it <= 20

test "no wrong password deletes an account, however it's sent and however old the session" (
  guess: Guess,
  age: SessionMinutes,
) with scenarios {
  if guess is :text("ann password") | :form("ann password") { return }
  with_server(() => {
    ann = sign_up("ann")
    season = start_season(ann, [ann])
    before = ann.get(season)
    wait(1m * age)

    body = json.object()
    expect_bad_password(match guess {
      :text(text) => ann.call("DELETE", "/me", body.put("password", text).finish())
      :form(text) => ann.call("DELETE", "/me", "password={text.percent_encode()}", :form)
      :number(number) => ann.call("DELETE", "/me", body.put("password", number).finish())
      :flag(flag) => ann.call("DELETE", "/me", body.put("password", flag).finish())
      :list(list) => ann.call("DELETE", "/me", body.put("password", list).finish())
    })

    expect_same(ann.get(season), before)
  })
}

test "a session ends 30 days after its login, however much it's used" with scenarios {
  with_server(() => {
    ann = sign_up("ann")
    wait(29 * day)
    expect ann.get("/seasons").status() == 200
    wait(day + 1m)
    expect ann.get("/seasons").status() == 401
    expect log_in("ann").get("/seasons").status() == 200
  })
}

test "a repeated key gets its first reply, even after leaving the season" with scenarios {
  with_server(() => {
    (ann, bo) = (sign_up("ann"), sign_up("bo"))
    season = start_season(ann, [ann, bo])
    first = keyed_move(bo, season, 0)
    expect first.status() == 200 and bo.delete("{season}/me").status() == 204
    expect_same(keyed_move(bo, season, 0), first)
  })
}

// Books an interview if the number is even, and otherwise cancels it. Each number has its own key.
fn keyed_move(team: TestClient, season: Str, number: Int) -> Reply {
  keyed = team.with_header("idempotency-key", "key {number}")
  if number % 2 == 0 { interview(keyed, season, 0) } else { keyed.delete("{season}/interviews/0") }
}

test "an account has 2,000 keys in a day, and a write with one more changes nothing"
    with scenarios {
  set_time_limit(120s)
  with_server(() => {
    (ann, bo) = (sign_up("ann"), sign_up("bo"))
    season = start_season(ann, [ann, bo])
    first = keyed_move(ann, season, 0)
    expect first.status() == 200
    for number in 1..2000 { expect keyed_move(ann, season, number).status() == 200 }

    expect keyed_move(ann, season, 2000).status() == 429
    expect ann.get("{season}/desk").int_at("interviews.size") == 0
    repeat = keyed_move(ann, season, 0)
    expect repeat.status() == 200 and repeat.body == first.body
    expect ann.get("{season}/desk").int_at("interviews.size") == 0
    expect interview(ann, season, 0).status() == 200
    expect keyed_move(bo, season, 2000).status() == 200

    // The limit is the account's, so a restart, a new session or another route doesn't get past it.
    kill()
    start([])
    again = log_in("ann").with_header("idempotency-key", "one more")
    expect again.post("/seasons", `{"title":"Summer"}`).status() == 429
    for path in ["{season}/me", "/me"] { expect again.delete(path).status() == 429 }
    expect ann.get("/seasons").int_at("seasons.size") == 1

    wait(23h)
    expect again.post("/seasons", `{"title":"Summer"}`).status() == 429
    wait(2h)
    expect again.post("/seasons", `{"title":"Summer"}`).status() == 201
  })
}
