// The progress, as its route sends it.
import tasks
import server/scenarios { Reply, anonymous, kill, start, wait }
import ../main { with_rigged_server }
import ./rigged { Class, rig, start_class }
import ./steps { expect_same, host_season, interview, offer, ready, sign_up }

with scenarios

// Checks that only the host gets this season's progress, and returns what they get.
fn Class.progress(self) -> Reply {
  path = "{@season}/progress"
  refused = @teams[0].get(path)
  expect refused.status() == 403 and refused.text_at("error") == "not_host"
  missing = @stranger.get("/seasons/unknown/progress")
  expect missing.status() == 404
  expect_same(@stranger.get(path), missing)
  expect anonymous().get(path).status() == 401
  @host.get(path)
}

test "the host, and nobody else, follows two teams' progress through a season" {
  with_rigged_server(() => {
    (host, ann, bo) = (sign_up("host"), sign_up("ann"), sign_up("bo"))
    season = host_season(host, [ann, bo], `{"title":"Spring","openings":2,"day_minutes":10}`)
    class = Class { season, host, teams: [ann, bo], stranger: sign_up("stranger") }
    expect class.progress().status() == 409 and class.progress().text_at("error") == "not_started"

    expect host.post("{season}/start", "").status() == 200
    expect rig(host, season, :two_teams).status() == 200
    idle = `"hours_left":30,"free_openings":2,"interviews_today":[],"live_offers":[]}`
    anns = `{"team":0,"recruiter":"ann","is_ready":false,"company":"Anvil",`
    bos = `{"team":1,"recruiter":"bo","is_ready":false,"company":"Bobbin",`
    expect class.progress().body == `{"day":1,"teams":[` + anns + idle + "," + bos + idle + "]}"

    expect interview(ann, season, 3, interviewer: 2, hours: 2).status() == 200
    expect interview(ann, season, 1).status() == 200 and ready(ann, season, 1).status() == 200
    expect interview(bo, season, 3).status() == 200
    expect bo.delete("{season}/interviews/3").status() == 200
    expect class.progress().json_at("teams.0")
      == `{"team":0,"recruiter":"ann","is_ready":true,"company":"Anvil",`
        + `"hours_left":27,"free_openings":2,"last_move_on":1,"interviews_today":[`
        + `{"candidate":3,"name":"Dee","interviewer":"Sol","hours":2},`
        + `{"candidate":1,"name":"Bea","interviewer":"Fay","hours":1}],"live_offers":[]}`
    expect class.progress().json_at("teams.1") == bos + idle

    expect ready(bo, season, 1).int_at("day") == 2
    expect offer(ann, season, 1, 9).status() == 200 and offer(ann, season, 3, 4).status() == 200
    expect class.progress().json_at("teams.0")
      == anns
        + `"hours_left":27,"free_openings":0,"last_move_on":2,"interviews_today":[],"live_offers":[`
        + `{"candidate":3,"name":"Dee","made_on":2,"deadline":4,"status":"sent"},`
        + `{"candidate":1,"name":"Bea","made_on":2,"deadline":9,"status":"sent"}]}`

    for her in [1, 3] { expect ann.delete("{season}/offers/{her}").status() == 200 }
    empty = `"interviews_today":[],"live_offers":[]}`
    expect class.progress().json_at("teams.0")
      == anns + `"hours_left":27,"free_openings":2,"last_move_on":1,` + empty
    for her in [3, 1] { expect offer(ann, season, her, 6).status() == 200 }
    expect class.progress().json_at("teams.0.live_offers")
      == `[{"candidate":1,"name":"Bea","made_on":2,"deadline":6,"status":"sent"},`
        + `{"candidate":3,"name":"Dee","made_on":2,"deadline":6,"status":"sent"}]`

    class.pass_nights(2, 2)
    expect interview(bo, season, 5).status() == 200 and bo.delete("{season}/me").status() == 204
    expect class.progress().int_at("day") == 3
    expect class.progress().json_at("teams.0")
      == anns
        + `"hours_left":27,"free_openings":1,"last_move_on":2,"interviews_today":[],"live_offers":[`
        + `{"candidate":1,"name":"Bea","made_on":2,"deadline":6,"status":"held"}]}`
    gone = `{"team":1,"is_ready":true,"company":"Bobbin",`
      + `"hours_left":29,"free_openings":2,"last_move_on":3,`
    expect class.progress().json_at("teams.1")
      == gone
        + `"interviews_today":[{"candidate":5,"name":"Flo","interviewer":"Fay","hours":1}],`
        + `"live_offers":[]}`

    for _ in 3..=21 { wait(11m) }
    finished = anns + `"hours_left":27,"free_openings":1,"last_move_on":2,` + empty
    at_the_end = `{"teams":[` + finished + "," + gone + empty + "]}"
    expect class.progress().body == at_the_end
    kill()
    start([])
    expect class.progress().body == at_the_end

    // Nobody takes over from a host who has left.
    expect host.delete("{season}/me").status() == 204
    expect_same(class.progress(), host.get("/seasons/unknown/progress"))
  })
}

test "while teams move at once, the host sees each move whole, and as soon as it's made" {
  with_rigged_server(() => {
    class = start_class()
    simulate(only: [], () => {
      _ = tasks.map_index(3, mover => {
        expect interview(class.teams[mover], class.season, 0).status() == 200
        shown = class.host.get("{class.season}/progress")
        expect shown.int_at("teams.{mover}.interviews_today.size") == 1
        for team in 0..3 {
          booked = shown.int_at("teams.{team}.interviews_today.size")
          expect shown.int_at("teams.{team}.hours_left") == 20 - booked
        }
      })
    })
  })
}
