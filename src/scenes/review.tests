// The review, the debrief and the stories, as their routes send them.
import server/scenarios { anonymous, kill, start }
import ../main { with_rigged_server }
import ./rigged { start_class }
import ./steps { expect_same, host_season, interview, offer }

with scenarios

test "after the last night, every member is sent the same review, and a stranger none" {
  with_rigged_server(() => {
    class = start_class()
    (season, bo) = (class.season, class.teams[1])
    expect interview(bo, season, 0).status() == 200
    class.pass_nights(1, 1)
    expect offer(bo, season, 0, 2).status() == 200
    class.pass_nights(2, 21)

    review = class.host.get("{season}/review")
    expect review.text_at("teams.0.company") == "Bobbin" and review.int_at("teams.0.score") == 20
    expect review.json_at("teams.1.missed.0")
      == `{"candidate":0,"name":"Ada","true_fit":70,"notes_said":[],"why":"never_interviewed",`
        + `"would_have_come":false,"hired_by":"Bobbin"}`
    expect review.int_at("missed_matches.size") == 5
    expect review.json_at("missed_matches.2")
      == `{"team":2,"company":"Cog","candidate":0,"name":"Ada","true_fit":70,"hired_by":"Bobbin"}`
    expect class.teams.all(team => team.get("{season}/review").body == review.body)
    expect class.stranger.get("{season}/review").status() == 404
  })
}

test "the debrief and the stories are refused as the review is, and are the same for every member" {
  with_rigged_server(() => {
    class = start_class()
    (season, bo) = (class.season, class.teams[1])
    expect interview(bo, season, 0).status() == 200
    class.pass_nights(1, 1)
    expect offer(bo, season, 0, 2).status() == 200
    class.pass_nights(2, 20)

    unknown = ["999", "-1", "99999999999999999999", "Ada"].map(number => "/debrief/{number}")
    pages = ["/debrief", "/debrief/0"] + unknown
    lobby = host_season(class.host)
    missing = class.stranger.get("/seasons/unknown/review")
    expect missing.status() == 404
    expect bo.get("{season}/review").text_at("error") == "not_over"
    for page in pages {
      expect_same(bo.get(season + page), bo.get("{season}/review"))
      expect_same(class.stranger.get(season + page), missing)
      expect_same(class.host.get(lobby + page), class.host.get("{lobby}/review"))
      expect_same(anonymous().get(season + page), anonymous().get("{season}/review"))
    }

    class.pass_nights(21, 21)
    replies = pages.map(page => class.host.get(season + page))
    panel = replies[0].json_at("teams.0.panel")
    expect replies[0].int_at("teams.0.panel.0.notes") == 1
    expect replies[0].json_at("teams.0.panel.1") == `{"name":"Hal","notes":0,"wrong_side":0}`
    expect replies[0].json_at("teams.0")
      == `{"team":1,"company":"Bobbin","score":20,"par":20,`
        + `"par_hires":[{"candidate":1,"name":"Bea","true_fit":70}],"swaps":[],"within_reach":20,`
        + `"close_calls":[],"panel":`
        + panel
        + "}"
    expect replies[0].json_at("teams.1.swaps")
      == `[{"hire":{"candidate":1,"name":"Bea","true_fit":70},"gain":20,`
        + `"cause":"never_interviewed"}]`

    expect replies[1].text_at("hired_by") == "Bobbin" and replies[1].int_at("last_night") == 21
    expect replies[1].json_at("companies.0")
      == `{"team":2,"company":"Cog","appeal":30,"true_fit":70,"notes":[],"offers":[]}`
    expect replies[1].json_at("companies.1.offers")
      == `[{"made_on":2,"deadline":2,"status":"accepted","answered_on":2}]`
    for reply in replies[2..] {
      expect reply.status() == 404 and reply.text_at("error") == "no_such_candidate"
    }

    // A team whose recruiter has left is debriefed like any other.
    expect bo.delete("{season}/me").status() == 204
    kill()
    start([])
    for at, page in pages {
      for member in [class.host, class.teams[0], class.teams[2]] {
        expect_same(member.get(season + page), replies[at])
      }

      for outsider in [class.stranger, bo] { expect_same(outsider.get(season + page), missing) }
    }
  })
}
