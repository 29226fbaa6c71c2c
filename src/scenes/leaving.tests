// What becomes of a season, and of its offers, when someone leaves it.
import json
import tasks
import server/scenarios { becomes_true, stored_rows }
import ../main { with_rigged_server, with_server }
import ./rigged { Class, start_class }
import ./steps { host_season, interview, offer, ready, sign_up, start_season }

with scenarios

// It's day 3, every team has a note on the one candidate, and Ann has made her an offer.
fn class_with_anns_offer() -> Class {
  class = start_class(:one_candidate)
  for team in class.teams { expect interview(team, class.season, 0).status() == 200 }
  class.pass_nights(1, 2)
  expect offer(class.teams[0], class.season, 0, 10).status() == 200
  class
}

fn Class.anns_offer(self, field: Str = "status") -> Text {
  @teams[0].get("{@season}/desk").text_at("offers.0.{field}")
}

test "a season is called off if its host leaves before it starts" {
  with_server(() => {
    (ann, bo) = (sign_up("ann"), sign_up("bo"))
    season = host_season(ann, [bo])
    expect ann.delete("{season}/me").status() == 204
    expect bo.get(season).status() == 404 and stored_rows("seasons").is_empty()
  })
}

test "before the start, deleting an account moves later teams up, or for a host calls the season off" {
  with_server(() => {
    (hal, ann, bob, cat) = (sign_up("hal"), sign_up("ann"), sign_up("bob"), sign_up("cat"))
    season = host_season(hal, [ann, bob, cat])
    expect ann.delete("/me").status() == 204
    expect [bob, cat].map(team => team.get(season).int_at("your_team")) == [0, 1]

    expect hal.delete("/me").status() == 204
    expect bob.get(season).status() == 404 and cat.get("/seasons").int_at("seasons.size") == 0
  })
}

test "a started season outlasts its host, and is deleted when its last member leaves" {
  with_server(() => {
    (ann, bo) = (sign_up("annabel"), sign_up("bo"))
    season = start_season(ann, [ann, bo])
    expect ann.delete("/me").status() == 204
    expect becomes_true(1m, () => not bo.get(season).contains("annabel"))
    expect bo.get(season).int_at("your_team") == 1
    expect bo.delete("{season}/me").status() == 204
    expect stored_rows("seasons").is_empty()
  })
}

test "a team whose recruiter left is shown as ready, and once all have left the host gets the review" {
  with_server(() => {
    (host, ann, bo) = (sign_up("host"), sign_up("ann"), sign_up("bo"))
    season = start_season(host, [ann, bo])

    expect bo.delete("{season}/me").status() == 204
    shown = host.get(season)
    expect ann.delete("{season}/me").status() == 204
    expect host.get("{season}/review").status() == 200
    expect shown.json_at("teams.0.is_ready") == "false"
      and shown.json_at("teams.1.is_ready") == "true"
  })
}

test "once her only rival has left, each of a team's offers is accepted or isn't wanted" {
  with_server(() => {
    (ann, bo) = (sign_up("ann"), sign_up("bo"))
    for _ in 0..5 {
      season = start_season(ann, [ann, bo], `{"title":"Spring","openings":4}`)
      for her in 0..4 {
        expect interview(ann, season, her, interviewer: her).status() == 200
      }

      expect bo.delete("{season}/me").status() == 204
      expect ready(ann, season, 1).int_at("day") == 2
      for her, deadline in [2, 21, 2, 21] {
        expect offer(ann, season, her, deadline).status() == 200
      }

      expect ready(ann, season, 2).int_at("day") == 3

      desk = ann.get("{season}/desk")
      for at in 0..4 {
        status = desk.text_at("offers.{at}.status")
        expect status == "accepted"
          or (status == "declined" and desk.text_at("offers.{at}.reason") == "not_interested")
      }
    }
  })
}

test "she holds an offer until the last company that she'd like more has lost its recruiter" {
  with_rigged_server(() => {
    class = class_with_anns_offer()
    (season, ann, bo, cy) = (class.season, class.teams[0], class.teams[1], class.teams[2])
    class.pass_nights(3, 3)
    expect class.anns_offer() == "held"

    expect bo.delete("{season}/me").status() == 204
    for team in [ann, cy] { expect ready(team, season, 4).status() == 200 }
    expect class.anns_offer() == "held"

    expect ready(ann, season, 5).int_at("day") == 5
    expect cy.delete("/me").status() == 204
    expect ann.get(season).int_at("day") == 6
    expect class.anns_offer() == "accepted"
  })
}

test "she can still take the offer of a company whose recruiter has left" {
  with_rigged_server(() => {
    class = class_with_anns_offer()
    (season, ann, bo, cy) = (class.season, class.teams[0], class.teams[1], class.teams[2])
    expect offer(bo, season, 0, 10).status() == 200
    expect bo.delete("{season}/me").status() == 204
    for team in [ann, cy] { expect ready(team, season, 3).status() == 200 }
    expect class.anns_offer("reason") == "prefers_another_offer"
    expect ann.get("{season}/candidates").text_at("candidates.0.hired_by") == "Bobbin"

    for team in [ann, cy] { expect team.delete("{season}/me").status() == 204 }
    review = class.host.get("{season}/review")
    expect review.text_at("teams.0.company") == "Bobbin"
    expect review.text_at("teams.0.hired.0.name") == "Ada"
  })
}

test "she doesn't wait for a company on a night that falls just after its account was deleted" {
  with_rigged_server(() => {
    class = class_with_anns_offer()
    (season, ann, bo, cy) = (class.season, class.teams[0], class.teams[1], class.teams[2])
    for team in [bo, cy] { expect ready(team, season, 3).status() == 200 }
    simulate(only: [], () => {
      expect tasks.map_index(2, i => class.teams[1 + i].delete("/me").status()) == [204, 204]
      expect ready(ann, season, 3).int_at("day") == 4
    })

    expect class.anns_offer() == "accepted"
  })
}

test "whatever fails, nobody is still in a season once told that their account is deleted" {
  with_server(() => {
    (ann, leavers) = (sign_up("ann"), [sign_up("bo"), sign_up("cy")])
    seasons_played = List.filled_by(2, _ => start_season(ann, [ann] + leavers))
    simulate(() => {
      _ = tasks.map_index(2, i => {
        if leavers[i].delete("/me").end is not :status(204) { return }
        for season in seasons_played {
          shown = ann.get(season)
          if shown.end is :status(200) { expect not shown.contains(json.quote(leavers[i].name)) }
        }
      })
    })
  })
}
