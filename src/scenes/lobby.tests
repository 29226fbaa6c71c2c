// Joining a season, giving up a team, and starting.
import tasks
import server/scenarios
import ../main { with_server }
import ./steps { expect_same, host_season, sign_up, start_season }

with scenarios

test "whoever has a season's id may join it once, and sees it until they leave" {
  with_server(() => {
    (ann, bo) = (sign_up("ann"), sign_up("bo"))
    season = host_season(ann)
    expect bo.get(season).status() == 404
    expect bo.post("{season}/teams", "").int_at("your_team") == 0
    expect bo.post("{season}/teams", "").text_at("error") == "already_joined"
    expect ann.get(season).text_at("teams.0.recruiter") == "bo"

    expect bo.delete("{season}/me").status() == 204
    expect bo.get(season).status() == 404
    expect ann.get(season).int_at("teams.size") == 0
  })
}

test "when nine ask to join at once, eight get a team" {
  with_server(() => {
    recruiters = List.filled_by(9, i => sign_up("recruiter{i}"))
    season = host_season(recruiters[0])
    statuses = simulate(only: [], () => {
      tasks.map_index(9, i => recruiters[i].post("{season}/teams", "").status())
    })

    expect statuses.sorted() == List.filled(8, 201) + [409]
  })
}

test "a host gives up their team before the start, and coaches the teams that move up" {
  with_server(() => {
    (hal, ann, bob) = (sign_up("hal"), sign_up("ann"), sign_up("bob"))
    stranger = sign_up("stranger")
    season = host_season(hal, [hal, ann, bob])
    own_team = "{season}/teams/me"
    missing = stranger.delete("/seasons/unknown/teams/me")
    expect missing.status() == 404
    expect_same(stranger.delete(own_team), missing)

    expect hal.delete(own_team).status() == 204
    page = hal.get(season)
    expect page.json_at("you_host") == "true" and not page.contains("your_team")
    expect page.json_at("teams")
      == `[{"team":0,"recruiter":"ann","is_ready":false},`
        + `{"team":1,"recruiter":"bob","is_ready":false}]`
    expect hal.delete(own_team).text_at("error") == "not_playing"
    expect_same(stranger.delete(own_team), missing)

    started = hal.post("{season}/start", "")
    for team in 0..2 {
      expect hal.get("{season}/progress").int_at("teams.{team}.hours_left") == 40
    }

    for member in [hal, ann] {
      expect member.delete(own_team).text_at("error") == "already_started"
    }

    expect_same(stranger.delete(own_team), missing)
    expect_same(hal.get(season), started)
  })
}

test "whoever gives up their team may join again, and meanwhile only a host is still a member" {
  with_server(() => {
    (hal, ann) = (sign_up("hal"), sign_up("ann"))
    season = host_season(hal, [hal, ann])
    expect ann.delete("{season}/teams/me").status() == 204
    expect ann.get(season).status() == 404 and ann.get("/seasons").int_at("seasons.size") == 0

    expect hal.delete("{season}/teams/me").status() == 204
    expect hal.post("{season}/start", "").text_at("error") == "no_teams"
    for seat, team in [ann, hal] {
      expect team.post("{season}/teams", "").int_at("your_team") == seat
    }
  })
}

test "a team that's given up as the season starts is gone, or else plays" {
  with_server(() => {
    (hal, ann, bob) = (sign_up("hal"), sign_up("ann"), sign_up("bob"))
    season = host_season(hal, [ann, bob])
    (started, gave_up) = simulate(
      only: [],
      () => tasks.all(
        () => hal.post("{season}/start", "").status(),
        () => ann.delete("{season}/teams/me").status(),
      ),
    )

    outcome = (gave_up, ann.get("{season}/desk").status(), bob.get(season).int_at("your_team"))
    expect started == 200 and outcome is (204, 404, 0) | (409, 200, 1)
  })
}

test "only the host starts a season, once it has a team, and then nobody joins" {
  with_server(() => {
    (ann, bo) = (sign_up("ann"), sign_up("bo"))
    season = host_season(ann)
    expect ann.post("{season}/start", "").text_at("error") == "no_teams"
    expect bo.post("{season}/teams", "").status() == 201
    expect bo.get("{season}/candidates").text_at("error") == "not_started"
    expect bo.post("{season}/start", "").status() == 403
    expect ann.post("{season}/start", "").int_at("day") == 1
    expect ann.post("{season}/start", "").text_at("error") == "already_started"
    expect ann.post("{season}/teams", "").text_at("error") == "already_started"

    // Six more have yet to arrive.
    expect bo.get("{season}/candidates").int_at("candidates.size") == 10
    expect bo.get("{season}/candidates").body == ann.get("{season}/candidates").body
  })
}

test "someone who joins as the season starts has a company, or is refused" {
  with_server(() => {
    (ann, bo) = (sign_up("ann"), sign_up("bo"))
    season = host_season(ann, [ann])
    statuses = simulate(only: [], () => tasks.map_index(2, i => {
      if i == 0 {
        ann.post("{season}/start", "").status()
      } else {
        bo.post("{season}/teams", "").status()
      }
    }))

    outcome = (statuses[0], statuses[1], bo.get("{season}/desk").status())
    expect outcome is (200, 201, 200) | (200, 409, 404)
  })
}

test "every season has its own candidates and panels" {
  with_server(() => {
    (host, ann) = (sign_up("host"), sign_up("ann"))
    var pools = Set<Text>(), harshest = Set<Int?>(), blind_spots = Set<Text>()
    for _ in 0..40 {
      season = start_season(host, [ann])
      pools.add(host.get("{season}/candidates").body)

      // The season plays out once she has left, and its review shows the panel.
      expect ann.delete("{season}/me").status() == 204
      review = host.get("{season}/review")
      tempers = List.filled_by(4, at => review.int_at("teams.0.interviewers.{at}.harshness"))
      harshest.add(tempers.find_max_by(harshness => harshness))
      blind_spots.add(review.text_at("teams.0.interviewers.0.blind_spot"))
    }

    expect pools.size == 40
    expect harshest.size > 1
    expect blind_spots.size > 1
  })
}
