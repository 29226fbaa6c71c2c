// Each of these plays in two worlds that differ only in a secret, and compares what onlookers get.
import server/scenarios { TestClient, anonymous }
import server/two_worlds
import ../main { with_rigged_server, with_server }
import ./rigged { Class, rig, start_class }
import ./steps { host_season, interview, offer, ready, sign_up, start_season }

with scenarios

const pages_for_members: List<Text> = [
  "", "/candidates", "/desk", "/review", "/debrief", "/debrief/0",
]

const all_pages = pages_for_members + ["/progress"]

// Those from whom team 0's secrets are kept.
fn Class.onlookers(self) -> List<TestClient> { [@teams[1], @host, @stranger] }

// Plays on to the last day, while the onlookers look at these pages each morning.
fn Class.watch_from(self, first: Int, pages: [Text] = all_pages) {
  for onlooker in @onlookers() { _ = onlooker.delete("{@season}/teams/me") }
  for today in first..21 {
    for onlooker in @onlookers() {
      for page in pages { _ = onlooker.get(@season + page) }
    }

    @pass_nights(today, today)
  }
}

// Team 1 makes every kind of move on the first candidate, whom it has met, and takes each back.
fn Class.probe(self) {
  rival = @teams[1]
  expect interview(rival, @season, 0).status() == 200
  expect rival.delete("{@season}/interviews/0").status() == 200
  expect offer(rival, @season, 0, 21).status() == 200
  expect rival.delete("{@season}/offers/0").status() == 200
}

test "a rival can't tell whom a team has made an offer" {
  two_worlds.run(with_server, worlds => {
    (ann, bo) = (sign_up("ann"), sign_up("bo"))
    season = start_season(ann, [ann, bo])
    for team in [ann, bo] {
      expect interview(team, season, 0).status() == 200 and ready(team, season, 1).status() == 200
    }

    _ = worlds.secretly(owner: ann, outsiders: [bo, anonymous()], () => offer(ann, season, 0, 9))
    _ = host_season(bo)
    expect bo.delete("{season}/teams/me").status() == 409
    expect offer(bo, season, 0, 9).status() == 200
    expect bo.delete("{season}/offers/0").status() == 200
  })
}

test "on no day can a rival, even the host, tell of a team's interviews, or of its offer that she holds" {
  set_time_limit(5m)
  two_worlds.run(with_rigged_server, worlds => {
    class = start_class(host_plays: true)
    (season, ann) = (class.season, class.teams[0])
    for team in class.teams { expect interview(team, season, 0).status() == 200 }
    class.pass_nights(1, 1)

    _ = worlds.secretly(owner: ann, outsiders: class.onlookers(), () => {
      expect interview(ann, season, 1).status() == 200
      offer(ann, season, 0, 21)
    })

    class.watch_from(2)

    // In the world that has the secret, she has now held the offer for 19 nights.
    desk = ann.get("{season}/desk")
    expect desk.int_at("interviews.size") == 1 or desk.text_at("offers.0.status") == "held"
    class.probe()
  }, except: rigged.routes)
}

test "on no day does anything but the progress tell a host with no team of a team's moves" {
  set_time_limit(5m)
  two_worlds.run(with_rigged_server, worlds => {
    class = start_class()
    (season, ann) = (class.season, class.teams[0])
    expect interview(ann, season, 0).status() == 200
    class.pass_nights(1, 1)

    _ = worlds.secretly(owner: ann, outsiders: [class.host], () => {
      expect interview(ann, season, 1).status() == 200
      offer(ann, season, 0, 21)
    })

    class.watch_from(2, pages_for_members)

    // After the scene the host is made to call every GET, and the progress is meant to tell.
    expect class.host.delete("{season}/me").status() == 204
  }, except: rigged.routes)
}

test "on no day can a team with no notes, or the host, tell the truth about anyone" {
  set_time_limit(5m)
  two_worlds.run(with_rigged_server, worlds => {
    class = start_class()
    (season, ann) = (class.season, class.teams[0])
    _ = worlds.secretly_either(
      owner: ann,
      outsiders: class.onlookers(),
      () => rig(ann, season, :usual),
      () => rig(ann, season, :other_secrets),
    )

    expect interview(ann, season, 0).status() == 200
    class.watch_from(1)
    expect interview(class.teams[1], season, 0).status() == 200
  }, except: rigged.routes)
}
