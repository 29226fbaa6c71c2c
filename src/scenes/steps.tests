// The steps that scenes on several topics take. A season is named by its path.
import json
import server/scenarios { Reply, TestClient, anonymous, as_user }

pub fn sign_up(name: Str) -> TestClient {
  as_user(name).with_login(anonymous().post("/join", "name={name}&password={name}+password", :form))
}

pub fn log_in(name: Str) -> TestClient {
  as_user(name)
    .with_login(anonymous().post("/login", "name={name}&password={name}+password", :form))
}

const spring: Text = `{"title":"Spring"}`

// Hosts a season, which these teams join in order, and returns its path.
pub fn host_season(host: TestClient, teams: [TestClient] = [], settings: Str = spring) -> Text {
  id = host.post("/seasons", settings).text_at("id")
  for team in teams { expect team.post("/seasons/{id}/teams", "").status() == 201 }
  "/seasons/{id}"
}

// Like `host_season`, and then starts it. The host plays only if they're one of the teams.
pub fn start_season(host: TestClient, teams: [TestClient], settings: Str = spring) -> Text {
  season = host_season(host, teams, settings)
  started = host.post("{season}/start", "")
  expect started.status() == 200 and started.text_at("phase") == "playing"
  season
}

// Without `hours`, the request leaves that field out.
pub fn interview(
  team: TestClient,
  season: Str,
  candidate: Int,
  interviewer: Int = 0,
  hours: Int? = none,
) -> Reply {
  body = json.object().put("candidate", candidate).put("interviewer", interviewer)
  whole = if hours is some(length) { body.put("hours", length) } else { body }
  team.post("{season}/interviews", whole.finish())
}

pub fn offer(team: TestClient, season: Str, candidate: Int, deadline: Int) -> Reply {
  body = json.object().put("candidate", candidate).put("deadline", deadline).finish()
  team.post("{season}/offers", body)
}

pub fn ready(team: TestClient, season: Str, today: Int) -> Reply {
  team.post("{season}/ready", json.object().put("day", today).finish())
}

pub fn expect_same(reply: Reply, other: Reply) {
  expect reply.status() == other.status() and reply.body == other.body
}
