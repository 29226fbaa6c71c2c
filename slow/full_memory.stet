// Fills the built server's real memory, to check that its clock and its store agree on when there's
// no room. It waits out a one-minute day, so the gate doesn't run it. README.md says how to.
import exec
import json { Json }
import settings
import tasks
import web
import ../test/built_server

data Page is Json { id: Text, day: Int? }

// Returns the reply's body, or none if the server has no room.
fn post(member: web.Client, path: Url, body: Str = `{}`) -> List<u8>? {
  request = web.Request { method: "POST", body: :bytes("application/json", body) }
  :response(reply) = member.send(path, request) else panic("the server didn't answer")
  if reply.status == 507 { return none }
  if reply.status >= 300 { panic("a request was refused") }
  reply.body
}

// Returns the id of a season that this member plays alone, or none if there's no room for it.
fn start_season(member: web.Client, day_minutes: Int = 1440) -> Text? {
  new = json.object().put("title", "Spring").put("day_minutes", day_minutes).finish()
  id = json.decode<Page>(try post(member, "/seasons", new)).id
  _ = try post(member, "/seasons/{id}/teams")
  _ = try post(member, "/seasons/{id}/start")
  id
}

// One refusal may come from a passing spike in memory, so this goes on until a refusal lasts.
fn fill_memory(members: [web.Client]) {
  for member in members {
    for _ in 0..50 {
      if start_season(member) is not none { continue }
      _ = tasks.sleep(1s)
      if start_season(member) is none { return }
    }
  }

  panic("memory never filled")
}

fn main() {
  url = settings.url("URL") else panic("URL isn't set")
  small_memory = exec.EnvVar { name: "STET_MEMORY", value: "64M" }
  server = built_server.start(exec.Start { settings: [small_memory] })
  ann = built_server.sign_up(url, "ann")
  others = List.filled_by(300, at => built_server.sign_up(url, "recruiter{at}"))
  id = start_season(ann, day_minutes: 1) else panic("an empty server has room")

  fill_memory(others)
  today = ann.get_json<Page>("/seasons/{id}").day else panic("the season has started")
  _ = tasks.sleep(70s)
  if ann.get_json<Page>("/seasons/{id}").day != today { panic("a day ended with no room") }

  // These are a few percent of the seasons.
  for leaver in others[..12] { _ = leaver.request("/me", web.Request { method: "DELETE" }) }
  _ = tasks.sleep(5s)
  if ann.get_json<Page>("/seasons/{id}").day != today + 1 { panic("not just one day ended") }
  if post(ann, "/seasons/{id}/interviews", `{"candidate":0,"interviewer":0}`) is none {
    panic("a day began with no room")
  }

  _ = exec.stop(server, :term, 10s)
}
