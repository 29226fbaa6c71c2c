// What the scripts that drive the built server share. It has no main, so it isn't a script itself.
import exec
import json { Json }
import settings
import web

data Login is Json { name: Text, password: Text }
data Joined is Json { token: Text }

// Starts the server, and waits until it says that it's ready.
pub fn start(options: exec.Start) -> exec.Child {
  program = settings.program("PROGRAM") else panic("PROGRAM isn't set")
  piped = exec.Start { ..options, output: :pipe, overrides: exec.any_environment() }
  :started(server) = exec.start(program, piped) else panic("the server didn't start")
  if Exec.stream(server, :output)?.next() is none { panic("the server didn't start") }
  server
}

pub fn sign_up(url: Url, name: Str) -> web.Client {
  var api = web.Client { site: web.site(url) }
  login = Login { name, password: "a long password" }
  token = api.post_json<Joined>("/join", json.encode(login)).token
  api.auth = web.bearer_from_secret(copy token, url)
  api
}
