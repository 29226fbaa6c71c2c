// Signing up, logging in and leaving.
import json
import server/account
import server/http { Anyone, NoLimit, Request, Response, SignedIn }
import server/members
import server/verbs { Verbs }
import ./state { database, State }

pub fn add_routes(edit router: http.Router<Text>) {
  router.write("POST /logout", log_out)

  // These hash a password, so they get a longer time limit.
  router.with(members.slow, group => {
    group.write("POST /join", join)
    group.write("POST /login", log_in)
    group.write("DELETE /me", leave)
  })

  // This removes their stored replies, and finishes any deletion that an older release began.
  members.on_removed(edit router, database, State.remove_member)
}

// server/members limits the rate of these two itself.
fn join(_: Anyone<NoLimit>, request: Request) -> Response {
  members.sign_up_by_name(request, database)
}

fn log_in(_: Anyone<NoLimit>, request: Request) -> Response {
  members.log_in_by_name(request, database)
}

fn log_out(caller: SignedIn<Text>, request: Request) -> Response {
  members.log_out(request, caller, database)
}

// `password_if_sent` takes one that isn't text, such as the number 12345678, for none at all.
fn has_json_password(body: http.Body) -> Bool {
  doc = json.parse(body.bytes) catch _ { return false }
  doc.at("password").has_value()
}

// A password that's sent has to be right. For ten minutes after logging in, a member may send none.
fn leave(caller: SignedIn<Text>, request: Request, body: http.Body) -> Response {
  password = account.password_if_sent(request)
  grace = if password is none and not has_json_password(body) { 600s } else { 0s }
  members.confirm_caller(request, caller, password, database, grace)

  // They leave their seasons in the same change, so that no night can find them still hiring.
  database.write(request, caller, (state, tx) => {
    tx.allow_when_full()  // even if their leaving brings on a night, which adds notes
    state.remove_member(edit tx, tx.user_id)
    members.remove_account(edit tx, tx.user_id, members.as_self(), database)
    http.empty(204)
  })
}
