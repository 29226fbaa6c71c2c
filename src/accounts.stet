// Signing up, logging in and out, and deleting an account.
import json
import server/account
import server/http { Anyone, NoLimit, Request, Response, SignedIn }
import server/members
import server/verbs { Verbs }
import ./state { database, State }

pub fn add_routes(edit router: http.Router<Text>) {
  router.write("POST /logout", log_out)

  // These hash a password, so they get a longer time limit.
  router.with(members.slow, group => {
    group.write("POST /join", sign_up)
    group.write("POST /login", log_in)
    group.write("DELETE /me", delete_account)
  })

  // This removes their stored replies, and finishes any deletion that an older release began.
  members.on_removed(edit router, database, State.remove_member)
}

// server/members limits the rate of these two itself.
fn sign_up(_: Anyone<NoLimit>, request: Request) -> Response {
  members.sign_up_by_name(request, database)
}

fn log_in(_: Anyone<NoLimit>, request: Request) -> Response {
  members.log_in_by_name(request, database)
}

fn log_out(caller: SignedIn<Text>, request: Request) -> Response {
  members.log_out(request, caller, database)
}

type SentPassword = missing | text(account.Password) | not_text

fn read_password(request: Request, body: http.Body) -> SentPassword {
  if account.password_if_sent(request) is some(password) { return :text(password) }

  // The library also finds none if the password isn't text, such as the number 12345678.
  doc = json.parse(body.bytes) catch _ { return :missing }
  if doc.at("password").has_value() { :not_text } else { :missing }
}

// For this long after logging in, a member may delete their account without a password.
const grace_period = 10m

// A password that's sent has to be right, and one that isn't text never is.
fn delete_account(caller: SignedIn<Text>, request: Request, body: http.Body) -> Response {
  match read_password(request, body) {
    :missing => members.confirm_caller(request, caller, none, database, grace_period)
    :text(password) => members.confirm_caller(request, caller, password, database)
    :not_text => members.confirm_caller(request, caller, none, database)
  }

  // They leave their seasons in the same change, so that no night can find them still hiring.
  database.write(request, caller, (state, tx) => {
    tx.allow_when_full()  // even if their leaving brings on a night, which adds notes
    state.remove_member(edit tx, tx.user_id)
    members.remove_account(edit tx, tx.user_id, members.as_self(), database)
    http.empty(204)
  })
}
