// Sessions, and deleting an account.
import json
import server/scenarios { Reply, day, wait }
import ../main { with_server }
import ./steps { expect_same, log_in, sign_up, start_season }

with scenarios

fn expect_bad_password(reply: Reply) {
  expect reply.status() == 403 and reply.text_at("error") == "bad_password"
}

// What a client might send as a password. Only text could be the right one.
type Guess = text(Text) | form(Text) | number(Int) | flag(Bool) | list(List<Text>)
type SessionMinutes = Int where 0 <= it <= 20

test "a session ends 30 days after its login, however much it's used" {
  with_server(() => {
    ann = sign_up("ann")
    wait(29 * day)
    expect ann.get("/seasons").status() == 200
    wait(day + 1m)
    expect ann.get("/seasons").status() == 401
    expect log_in("ann").get("/seasons").status() == 200
  })
}

test "an old session needs the password to delete the account" {
  with_server(() => {
    ann = sign_up("ann")
    wait(day)
    expect ann.delete("/me").status() == 403
    expect ann.call("DELETE", "/me", `{"password":"ann password"}`).status() == 204
  })
}

test "a new session deletes the account with the right password or none, but not with a wrong one" {
  with_server(() => {
    (ann, bob, cat) = (sign_up("ann"), sign_up("bob"), sign_up("cat"))
    season = start_season(ann, [ann])
    expect_bad_password(ann.call("DELETE", "/me", `{"password":"not the password"}`))
    expect ann.get(season).int_at("your_team") == 0
    expect ann.call("DELETE", "/me", `{"password":"ann password"}`).status() == 204

    wait(9m)
    expect bob.delete("/me").status() == 204
    wait(2m)
    expect_bad_password(cat.delete("/me"))
  })
}

test "an empty password is a wrong one, and a null is none" {
  no_password = each(`{"password":null}`, `{}`)
  with_server(() => {
    (ann, bob) = (sign_up("ann"), sign_up("bob"))
    expect_bad_password(ann.call("DELETE", "/me", `{"password":""}`))
    expect ann.call("DELETE", "/me", no_password).status() == 204
    wait(11m)
    expect_bad_password(bob.call("DELETE", "/me", no_password))
  })
}

test "no wrong password deletes an account, however it's sent and however old the session" (
  guess: Guess,
  age: SessionMinutes,
) {
  if guess is :text("ann password") | :form("ann password") { return }
  with_server(() => {
    ann = sign_up("ann")
    season = start_season(ann, [ann])
    before = ann.get(season)
    wait(1m * age)

    body = json.object()
    expect_bad_password(match guess {
      :text(text) => ann.call("DELETE", "/me", body.put("password", text).finish())
      :form(text) => ann.call("DELETE", "/me", "password={text.percent_encode()}", :form)
      :number(number) => ann.call("DELETE", "/me", body.put("password", number).finish())
      :flag(flag) => ann.call("DELETE", "/me", body.put("password", flag).finish())
      :list(list) => ann.call("DELETE", "/me", body.put("password", list).finish())
    })

    expect_same(ann.get(season), before)
  })
}
