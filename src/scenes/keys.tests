// Writes that repeat an idempotency key.
import server/scenarios { Reply, TestClient, kill, start, wait }
import ../main { with_server }
import ./steps { expect_same, interview, log_in, sign_up, start_season }

with scenarios

// Books an interview if the number is even, and otherwise cancels it. Each number has its own key.
fn keyed_move(team: TestClient, season: Str, number: Int) -> Reply {
  keyed = team.with_header("idempotency-key", "key {number}")
  if number % 2 == 0 { interview(keyed, season, 0) } else { keyed.delete("{season}/interviews/0") }
}

test "a season is saved once for each idempotency key, and survives a crash" {
  with_server(() => {
    ann = sign_up("ann").with_header("idempotency-key", "k")
    for _ in 0..2 {
      expect ann.post("/seasons", `{"title":"Spring"}`).status() == 201
    }

    kill()
    start([])
    expect ann.get("/seasons").int_at("seasons.size") == 1
  })
}

test "a repeated key gets its first reply, even after leaving the season" {
  with_server(() => {
    (ann, bo) = (sign_up("ann"), sign_up("bo"))
    season = start_season(ann, [ann, bo])
    first = keyed_move(bo, season, 0)
    expect first.status() == 200 and bo.delete("{season}/me").status() == 204
    expect_same(keyed_move(bo, season, 0), first)
  })
}

test "an account has 2,000 keys in a day, and a write with one more changes nothing" {
  set_time_limit(120s)
  with_server(() => {
    (ann, bo) = (sign_up("ann"), sign_up("bo"))
    season = start_season(ann, [ann, bo])
    first = keyed_move(ann, season, 0)
    expect first.status() == 200
    for number in 1..2000 { expect keyed_move(ann, season, number).status() == 200 }

    expect keyed_move(ann, season, 2000).status() == 429
    expect ann.get("{season}/desk").int_at("interviews.size") == 0
    repeat = keyed_move(ann, season, 0)
    expect repeat.status() == 200 and repeat.body == first.body
    expect ann.get("{season}/desk").int_at("interviews.size") == 0
    expect interview(ann, season, 0).status() == 200
    expect keyed_move(bo, season, 2000).status() == 200

    // The limit is the account's, so a restart, a new session or another route doesn't get past it.
    kill()
    start([])
    again = log_in("ann").with_header("idempotency-key", "one more")
    expect again.post("/seasons", `{"title":"Summer"}`).status() == 429
    for path in ["{season}/me", "/me"] { expect again.delete(path).status() == 429 }
    expect ann.get("/seasons").int_at("seasons.size") == 1

    wait(23h)
    expect again.post("/seasons", `{"title":"Summer"}`).status() == 429
    wait(2h)
    expect again.post("/seasons", `{"title":"Summer"}`).status() == 201
  })
}
