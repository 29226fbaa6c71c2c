// These tests break each rule in `State.rules` on purpose. The routes never do, so nothing else
// would notice if a rule were weakened or removed.
import ./samples { now }

fn passes_rules(before: State, after: State, user_id: Str, at: Moment = now) -> Bool {
  var tx = saved_state.fake_tx(user_id, at)
  saved_state.run_rules(before, after, edit tx)
  tx.broken_rule is none
}

// Returns whether the rules let `user_id` make this edit, when Ann hosts the season "0".
fn is_allowed<E>(user_id: Str, make_edit: fn(edit State) fails E) -> Bool {
  var before = State {}
  add_season(edit before, "ann", 0)
  var after = copy before
  make_edit(edit after)
  passes_rules(before, after, user_id)
}

fn add_season(edit state: State, host: Str, number: Int) {
  state.seasons.put("{number}", samples.lobby([], host))
}

test "only its members change a season" {
  expect is_allowed("ann", state => state.seasons.remove("0"))
  expect not is_allowed("bo", state => state.seasons.remove("0"))
  expect not is_allowed("bo", state => add_season(edit state, "bo", 0))
}

fn add_team(edit state: State, member: Str) {
  expect state.seasons.update("0", season => season.join(Recruiter { id: member, name: member }))
}

test "an outsider may add their own team to a season, and no other" {
  expect is_allowed("bo", state => add_team(edit state, "bo"))
  expect not is_allowed("bo", state => add_team(edit state, "cy"))
  expect not is_allowed("bo", state => for member in ["cy", "bo"] { add_team(edit state, member) })
}

test "a member is in at most 100 seasons" {
  expect is_allowed("ann", state => for i in 1..100 { add_season(edit state, "ann", i) })
  expect not is_allowed("ann", state => for i in 1..101 { add_season(edit state, "ann", i) })
}

test "a removed member's seasons are deleted, and nobody else's are" {
  var state = State {}, tx = saved_state.fake_tx("ann", now)
  for number, host in ["ann", "bo"] { add_season(edit state, host, number) }
  state.remove_member(edit tx, "ann")
  expect state.seasons.all().keys() == ["1"]
}

// Ann plays the season "0" alone, and it has got as far as the start of this day. She has hired
// someone on the second night.
fn on_day(day: Int) -> State {
  var season = samples.started_season(["ann"], host: "ann")
  willing = season.started_game().market.cast.candidates.find_where(person => person.appeal[0] > 0)
    else panic("someone is interested")

  for today in 1..day {
    if today == 1 { season.play("ann", :interview(willing, 0, 1)) }
    if today == 2 { season.play("ann", :offer(willing, 2)) }
    season.end_day(now)
  }

  var state = State {}
  state.seasons.put("0", season)
  state
}

test "the clock changes a season only when its night is due" {
  expect passes_rules(on_day(1), on_day(2), "", now + 60m)
  expect not passes_rules(on_day(1), on_day(2), "", now + 59m)
  expect not passes_rules(on_day(1), on_day(2), "bo", now + 60m)
  expect not passes_rules(on_day(1), State {}, "", now + 60m)
}

test "a hire is never undone" {
  expect passes_rules(on_day(2), on_day(3), "ann")
  expect not passes_rules(on_day(3), on_day(2), "ann")
}
