// These tests break each rule in `State.rules` on purpose. The routes never do, so nothing else
// would notice if a rule were weakened or removed.

const settings = Settings { title: "Spring", openings: 1, day_minutes: 60 }

// Returns whether the rules let `user_id` make this edit, when Ann hosts the season "0".
fn is_allowed<E>(user_id: Str, make_edit: fn(edit State) fails E) -> Bool {
  var before = State {}
  add_season(edit before, "ann", 0)
  var after = copy before, tx = saved_state.fake_tx(user_id, Moment.epoch())
  make_edit(edit after)
  saved_state.run_rules(before, after, edit tx)
  tx.broken_rule is none
}

fn add_season(edit state: State, host: Str, number: Int) {
  state.seasons.put("{number}", Season(settings, host))
}

test "only its members change a season" {
  expect is_allowed("ann", state => state.seasons.remove("0"))
  expect not is_allowed("bo", state => state.seasons.remove("0"))
  expect not is_allowed("bo", state => add_season(edit state, "bo", 0))
}

fn add_team(edit state: State, member: Str) {
  expect state.seasons.update("0", season => season.join(Recruiter { id: member, name: member }))
}

test "an outsider may add their own team to a season, and no other" {
  expect is_allowed("bo", state => add_team(edit state, "bo"))
  expect not is_allowed("bo", state => add_team(edit state, "cy"))
  expect not is_allowed("bo", state => for member in ["cy", "bo"] { add_team(edit state, member) })
}

test "a member is in at most 100 seasons" {
  expect is_allowed("ann", state => for i in 1..100 { add_season(edit state, "ann", i) })
  expect not is_allowed("ann", state => for i in 1..101 { add_season(edit state, "ann", i) })
}

test "a removed member's seasons are deleted, and nobody else's are" {
  var state = State {}, tx = saved_state.fake_tx("ann", Moment.epoch())
  for number, host in ["ann", "bo"] { add_season(edit state, host, number) }
  state.remove_member(edit tx, "ann")
  expect state.seasons.all().keys() == ["1"]
}
