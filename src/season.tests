const now = Moment.epoch()

// Ann and Bo are on day 2, and each has a note on the first candidate.
fn on_second_day() -> Season {
  var season = Season(Settings { title: "Spring", openings: 1, day_minutes: 60 }, "host")
  for id in ["ann", "bo"] { season.join(Recruiter { id, name: id }) }
  season.start("host", 1, now)
  for id in ["ann", "bo"] { season.play(id, :interview(0, 0, 1)) }
  season.end_day(now)
  season
}

test "a team that is ready can still move, and stays ready until night falls" {
  var season = on_second_day()
  season.declare_ready("ann", 2, now)
  season.play("ann", :offer(0, 9))
  expect season.teams.map(team => team.is_ready) == [true, false]
  season.declare_ready("bo", 2, now)
  expect season.started_game().market.today() == 3 and season.teams.all(team => not team.is_ready)
}

test "a team whose recruiter has left keeps its seat, its interviews and its offers" {
  var season = on_second_day()
  season.play("ann", :offer(0, 9))
  before = copy season.game
  season.leave("ann", now)
  expect season.game == before and season.seat_of("bo") == 1
  expect season.play("ann", :take_back_offer(0)) fails :not_playing
}
