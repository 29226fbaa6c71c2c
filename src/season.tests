import random
import ./samples { now, started_season }

// Ann and Bo are on day 2, and each has a note on the first candidate.
fn on_second_day() -> Season {
  var season = started_season(["ann", "bo"])
  for id in ["ann", "bo"] { season.play(id, :interview(0, 0, 1)) }
  season.end_day(now)
  season
}

test "a team that is ready can still move, and stays ready until night falls" {
  var season = on_second_day()
  season.declare_ready("ann", 2, now)
  season.play("ann", :offer(0, 9))
  expect season.teams.map(team => team.is_ready) == [true, false]
  season.declare_ready("bo", 2, now)
  expect season.started_game().market.today() == 3 and season.teams.all(team => not team.is_ready)
}

test "a team whose recruiter has left keeps its seat, its interviews and its offers" {
  var season = on_second_day()
  season.play("ann", :offer(0, 9))
  before = copy season.game
  season.leave("ann", now)
  expect season.game == before and season.seat_of("bo") == 1
  expect season.play("ann", :take_back_offer(0)) fails :not_playing
}

// Whether anyone is still there to make an offer that she'd like more than this one.
fn Season.could_better(self, offer: Offer) -> Bool {
  appeal = @started_game().market.cast.candidates[offer.candidate].appeal
  any seat, team in @teams {
    team.recruiter is not none and appeal[seat] > appeal[offer.company]
  }
}

test "whoever leaves, and however night falls, she waits only for a recruiter who is still there" (
  seed: u64,
) {
  var rng = random.new(seed)
  names = List.filled_by(rng.between(1, 5), seat => "recruiter{seat}")
  var season = started_season(names, openings: 3, seed: seed)
  while not season.started_game().market.is_over() {
    today = season.started_game().market.today()
    who = names[rng.below(names.size)]
    for _ in 0..3 {
      season.play(who, samples.random_move(edit rng, today)) catch _ {}
    }

    dusk = copy season.started_game().market
    match rng.below(20) {
      0 => season.leave(who, now)
      1 | 2 => season.end_day(now)
      else => season.declare_ready(who, today, now) catch :not_playing {}
    }

    dawn = season.started_game().market
    if dawn.nights == dusk.nights { continue }
    for at, offer in dawn.offers {
      if dusk.offers[at].is_live() and offer.status is :held | :declined(:waiting_for_better) {
        expect season.could_better(offer)
      }
    }
  }
}
