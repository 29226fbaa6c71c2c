import random
import ./game { Game }
import ./samples { candidate, now, started_season, with_candidates }
import ./season as seasons
import ./views

const players: List<Text> = ["ann", "bo", "cy"]

// It's day 2, and Bo's team has met Ada, who will hold his offer, Bea, who will accept it, and Cat,
// who will decline it.
fn met_by_bo(host: Str) -> Season {
  var season = started_season(players, host, openings: 3)
  people = [candidate([0, 10, 20]), candidate([0, 20, 10]), candidate([9])]
  seasons.rig(edit season, Game.with_cast(1, with_candidates(people, openings: 3)))
  for her in 0..3 { season.play("bo", :interview(her, her, 1)) }
  season.end_day(now)
  season
}

test "an offer that she has accepted or declined isn't live, but was still a move" {
  var season = met_by_bo("host")
  her = each(1, 2)
  season.play("bo", :offer(her, 9))
  season.end_day(now)

  bos = of_season(season, "host").teams[1]
  expect bos.live_offers == some([]) and bos.last_move_on == 2
  expect bos.free_openings == if her == 1 { 2 } else { 3 }
}

test "the last day's moves are listed until its night" {
  var season = met_by_bo("host")
  for _ in 2..21 { season.end_day(now) }
  season.play("bo", :interview(0, 1, 2))
  season.play("bo", :offer(0, 21))
  bos = of_season(season, "host").teams[1]
  expect bos.interviews_today
    == some([Booking { candidate: 0, name: "Ada", interviewer: "Hal", hours: 2 }])
  expect bos.live_offers
    == some([LiveOffer { candidate: 0, name: "Ada", made_on: 21, deadline: 21, status: :sent }])

  season.end_day(now)
  after = of_season(season, "host").teams[1]
  expect after.interviews_today == some([]) and after.live_offers == some([])
  expect after.last_move_on == 21
}

test "a host who plays sees their own moves, and a rival's only once the season is over" {
  var season = met_by_bo("ann")
  season.play("bo", :offer(0, 21))
  season.play("ann", :interview(0, 0, 2))
  has_left = each(false, true)
  if has_left { season.leave("bo", now) }

  recruiter: Text? = if has_left { none } else { "bo's name" }
  for _ in 2..=21 {
    teams = of_season(season, "ann").teams
    expect teams[0].hours_left == 38 and teams[0].last_move_on == 2
    expect teams[1] == TeamProgress { team: 1, recruiter, is_ready: has_left, company: "Bobbin" }
    season.end_day(now)
  }

  bos = of_season(season, "ann").teams[1]
  expect bos.hours_left == 37 and bos.free_openings == 2 and bos.last_move_on == 2
}

test "on each day of a random season, the progress agrees with the page and the desks" (seed: u64) {
  var rng = random.new(seed), season = started_season(players, openings: 3, seed: seed)
  for today in 1..=21 {
    for _ in 0..9 {
      season.play(players[rng.below(3)], samples.random_move(edit rng, today)) catch _ {}
    }

    // Ann is never ready, so the day goes on.
    if rng.below(2) == 0 { season.declare_ready("bo", today, now) }
    if rng.below(21) == 0 { season.leave("cy", now) }
    expect of_season(season, "host") == plain_progress(season)
    season.end_day(now)
  }

  expect of_season(season, "host") == plain_progress(season)
}

// What the host could piece together from the season's page and every desk, a day at a time.
fn plain_progress(season: Season) -> Progress {
  page = views.of_season("7", season, "host")
  var teams = List<TeamProgress>()
  for listed in page.teams {
    seen = desk.of_team(season.started_game(), listed.team)
    var last_move_on: Int? = none, bookings = List<Booking>(), offers = List<LiveOffer>()
    for day in 1..=21 {
      for met in seen.interviews.filter(one => one.day == day) {
        last_move_on = day
        (her, name, interviewer, hours) = (met.candidate, met.name, met.interviewer, met.hours)
        if met.note is none {
          bookings.push(Booking { candidate: her, name, interviewer, hours })
        }
      }

      if seen.offers.any(one => one.made_on == day) { last_move_on = day }
      for one in seen.offers.filter(one => one.deadline == day).sorted_by(one => one.candidate) {
        if one.status is :accepted | :declined { continue }
        (her, name, made_on, status) = (one.candidate, one.name, one.made_on, one.status)
        offers.push(LiveOffer { candidate: her, name, made_on, deadline: day, status })
      }
    }

    teams.push(TeamProgress {
      team: listed.team,
      recruiter: listed.recruiter,
      is_ready: listed.is_ready,
      company: seen.company,
      hours_left: seen.hours_left,
      free_openings: seen.free_openings,
      last_move_on,
      interviews_today: bookings,
      live_offers: offers,
    })
  }

  Progress { day: page.day, teams }
}
