import ./cast { Candidate }
import ./desk
import ./game { Game }
import ./samples { now }

test "the candidate list and a desk give away none of the hidden truth" (other: Candidate) {
  known = samples.candidate([10, 20, 30])
  changed = Candidate {
    ..other,
    name: known.name,
    background: known.background,
    resume_stars: known.resume_stars,
    arrives_on: known.arrives_on,
  }

  var other_cast = samples.with_candidates([changed])
  for edit interviewer in other_cast.companies[0].panel {
    interviewer.harshness = 7
    interviewer.blind_spot = :teamwork
  }

  var first = Game.with_cast(1, samples.with_candidates([known]))
  var second = Game.with_cast(2, other_cast)
  first.play(0, :interview(0, 0, 1))
  second.play(0, :interview(0, 0, 1))
  expect of_candidates(first.market) == of_candidates(second.market)
  expect of_company(first.market, 0) == of_company(second.market, 0)
  expect desk.of_team(first, 0) == desk.of_team(second, 0)
}

test "the candidate list shows who is looking, hired or gone, and nobody who has yet to arrive" {
  her = samples.candidate([10, 20])
  people = [
    Candidate { ..her, leaves_on: 1 },
    her,
    Candidate { ..her, arrives_on: 2, resume_stars: 5 },
    Candidate { ..her, arrives_on: 3 },
  ]

  var market = Market(samples.with_candidates(people))
  for company in [0, 1] { market.make_offer(company, 1, 9) }
  market.pass_night()

  listed = of_candidates(market).candidates
  expect listed.map(one => (one.candidate, one.name, one.resume_stars, one.arrived_on, one.status))
    == [(0, "Ada", 3, 1, :walked_away), (1, "Bea", 3, 1, :hired), (2, "Cat", 5, 2, :looking)]
  expect listed.map(one => one.hired_by) == [none, some("Bobbin"), none]
  expect listed[0].background == her.background
  expect of_company(market, 0).hires == []
  expect of_company(market, 1) == CompanyView {
    name: "Bobbin",
    business: "makes furniture",
    perks: [:stability],
    hires: ["Bea"],
  }
}

test "a season shows its settings, its clock, and who plays which company" {
  var season = samples.lobby(["ann", "bo"], openings: 2)
  expect of_season("7", season, "host") == SeasonView {
    id: "7",
    title: "Spring",
    openings: 2,
    day_minutes: 60,
    phase: :lobby,
    day: none,
    night_falls_at: none,
    you_host: true,
    your_team: none,
    teams: [
      TeamView { team: 0, recruiter: "ann's name", is_ready: false, company: none },
      TeamView { team: 1, recruiter: "bo's name", is_ready: false, company: none },
    ],
  }

  season.start("host", 1, now)
  season.declare_ready("bo", 1, now)
  shown = of_season("7", season, "bo")
  expect (shown.phase, shown.day, shown.night_falls_at) == (:playing, some(1), some(now + 60m))
  expect not shown.you_host and shown.your_team == 1
  expect shown.teams.map(team => team.is_ready) == [false, true]
  expect shown.teams.filter_map(team => team.company?.name)
    == season.started_game().market.cast.companies.map(company => company.name)
}

test "nothing is shown of a candidate who has yet to arrive" (other: Candidate) {
  lists = [samples.candidate([10]), other].map(late => {
    arrives_on = max(late.arrives_on, 2)
    var cast = samples.with_candidates([samples.candidate([10])])
    cast.candidates.push(Candidate { ..late, arrives_on })
    of_candidates(Market(cast))
  })

  expect lists[0] == lists[1]
}

type Event = ready | leaves | time_is_up

test "a season in play is shown as waiting for someone, and never for someone who has left" (
  events: List<(Event, Seat)>,
) {
  names: List<Text> = ["ann", "bo", "cy"]
  var season = samples.started_season(names)
  for (event, who) in events {
    today = of_season("7", season, "host").day else break
    match event {
      :ready => season.declare_ready(names[who % 3], today, now) catch :not_playing {}
      :leaves => season.leave(names[who % 3], now)
      :time_is_up => season.end_day(now)
    }

    shown = of_season("7", season, "host")
    awaited = shown.teams.filter(team => not team.is_ready)
    expect awaited.all(team => team.recruiter is not none)
    expect shown.phase is :over or not awaited.is_empty()
  }
}
