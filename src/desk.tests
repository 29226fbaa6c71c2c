import ./cast { Candidate }
import ./samples { candidate, with_candidates }

test "a remark names a clear strength and a clear weakness" {
  mixed = BySkill { craft: 80, judgment: 50, communication: 50, teamwork: 20 }
  expect remark(59, mixed)
    == "She solved my exercise, and then improved it. Every story was about her. She'd do."
  expect remark(50, cast.by_skill(_ => 50)) == "Not quite, I think."
}

test "a desk shows its own offers, and nothing of a rival's interviews or offers" (seed: u64) {
  var quiet = Game(seed, teams: 2, openings: 1), busy = copy quiet
  busy.play(1, :interview(0, 0, 2))
  quiet.pass_night()
  busy.pass_night()
  busy.play(1, :offer(0, 9))
  expect of_team(quiet, 0) == of_team(busy, 0)
  expect of_team(busy, 1).offers.map(offer => (offer.deadline, offer.status)) == [(9, :sent)]
}

test "a remark's verdict changes at the bar, and at 14 below it and 10 and 24 above it" {
  even = cast.by_skill(_ => 50)
  expect remark(35, even) == "I wouldn't hire her."
  for fit in [36, 50] { expect remark(fit, even) == "Not quite, I think." }
  for fit in [51, 60] { expect remark(fit, even) == "She'd do." }
  for fit in [61, 74] { expect remark(fit, even) == "I'd be glad to work with her." }
  expect remark(75, even) == "Hire her before someone else does."
}

test "a remark praises a score of 65 or more, and doubts one of 40 or less" {
  (skill, score) = (each(Skill.all), each(40, 41, 64, 65))
  words = remark(50, cast.by_skill(other => if other == skill { score } else { 50 }))
  expect words.contains(praise(skill)) == (score == 65)
  expect words.contains(doubt(skill)) == (score == 40)
}

test "a desk shows each offer as sent, and then as she answered it" {
  people = [candidate([0, 10, 20]), candidate([0, 20, 10]), candidate([9]), candidate([0, 10, 20])]
  var game = Game.with_cast(1, with_candidates(people, openings: 5))
  for number in 0..4 { game.play(1, :interview(number, number, 1)) }
  game.play(2, :interview(3, 0, 1))
  game.pass_night()
  game.play(2, :offer(3, 9))
  for number in 0..4 { game.play(1, :offer(number, 5 + number)) }

  sent = of_team(game, 1)
  expect sent.offers.map(offer => (offer.candidate, offer.name, offer.made_on, offer.deadline))
    == [(0, "Ada", 2, 5), (1, "Bea", 2, 6), (2, "Cat", 2, 7), (3, "Dee", 2, 8)]
  expect sent.offers.all(offer => offer.status == :sent and offer.reason is none)
  expect sent.free_openings == 1

  game.pass_night()
  answered = of_team(game, 1)
  expect answered.offers.map(offer => offer.status) == [:held, :accepted, :declined, :declined]
  expect answered.offers.map(offer => offer.reason)
    == [none, none, some(:not_interested), some(:prefers_another_offer)]
  expect answered.free_openings == 3
}

test "a desk shows the team's company, and the hours that are left today and for the season" {
  var sample = with_candidates(List.filled(2, candidate([10])))
  needs = BySkill { craft: 10, judgment: 20, communication: 30, teamwork: 40 }
  sample.companies[1].needs = needs
  var game = Game.with_cast(1, sample)
  game.play(1, :interview(0, 0, 2))
  game.pass_night()
  game.play(1, :interview(1, 2, 2))
  game.play(1, :interview(0, 3, 1))

  desk = of_team(game, 1)
  expect (desk.company, desk.day, desk.needs, desk.bar) == ("Bobbin", some(2), needs, 50)
  expect desk.hours_left == 15
  expect desk.panel.map(one => (one.interviewer, one.name, one.free_hours))
    == [(0, "Fay", 2), (1, "Hal", 2), (2, "Sol", 0), (3, "Fin", 1)]
  expect desk.interviews.map(one => (one.day, one.candidate, one.name, one.interviewer, one.hours))
    == [(1, 0, "Ada", "Fay", 2), (2, 1, "Bea", "Sol", 2), (2, 0, "Ada", "Fin", 1)]
  expect desk.interviews.map(one => one.note is none) == [false, true, true]

  game.play_out([])
  closed = of_team(game, 1)
  expect closed.day is none and closed.panel.all(one => one.free_hours == 0)
}

test "a desk shows a note as it was written, with the fit that its scores give" (seed: u64) {
  her = Candidate { ..candidate([-30, 70], leaves_on: 9), cares_about: :mentoring }
  var game = Game.with_cast(seed, with_candidates([her]))
  game.play(1, :interview(0, 1, 1))
  game.pass_night()

  Note { scores, decides_by, .. } = game.schedules[1].interviews[0].note else panic("it's back")
  fit = (4 * scores.craft + 3 * scores.judgment + 2 * scores.communication + scores.teamwork) / 10
  expect of_team(game, 1).interviews[0].note == NoteView {
    fit,
    scores,
    remark: remark(fit, scores),
    interest: :keen,
    cares_about: :mentoring,
    decides_by,
  }
}
