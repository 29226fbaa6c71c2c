import ./cast { Candidate }
import ./desk
import ./game { Game }
import ./samples

test "the candidate list and a desk give away none of the hidden truth" (other: Candidate) {
  known = samples.candidate([10, 20, 30])
  changed = Candidate {
    ..other,
    name: known.name,
    background: known.background,
    resume_stars: known.resume_stars,
    arrives_on: known.arrives_on,
  }

  var other_cast = samples.with_candidates([changed])
  for edit interviewer in other_cast.companies[0].panel {
    interviewer.harshness = 7
    interviewer.blind_spot = :teamwork
  }

  var first = Game.with_cast(1, samples.with_candidates([known]))
  var second = Game.with_cast(2, other_cast)
  first.play(0, :interview(0, 0, 1))
  second.play(0, :interview(0, 0, 1))
  expect of_candidates(first.market) == of_candidates(second.market)
  expect of_company(first.market, 0) == of_company(second.market, 0)
  expect desk.of_team(first, 0) == desk.of_team(second, 0)
}
