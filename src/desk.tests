import ./cast

test "a remark names a clear strength and a clear weakness" {
  mixed = BySkill { craft: 80, judgment: 50, communication: 50, teamwork: 20 }
  expect remark(59, mixed)
    == "She solved my exercise, and then improved it. Every story was about her. She'd do."
  expect remark(50, cast.by_skill(_ => 50)) == "Not quite, I think."
}

test "a desk shows its own offers, and nothing of a rival's interviews or offers" (seed: u64) {
  var quiet = Game(seed, teams: 2, openings: 1), busy = copy quiet
  busy.play(1, :interview(0, 0, 2))
  quiet.pass_night()
  busy.pass_night()
  busy.play(1, :offer(0, 9))
  expect of_team(quiet, 0) == of_team(busy, 0)
  expect of_team(busy, 1).offers.map(offer => (offer.deadline, offer.status)) == [(9, :sent)]
}
