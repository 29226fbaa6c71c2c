import ./samples

test "a company can make an offer only once it has its own note on her" {
  var game = Game(1, teams: 2, openings: 1)
  game.play(0, :interview(0, 0, 1))
  expect game.play(0, :offer(0, 5)) fails :not_interviewed
  game.pass_night()
  expect game.play(1, :offer(0, 5)) fails :not_interviewed
  expect game.play(0, :offer(0, 5)) succeeds
}

test "an interview can't be canceled once its note is back" {
  var game = Game(1, teams: 2, openings: 1)
  game.play(0, :interview(0, 0, 1))
  game.pass_night()
  expect game.play(0, :cancel_interview(0)) fails :no_interview_today
}

test "only someone who is looking can be interviewed" {
  var game = Game(1, teams: 2, openings: 1)
  people = game.market.cast.candidates
  expect game.play(0, :interview(each(people.size - 1, people.size), 0, 1)) fails :no_such_candidate

  early = people.find_min_by(person => person.leaves_on) else panic("there are candidates")
  for _ in 0..people[early].leaves_on { game.pass_night() }
  expect game.play(0, :interview(early, 0, 1)) fails :candidate_gone
}

test "another interview with the same person has its own luck" (seed: u64) {
  var game = Game.with_cast(seed, samples.with_candidates([samples.candidate([10], fit: 50)]))
  for _ in 1..=5 {
    game.play(0, :interview(0, 0, 1))
    game.pass_night()
  }

  scores = game.schedules[0].interviews.filter_map(interview => interview.note?.scores)
  expect scores.size == 5 and scores.any(later => later != scores[0])
}

test "two interviews on one day each have their own luck" {
  // They're twins, so only chance can tell their scores apart.
  twins = samples.with_candidates(List.filled(2, samples.candidate([10], fit: 50)))
  pairs = List.filled_by(40, seed => {
    var game = Game.with_cast(u64(seed), twins)
    for her in 0..2 { game.play(0, :interview(her, 0, 1)) }
    game.pass_night()
    game.schedules[0].interviews.filter_map(interview => interview.note?.scores)
  })

  expect pairs.any(scores => scores[0] != scores[1])
}

test "a team's notes don't depend on its rivals' interviews" (seed: u64) {
  var quiet = Game(seed, teams: 2, openings: 1), busy = copy quiet
  busy.play(0, :interview(0, 0, 1))
  quiet.play(1, :interview(0, 0, 1))
  busy.play(1, :interview(0, 0, 1))
  quiet.pass_night()
  busy.pass_night()
  expect quiet.schedules[1] == busy.schedules[1]
}

test "a team's interviews change nothing for its rivals on any night" (seed: u64) {
  var quiet = Game(seed, teams: 3, openings: 5), busy = copy quiet, rng = random.new(seed)
  secretive = rng.below(3)
  rivals = [0, 1, 2].filter(seat => seat != secretive)
  for day in 1..=21 {
    busy.play(secretive, :interview(rng.below(4 + day / 2), rng.below(4), 1)) catch _ {}
    for seat in rivals + rivals {
      move = samples.random_move(edit rng, day)
      quiet.play(seat, move) catch _ {}
      busy.play(seat, move) catch _ {}
    }

    quiet.pass_night()
    busy.pass_night()
    expect quiet.market == busy.market
    for seat in rivals { expect quiet.schedules[seat] == busy.schedules[seat] }
  }

  expect quiet != busy
}

test "no move is made after the season" (move: Move) {
  var game = Game(1, teams: 1, openings: 1)
  game.play_out([])
  expect game.play(0, move) fails :season_over
}
