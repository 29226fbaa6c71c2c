import ./cast { Score }
import ./desk
import ./game as games
import ./samples { candidate, with_candidates }

// The interviewers of a sample company.
const fair = 0
const harsh = 1
const soft = 2

fn finish(edit game: Game) -> Review {
  game.play_out([])
  of_game(game)
}

fn team(review: Review, seat: Seat) -> TeamReview {
  review.teams.first_where(each => each.team == seat) else panic("every team is reviewed")
}

test "there's no review until the last night has passed" {
  var game = Game(1, teams: 2, openings: 1)
  for _ in 0..20 { game.pass_night() }
  expect of_game(game) fails :not_over
  expect finish(edit game).teams.size == 2
}

test "a soft interviewer talks up a bad hire, and a harsh one talks down a good candidate" (
  seed: u64,
) {
  people = [candidate([30, 20, 10], fit: 40), candidate([30, 20, 10], fit: 60)]
  var game = Game.with_cast(seed, with_candidates(people))
  game.play(0, :interview(0, soft, 2))
  game.play(0, :interview(1, harsh, 2))
  game.play(1, :interview(1, fair, 2))
  game.play(2, :interview(0, soft, 2))  // It's just as wrong, but this team doesn't act on it.
  game.pass_night()
  game.play(0, :offer(0, 5))
  game.play(1, :offer(1, 5))
  review = finish(edit game)

  expect review.teams.map(each => (each.team, each.score)) == [(1, 10), (2, 0), (0, -10)]
  effects =
    team(review, 0).interviewers.map(each => each.misled.map(note => (note.true_fit, note.effect)))
  expect effects == [[], [(60, :talked_down)], [(40, :talked_up)], []]
  for seat in [1, 2] {
    expect team(review, seat).interviewers.all(each => each.misled.is_empty())
  }

  expect team(review, 0).missed.map(each => (each.why, each.would_have_come)) == [(:no_offer, true)]
  expect team(review, 2).missed.map(each => (each.why, each.would_have_come))
    == [(:never_interviewed, false)]
  expect review.missed_matches.map(each => (each.team, each.candidate, each.true_fit))
    == [(0, 1, 60)]
}

test "the review says why each offer was declined" {
  people = [candidate([0, 10, 20]), candidate([10, 20, 0]), candidate([10, 0, 20], settles_on: 9)]
  var game = Game.with_cast(1, with_candidates(people, openings: 3))
  for number in 0..3 { game.play(0, :interview(number, number, 1)) }
  game.play(1, :interview(1, 0, 1))
  game.pass_night()
  for number in 0..3 { game.play(0, :offer(number, 2)) }
  game.play(1, :offer(1, 2))

  reasons = team(finish(edit game), 0).missed.map(each => each.why)
  expect reasons == [:not_interested, :preferred_another_offer, :offer_ran_out]
}

test "a note has to be 10 points off to mislead" {
  wrong = Outcome { got_offer: true, was_passed_over: true }
  expect [(45, 55), (46, 55), (54, 45), (55, 45)].map(((said, truth)) => effect(said, truth, wrong))
    == [some(:talked_down), none, none, some(:talked_up)]
  expect effect(90, 60, wrong) is none
}

// The day and the effect of each note that misled the first team.
fn misled(review: Review) -> List<(Int, Effect)> {
  team(review, 0).interviewers.flat_map(each => each.misled.map(note => (note.day, note.effect)))
}

// What the review blames the first team's notes for. Each pair is what a note said, and her true
// fit. The team passes over the first group and hires the second, and never meets someone whose fit
// is 90.
fn blame_for(passed_over: [(Int, Score)], hired: [(Int, Score)]) -> List<(Int, Int, Effect)> {
  met = passed_over + hired
  people = met.map(((_, fit)) => candidate([30], fit)) + [candidate([30], fit: 90)]
  var game = Game.with_cast(1, with_candidates(people, openings: 5))
  for her in 0..met.size { game.play(0, :interview(her, her / 2, 1)) }
  games.dictate_notes(edit game, 0, met.map(((said, _)) => said))
  game.pass_night()
  for her in passed_over.size..met.size { game.play(0, :offer(her, 2)) }

  first = team(finish(edit game), 0)
  expect first.hired.size == hired.size and first.missed.size == passed_over.size + 1
  first.interviewers.flat_map(
    one => one.misled.map(note => (note.said, note.true_fit, note.effect))
  )
}

test "a note misleads only if it put her on the wrong side of the bar" {
  blamed = blame_for(passed_over: [(68, 80), (51, 80), (45, 54), (50, 60)], hired: [
    (60, 50),
    (51, 41),
    (80, 51),
    (50, 30),
  ])

  expect blamed == [(50, 60, :talked_down), (60, 50, :talked_up), (51, 41, :talked_up)]
}

test "a high note on someone above the bar doesn't mislead, even if a better one was missed" {
  other_fit = each(60, 61)
  people = [candidate([30], fit: 60), candidate([30], fit: other_fit)]
  var game = Game.with_cast(1, with_candidates(people, openings: 2))
  game.play(0, :interview(0, soft, 2))
  game.pass_night()
  game.play(0, :offer(0, 5))
  expect misled(finish(edit game)) == []
}

test "a high note doesn't mislead if it came after the team's last offer to her" {
  var game = Game.with_cast(1, with_candidates([candidate([0], fit: 50)]))
  for day in 1..=4 {
    game.play(0, :interview(0, soft, 2))
    if day is 2 | 3 { game.play(0, :offer(0, day)) }
    game.pass_night()
  }

  // Day 3's note came back on the night after that day's offer.
  expect misled(finish(edit game)) == [(1, :talked_up), (2, :talked_up)]
}

test "a low note doesn't mislead if the team made her an offer, before it or after it" {
  offering_team = each(0, 1)
  var game = Game.with_cast(1, with_candidates([candidate([0, 0], fit: 60)]))
  game.play(1, :interview(0, harsh, 2))
  for day in 1..=2 {
    game.play(0, :interview(0, harsh, 2))
    if day == 2 { game.play(offering_team, :offer(0, day)) }
    game.pass_night()
  }

  expect misled(finish(edit game))
    == if offering_team == 0 { [] } else { [(1, :talked_down), (2, :talked_down)] }
}

test "a low note doesn't mislead if it came back after her last night" {
  last_night = each(3, 21)
  var game = Game.with_cast(1, with_candidates([candidate([30], fit: 60, leaves_on: last_night)]))
  for day in 1..=last_night {
    if day >= last_night - 1 { game.play(0, :interview(0, harsh, 2)) }
    game.pass_night()
  }

  expect misled(finish(edit game)) == [(last_night - 1, :talked_down)]
}

test "a low note doesn't mislead if it came back after a rival had hired her" {
  var game = Game.with_cast(1, with_candidates([candidate([10, 20, 30], fit: 60)]))
  game.play(1, :interview(0, fair, 2))

  // She holds the rival's offer on the second night, and accepts it on the third.
  for day in 1..=3 {
    game.play(0, :interview(0, harsh, 2))
    if day == 2 { game.play(1, :offer(0, 3)) }
    game.pass_night()
  }

  expect misled(finish(edit game)) == [(1, :talked_down), (2, :talked_down)]
}

test "a low note doesn't mislead unless the team had an opening for her afterward" {
  is_other_willing = each(true, false)
  other = candidate([if is_other_willing { 10 } else { 0 }, 20], fit: 55)
  var game = Game.with_cast(1, with_candidates([candidate([30], fit: 60), other]))
  game.play(0, :interview(1, fair, 2))
  game.pass_night()
  game.play(0, :offer(1, 9))
  game.play(0, :interview(0, harsh, 2))

  low_notes = misled(finish(edit game)).filter(note => note.1 is :talked_down)
  expect low_notes == if is_other_willing { [] } else { [(2, :talked_down)] }
}

test "the review gives each interviewer's temper, what the notes said, and who hired her" {
  var game = Game.with_cast(1, with_candidates([candidate([30, 0, 10], fit: 75)]))
  game.play(0, :interview(0, harsh, 2))
  game.play(2, :interview(0, harsh, 2))
  game.pass_night()
  game.play(0, :interview(0, soft, 2))
  game.play(2, :offer(0, 2))
  review = finish(edit game)

  first = team(review, 0)
  expect first.interviewers.map(one => (one.name, one.harshness, one.blind_spot, one.notes)) == [
    ("Fay", 0, :craft, 0),
    ("Hal", 20, :judgment, 1),
    ("Sol", -20, :communication, 1),
    ("Fin", 0, :teamwork, 0),
  ]

  read_at_desk = desk.of_team(game, 0).interviews.filter_map(interview => interview.note?.fit)
  expect first.missed.map(one => one.who.value.notes_said) == [read_at_desk]
  expect first.missed[0].hired_by == "Cog"
  expect review.missed_matches.map(one => (one.company, one.name, one.hired_by))
    == [("Anvil", "Ada", some("Cog"))]
}
