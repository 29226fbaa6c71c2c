import ./cast { Candidate }
import ./game as games
import ./samples { candidate, specialist, with_specialists }

// She holds team 0's offer until team 1 makes one that it doesn't take back.
fn courted_by_two() -> Game {
  her = Candidate { ..specialist([20, 45, -5], fits: [70, 60, 80]), leaves_on: 15 }
  var game = Game.with_cast(1, with_specialists([her], teams: 3))
  game.play(0, :interview(0, 1, 2))
  games.dictate_notes(edit game, 0, [55])
  game.play(2, :interview(0, 0, 1))
  game.play(2, :cancel_interview(0))
  game.pass_night()
  game.play(0, :offer(0, 10))
  game.pass_night()
  game.play(1, :interview(0, 2, 1))
  games.dictate_notes(edit game, 1, [77])
  game.pass_night()
  game.play(1, :offer(0, 9))
  game.play(1, :take_back_offer(0))
  game.pass_night()
  game.play(1, :offer(0, 6))
  game.play_out([])
  game
}

test "her story has each company's notes and offers, with her favorite first" {
  story = of_candidate(courted_by_two(), 0)
  expect (story.candidate, story.name, story.arrived_on, story.last_night) == (0, "Ada", 1, 15)
  expect story.hired_by == "Bobbin"
  expect story.companies.map(one => (one.team, one.company, one.appeal, one.true_fit))
    == [(1, "Bobbin", 45, 60), (0, "Anvil", 20, 70), (2, "Cog", -5, 80)]
  expect story.companies.map(one => one.notes) == [
    [StoryNote { day: 3, interviewer: "Sol", hours: 1, said: 77 }],
    [StoryNote { day: 1, interviewer: "Hal", hours: 2, said: 55 }],
    [],
  ]

  accepted = StoryOffer { made_on: 5, deadline: 6, status: :accepted, reason: none, answered_on: 5 }
  declined = StoryOffer {
    made_on: 2,
    deadline: 10,
    status: :declined,
    reason: :prefers_another_offer,
    answered_on: 5,
  }

  expect story.companies.map(one => one.offers) == [[accepted], [declined], []]
}

test "a save without the nights of its answers leaves them out" {
  var game = courted_by_two()
  games.forget_closing_nights(edit game)
  offers = of_candidate(game, 0).companies.flat_map(one => one.offers)
  expect offers.map(one => (one.status, one.answered_on)) == [(:accepted, none), (:declined, none)]
}

test "companies that she likes equally are listed by team number" {
  var game = Game.with_cast(1, with_specialists([candidate([10, 20, 10])], teams: 3))
  game.play_out([])
  story = of_candidate(game, 0)
  expect story.companies.map(one => one.team) == [1, 0, 2] and story.hired_by is none
}

test "an unknown number is only refused as such once the season is over" {
  number: Size? = each(some(12), some(999), none)
  var game = Game(1, teams: 1, openings: 1)
  for _ in 0..20 { game.pass_night() }
  expect of_candidate(game, number) fails :not_over
  expect of_candidate(game, 11) fails :not_over
  game.pass_night()
  expect of_candidate(game, number) fails :no_such_candidate
  expect of_candidate(game, 11).candidate == 11
}
