import ./cast { Candidate, Openings }
import ./review
import ./samples { candidate, specialist, with_specialists }

fn new_game(take people: List<Candidate>, teams: Size = 1, openings: Openings = 1) -> Game {
  Game.with_cast(1, with_specialists(people, teams, openings))
}

fn finish(edit game: Game) -> List<TeamDebrief> {
  game.play_out([])
  of_game(game).teams
}

fn numbers(people: [Person]) -> List<Int> { people.map(one => one.candidate) }

test "there's no debrief until the last night has passed" {
  var game = Game(1, teams: 2, openings: 1)
  for _ in 0..20 { game.pass_night() }
  expect of_game(game) fails :not_over
  expect finish(edit game).size == 2
}

// Team 0 hires candidate 2, team 1 hires candidate 1, and nobody meets candidate 0.
fn both_overlook_the_best() -> Game {
  people = [
    specialist([10, 40], fits: [80, 75]),
    specialist([0, 30], fits: [70, 65]),
    specialist([20, 20], fits: [60, 50]),
  ]

  var game = new_game(people, teams: 2)
  for seat, her in [2, 1] { game.play(seat, :interview(her, 0, 1)) }
  game.pass_night()
  for seat, her in [2, 1] { game.play(seat, :offer(her, 2)) }
  game
}

test "teams are ranked against their par, and not by their score" {
  var game = both_overlook_the_best()
  teams = finish(edit game)
  expect teams.map(one => (one.team, one.company, one.score, one.par))
    == [(0, "Anvil", 10, 10), (1, "Bobbin", 15, 25)]
  expect teams[0].par_hires == [Person { candidate: 2, name: "Cat", true_fit: 60 }]
  expect teams[1].par_hires == [Person { candidate: 0, name: "Ada", true_fit: 75 }]
  expect review.of_game(game).teams.map(one => one.team) == [1, 0]
}

test "par gives each company its first choice, and a tie is listed by team number" {
  people = [specialist([10, 50], fits: [80, 60]), specialist([50, 10], fits: [60, 80])]
  var game = new_game(people, teams: 2)
  expect finish(edit game).map(one => (one.team, one.par)) == [(0, 30), (1, 30)]

  var level = new_game(List.filled(2, candidate([20, 20], fit: 70)), teams: 2)
  expect finish(edit level).map(one => (one.team, numbers(one.par_hires))) == [(0, [0]), (1, [1])]
}

test "par hires are listed best first, and then by number" {
  var game = new_game([60, 70, 55, 90, 70].map(fit => candidate([30], fit)), openings: 4)
  team = finish(edit game)[0]
  expect numbers(team.par_hires) == [3, 1, 4, 0] and team.par == 90
}

test "each team's swaps are judged alone, so two may bring in the same person" {
  var game = both_overlook_the_best()
  teams = finish(edit game)
  expect teams.map(
    one => one.swaps.map(swap => (swap.hire?.name, swap.instead_of?.name, swap.gain))
  ) == [[(some("Ada"), some("Cat"), 20)], [(some("Ada"), some("Bea"), 10)]]
  expect teams.map(one => one.within_reach) == [30, 25]
}
