import ./cast { Candidate, Day, Openings }
import ./game as games { Move }
import ./review
import ./samples { candidate, specialist, with_specialists }

fn new_game(take people: List<Candidate>, teams: Size = 1, openings: Openings = 1) -> Game {
  Game.with_cast(1, with_specialists(people, teams, openings))
}

fn finish(edit game: Game) -> List<TeamDebrief> {
  game.play_out([])
  of_game(game).teams
}

fn numbers(people: [Person]) -> List<Int> { people.map(one => one.candidate) }

test "there's no debrief until the last night has passed" {
  var game = Game(1, teams: 2, openings: 1)
  for _ in 0..20 { game.pass_night() }
  expect of_game(game) fails :not_over
  expect finish(edit game).size == 2
}

// Team 0 hires candidate 2, team 1 hires candidate 1, and nobody meets candidate 0.
fn both_overlook_the_best() -> Game {
  people = [
    specialist([10, 40], fits: [80, 75]),
    specialist([0, 30], fits: [70, 65]),
    specialist([20, 20], fits: [60, 50]),
  ]

  var game = new_game(people, teams: 2)
  for seat, her in [2, 1] { game.play(seat, :interview(her, 0, 1)) }
  game.pass_night()
  for seat, her in [2, 1] { game.play(seat, :offer(her, 2)) }
  game
}

test "teams are ranked against their par, and not by their score" {
  var game = both_overlook_the_best()
  teams = finish(edit game)
  expect teams.map(one => (one.team, one.company, one.score, one.par))
    == [(0, "Anvil", 10, 10), (1, "Bobbin", 15, 25)]
  expect teams[0].par_hires == [Person { candidate: 2, name: "Cat", true_fit: 60 }]
  expect teams[1].par_hires == [Person { candidate: 0, name: "Ada", true_fit: 75 }]
  expect review.of_game(game).teams.map(one => one.team) == [1, 0]
}

test "par gives each company its first choice, and a tie is listed by team number" {
  people = [specialist([10, 50], fits: [80, 60]), specialist([50, 10], fits: [60, 80])]
  var game = new_game(people, teams: 2)
  expect finish(edit game).map(one => (one.team, one.par)) == [(0, 30), (1, 30)]

  var level = new_game(List.filled(2, candidate([20, 20], fit: 70)), teams: 2)
  expect finish(edit level).map(one => (one.team, numbers(one.par_hires))) == [(0, [0]), (1, [1])]
}

test "par hires are listed best first, and then by number" {
  var game = new_game([60, 70, 55, 90, 70].map(fit => candidate([30], fit)), openings: 4)
  team = finish(edit game)[0]
  expect numbers(team.par_hires) == [3, 1, 4, 0] and team.par == 90
}

test "each team's swaps are judged alone, so two may bring in the same person" {
  var game = both_overlook_the_best()
  teams = finish(edit game)
  expect teams.map(
    one => one.swaps.map(swap => (swap.hire?.name, swap.instead_of?.name, swap.gain))
  ) == [[(some("Ada"), some("Cat"), 20)], [(some("Ada"), some("Bea"), 10)]]
  expect teams.map(one => one.within_reach) == [30, 25]
  expect teams.all(one => one.swaps[0].cause is :never_interviewed and one.close_calls.is_empty())
}

// Each swap as the fits of who comes in and who goes, its gain and its cause.
fn by_fit(shown: [SwapView]) -> List<(Int?, Int?, Int, Cause)> {
  shown.map(swap => (swap.hire?.true_fit, swap.instead_of?.true_fit, swap.gain, swap.cause))
}

// Team 0 interviews each of these people, and then night falls. Each pair is her number, and the
// fit that the note gives her.
fn meet(edit game: Game, notes: [(Size, Int)]) {
  var said = List.filled(game.market.cast.candidates.size, 0)
  for at, (her, fit) in notes {
    game.play(0, :interview(her, at / 2, 1))
    said[her] = fit
  }

  games.dictate_notes(edit game, 0, said)
  game.pass_night()
}

test "close calls are worked out afresh, from the people whom the team interviewed" {
  willing = [72, 44, 58, 81, 66, 58].map(fit => candidate([30], fit))
  var game = new_game(willing + [candidate([0], fit: 90)], openings: 4)
  meet(edit game, [(0, 70), (1, 70), (2, 70), (4, 48), (5, 50)])
  for her in 0..3 { game.play(0, :offer(her, 2)) }
  meet(edit game, [(4, 52), (5, 51)])

  team = finish(edit game)[0]
  expect team.score == 24 and team.within_reach == 77
  expect by_fit(team.swaps)
    == [(some(81), some(44), 37, :never_interviewed), (some(66), none, 16, :underrated)]
  expect by_fit(team.close_calls)
    == [(some(66), some(44), 22, :underrated), (some(58), none, 8, :passed_over)]
  expect team.close_calls[1].hire?.candidate == 5
}

test "an offer that ran out and a bad hire are close calls too" {
  waiting = candidate([10, 30], fit: 55, settles_on: 9, leaves_on: 9)
  hires = [40, 47, 50].map(fit => candidate([30], fit))
  var game = new_game(hires + [waiting], teams: 2, openings: 3)
  meet(edit game, [(0, 60), (1, 60), (2, 60), (3, 40)])
  game.play(0, :offer(3, 2))
  game.pass_night()
  expect game.market.offers[0].status is :declined(:waiting_for_better)
  for her in 0..3 { game.play(0, :offer(her, 3)) }

  team = finish(edit game).first_where(one => one.team == 0) else panic("every team is listed")
  expect team.score == -13 and team.within_reach == 5
  expect by_fit(team.swaps)
    == [(some(55), some(40), 15, :offer_ran_out), (none, some(47), 3, :bad_hire)]
  expect team.close_calls == team.swaps
}

// A lone team fills its one opening on day 2 with a fit of 55. It misses a 70, whom it interviews
// on the days in `met_on`.
fn filled_on_day_2(arrives_on: Day, met_on: [Day]) -> TeamDebrief {
  best = Candidate { ..candidate([30], fit: 70, leaves_on: 15), arrives_on }
  var game = new_game([candidate([30], fit: 55), best])
  for day in 1..=3 {
    if day == 1 { game.play(0, :interview(0, 3, 1)) }
    if day == 2 { game.play(0, :offer(0, 2)) }
    if met_on.has(day) { game.play(0, :interview(1, 0, 1)) }
    games.dictate_notes(edit game, 0, [55, 70])
    game.pass_night()
  }

  team = finish(edit game)[0]
  expect team.par == 20
  team
}

test "a team had no chance unless it had an opening after she arrived" {
  (arrives_on, cause): (Day, Cause) = each((1, :never_interviewed), (2, :no_chance))
  team = filled_on_day_2(arrives_on, met_on: [])
  expect by_fit(team.swaps) == [(some(70), some(55), 15, cause)] and team.close_calls.is_empty()
}

test "a team that had a chance met her too late if it had none after the first interview" {
  (arrives_on, cause): (Day, Cause) = each((1, :met_too_late), (2, :no_chance))
  late = filled_on_day_2(arrives_on, met_on: [2])
  expect by_fit(late.swaps) == [(some(70), some(55), 15, cause)]
  expect late.close_calls == late.swaps
  expect filled_on_day_2(arrives_on: 1, met_on: [1, 2]).swaps[0].cause is :passed_over
}

test "a team that had an opening all along can't plead no chance by meeting her on her last day" {
  (met_on, cause): (Day?, Cause) =
    each((some(15), :met_too_late), (some(14), :passed_over), (none, :never_interviewed))
  var game = new_game([candidate([30], fit: 73, leaves_on: 15)], openings: 5)
  for day in 1..=15 {
    if met_on == day { meet(edit game, [(0, 60)]) } else { game.pass_night() }
  }

  team = finish(edit game)[0]
  expect by_fit(team.swaps) == [(some(73), none, 23, cause)]
  expect team.close_calls == if met_on is none { [] } else { team.swaps }
}

test "an offer that was taken back, or an interview that was canceled, counts for nothing" {
  var game = new_game([candidate([30], fit: 80), candidate([30], fit: 70)], openings: 2)
  meet(edit game, [(0, 80)])
  for move in [Move.offer(0, 5), :take_back_offer(0), :interview(1, 0, 1), :cancel_interview(1)] {
    game.play(0, move)
  }

  team = finish(edit game)[0]
  expect team.swaps.map(swap => swap.cause) == [:passed_over, :never_interviewed]
  expect team.close_calls == team.swaps[..1]
}

test "in a save without the nights of its answers, a decline is taken to have come at once" {
  // The 40 holds the team's offer until its deadline, which is the last night of the 85.
  (arrives_on, cause): (Day, Cause) = each((1, :met_too_late), (2, :no_chance))
  best = Candidate { ..candidate([30], fit: 85, leaves_on: 5), arrives_on }
  var game = new_game([candidate([10, 30], fit: 40, settles_on: 9), best], teams: 2)
  meet(edit game, [(0, 60)])
  game.play(0, :offer(0, 5))
  meet(edit game, [(1, 85)])

  expect finish(edit game)[1].swaps.map(swap => swap.cause) == [cause]
  games.forget_closing_nights(edit game)
  expect of_game(game).teams[1].swaps.map(swap => swap.cause) == [:passed_over]
}

test "an interviewer's record has every note, whatever followed" {
  var game = new_game([50, 54, 72, 51].map(fit => candidate([30], fit)))
  meet(edit game, [(0, 62), (1, 45)])
  meet(edit game, [(2, 60), (3, 50)])

  panel = finish(edit game)[0].panel
  expect panel[0]
    == TrackRecord { name: "Fay", notes: 4, lean: -3, average_error: 9, wrong_side: 3 }
  expect panel[1..] == ["Hal", "Sol", "Fin"].map(name => {
    TrackRecord { name, notes: 0, lean: none, average_error: none, wrong_side: 0 }
  })
}

test "a mean is rounded to the nearest number, and a half away from zero" {
  expect mean([2, 3]) == 3 and mean([-2, -3]) == -3 and mean([0, -1]) == -1
  expect mean([0, 0, 1]) == 0 and mean([0, 0, -1]) == 0 and mean([0, -1, -1]) == -1
  expect mean([]) is none
}
