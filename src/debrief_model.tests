// A slow, plain debrief, written from README.md. Like the plain review, whose helpers it borrows,
// it shares nothing with the real one.
import ./cast { Panelist, Seat }
import ./debrief { Cause, Debrief, Person, SwapView, TeamDebrief, TrackRecord }
import ./desk
import ./game as games { Game }
import ./review_model {
  LastChances, employer_name, is_missed, offers_to, random_season, staff, truth, weigh, would_come,
}
import ./story

test "the debrief of a random season agrees with a plain one" (seed: u64) {
  (game, chances) = random_season(seed)
  jobs = plain_par(game)
  var teams = List<TeamDebrief>()
  for seat in 0..game.market.cast.companies.size {
    team = plain_team(game, chances, jobs, seat)
    teams.insert(teams.count(one => one.score - one.par >= team.score - team.par), team)
  }

  expect debrief.of_game(game) == Debrief { teams }
}

// The chances are the mornings on which the game itself would have allowed an offer.
test "a team that could have made her an offer after her arrival is never told it had no chance" (
  seed: u64,
) {
  (game, chances) = random_season(seed)
  var older = copy game
  games.forget_closing_nights(edit older)
  for team in debrief.of_game(game).teams + debrief.of_game(older).teams {
    for swap in team.swaps + team.close_calls {
      if swap.hire is some(her) and chances.get((team.team, her.candidate)) is some(last) {
        expect swap.cause is not :no_chance
          or last == game.market.cast.candidates[her.candidate].arrives_on
      }
    }
  }
}

test "each story in a random season agrees with the teams' desks" (seed: u64) {
  (game, _) = random_season(seed)
  desks = List.filled_by(game.schedules.size, seat => desk.of_team(game, seat))
  for her, person in game.market.cast.candidates {
    told = story.of_candidate(game, her)
    expect (told.name, told.arrived_on, told.last_night, told.hired_by)
      == (person.name, person.arrives_on, person.leaves_on, employer_name(game, her))
    expect told.companies.map(one => (-one.appeal, one.team))
      == List.filled_by(desks.size, seat => (-person.appeal[seat], seat)).sorted()

    for one in told.companies {
      seen = desks[one.team]
      expect one.company == seen.company and one.true_fit == truth(game, one.team, her)
      expect one.notes.map(note => (note.day, note.interviewer, note.hours, some(note.said)))
        == seen.interviews
          .filter(met => met.candidate == her)
          .map(met => (met.day, met.interviewer, met.hours, met.note?.fit))
      expect one.offers.map(offer => (offer.made_on, offer.deadline, offer.status, offer.reason))
        == seen.offers
          .filter(offer => offer.candidate == her)
          .map(offer => (offer.made_on, offer.deadline, offer.status, offer.reason))
    }
  }
}

// Everyone above the company's bar, best first.
fn shortlist(game: Game, seat: Seat) -> List<Size> {
  var people = List<Size>()
  for fit in reverse 51..=100 {
    for her in 0..game.market.cast.candidates.size {
      if truth(game, seat, her) == fit { people.push(her) }
    }
  }

  people
}

// In each round every company with room asks its next, and then each candidate keeps one offer.
fn plain_par(game: Game) -> Map<Size, Seat> {
  companies = game.market.cast.companies
  var unasked = List.filled_by(companies.size, seat => shortlist(game, seat).reversed())
  var jobs = Map<Size, Seat>()
  loop {
    var offers = List<(Size, Seat)>()
    for seat, company in companies {
      has_room = jobs.count((_, job) => job == seat) < company.openings
      if has_room and unasked[seat].pop() is some(her) { offers.push((her, seat)) }
    }

    if offers.is_empty() { return jobs }
    for (her, seat) in offers {
      appeal = game.market.cast.candidates[her].appeal
      held = jobs.get(her) else seat
      if appeal[seat] > 0 and (-appeal[seat], seat) <= (-appeal[held], held) { jobs[her] = seat }
    }
  }
}

fn plain_team(game: Game, chances: LastChances, jobs: Map<Size, Seat>, seat: Seat) -> TeamDebrief {
  par_hires = shortlist(game, seat).filter(her => jobs.get(her) == seat)
  missed =
    shortlist(game, seat).filter(her => is_missed(game, seat, her) and would_come(game, seat, her))
  met = missed.filter(her => game.schedules[seat].interviews.any(one => one.candidate == her))
  best_points =
    (staff(game, seat) + missed).map(her => max(truth(game, seat, her) - 50, 0)).sorted()
  company = game.market.cast.companies[seat]
  TeamDebrief {
    team: seat,
    company: company.name,
    score: staff(game, seat).sum(her => truth(game, seat, her) - 50),
    par: par_hires.sum(her => truth(game, seat, her) - 50),
    par_hires: par_hires.map(her => person(game, seat, her)),
    swaps: plain_swaps(game, chances, seat, missed),
    within_reach: best_points.last_items(company.openings).sum(),
    close_calls: plain_swaps(game, chances, seat, met),
    panel: List.filled_by(4, at => plain_record(game, seat, at)),
  }
}

fn person(game: Game, seat: Seat, her: Size) -> Person {
  name = game.market.cast.candidates[her].name
  Person { candidate: her, name, true_fit: truth(game, seat, her) }
}

fn plain_swaps(game: Game, chances: LastChances, seat: Seat, best_first: [Size]) -> List<SwapView> {
  hires = staff(game, seat)
  empty = game.market.cast.companies[seat].openings - hires.size
  var waiting = best_first.reversed(), swaps = List<SwapView>()
  for fit in 0..=100 {
    var places = List<Person?>()
    for her in 0..game.market.cast.candidates.size {
      if hires.has(her) and truth(game, seat, her) == fit { places.push(person(game, seat, her)) }
    }

    if fit == 50 { places.grow_by(empty, none) }
    for instead_of in places {
      if waiting.pop() is some(her) and truth(game, seat, her) > fit {
        (hire, cause) = (person(game, seat, her), plain_cause(game, chances, seat, her))
        swaps.push(SwapView { hire, instead_of, gain: hire.true_fit - fit, cause })
      } else if fit < 50 {
        swaps.push(SwapView { hire: none, instead_of, gain: 50 - fit, cause: :bad_hire })
      }
    }
  }

  swaps
}

fn plain_cause(game: Game, chances: LastChances, seat: Seat, her: Size) -> Cause {
  var days = List<Int>(), above_bar = 0
  for interview in game.schedules[seat].interviews {
    if interview.candidate == her and interview.note is some(note) {
      days.push(interview.day)
      above_bar += weigh(game, seat, note.scores) - 50
    }
  }

  if not offers_to(game, seat, her).is_empty() { return :offer_ran_out }
  last_chance = chances.get((seat, her)) else return :no_chance
  if last_chance <= game.market.cast.candidates[her].arrives_on { return :no_chance }
  if days.is_empty() { return :never_interviewed }
  if days.all(day => last_chance <= day) { return :met_too_late }
  if above_bar <= 0 { :underrated } else { :passed_over }
}

fn plain_record(game: Game, seat: Seat, at: Panelist) -> TrackRecord {
  var notes = 0, net = 0, gross = 0, wrong_side = 0
  for interview in game.schedules[seat].interviews {
    if interview.interviewer != at { continue }
    note = interview.note else panic("every note is back by the end")
    (said, true_fit) = (weigh(game, seat, note.scores), truth(game, seat, interview.candidate))
    notes += 1
    net += said - true_fit
    gross += max(said, true_fit) - min(said, true_fit)
    if min(said, true_fit) <= 50 < max(said, true_fit) { wrong_side += 1 }
  }

  name = game.market.cast.companies[seat].panel[at].name
  TrackRecord {
    name,
    notes,
    lean: rounded(net, notes),
    average_error: rounded(gross, notes),
    wrong_side,
  }
}

fn rounded(total: Int, count: Int) -> Int? {
  if count == 0 { none } else { total.sign() * ((2 * total.abs() + count) / (2 * count)) }
}
