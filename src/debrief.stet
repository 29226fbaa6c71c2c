// The debrief, which tells each team what it could have done differently. Like the review, it tells
// the truth, so it waits for the end of the season.
import json { Json }
import ./cast { Panelist, Seat, bar, panel_size }
import ./game { Game }
import ./hindsight { true_fit }
import ./market { Market }
import ./par
import ./refusal { Refusal }
import ./swaps { Place, Swap }
import ./weighed_notes

pub data Person { candidate: Int, name: Text, true_fit: Int }

pub type Cause =
  | bad_hire
  | offer_ran_out
  | no_chance
  | never_interviewed
  | met_too_late
  | underrated
  | passed_over

// A person is left out for an empty opening.
pub data SwapView { hire: Person?, instead_of: Person?, gain: Int, cause: Cause }

// Someone who wrote no notes has neither average.
pub data TrackRecord { name: Text, notes: Int, lean: Int?, average_error: Int?, wrong_side: Int }

pub data TeamDebrief {
  team: Int,
  company: Text,
  score: Int,
  par: Int,
  par_hires: List<Person>,
  swaps: List<SwapView>,
  within_reach: Int,
  close_calls: List<SwapView>,
  panel: List<TrackRecord>,
}

// The team that did best against its par comes first.
pub data Debrief is Json { teams: List<TeamDebrief> }

pub spec fn Debrief.is_true_of(self, market: Market) -> Bool {
  are_ranked(@teams, market)
    and (every team in @teams { team.is_true_of(market) })
    and any jobs: par.Jobs { are_par_hires(jobs, @teams, market) }
}

// Each team is listed once, by score less par, and then by number.
spec fn are_ranked(teams: [TeamDebrief], market: Market) -> Bool {
  has_all = every seat in 0..market.cast.companies.size {
    any team in teams { team.team == seat }
  }

  has_all and teams.size == market.cast.companies.size and every at in 1..teams.size {
    (above, below) = (teams[at - 1], teams[at])
    lead = (above.score - above.par) - (below.score - below.par)
    lead > 0 or (lead == 0 and above.team < below.team)
  }
}

// The teams' par hires are just these jobs, which give nobody two, overfill no company and leave no
// missed match.
spec fn are_par_hires(jobs: [Seat?], teams: [TeamDebrief], market: Market) -> Bool {
  par.are_stable(market.cast, jobs)
    and every team in teams { lists_hires(team.par_hires, team.team, jobs) }
}

spec fn lists_hires(people: [Person], seat: Int, jobs: [Seat?]) -> Bool {
  people.all_distinct(one => one.candidate)
    and (every one in people {
      0 <= one.candidate < jobs.size and jobs[one.candidate] == seat
    })
    and every her, job in jobs {
      if job == seat {
        any one in people { one.candidate == her }
      }
    }
}

spec fn TeamDebrief.is_true_of(self, market: Market) -> Bool {
  company = market.cast.companies.get(@team) else return false
  @company == company.name
    and @score == hindsight.points_earned(market, @team)
    and @par == @par_hires.sum(hire => hire.true_fit - 50)
    and (every hire in @par_hires { hire.is_true_of(market, @team) })
    and @within_reach == @score + @swaps.sum(swap => swap.gain)
    and swaps.is_unbeaten(market, @team, @within_reach)
    and (any plan: List<Swap> { shows_swaps(@swaps, plan, market, @team) })
    and any plan: List<Swap> { shows_swaps(@close_calls, plan, market, @team) }
}

// The team could make all of these swaps together, and each would gain what's shown.
spec fn shows_swaps(shown: [SwapView], plan: [Swap], market: Market, seat: Seat) -> Bool {
  swaps.can_all_be_made(market, seat, plan) and shown.size == plan.size and every at, swap in plan {
    shown[at].gain == swap.gain
      and shows_place(shown[at].hire, swap.hire, market, seat)
      and shows_place(shown[at].instead_of, swap.instead_of, market, seat)
  }
}

spec fn shows_place(shown: Person?, place: Place, market: Market, seat: Seat) -> Bool {
  match shown {
    some(one) => place is some(her) and one.candidate == her and one.is_true_of(market, seat)
    none => place is none
  }
}

spec fn Person.is_true_of(self, market: Market, seat: Seat) -> Bool {
  market.cast.companies.get(seat) is some(company)
    and market.cast.candidates.get(@candidate) is some(her)
    and @name == her.name
    and @true_fit == company.fit(her.skills)
}

pub fn of_game(game: Game) -> Debrief {
  // Nothing is revealed while there's a day left to play.
  claim fails == (game.market.nights < 21)
  claim if succeeds { result.is_true_of(game.market) }

  if not game.market.is_over() { fail Refusal.not_over }
  par_jobs = par.jobs(game.market.cast)
  teams = List.filled_by(game.schedules.size, seat => of_team(game, seat, par_jobs))
  Debrief { teams: teams.sorted_by(team => team.par - team.score) }
}

fn of_team(game: Game, seat: Seat, par_jobs: [Seat?]) -> TeamDebrief {
  claim result.team == seat and result.is_true_of(game.market)
  claim lists_hires(result.par_hires, seat, par_jobs)

  market = game.market
  par_hires = hires_among(market, seat, par_jobs)
  score = hindsight.score(market, seat)
  newcomers = swaps.newcomers(market, seat)
  best = swaps.bringing_in(market, seat, newcomers)
  interviewed = newcomers.filter(her => game.schedules[seat].has_note_on(her))
  close_calls = swaps.bringing_in(market, seat, interviewed)
  TeamDebrief {
    team: seat,
    company: market.cast.companies[seat].name,
    score,
    par: par_hires.sum(hire => hire.true_fit - bar),
    par_hires,
    swaps: of_swaps(game, seat, best),
    within_reach: score + best.sum(swap => swap.gain),
    close_calls: of_swaps(game, seat, close_calls),
    panel: List.filled_by(panel_size, at => of_interviewer(game, seat, at)),
  }
}

fn person(market: Market, seat: Seat, candidate: Size) -> Person {
  name = market.cast.candidates[candidate].name
  Person { candidate, name, true_fit: true_fit(market, seat, candidate) }
}

// Those whose job is at this company, with the best first.
fn hires_among(market: Market, seat: Seat, jobs: [Seat?]) -> List<Person> {
  claim lists_hires(result, seat, jobs)
  claim every hire in result { hire.is_true_of(market, seat) }

  var hires = List<Person>()
  for candidate, job in jobs {
    if job == seat { hires.push(person(market, seat, candidate)) }
  }

  hires.sorted_by(hire => -hire.true_fit)
}

fn of_swaps(game: Game, seat: Seat, plan: [Swap]) -> List<SwapView> {
  claim if swaps.can_all_be_made(game.market, seat, plan) {
    shows_swaps(result, plan, game.market, seat)
  }

  claim result.sum(swap => swap.gain) == plan.sum(swap => swap.gain)

  plan.map(swap => SwapView {
    hire: swap.hire.map(her => person(game.market, seat, her)),
    instead_of: swap.instead_of.map(her => person(game.market, seat, her)),
    gain: swap.gain,
    cause: if swap.hire is some(her) { why_not_hired(game, seat, her) } else { :bad_hire },
  })
}

fn why_not_hired(game: Game, seat: Seat, candidate: Size) -> Cause {
  market = game.market
  if market.offers.any(offer => offer.is_between(seat, candidate)) { return :offer_ran_out }

  // An offer needs a note, so the day of her arrival or of her first interview is too soon for one.
  arrived_on = market.cast.candidates[candidate].arrives_on
  if not hindsight.had_chance_after(market, seat, candidate, arrived_on) { return :no_chance }

  notes = weighed_notes.on_candidate(game, seat, candidate)
  met_on = notes.first()?.day else return :never_interviewed
  if not hindsight.had_chance_after(market, seat, candidate, met_on) { return :met_too_late }
  if notes.sum(note => note.said) <= bar * notes.size { :underrated } else { :passed_over }
}

fn of_interviewer(game: Game, seat: Seat, at: Panelist) -> TrackRecord {
  notes = weighed_notes.by_interviewer(game, seat, at)
  fits = notes.map(note => (note.said, true_fit(game.market, seat, note.candidate)))
  errors = fits.map(((said, truth)) => said - truth)
  TrackRecord {
    name: game.market.cast.companies[seat].panel[at].name,
    notes: notes.size,
    lean: mean(errors),
    average_error: mean(errors.map(error => error.abs())),
    wrong_side: fits.count(((said, truth)) => (said > bar) != (truth > bar)),
  }
}

// Halves are rounded away from zero. An empty list has no mean.
fn mean(numbers: [Int]) -> Int? { numbers.sum().mul_div(1, numbers.size, :half_up) }
