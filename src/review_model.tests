// A slow, plain review, written from NOTES.md and README.md. It shares no helper with the real one,
// so that a slip in either shows as a difference.
import format
import random
import ./cast { BySkill, Panelist, Seat, Skill }
import ./game { Game }
import ./market { Offer }
import ./review {
  Appraisal, Effect, InterviewerReview, MisleadingNote, Missed, MissedMatch, Review, TeamReview,
  Why,
}
import ./samples

// The last day on which each team could have made each candidate an offer, if there was one.
pub type LastChances = Map<(Seat, Size), Int>

// Plays a season at random. Each morning it tries every offer, to see which the game would allow.
pub fn random_season(seed: u64) -> (Game, LastChances) {
  var rng = random.new(seed)
  var game = Game(seed, teams: rng.between(1, 8), openings: rng.between(1, 5))
  var chances = Map<(Seat, Size), Int>()
  for day in 1..=21 {
    var market = copy game.market
    for seat in 0..market.cast.companies.size {
      for her in 0..market.cast.candidates.size {
        market.make_offer(seat, her, day) catch _ { continue }
        market.take_back_offer(seat, her)
        chances[(seat, her)] = day
      }
    }

    samples.move_at_random(edit game, edit rng)
    game.pass_night()
  }

  (game, chances)
}

test "no interviewer is blamed for a note that the team couldn't act on" (seed: u64) {
  (game, chances) = random_season(seed)
  for team in review.of_game(game).teams {
    for note in team.interviewers.flat_map(one => one.misled) {
      her = game.market.cast.candidates.find_where(person => person.name == note.name)
        else panic("a note is about a candidate")

      expect chances.get((team.team, her)) is some(last) and last > note.day
    }
  }
}

test "the review of a random season agrees with a plain one" (seed: u64) {
  (game, chances) = random_season(seed)
  expect review.of_game(game) == plain_review(game, chances)
}

fn plain_review(game: Game, chances: LastChances) -> Review {
  var teams = List<TeamReview>(), missed_matches = List<MissedMatch>()
  for seat, company in game.market.cast.companies {
    team = plain_team(game, chances, seat)
    teams.insert(teams.count(earlier => earlier.score >= team.score), team)
    for her, person in game.market.cast.candidates {
      if not is_missed(game, seat, her) or not would_come(game, seat, her) { continue }
      missed_matches.push(MissedMatch {
        team: seat,
        company: company.name,
        candidate: her,
        name: person.name,
        true_fit: truth(game, seat, her),
        hired_by: employer_name(game, her),
      })
    }
  }

  Review { teams, missed_matches }
}

fn plain_team(game: Game, chances: LastChances, seat: Seat) -> TeamReview {
  var missed = List<Missed>()
  for fit in reverse 0..=100 {
    for her in 0..game.market.cast.candidates.size {
      if truth(game, seat, her) != fit or not is_missed(game, seat, her) { continue }
      missed.push(Missed {
        who: format.Flat(appraisal(game, seat, her)),
        why: why(game, seat, her),
        would_have_come: would_come(game, seat, her),
        hired_by: employer_name(game, her),
      })
    }
  }

  TeamReview {
    team: seat,
    company: game.market.cast.companies[seat].name,
    score: staff(game, seat).sum(her => truth(game, seat, her) - 50),
    hired: staff(game, seat).map(her => appraisal(game, seat, her)),
    interviewers: List.filled_by(4, at => plain_interviewer(game, chances, seat, at)),
    missed,
  }
}

fn plain_interviewer(
  game: Game,
  chances: LastChances,
  seat: Seat,
  at: Panelist,
) -> InterviewerReview {
  var notes = 0, misled = List<MisleadingNote>()
  for interview in game.schedules[seat].interviews {
    if interview.interviewer != at { continue }
    notes += 1
    (day, her) = (interview.day, interview.candidate)
    note = interview.note else panic("every note is back by the end")
    (said, true_fit) = (weigh(game, seat, note.scores), truth(game, seat, her))
    offers = offers_to(game, seat, her)
    had_chance = chances.get((seat, her)) is some(last) and last > day
    effect: Effect = if said >= true_fit + 10
        and said > 50
        and true_fit <= 50
        and offers.any(one => one.made_on > day) {
      :talked_up
    } else if said <= true_fit - 10
        and said <= 50
        and is_missed(game, seat, her)
        and offers.is_empty()
        and had_chance {
      :talked_down
    } else {
      continue
    }

    name = game.market.cast.candidates[her].name
    misled.push(MisleadingNote { day, name, said, true_fit, effect })
  }

  one = game.market.cast.companies[seat].panel[at]
  InterviewerReview {
    name: one.name,
    harshness: one.harshness,
    blind_spot: one.blind_spot,
    notes,
    misled,
  }
}

fn appraisal(game: Game, seat: Seat, her: Size) -> Appraisal {
  var notes_said = List<Int>()
  for interview in game.schedules[seat].interviews {
    if interview.candidate == her and interview.note is some(note) {
      notes_said.push(weigh(game, seat, note.scores))
    }
  }

  name = game.market.cast.candidates[her].name
  Appraisal { candidate: her, name, true_fit: truth(game, seat, her), notes_said }
}

fn why(game: Game, seat: Seat, her: Size) -> Why {
  was_met = game.schedules[seat].interviews.any(interview => interview.candidate == her)
  match offers_to(game, seat, her).last()?.status {
    none => if was_met { :no_offer } else { :never_interviewed }
    some(:declined(:not_interested)) => :not_interested
    some(:declined(:prefers_another_offer)) => :preferred_another_offer
    else => :offer_ran_out
  }
}

pub fn is_missed(game: Game, seat: Seat, her: Size) -> Bool {
  // An empty opening is as good as a hire at the bar.
  var fits = staff(game, seat).map(hire => truth(game, seat, hire))
  fits.grow_to(game.market.cast.companies[seat].openings, 50)
  employer(game, her) != seat and fits.any(fit => truth(game, seat, her) > max(fit, 50))
}

pub fn would_come(game: Game, seat: Seat, her: Size) -> Bool {
  appeal = game.market.cast.candidates[her].appeal
  appeal[seat] > if employer(game, her) is some(other) { appeal[other] } else { 0 }
}

pub fn weigh(game: Game, seat: Seat, scores: BySkill) -> Int {
  needs = game.market.cast.companies[seat].needs
  Skill.all.sum(skill => needs.of(skill) * scores.of(skill)) / 100
}

pub fn truth(game: Game, seat: Seat, her: Size) -> Int {
  weigh(game, seat, game.market.cast.candidates[her].skills)
}

pub fn offers_to(game: Game, seat: Seat, her: Size) -> List<Offer> {
  game.market.offers.filter(offer => offer.company == seat and offer.candidate == her)
}

pub fn staff(game: Game, seat: Seat) -> List<Size> {
  game.market.offers
    .filter(offer => offer.company == seat and offer.status is :accepted)
    .map(offer => offer.candidate)
}

fn employer(game: Game, her: Size) -> Seat? {
  game.market.offers.first_where(one => one.candidate == her and one.status is :accepted)?.company
}

pub fn employer_name(game: Game, her: Size) -> Text? {
  game.market.cast.companies[try employer(game, her)].name
}
