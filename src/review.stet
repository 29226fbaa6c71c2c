// The final review, which tells the truth about candidates and interviewers.
import format
import json { Json }
import ./cast { Panelist, Seat, Skill, bar, panel_size }
import ./game { Game }
import ./hindsight { Match, has_hired, has_missed, true_fit, would_rather_hire, would_rather_join }
import ./market { Market, Offer }
import ./refusal { Refusal }
import ./weighed_notes { WeighedNote }

// A candidate as one company should have seen her, beside the fit that each of its notes gave.
pub data Appraisal { candidate: Int, name: Text, true_fit: Int, notes_said: List<Int> }

pub type Why =
  | never_interviewed
  | no_offer
  | not_interested
  | preferred_another_offer
  | offer_ran_out

pub data Missed { who: format.Flat<Appraisal>, why: Why, would_have_come: Bool, hired_by: Text? }

pub type Effect = talked_up | talked_down

pub data MisleadingNote { day: Int, name: Text, said: Int, true_fit: Int, effect: Effect }

pub data InterviewerReview {
  name: Text,
  harshness: Int,
  blind_spot: Skill,
  notes: Int,
  misled: List<MisleadingNote>,
}

pub data TeamReview {
  team: Int,
  company: Text,
  score: Int,
  hired: List<Appraisal>,
  missed: List<Missed>,
  interviewers: List<InterviewerReview>,
}

pub data MissedMatch {
  team: Int,
  company: Text,
  candidate: Int,
  name: Text,
  true_fit: Int,
  hired_by: Text?,
}

// The team with the best score comes first.
pub data Review is Json { teams: List<TeamReview>, missed_matches: List<MissedMatch> }

pub spec fn Review.is_true_of(self, market: Market) -> Bool {
  are_the_missed_matches(@missed_matches, market)
    and are_ranked(@teams, market)
    and every team in @teams { team.is_true_of(market) }
}

// Both sides would prefer each of these matches, and no such pair is left out.
spec fn are_the_missed_matches(pairs: [MissedMatch], market: Market) -> Bool {
  is_complete = every seat in 0..market.cast.companies.size {
    every her in 0..market.cast.candidates.size {
      if would_rather_hire(market, seat, her) and would_rather_join(market, seat, her) {
        any pair in pairs { pair.team == seat and pair.candidate == her }
      }
    }
  }

  is_complete and every pair in pairs { pair.is_true_of(market) }
}

spec fn MissedMatch.is_true_of(self, market: Market) -> Bool {
  market.cast.companies.get(@team) is some(company)
    and market.cast.candidates.get(@candidate) is some(person)
    and would_rather_hire(market, @team, @candidate)
    and would_rather_join(market, @team, @candidate)
    and @company == company.name
    and @name == person.name
    and @true_fit == company.fit(person.skills)
    and hindsight.names_her_employer(@hired_by, market, @candidate)
}

// Each team is listed once. The best score comes first, and in a tie, the team that joined first.
spec fn are_ranked(teams: [TeamReview], market: Market) -> Bool {
  has_all = every seat in 0..market.cast.companies.size {
    any team in teams { team.team == seat }
  }

  has_all and teams.size == market.cast.companies.size and every at in 1..teams.size {
    (above, below) = (teams[at - 1], teams[at])
    above.score > below.score or (above.score == below.score and above.team < below.team)
  }
}

// It has the team's real hires and score, and all whom it missed and nobody else. It blames no note
// whose advice was right.
spec fn TeamReview.is_true_of(self, market: Market) -> Bool {
  company = market.cast.companies.get(@team) else return false
  people = market.cast.candidates
  hires = market.offers.filter(offer => offer.company == @team and offer.status is :accepted)
  is_complete = every her in 0..people.size {
    if has_missed(market, @team, her) {
      any one in @missed { one.who.value.candidate == her }
    }
  }

  @company == company.name
    and @score == hindsight.points_earned(market, @team)
    and @hired.map(one => one.candidate) == hires.map(hire => Int(hire.candidate))
    and is_complete
    and every one in @missed { one.is_true_of(market, @team) }
    and every one in @interviewers {
      every note in one.misled { note.gave_wrong_advice(market, @team) }
    }
}

// The note and the truth about her are on opposite sides of the bar, in the direction that's shown.
spec fn MisleadingNote.gave_wrong_advice(self, market: Market, seat: Seat) -> Bool {
  company = market.cast.companies.get(seat) else return false
  is_real = any person in market.cast.candidates {
    @name == person.name and @true_fit == company.fit(person.skills)
  }

  is_real and match @effect {
    :talked_up => @true_fit <= 50 < @said
    :talked_down => @said <= 50 < @true_fit
  }
}

spec fn Missed.is_true_of(self, market: Market, seat: Seat) -> Bool {
  her = @who.value.candidate
  market.cast.companies.get(seat) is some(company)
    and market.cast.candidates.get(her) is some(person)
    and has_missed(market, seat, her)
    and @who.value.name == person.name
    and @who.value.true_fit == company.fit(person.skills)
    and @would_have_come == would_rather_join(market, seat, her)
    and hindsight.names_her_employer(@hired_by, market, her)
}

pub fn of_game(game: Game) -> Review {
  // Nothing is revealed while there's a day left to play.
  claim fails == (game.market.nights < 21)
  claim if succeeds { result.is_true_of(game.market) }

  if not game.market.is_over() { fail Refusal.not_over }
  teams = List.filled_by(game.schedules.size, seat => of_team(game, seat))
  Review {
    teams: teams.sorted_by(team => -team.score),
    missed_matches: hindsight.missed_matches(game.market).map(pair => of_match(game.market, pair)),
  }
}

fn of_match(market: Market, pair: Match) -> MissedMatch {
  MissedMatch {
    team: pair.company,
    company: market.cast.companies[pair.company].name,
    candidate: pair.candidate,
    name: market.cast.candidates[pair.candidate].name,
    true_fit: true_fit(market, pair.company, pair.candidate),
    hired_by: hindsight.hired_by(market, pair.candidate),
  }
}

fn of_team(game: Game, seat: Seat) -> TeamReview {
  claim result.team == seat and result.is_true_of(game.market)

  market = game.market
  missed = hindsight.missed_by(market, seat)
  TeamReview {
    team: seat,
    company: market.cast.companies[seat].name,
    score: hindsight.score(market, seat),
    hired: market.hires(seat).map(offer => appraise(game, seat, offer.candidate)),
    missed: missed.map(candidate => Missed {
      who: format.Flat(appraise(game, seat, candidate)),
      why: why_missed(game, seat, candidate),
      would_have_come: hindsight.is_willing(market, seat, candidate),
      hired_by: hindsight.hired_by(market, candidate),
    }),
    interviewers: List.filled_by(panel_size, at => of_interviewer(game, seat, at, missed)),
  }
}

fn appraise(game: Game, seat: Seat, candidate: Size) -> Appraisal {
  Appraisal {
    candidate,
    name: game.market.cast.candidates[candidate].name,
    true_fit: true_fit(game.market, seat, candidate),
    notes_said: weighed_notes.on_candidate(game, seat, candidate).map(note => note.said),
  }
}

fn last_offer(market: Market, seat: Seat, candidate: Size) -> Offer? {
  market.offers.last_where(offer => offer.is_between(seat, candidate))
}

fn why_missed(game: Game, seat: Seat, candidate: Size) -> Why {
  if not game.schedules[seat].has_note_on(candidate) { return :never_interviewed }
  offer = last_offer(game.market, seat, candidate) else return :no_offer
  match offer.status {
    :declined(:not_interested) => :not_interested
    :declined(:prefers_another_offer) => :preferred_another_offer
    :declined(:waiting_for_better) => :offer_ran_out
    :sent | :held | :accepted =>
      panic("by the end, each offer to someone who was missed is declined")
  }
}

fn of_interviewer(game: Game, seat: Seat, at: Panelist, missed: [Size]) -> InterviewerReview {
  interviewer = game.market.cast.companies[seat].panel[at]
  notes = weighed_notes.by_interviewer(game, seat, at)
  InterviewerReview {
    name: interviewer.name,
    harshness: interviewer.harshness,
    blind_spot: interviewer.blind_spot,
    notes: notes.size,
    misled: notes.filter_map(note => judge(game.market, seat, note, missed)),
  }
}

// This is none unless the note misled its team.
fn judge(market: Market, seat: Seat, note: WeighedNote, missed: [Size]) -> MisleadingNote? {
  truth = true_fit(market, seat, note.candidate)
  how = try effect(note.said, truth, outcome_after(market, seat, note, missed))
  name = market.cast.candidates[note.candidate].name
  MisleadingNote { day: note.day, name, said: note.said, true_fit: truth, effect: how }
}

// What became of a candidate after a note on her. A team can only pass over someone whom it could
// still have made an offer.
data Outcome { got_offer: Bool, was_passed_over: Bool }

fn outcome_after(market: Market, seat: Seat, note: WeighedNote, missed: [Size]) -> Outcome {
  match last_offer(market, seat, note.candidate) {
    some(offer) => Outcome { got_offer: offer.made_on > note.day, was_passed_over: false }
    none => Outcome {
      got_offer: false,
      was_passed_over: missed.has(note.candidate)
        and hindsight.had_chance_after(market, seat, note.candidate, note.day),
    }
  }
}

const misleading_error = 10

// A note misled its team if it was well off, it put her on the wrong side of the bar, and the team
// then followed its advice.
fn effect(said: Int, truth: Int, outcome: Outcome) -> Effect? {
  if (said - truth).abs() < misleading_error { return none }
  if truth <= bar < said and outcome.got_offer { return :talked_up }
  if said <= bar < truth and outcome.was_passed_over { return :talked_down }
  none
}
