// The final review, which is the one reply that tells the truth about candidates and interviewers.
import format
import json { Json }
import ./cast { Panelist, Seat, Skill, bar, panel_size }
import ./game { Game }
import ./hindsight { Match, true_fit }
import ./market { Market, Offer }
import ./refusal { Refusal }

// A candidate as one company should have seen her, beside the fit that each of its notes gave.
pub data Appraisal { candidate: Int, name: Text, true_fit: Int, notes_said: List<Int> }

pub type Why =
  | never_interviewed
  | no_offer
  | not_interested
  | preferred_another_offer
  | offer_ran_out

pub data Missed { who: format.Flat<Appraisal>, why: Why, would_have_come: Bool, hired_by: Text? }

pub type Effect = talked_up | talked_down

pub data MisleadingNote { day: Int, name: Text, said: Int, true_fit: Int, effect: Effect }

pub data InterviewerReview {
  name: Text,
  harshness: Int,
  blind_spot: Skill,
  notes: Int,
  misled: List<MisleadingNote>,
}

pub data TeamReview {
  team: Int,
  company: Text,
  score: Int,
  hired: List<Appraisal>,
  missed: List<Missed>,
  interviewers: List<InterviewerReview>,
}

pub data MissedMatch {
  team: Int,
  company: Text,
  candidate: Int,
  name: Text,
  true_fit: Int,
  hired_by: Text?,
}

// The team with the best score comes first.
pub data Review is Json { teams: List<TeamReview>, missed_matches: List<MissedMatch> }

pub fn of_game(game: Game) -> Review {
  // Nothing is revealed while there's a day left to play.
  claim fails == (game.market.nights < 21)

  if not game.market.is_over() { fail Refusal.not_over }
  teams = List.filled_by(game.schedules.size, seat => of_team(game, seat))
  Review {
    teams: teams.sorted_by(team => -team.score),
    missed_matches: hindsight.missed_matches(game.market).map(pair => of_match(game.market, pair)),
  }
}

fn of_match(market: Market, pair: Match) -> MissedMatch {
  MissedMatch {
    team: pair.company,
    company: market.cast.companies[pair.company].name,
    candidate: pair.candidate,
    name: market.cast.candidates[pair.candidate].name,
    true_fit: true_fit(market, pair.company, pair.candidate),
    hired_by: hired_by(market, pair.candidate),
  }
}

fn hired_by(market: Market, candidate: Size) -> Text? {
  :hired(seat) = market.whereabouts(candidate) else return none
  market.cast.companies[seat].name
}

fn of_team(game: Game, seat: Seat) -> TeamReview {
  market = game.market
  missed = hindsight.missed_by(market, seat)
  TeamReview {
    team: seat,
    company: market.cast.companies[seat].name,
    score: hindsight.score(market, seat),
    hired: market.hires(seat).map(offer => appraise(game, seat, offer.candidate)),
    missed: missed.map(candidate => Missed {
      who: format.Flat(appraise(game, seat, candidate)),
      why: why_missed(game, seat, candidate),
      would_have_come: hindsight.is_willing(market, seat, candidate),
      hired_by: hired_by(market, candidate),
    }),
    interviewers: List.filled_by(panel_size, at => of_interviewer(game, seat, at, missed)),
  }
}

fn appraise(game: Game, seat: Seat, candidate: Size) -> Appraisal {
  company = game.market.cast.companies[seat]
  hers = game.schedules[seat].interviews.filter(interview => interview.candidate == candidate)
  Appraisal {
    candidate,
    name: game.market.cast.candidates[candidate].name,
    true_fit: true_fit(game.market, seat, candidate),
    notes_said: hers.filter_map(interview => interview.note.map(note => company.fit(note.scores))),
  }
}

fn last_offer(market: Market, seat: Seat, candidate: Size) -> Offer? {
  market.offers.last_where(offer => offer.is_between(seat, candidate))
}

fn why_missed(game: Game, seat: Seat, candidate: Size) -> Why {
  if not game.schedules[seat].has_note_on(candidate) { return :never_interviewed }
  offer = last_offer(game.market, seat, candidate) else return :no_offer
  match offer.status {
    :declined(:not_interested) => :not_interested
    :declined(:prefers_another_offer) => :preferred_another_offer
    :declined(:waiting_for_better) => :offer_ran_out
    :sent | :held | :accepted =>
      panic("by the end, each offer to someone who was missed is declined")
  }
}

fn of_interviewer(game: Game, seat: Seat, at: Panelist, missed: [Size]) -> InterviewerReview {
  market = game.market
  company = market.cast.companies[seat]
  theirs = game.schedules[seat].interviews.filter(interview => interview.interviewer == at)
  misled = theirs.filter_map(interview => {
    candidate = interview.candidate
    said = company.fit((try interview.note).scores)
    truth = true_fit(market, seat, candidate)
    outcome = Outcome {
      got_offer: last_offer(market, seat, candidate) is some(offer)
        and offer.made_on > interview.day,
      was_poor_choice: truth <= bar or missed.any(other => true_fit(market, seat, other) > truth),
      was_passed_over: missed.has(candidate) and last_offer(market, seat, candidate) is none,
    }

    name = market.cast.candidates[candidate].name
    MisleadingNote {
      day: interview.day,
      name,
      said,
      true_fit: truth,
      effect: try effect(said - truth, outcome),
    }
  })

  interviewer = company.panel[at]
  InterviewerReview {
    name: interviewer.name,
    harshness: interviewer.harshness,
    blind_spot: interviewer.blind_spot,
    notes: theirs.size,
    misled,
  }
}

// What became of a candidate after a note on her.
data Outcome { got_offer: Bool, was_poor_choice: Bool, was_passed_over: Bool }

const misleading_error = 10

// A note misled its team if it was well off, and the team then went wrong in the same direction.
fn effect(error: Int, outcome: Outcome) -> Effect? {
  if error >= misleading_error and outcome.got_offer and outcome.was_poor_choice {
    return :talked_up
  }

  if error <= -misleading_error and outcome.was_passed_over { return :talked_down }
  none
}
