// What one team is shown of its own company: its panel, its notes and its offers.
import json { Json }
import ./cast { BySkill, Company, Perk, Seat, Skill, bar, panel_size }
import ./game { Game }
import ./interviews { Interest, Interview, Note }
import ./market { Decline, Market, Offer }

pub data InterviewerView { interviewer: Int, name: Text, free_hours: Int }

pub data NoteView {
  fit: Int,
  scores: BySkill,
  remark: Text,
  interest: Interest,
  cares_about: Perk,
  decides_by: Int,
}

pub data InterviewView {
  day: Int,
  candidate: Int,
  name: Text,
  interviewer: Text,
  hours: Int,
  note: NoteView?,
}

pub type OfferStatus = sent | held | accepted | declined

pub data OfferView {
  candidate: Int,
  name: Text,
  made_on: Int,
  deadline: Int,
  status: OfferStatus,
  reason: Decline?,
}

pub data Desk is Json {
  company: Text,
  day: Int?,
  needs: BySkill,
  bar: Int,
  hours_left: Int,
  free_openings: Int,
  panel: List<InterviewerView>,
  interviews: List<InterviewView>,
  offers: List<OfferView>,
}

pub fn of_team(game: Game, seat: Seat) -> Desk {
  (market, schedule) = (game.market, game.schedules[seat])
  company = market.cast.companies[seat]
  day = market.day()
  Desk {
    company: company.name,
    day,
    needs: company.needs,
    bar,
    hours_left: schedule.hours_left(),
    free_openings: market.free_openings(seat),
    panel: List.filled_by(panel_size, at => InterviewerView {
      interviewer: at,
      name: company.panel[at].name,
      free_hours: if day is some(today) { schedule.free_hours(at, today) } else { 0 },
    }),
    interviews: schedule.interviews.map(interview => of_interview(market, company, interview)),
    offers: market.offers
      .filter(offer => offer.company == seat)
      .map(offer => of_offer(market, offer)),
  }
}

fn of_interview(market: Market, company: Company, interview: Interview) -> InterviewView {
  InterviewView {
    day: interview.day,
    candidate: interview.candidate,
    name: market.cast.candidates[interview.candidate].name,
    interviewer: company.panel[interview.interviewer].name,
    hours: interview.hours,
    note: interview.note.map(note => of_note(company, note)),
  }
}

fn of_note(company: Company, note: Note) -> NoteView {
  Note { scores, interest, cares_about, decides_by } = note
  fit = company.fit(scores)
  NoteView { fit, scores, remark: remark(fit, scores), interest, cares_about, decides_by }
}

table verdict(above_bar: Int) -> Str {
  ..=-15  => "I wouldn't hire her."
  -14..=0 => "Not quite, I think."
  1..=10  => "She'd do."
  11..=24 => "I'd be glad to work with her."
  else    => "Hire her before someone else does."
}

table praise(skill: Skill) -> Str {
  :craft         => "She solved my exercise, and then improved it."
  :judgment      => "She knew which corners can be cut."
  :communication => "She made a hard idea sound easy."
  :teamwork      => "She gave others the credit."
}

table doubt(skill: Skill) -> Str {
  :craft         => "She got lost in the exercise."
  :judgment      => "She'd polish the wrong thing for a month."
  :communication => "I had to ask everything twice."
  :teamwork      => "Every story was about her."
}

// The note in words. It's made from the note's scores, so it's just as wrong as they are.
fn remark(fit: Int, scores: BySkill) -> Text {
  ranked = Skill.all.sorted_by(skill => scores.of(skill))
  (worst, best) = (ranked[0], ranked[ranked.size - 1])
  var words = ""
  if scores.of(best) >= 65 { words.add("{praise(best)} ") }
  if scores.of(worst) <= 40 { words.add("{doubt(worst)} ") }
  words + verdict(fit - bar)
}

pub fn status_and_reason(offer: Offer) -> (OfferStatus, Decline?) {
  match offer.status {
    :sent => (:sent, none)
    :held => (:held, none)
    :accepted => (:accepted, none)
    :declined(why) => (:declined, why)
  }
}

fn of_offer(market: Market, offer: Offer) -> OfferView {
  (status, reason) = status_and_reason(offer)
  OfferView {
    candidate: offer.candidate,
    name: market.cast.candidates[offer.candidate].name,
    made_on: offer.made_on,
    deadline: offer.deadline,
    status,
    reason,
  }
}
