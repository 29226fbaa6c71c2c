// One candidate's side of the story: what she thought of each company, and what each did about her.
import json { Json }
import ./cast { Seat }
import ./desk { OfferStatus }
import ./game { Game }
import ./hindsight { true_fit }
import ./market { Decline, Offer }
import ./refusal { Refusal }
import ./weighed_notes

pub data StoryNote { day: Int, interviewer: Text, hours: Int, said: Int }

pub data StoryOffer {
  made_on: Int,
  deadline: Int,
  status: OfferStatus,
  reason: Decline?,
  answered_on: Int?,  // which older saves lack
}

pub data StoryCompany {
  team: Int,
  company: Text,
  appeal: Int,
  true_fit: Int,
  notes: List<StoryNote>,
  offers: List<StoryOffer>,
}

// Her favorite company comes first.
pub data Story is Json {
  candidate: Int,
  name: Text,
  arrived_on: Int,
  last_night: Int,
  hired_by: Text?,
  companies: List<StoryCompany>,
}

// `number` is none if what the caller wrote couldn't be anyone's number.
pub fn of_candidate(game: Game, number: Size?) -> Story {
  // Nothing is revealed while there's a day left to play.
  claim if game.market.nights < 21 { fails :not_over }

  market = game.market
  if not market.is_over() { fail Refusal.not_over }
  candidate = number else fail Refusal.no_such_candidate
  person = market.cast.candidates.get(candidate) else fail Refusal.no_such_candidate
  companies = List.filled_by(game.schedules.size, seat => of_company(game, seat, candidate))
  Story {
    candidate,
    name: person.name,
    arrived_on: person.arrives_on,
    last_night: person.leaves_on,
    hired_by: hindsight.hired_by(market, candidate),
    companies: companies.sorted_by(company => -company.appeal),
  }
}

fn of_company(game: Game, seat: Seat, candidate: Size) -> StoryCompany {
  market = game.market
  company = market.cast.companies[seat]
  StoryCompany {
    team: seat,
    company: company.name,
    appeal: market.cast.candidates[candidate].appeal[seat],
    true_fit: true_fit(market, seat, candidate),
    notes: weighed_notes.on_candidate(game, seat, candidate).map(note => StoryNote {
      day: note.day,
      interviewer: company.panel[note.interviewer].name,
      hours: note.hours,
      said: note.said,
    }),
    offers: market.offers.filter(offer => offer.is_between(seat, candidate)).map(of_offer),
  }
}

fn of_offer(offer: Offer) -> StoryOffer {
  (status, reason) = desk.status_and_reason(offer)
  StoryOffer {
    made_on: offer.made_on,
    deadline: offer.deadline,
    status,
    reason,
    answered_on: offer.closed_on,
  }
}
