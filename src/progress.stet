// How the teams are getting on, which only the host is shown.
import json { Json }
import ./desk { Desk, OfferStatus, OfferView }
import ./refusal { Refusal }
import ./season { Season }
import ./views { TeamView }

pub data Booking { candidate: Int, name: Text, interviewer: Text, hours: Int }
pub data LiveOffer { candidate: Int, name: Text, made_on: Int, deadline: Int, status: OfferStatus }

// The first four fields are on the season's page. The rest come from the team's desk, and are all
// left out for a rival of the host's own team.
pub data TeamProgress {
  team: Int,
  recruiter: Text?,
  is_ready: Bool,
  company: Text,
  hours_left: Int? = none,
  free_openings: Int? = none,
  last_move_on: Int? = none,
  interviews_today: List<Booking>? = none,
  live_offers: List<LiveOffer>? = none,
}

pub data Progress is Json { day: Int?, teams: List<TeamProgress> }

pub spec fn TeamProgress.agrees_with_page(self, listed: TeamView) -> Bool {
  @team == listed.team
    and @recruiter == listed.recruiter
    and @is_ready == listed.is_ready
    and @company == listed.company?.name
}

pub spec fn TeamProgress.shows_no_moves(self) -> Bool {
  self
    == TeamProgress { team: @team, recruiter: @recruiter, is_ready: @is_ready, company: @company }
}

pub spec fn TeamProgress.agrees_with_desk(self, seen: Desk) -> Bool {
  @company == seen.company
    and @hours_left == seen.hours_left
    and @free_openings == seen.free_openings
    and is_last_move(@last_move_on, seen)
    and @interviews_today is some(bookings)
    and lists_todays_interviews(bookings, seen)
    and @live_offers is some(offers)
    and lists_live_offers(offers, seen)
}

spec fn is_last_move(shown: Int?, seen: Desk) -> Bool {
  day = shown else return seen.interviews.is_empty() and seen.offers.is_empty()
  (every met in seen.interviews { met.day <= day })
    and (every offer in seen.offers { offer.made_on <= day })
    and ((any met in seen.interviews { met.day == day })
      or any offer in seen.offers { offer.made_on == day })
}

spec fn lists_todays_interviews(bookings: [Booking], seen: Desk) -> Bool {
  today = seen.interviews.filter(met => met.day == seen.day)
  bookings.size == today.size and every at, met in today {
    (bookings[at].candidate, bookings[at].name, bookings[at].interviewer, bookings[at].hours)
      == (met.candidate, met.name, met.interviewer, met.hours)
  }
}

// These are the desk's live offers and no others, by deadline and then by candidate.
spec fn lists_live_offers(offers: [LiveOffer], seen: Desk) -> Bool {
  live = seen.offers.filter(offer => offer.status is :sent | :held)
  offers.size == live.size
    and (every offer in live {
      any shown in offers { shown.is_copy_of(offer) }
    })
    and (every shown in offers {
      any offer in live { shown.is_copy_of(offer) }
    })
    and every at in 1..offers.size {
      (above, below) = (offers[at - 1], offers[at])
      above.deadline < below.deadline
        or (above.deadline == below.deadline and above.candidate <= below.candidate)
    }
}

spec fn LiveOffer.is_copy_of(self, offer: OfferView) -> Bool {
  (@candidate, @name, @made_on, @deadline, @status)
    == (offer.candidate, offer.name, offer.made_on, offer.deadline, offer.status)
}

pub fn of_season(season: Season, member: Str) -> Progress {
  if not season.is_host(member) { fail Refusal.not_host }
  game = season.started_game()
  Progress {
    day: game.market.day(),
    teams: List.filled_by(season.teams.size, seat => {
      team = TeamProgress {
        team: seat,
        recruiter: season.teams[seat].recruiter?.name,
        is_ready: season.teams[seat].counts_as_ready(),
        company: game.market.cast.companies[seat].name,
      }

      // The host may play too, and no player sees a rival's moves before the end (rule 7).
      is_rival = season.seat_of(member) is some(own) and own != seat
      if is_rival and not game.market.is_over() { return team }
      with_moves(team, desk.of_team(game, seat))
    }),
  }
}

fn with_moves(take team: TeamProgress, seen: Desk) -> TeamProgress {
  today = seen.interviews.filter(met => met.day == seen.day)
  TeamProgress {
    ..team,
    hours_left: seen.hours_left,
    free_openings: seen.free_openings,
    last_move_on: last_move_on(seen),
    interviews_today: today.map(met => Booking {
      candidate: met.candidate,
      name: met.name,
      interviewer: met.interviewer,
      hours: met.hours,
    }),
    live_offers: live_offers(seen),
  }
}

fn last_move_on(seen: Desk) -> Int? {
  claim is_last_move(result, seen)

  days = seen.interviews.map(met => met.day) + seen.offers.map(offer => offer.made_on)
  days.max()
}

fn live_offers(seen: Desk) -> List<LiveOffer> {
  claim lists_live_offers(result, seen)

  live = seen.offers.filter(offer => offer.status is :sent | :held)
  live.sorted_by(offer => (offer.deadline, offer.candidate)).map(offer => LiveOffer {
    candidate: offer.candidate,
    name: offer.name,
    made_on: offer.made_on,
    deadline: offer.deadline,
    status: offer.status,
  })
}
