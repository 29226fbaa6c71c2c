// How the teams are getting on, which only the host is shown.
import json { Json }
import ./desk { Desk, OfferStatus }
import ./refusal { Refusal }
import ./season { Season }

pub data Booking { candidate: Int, name: Text, interviewer: Text, hours: Int }
pub data LiveOffer { candidate: Int, name: Text, made_on: Int, deadline: Int, status: OfferStatus }

// The first four fields are on the season's page. The rest come from the team's desk, and are all
// left out for a rival of the host's own team.
pub data TeamProgress {
  team: Int,
  recruiter: Text?,
  is_ready: Bool,
  company: Text,
  hours_left: Int? = none,
  free_openings: Int? = none,
  last_move_on: Int? = none,
  interviews_today: List<Booking>? = none,
  live_offers: List<LiveOffer>? = none,
}

pub data Progress is Json { day: Int?, teams: List<TeamProgress> }

pub fn of_season(season: Season, member: Str) -> Progress {
  if not season.is_host(member) { fail Refusal.not_host }
  game = season.started_game()
  Progress {
    day: if game.market.is_over() { none } else { game.market.nights + 1 },
    teams: List.filled_by(season.teams.size, seat => {
      team = TeamProgress {
        team: seat,
        recruiter: season.teams[seat].recruiter?.name,
        is_ready: season.teams[seat].counts_as_ready(),
        company: game.market.cast.companies[seat].name,
      }

      // The host may play too, and no player sees a rival's moves before the end (rule 7).
      is_rival = season.seat_of(member) is some(own) and own != seat
      if is_rival and not game.market.is_over() { return team }
      with_moves(team, desk.of_team(game, seat))
    }),
  }
}

fn with_moves(take team: TeamProgress, seen: Desk) -> TeamProgress {
  move_days = seen.interviews.map(met => met.day) + seen.offers.map(offer => offer.made_on)
  today = seen.interviews.filter(met => met.day == seen.day)
  live = seen.offers.filter(offer => offer.status is :sent | :held)
  TeamProgress {
    ..team,
    hours_left: seen.hours_left,
    free_openings: seen.free_openings,
    last_move_on: move_days.max(),
    interviews_today: today.map(met => Booking {
      candidate: met.candidate,
      name: met.name,
      interviewer: met.interviewer,
      hours: met.hours,
    }),
    live_offers: live.sorted_by(offer => (offer.deadline, offer.candidate)).map(offer => LiveOffer {
      candidate: offer.candidate,
      name: offer.name,
      made_on: offer.made_on,
      deadline: offer.deadline,
      status: offer.status,
    }),
  }
}
