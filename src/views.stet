// What a season's members are shown. Each reply has a type of its own, so that a stored field is
// never sent by accident.
import json { Json }
import ./cast { Perk, Seat }
import ./market { Market }
import ./season { Season }

pub type Phase = lobby | playing | over

pub data CompanyView { name: Text, business: Text, perks: List<Perk>, hires: List<Text> }
pub data TeamView { team: Int, recruiter: Text?, is_ready: Bool, company: CompanyView? }

pub data SeasonView is Json {
  id: Text,
  title: Text,
  openings: Int,
  day_minutes: Int,
  phase: Phase,
  day: Int?,
  night_falls_at: Moment?,
  you_host: Bool,
  your_team: Int?,
  teams: List<TeamView>,
}

pub fn of_season(id: Str, season: Season, member: Str) -> SeasonView {
  phase: Phase = match season.game {
    none => :lobby
    some(game) => if game.market.is_over() { :over } else { :playing }
  }

  SeasonView {
    id,
    title: season.settings.title,
    openings: season.settings.openings,
    day_minutes: season.settings.day_minutes,
    phase,
    day: season.game?.market.day(),
    night_falls_at: season.night_falls_at,
    you_host: season.is_host(member),
    your_team: season.seat_of(member),
    teams: List.filled_by(season.teams.size, seat => TeamView {
      team: seat,
      recruiter: season.teams[seat].recruiter?.name,
      is_ready: season.teams[seat].counts_as_ready(),
      company: season.game.map(game => of_company(game.market, seat)),
    }),
  }
}

pub fn of_company(market: Market, seat: Seat) -> CompanyView {
  company = market.cast.companies[seat]
  CompanyView {
    name: company.name,
    business: company.business,
    perks: company.perks,
    hires: market.hires(seat).map(offer => market.cast.candidates[offer.candidate].name),
  }
}

pub type Availability = looking | hired | walked_away

pub data CandidateView {
  candidate: Int,
  name: Text,
  background: Text,
  resume_stars: Int,
  arrived_on: Int,
  status: Availability,
  hired_by: Text?,
}

pub data CandidatesView is Json { candidates: List<CandidateView> }

pub fn of_candidates(market: Market) -> CandidatesView {
  var candidates = List<CandidateView>()
  for number, person in market.cast.candidates {
    (status, hired_by): (Availability, Text?) = match market.whereabouts(number) {
      :not_arrived => continue
      :looking => (:looking, none)
      :hired(seat) => (:hired, market.cast.companies[seat].name)
      :walked_away => (:walked_away, none)
    }

    candidates.push(CandidateView {
      candidate: number,
      name: person.name,
      background: person.background,
      resume_stars: person.resume_stars,
      arrived_on: person.arrives_on,
      status,
      hired_by,
    })
  }

  CandidatesView { candidates }
}
