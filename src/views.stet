// What a season's members are shown. Each reply has a type of its own, so that a stored field is
// never sent by accident.
import json { Json }
import ./season { Season }

pub data TeamView is Json { team: Int, recruiter: Text }

pub data SeasonView is Json {
  id: Text,
  title: Text,
  openings: Int,
  day_minutes: Int,
  you_host: Bool,
  your_team: Int?,
  teams: List<TeamView>,
}

pub fn of_season(id: Str, season: Season, member: Str) -> SeasonView {
  SeasonView {
    id,
    title: season.settings.title,
    openings: season.settings.openings,
    day_minutes: season.settings.day_minutes,
    you_host: season.is_host(member),
    your_team: season.seat_of(member),
    teams: List.filled_by(season.teams.size, seat => {
      TeamView { team: seat, recruiter: season.teams[seat].recruiter.name }
    }),
  }
}
