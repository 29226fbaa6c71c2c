// A season as its people meet it: who hosts it, who plays, and how it's set up.
import server/store
import ./cast { Openings, max_teams }
import ./refusal { Refusal }

pub type Title = Text where 1 <= it.char_count() <= 80
pub type DayMinutes = Int where 1 <= it <= 1440

pub data Settings { title: Title, openings: Openings, day_minutes: DayMinutes }
pub data Recruiter { id: Text, name: Text }
pub data Team { recruiter: Recruiter }

pub type Season {
  pub readonly settings: Settings,
  pub readonly host: Text?,
  pub readonly teams: List<Team> = [],
} where teams.size <= max_teams

pub Season is store.Row
pub Season is Equal

pub fn Season.new(take settings: Settings, host: Str) -> Season { Season { settings, host } }

// The ids of the members who may see this season. The host may also have a team.
pub fn Season.members(self) -> List<Text> {
  var ids = @teams.map(team => team.recruiter.id)
  if @host is some(host) { ids.push_unique(host) }
  ids
}

pub fn Season.has_member(self, member: Str) -> Bool { @members().has(member) }

pub fn Season.is_host(self, member: Str) -> Bool { @host is some(host) and host == member }

pub fn Season.seat_of(self, member: Str) -> Int? {
  @teams.find_where(team => team.recruiter.id == member)
}

pub fn Season.join(edit self, take recruiter: Recruiter) {
  if @seat_of(recruiter.id) is not none { fail Refusal.already_joined }
  if @teams.size == max_teams { fail Refusal.season_full }
  @teams.push(Team { recruiter })
}

// Whether all that has happened since `earlier` is that this member joined.
pub fn Season.is_joined_by(self, member: Str, earlier: Season) -> Bool {
  newest = @teams.last() else return false
  var joined = copy earlier
  joined.join(newest.recruiter) catch _ { return false }
  newest.recruiter.id == member and self == joined
}

pub fn Season.leave(edit self, member: Str) {
  if @is_host(member) { @host = none }
  if @seat_of(member) is some(seat) { _ = @teams.remove(seat) }
}

// Nobody but the host could start it.
pub fn Season.is_abandoned(self) -> Bool { @host is none }
