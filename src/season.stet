// A season as its people meet it: who hosts it, who plays, and when its nights fall.
import server/store
import ./cast { Day, Openings, Seat, max_teams }
import ./game { Game, Move }
import ./market { Offer }
import ./refusal { Refusal }

pub type Title = Text where 1 <= it.char_count() <= 80
pub type DayMinutes = Int where 1 <= it <= 1440

pub data Settings { title: Title, openings: Openings, day_minutes: DayMinutes }
pub data Recruiter { id: Text, name: Text }

// A team whose recruiter has left keeps its hires, and its offers run their course.
pub data Team { recruiter: Recruiter?, is_ready: Bool = false }

// Nobody waits for a recruiter who has left.
pub fn Team.counts_as_ready(self) -> Bool { @is_ready or @recruiter is none }

pub type Season {
  pub readonly settings: Settings,
  pub readonly host: Text?,
  pub readonly teams: List<Team> = [],
  pub readonly game: Game? = none,              // none until the season starts
  pub readonly night_falls_at: Moment? = none,  // none unless it's being played
} where teams.size <= max_teams
  claim if @game is some(game) { game.schedules.size == @teams.size }

  // A hire is never undone.
  claim every method { @keeps_hires_of(old self) }

  // A season never starts to wait for nobody. An older save may be doing so already.
  claim every pub method {
    if (old self).waits_rightly() { @waits_rightly() }
  }

  // No candidate waits for a company whose recruiter has left.
  claim every method { @has_hope_for_each_wait(old self) }

pub Season is store.Row
pub Season is Equal

pub fn Season.new(take settings: Settings, host: Str) -> Season {
  claim result.waits_rightly()

  Season { settings, host }
}

// A season is open to its host and its recruiters. Everyone else is an outsider.
pub spec fn Season.is_open_to(self, member: Str) -> Bool {
  @host == member or any team in @teams { team.recruiter?.id == member }
}

// The ids of the members who may see this season. The host may also have a team.
pub fn Season.members(self) -> List<Text> {
  claim every member: Text { result.has(member) == @is_open_to(member) }

  var ids = @teams.filter_map(team => team.recruiter?.id)
  if @host is some(host) { ids.push_unique(host) }
  ids
}

pub fn Season.has_member(self, member: Str) -> Bool { @members().has(member) }

pub fn Season.is_host(self, member: Str) -> Bool { @host is some(host) and host == member }

pub fn Season.seat_of(self, member: Str) -> Seat? {
  claim match result {
    some(seat) => seat < @teams.size and @teams[seat].recruiter?.id == member
    none => every team in @teams { team.recruiter?.id != member }
  }

  try @teams.find_where(team => team.recruiter is some(recruiter) and recruiter.id == member)
}

pub fn Season.join(edit self, take recruiter: Recruiter) {
  if @seat_of(recruiter.id) is not none { fail Refusal.already_joined }
  if @game is not none { fail Refusal.already_started }
  if @teams.size == max_teams { fail Refusal.season_full }
  @teams.push(Team { recruiter })
}

// Whether all that has happened since `earlier` is that this member joined.
pub fn Season.is_joined_by(self, member: Str, earlier: Season) -> Bool {
  newest = @teams.last()?.recruiter else return false
  var joined = copy earlier
  joined.join(newest) catch _ { return false }
  newest.id == member and self == joined
}

pub fn Season.leave(edit self, member: Str, now: Moment) {
  if @is_host(member) { @host = none }
  seat = @seat_of(member) else return
  if @game is none {
    @remove_team(seat)
  } else {
    @teams[seat].recruiter = none
    @end_day_if_ready(now)
  }
}

// Unlike leaving, this keeps a host as the host.
pub fn Season.give_up_team(edit self, member: Str) {
  // Before the start a recruiter can give up their own team, and that's all that changes.
  claim if old @game is none and (old self).seat_of(member) is some(seat) {
    succeeds and self == Season { ..old self, teams: (old @teams).without(seat) }
  } else {
    fails and self == old self
  }

  if @game is not none { fail Refusal.already_started }
  @remove_team(@player_seat(member))
}

// Later teams move up a number, so this is only for the lobby, where no team has a company yet.
fn Season.remove_team(edit self, seat: Seat) {
  require @game is none

  _ = @teams.remove(seat)
}

// A season that hasn't started needs its host. After that, it lasts while anyone is left.
pub fn Season.is_abandoned(self) -> Bool {
  if @game is none { @host is none } else { @members().is_empty() }
}

pub fn Season.start(edit self, member: Str, seed: u64, now: Moment) {
  if not @is_host(member) { fail Refusal.not_host }
  if @game is not none { fail Refusal.already_started }
  if @teams.is_empty() { fail Refusal.no_teams }
  @game = Game(seed, @teams.size, @settings.openings)
  @night_falls_at = now + @day_length()
}

pub fn Season.started_game(self) -> read Game { @game else fail Refusal.not_started }

pub fn Season.player_seat(self, member: Str) -> Seat {
  @seat_of(member) else fail Refusal.not_playing
}

pub fn Season.play(edit self, member: Str, move: Move) {
  // A member may make any fair move, for their own team and no other.
  claim match (old @game, (old self).seat_of(member)) {
    (some(before), some(seat)) => succeeds == before.is_fair(seat, move)
      and @game is some(after)
      and after.differs_only_for(seat, before)
    else => fails
  }

  claim if fails { self == old self }
  claim @teams == old @teams and @host == old @host and @night_falls_at == old @night_falls_at

  seat = @player_seat(member)
  edit game = @game else fail Refusal.not_started
  game.play(seat, move)
}

// The team names the day, so that a late or repeated request can't give away the next one.
pub fn Season.declare_ready(edit self, member: Str, day: Day, now: Moment) {
  seat = @player_seat(member)
  if day != @started_game().market.today() { fail Refusal.wrong_day }
  @teams[seat].is_ready = true
  @end_day_if_ready(now)
}

fn Season.end_day_if_ready(edit self, now: Moment) {
  is_everyone_ready = @teams.all(team => team.counts_as_ready())
  if @night_falls_at is not none and is_everyone_ready { @end_day(now) }
}

pub fn Season.is_night_due(self, now: Moment) -> Bool {
  @night_falls_at is some(time) and time <= now
}

// The next day is counted from now, so that an outage doesn't use up days that nobody could play.
pub fn Season.end_day(edit self, now: Moment) {
  require @night_falls_at is not none

  dusk = now + @day_length()
  gone = @empty_seats()
  edit game = @game else panic("only a started season has a night to come")
  game.pass_night(gone) catch _ { panic("a finished season has no night to come") }
  for edit team in @teams { team.is_ready = false }

  // Once every recruiter has left, each new day finds all the teams ready.
  if @teams.all(team => team.counts_as_ready()) { game.play_out(gone) }
  @night_falls_at = if game.market.is_over() { none } else { dusk }
}

// The teams whose recruiters have left.
fn Season.empty_seats(self) -> List<Seat> {
  var seats = List<Seat>()
  for seat, team in @teams {
    if team.recruiter is none { seats.push(seat) }
  }

  seats
}

fn Season.day_length(self) -> Duration { 1m * @settings.day_minutes }

pub fn Season.accepted_offers(self) -> List<Offer> {
  game = @game else return []
  game.market.offers.filter(offer => offer.is_accepted())
}

pub spec fn Season.keeps_hires_of(self, earlier: Season) -> Bool {
  before = earlier.game else return true
  @game is some(after) and every offer in before.market.offers {
    if offer.status is :accepted { after.market.offers.has(offer) }
  }
}

// In the lobby every recruiter has yet to play, and while the clock runs, at least one has.
spec fn Season.waits_rightly(self) -> Bool {
  if @game is none {
    every team in @teams { team.recruiter is not none and not team.is_ready }
  } else {
    @night_falls_at is none
      or any team in @teams { team.recruiter is not none and not team.is_ready }
  }
}

// If a night has passed since `earlier`, whoever then held an offer or let it run out could still
// get one that she'd like more, from a company that has a recruiter and wasn't full at dusk.
spec fn Season.has_hope_for_each_wait(self, earlier: Season) -> Bool {
  dusk = earlier.game?.market else return true
  dawn = @game?.market else return true
  dawn.nights == dusk.nights or every at, offer in dawn.offers {
    if offer.status is :held | :declined(:waiting_for_better)
        and dusk.offers.get(at)?.status is not some(:declined(_)) {
      appeal = dawn.cast.candidates[offer.candidate].appeal
      any seat, company in dawn.cast.companies {
        appeal[seat] > appeal[offer.company]
          and @teams[seat].recruiter is not none
          and dusk.hires(seat).size < company.openings
      }
    }
  }
}
