// The stored data, who may reach it, and the rules that every change follows.
import error
import server/jobs
import server/saved_state { Tx }
import server/store
import ./refusal { Refusal }
import ./room
import ./season { Recruiter, Season, Settings }

data SeasonIndexes { member: store.Index<Text>, night: store.Due }

SeasonIndexes is store.Indexes<Text, Season> {
  fn add_keys(edit self, _id: Text, season: Season) {
    claim every id: Text {
      @member.has(id) == ((old @member).has(id) or season.is_open_to(id))
    }

    spec var done = 0
    for member in season.members() {
      invariant every id: Text {
        @member.has(id) == ((old @member).has(id) or season.members()[..done].has(id))
      }

      @member.add(member)
      spec done += 1
    }

    @night.add(season.night_falls_at)
  }
}

// The table is private, so that a route can only reach a season through the functions below.
pub type State { seasons: store.Table<Text, Season, store.InMemory, SeasonIndexes> = store.Table() }
pub State is store.Tables

pub const database = saved_state.Database<State>.new()

const max_seasons_per_member = 100

// The stored row, which only claims can read this way.
pub spec fn State.stored(self, id: Str) -> Season? { @seasons.row(id) }

// To anyone but its members, a season is a 404, as if it didn't exist.
pub fn State.season(self, member: Str, id: Str) -> Season {
  claim if succeeds { result.has_member(member) }
  claim succeeds == (@stored(id) is some(season) and season.is_open_to(member))
  claim if succeeds { @stored(id) == result }

  season = error.found(@seasons.get(id))
  if not season.has_member(member) { fail error.not_found() }
  season
}

pub fn State.seasons_of(self, member: Str) -> List<(Text, Season)> {
  claim every row in result { @stored(row.0) == row.1 and row.1.is_open_to(member) }

  @seasons.all_with_key(it => it.member, member).to_list()
}

pub fn State.host_season(edit self, tx: Tx, id: Str, take settings: Settings) {
  @seasons.insert(id, Season(settings, tx.user_id))
}

// This is the one way in for someone who isn't a member yet. Knowing the id is their invitation.
pub fn State.join_season(edit self, tx: Tx, id: Str) {
  var season = error.found(@seasons.get(id))
  member = error.found(tx.members.get(tx.user_id))
  refusal.as_error(() => season.join(Recruiter { id: tx.user_id, name: member.name }))
  @seasons.put(id, season)
}

// Edits a season for one of its members.
pub fn State.change_season(edit self, tx: Tx, id: Str, change: fn(edit Season) fails Refusal) {
  var season = @season(tx.user_id, id)
  refusal.as_error(() => change(edit season))
  @seasons.put(id, season)
}

pub fn State.leave_season(edit self, tx: Tx, id: Str) {
  var season = @season(tx.user_id, id)
  season.leave(tx.user_id, tx.now)
  if season.is_abandoned() { @seasons.remove(id) } else { @seasons.put(id, season) }
}

// Ends each season's day when its time is up, for as long as the server runs and has room.
pub fn run_nights() {
  room.run_while_memory_has_room(() => {
    jobs.when_due(database, state => state.seasons.times(it => it.night), State.end_day)
  })
}

fn State.end_day(edit self, edit tx: Tx, id: Str) {
  if not @seasons.update(id, season => season.end_day(tx.now)) {
    panic("a season that's due is there")
  }
}

// This is called as the member who is deleting their account.
pub fn State.remove_member(edit self, edit tx: Tx, _member_id: Str) {
  State { seasons: _ } = self  // A new table won't compile until it's listed here.
  for id in @seasons.all_with_key(it => it.member, tx.user_id).keys() {
    invariant every key: Text {
      if @stored(key) is some(now) {
        (old self).stored(key) is some(was) and now.keeps_hires_of(was)
      }
    }

    @leave_season(tx, id)
  }
}

pub State is saved_state.Stored {
  keeps_members = true

  // This runs after every change. If a rule is broken, nothing is saved.
  fn rules(before: State, after: State, edit tx: Tx) {
    State { seasons } = after  // A new table won't compile until it's listed here.

    by_members = seasons.all_changes(before.seasons, (_, was, now) => match (was, now) {
      (some(earlier), some(later)) => earlier.has_member(tx.user_id)
        or later.is_joined_by(tx.user_id, earlier)
        or (tx.user_id == ""
          and earlier.is_night_due(tx.now)
          and later.members() == earlier.members())
      (some(only), none) | (none, some(only)) => only.has_member(tx.user_id)
      (none, none) => true
    })

    tx.guard_rule("only its members and its clock change a season", by_members)

    hires_stand = seasons.all_changes(before.seasons, (_, was, now) => {
      (some(earlier), some(later)) = (was, now) else return true
      kept = later.accepted_offers()
      earlier.accepted_offers().all(offer => kept.has(offer))
    })

    kept_hires = tx.keeps_rule("a hire is never undone", hires_stand)
    proved require kept_hires

    tx.guard_rule(
      "a member is in at most 100 seasons",
      seasons.count_by(it => it.member, tx.user_id) <= max_seasons_per_member,
      message: "You're in too many seasons. Leave one first.",
    )
  }
}
