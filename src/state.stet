// The stored data, who may reach it, and the rules that every change follows.
import server/saved_state { Tx }
import server/store
import ./season { Season, Settings }

data SeasonIndexes { member: store.Index<Text> }

SeasonIndexes is store.Indexes<Text, Season> {
  fn add_keys(edit self, _id: Text, season: Season) {
    for member in season.members() { @member.add(member) }
  }
}

// The table is private, so that a route can only reach a season through the functions below.
pub type State { seasons: store.Table<Text, Season, store.InMemory, SeasonIndexes> = store.Table() }
pub State is store.Tables

pub const database = saved_state.Database<State>.new()

const max_seasons_per_member = 100

pub fn State.host_season(edit self, tx: Tx, id: Str, take settings: Settings) {
  @seasons.insert(id, Season(settings, tx.user_id))
}

// The library calls this as the member who deleted their account.
pub fn State.remove_member(edit self, edit tx: Tx, _member_id: Str) {
  State { seasons: _ } = self  // A new table won't compile until it's listed here.
  for id in @seasons.all_with_key(it => it.member, tx.user_id).keys() { @seasons.remove(id) }
}

pub State is saved_state.Stored {
  keeps_members = true

  // This runs after every change. If a rule is broken, nothing is saved.
  fn rules(before: State, after: State, edit tx: Tx) {
    State { seasons } = after  // A new table won't compile until it's listed here.

    by_members = seasons.all_old_rows(before.seasons, season => season.has_member(tx.user_id))
    tx.guard_rule("only its members change a season", by_members)

    tx.guard_rule(
      "a member is in at most 100 seasons",
      seasons.count_by(it => it.member, tx.user_id) <= max_seasons_per_member,
      message: "You're in too many seasons. Leave one first.",
    )
  }
}
