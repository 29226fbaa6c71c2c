// A season as its people meet it: who hosts it, and how it's set up.
import server/store

pub type Title = Text where 1 <= it.char_count() <= 80
pub type Openings = Int where 1 <= it <= 5
pub type DayMinutes = Int where 1 <= it <= 1440

pub data Settings { title: Title, openings: Openings, day_minutes: DayMinutes }

pub type Season { pub readonly settings: Settings, pub readonly host: Text? }
pub Season is store.Row
pub Season is Equal

pub fn Season.new(take settings: Settings, host: Str) -> Season { Season { settings, host } }

// The ids of the members who may see this season.
pub fn Season.members(self) -> List<Text> {
  if @host is some(host) { [host] } else { [] }
}

pub fn Season.has_member(self, member: Str) -> Bool { @members().has(member) }
