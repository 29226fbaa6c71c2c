// The companies, interviewers and candidates of one season, as they truly are. None of this changes
// during play, and most of it is secret until the review.
import json { Json }

pub const season_days = 21
pub const max_teams = 8
pub const panel_size = 4

// A company would rather leave an opening empty than hire someone whose fit isn't above this.
pub const bar = 50

pub type Day = Int where 1 <= it <= season_days
pub type Score = Int where 0 <= it <= 100
pub type Openings = Int where 1 <= it <= 5

// A team's number, which is also its company's position.
pub type Seat = Int where 0 <= it < max_teams

// An interviewer's position on a company's panel.
pub type Panelist = Int where 0 <= it < panel_size

pub type Skill = craft | judgment | communication | teamwork
pub Skill is Json

pub data BySkill { craft: Score, judgment: Score, communication: Score, teamwork: Score }
pub BySkill is Json

pub fn BySkill.of(self, skill: Skill) -> Score {
  match skill {
    :craft => @craft
    :judgment => @judgment
    :communication => @communication
    :teamwork => @teamwork
  }
}

pub fn by_skill(score: fn(Skill) -> Score) -> BySkill {
  BySkill {
    craft: score(:craft),
    judgment: score(:judgment),
    communication: score(:communication),
    teamwork: score(:teamwork),
  }
}

pub type Perk = high_pay | remote_work | fast_growth | good_cause | stability | mentoring
pub Perk is Json

pub type Harshness = Int where -20 <= it <= 20

// An interviewer takes `harshness` points off every score. In their blind spot, they score the
// candidate's polish and not her skill.
pub data Interviewer { name: Text, harshness: Harshness, blind_spot: Skill }

pub data Company {
  name: Text,
  business: Text,
  openings: Openings,
  needs: BySkill,  // in percent
  perks: List<Perk>,
  panel: [Interviewer; panel_size],
}

// How well someone with these skills would do here. This is what a company prefers candidates by.
pub fn Company.fit(self, skills: BySkill) -> Int {
  claim result == Skill.all.sum(skill => @needs.of(skill) * skills.of(skill)) / 100

  weighted = @needs.craft * skills.craft
    + @needs.judgment * skills.judgment
    + @needs.communication * skills.communication
    + @needs.teamwork * skills.teamwork

  weighted / 100
}

pub type Stars = Int where 1 <= it <= 5

// How much a candidate prefers a company to the job that she has, which is 0.
pub type Appeal = Int where -100 <= it <= 100

pub data Candidate {
  name: Text,
  background: Text,
  resume_stars: Stars,
  skills: BySkill,
  polish: Score,  // how good she seems, which says nothing of how good she is
  cares_about: Perk,
  appeal: [Appeal; max_teams],  // by seat
  arrives_on: Day,
  settles_on: Day,  // Before this day, she may let an offer run out in the hope of a better one.
  leaves_on: Day,   // That night she takes the best offer that she has, or walks away.
}

pub data Cast { companies: List<Company>, candidates: List<Candidate> }
  where companies.size <= max_teams
