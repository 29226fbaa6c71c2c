// A game in play: one market, and each company's interviews.
import random
import server/store
import ./cast { Cast, Day, Openings, Panelist, Seat, max_teams }
import ./interviews { Hours, Schedule }
import ./invent { TeamCount }
import ./market { Market }
import ./refusal { Refusal }

// The seed is private, since whoever knew it could work out every secret.
pub type Game { seed: u64, pub readonly market: Market, pub readonly schedules: List<Schedule> }
  claim @schedules.size == @market.cast.companies.size

pub Game is store.Row
pub Game is Equal

pub fn Game.new(seed: u64, teams: TeamCount, openings: Openings) -> Game {
  var rng = random.new(seed)
  Game.with_cast(seed, invent.cast(edit rng, teams, openings))
}

pub fn Game.with_cast(seed: u64, take cast: Cast) -> Game {
  schedules = cast.companies.map(company => Schedule(company.openings))
  Game { seed, market: Market(cast), schedules }
}

pub type Move =
  | interview(candidate: Size, interviewer: Panelist, hours: Hours)
  | cancel_interview(candidate: Size)
  | offer(candidate: Size, deadline: Day)
  | take_back_offer(candidate: Size)

pub fn Game.play(edit self, company: Seat, move: Move) {
  today = @market.today()
  match move {
    :interview(candidate, interviewer, hours) => {
      @market.require_looking(candidate)
      @schedules[company].book(today, candidate, interviewer, hours)
    }
    :cancel_interview(candidate) => @schedules[company].cancel(today, candidate)
    :offer(candidate, deadline) => {
      @market.require_looking(candidate)
      if not @schedules[company].has_note_on(candidate) { fail Refusal.not_interviewed }
      @market.make_offer(company, candidate, deadline)
    }
    :take_back_offer(candidate) => @market.take_back_offer(company, candidate)
  }
}

pub fn Game.pass_night(edit self) {
  tonight = @market.today()
  people = @market.cast.candidates
  for seat, company in @market.cast.companies {
    @schedules[seat].write_notes(interview => {
      // Each interview has its own luck, so a team's notes don't depend on what its rivals did.
      var rng =
        random.stream(@seed, 1 + (tonight * max_teams + seat) * people.size + interview.candidate)
      interviewer = company.panel[interview.interviewer]
      interviews.write_note(edit rng, interviewer, people[interview.candidate], seat, interview)
    })
  }

  @market.pass_night()
}
