// A game in play: one market, and each company's interviews.
import random
import server/store
import ./cast { Cast, Day, Openings, Panelist, Seat, max_teams }
import ./interviews { Hours, Interview, Schedule }
import ./invent { TeamCount }
import ./market { Market, Offer }
import ./refusal { Refusal }

// The seed is private, since whoever knew it could work out every secret.
pub type Game { seed: u64, pub readonly market: Market, pub readonly schedules: List<Schedule> }
  claim @schedules.size == @market.cast.companies.size

  // A hire is never undone.
  claim every method {
    every offer in (old @market).offers {
      if offer.status is :accepted { @market.offers.has(offer) }
    }
  }

pub Game is store.Row
pub Game is Equal

pub fn Game.new(seed: u64, teams: TeamCount, openings: Openings) -> Game {
  var rng = random.new(seed)
  Game.with_cast(seed, invent.cast(edit rng, teams, openings))
}

pub fn Game.with_cast(seed: u64, take cast: Cast) -> Game {
  // A team has 10 hours, and 10 more for each opening.
  claim every seat, company in result.market.cast.companies {
    result.schedules[seat].budget == 10 + 10 * company.openings
  }

  schedules = cast.companies.map(company => Schedule(company.openings))
  Game { seed, market: Market(cast), schedules }
}

pub type Move =
  | interview(candidate: Size, interviewer: Panelist, hours: Hours)
  | cancel_interview(candidate: Size)
  | offer(candidate: Size, deadline: Day)
  | take_back_offer(candidate: Size)

// Whether the game's rules allow this move today.
pub spec fn Game.is_fair(self, company: Seat, move: Move) -> Bool {
  schedule = @schedules.get(company) else return false
  today = @market.nights + 1
  today <= 21 and match move {
    :interview(candidate, interviewer, hours) => @market.is_available(candidate)
      and schedule.has_time(today, interviewer, hours)
      and not schedule.is_booked(today, candidate)
    :cancel_interview(candidate) => schedule.is_booked(today, candidate)
    :offer(candidate, deadline) => @market.is_fair_offer(company, candidate, deadline)
      and any each in schedule.interviews { each.candidate == candidate and each.note is not none }
    :take_back_offer(candidate) => @market.has_unseen_offer(company, candidate)
  }
}

// Nothing but this company's own interviews and offers has changed since `earlier`.
pub spec fn Game.differs_only_for(self, company: Seat, earlier: Game) -> Bool {
  @seed == earlier.seed
    and @market.cast == earlier.market.cast
    and @market.nights == earlier.market.nights
    and @market.offers.filter(offer => offer.company != company)
      == earlier.market.offers.filter(offer => offer.company != company)
    and @schedules.size == earlier.schedules.size
    and every seat, schedule in @schedules {
      seat == company or schedule == earlier.schedules[seat]
    }
}

pub fn Game.play(edit self, company: Seat, move: Move) {
  // Every fair move is allowed, and any other is refused and changes nothing.
  claim succeeds == (old self).is_fair(company, move)
  claim if fails { self == old self }

  // A team's move leaves its rivals' interviews and offers alone.
  claim @differs_only_for(company, old self)

  // What's recorded is what the team asked for.
  claim if succeeds and move is :interview(candidate, interviewer, hours) {
    booked = Interview { day: @market.nights + 1, candidate, interviewer, hours }
    @market == old @market
      and @schedules[company].interviews == (old @schedules)[company].interviews + [booked]
  }

  claim if succeeds and move is :offer(candidate, deadline) {
    made = Offer { company, candidate, made_on: @market.nights + 1, deadline }
    @schedules == old @schedules and @market.offers == (old @market).offers + [made]
  }

  today = @market.today()
  match move {
    :interview(candidate, interviewer, hours) => {
      @market.require_looking(candidate)
      @schedules[company].book(today, candidate, interviewer, hours)
    }
    :cancel_interview(candidate) => @schedules[company].cancel(today, candidate)
    :offer(candidate, deadline) => {
      @market.require_looking(candidate)
      if not @schedules[company].has_note_on(candidate) { fail Refusal.not_interviewed }
      @market.make_offer(company, candidate, deadline)
    }
    :take_back_offer(candidate) => @market.take_back_offer(company, candidate)
  }
}

// `gone` lists the companies whose recruiters have left.
pub fn Game.pass_night(edit self, gone: [Seat] = []) {
  claim fails == (old @market.nights == 21)
  claim if succeeds { @market.nights == old @market.nights + 1 }

  tonight = @market.today()
  people = @market.cast.candidates
  for seat, company in @market.cast.companies {
    @schedules[seat].write_notes(interview => {
      // Each interview has its own luck, so a team's notes don't depend on what its rivals did.
      var rng =
        random.stream(@seed, 1 + (tonight * max_teams + seat) * people.size + interview.candidate)
      interviewer = company.panel[interview.interviewer]
      interviews.write_note(edit rng, interviewer, people[interview.candidate], seat, interview)
    })
  }

  @market.pass_night(gone)
}

// Passes all the nights that are left.
pub fn Game.play_out(edit self, gone: [Seat]) fails nothing {
  claim @market.nights == 21

  while not @market.is_over() {
    invariant @market.cast == old @market.cast and @market.offers.size == (old @market).offers.size
    invariant if every seat in 0..@schedules.size { gone.has(seat) } {
      every at, offer in @market.offers {
        if offer.status is :declined(:waiting_for_better) { offer == (old @market).offers[at] }
      }
    }

    @pass_night(gone) catch _ { panic("an unfinished season has a night to come") }
  }
}
