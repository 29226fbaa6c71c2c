// One company's interviews: the hours that it spends, and the notes that come back.
import json { Json }
import random { Rng }
import server/store
import ./cast {
  BySkill, Candidate, Day, Interviewer, Openings, Panelist, Perk, Seat, by_skill, season_days,
}
import ./refusal { Refusal }

pub const hours_per_interviewer_day = 2

pub type Hours = Int where 1 <= it <= hours_per_interviewer_day

// How a candidate seemed to feel about the company.
pub type Interest = cool | curious | keen
pub Interest is Json

// What an interviewer thinks. Only `cares_about` is sure to be right.
pub data Note { scores: BySkill, interest: Interest, cares_about: Perk, decides_by: Day }

// An interview has no note until the night of its day.
pub data Interview {
  day: Day,
  candidate: Size,
  interviewer: Panelist,
  hours: Hours,
  note: Note? = none,
}

pub type Budget = Int where 0 <= it <= 60

pub type Schedule { pub readonly budget: Budget, pub readonly interviews: List<Interview> = [] }
  // No team spends more interview hours than it has.
  claim @interviews.sum(interview => interview.hours) <= @budget
  claim every method { @budget == old @budget }

pub Schedule is store.Row
pub Schedule is Equal

pub fn Schedule.new(openings: Openings) -> Schedule { Schedule { budget: 10 + 10 * openings } }

pub fn Schedule.hours_left(self) -> Int { @budget - @interviews.sum(interview => interview.hours) }

pub fn Schedule.free_hours(self, interviewer: Panelist, day: Day) -> Int {
  booked = @interviews.filter(each => each.day == day and each.interviewer == interviewer)
  hours_per_interviewer_day - booked.sum(each => each.hours)
}

pub spec fn Schedule.is_booked(self, day: Int, candidate: Size) -> Bool {
  any each in @interviews { each.day == day and each.candidate == candidate }
}

// The season's budget covers these hours, and so do the interviewer's two for the day.
pub spec fn Schedule.has_time(self, day: Int, interviewer: Panelist, hours: Hours) -> Bool {
  theirs = @interviews.filter(each => each.day == day and each.interviewer == interviewer)
  @interviews.sum(each => each.hours) + hours <= @budget
    and theirs.sum(each => each.hours) + hours <= 2
}

pub fn Schedule.book(edit self, today: Day, candidate: Size, interviewer: Panelist, hours: Hours) {
  claim succeeds
    == ((old self).has_time(today, interviewer, hours)
      and not (old self).is_booked(today, candidate))
  claim if fails { self == old self }
  claim if succeeds {
    @interviews == old @interviews + [Interview { day: today, candidate, interviewer, hours }]
  }

  if @find(today, candidate) is not none { fail Refusal.already_booked }
  if hours > @hours_left() { fail Refusal.out_of_hours }
  if hours > @free_hours(interviewer, today) { fail Refusal.interviewer_busy }
  @interviews.push(Interview { day: today, candidate, interviewer, hours })
}

pub fn Schedule.cancel(edit self, today: Day, candidate: Size) {
  claim succeeds == (old self).is_booked(today, candidate)
  claim if fails { self == old self }
  claim if succeeds {
    any at, each in old @interviews {
      each.day == today
        and each.candidate == candidate
        and @interviews == (old @interviews).without(at)
    }
  }

  at = @find(today, candidate) else fail Refusal.no_interview_today
  _ = @interviews.remove(at)
}

fn Schedule.find(self, day: Day, candidate: Size) -> Int? {
  @interviews.find_where(each => each.day == day and each.candidate == candidate)
}

pub fn Schedule.has_note_on(self, candidate: Size) -> Bool {
  @interviews.any(each => each.candidate == candidate and each.note is not none)
}

// Gives a note to each interview that has none.
pub fn Schedule.write_notes(edit self, write: fn(Interview) -> Note) {
  for edit interview in @interviews {
    if interview.note is none { interview.note = write(interview) }
  }
}

// How far off a score can be by chance. A second hour doesn't cure harshness or a blind spot.
table noise(hours: Hours) -> Int {
  1 => 20
  2 => 8
}

table interest_at(appeal: Int) -> Interest {
  ..=10   => :cool
  11..=40 => :curious
  else    => :keen
}

pub fn write_note(
  edit rng: Rng,
  interviewer: Interviewer,
  candidate: Candidate,
  company: Seat,
  interview: Interview,
) -> Note {
  spread = noise(interview.hours)
  scores = by_skill(skill => {
    seen = if skill == interviewer.blind_spot {
      candidate.polish
    } else {
      candidate.skills.of(skill)
    }

    (seen - interviewer.harshness + rng.between(-spread, spread)).clamp(0, 100)
  })

  Note {
    scores,
    interest: interest_at(candidate.appeal[company] + rng.between(-spread, spread)),
    cares_about: candidate.cares_about,
    decides_by: (candidate.leaves_on + rng.between(-2, 2)).clamp(interview.day, season_days),
  }
}
