import ./cast { Skill }
import ./samples

test "an interviewer has two hours a day, and a candidate comes in once a day" {
  var schedule = Schedule(1)
  schedule.book(1, candidate: 0, interviewer: 0, hours: 1)
  expect schedule.book(1, candidate: 0, interviewer: 1, hours: 1) fails :already_booked
  expect schedule.book(1, candidate: 1, interviewer: 0, hours: 2) fails :interviewer_busy
  expect schedule.book(1, candidate: 1, interviewer: 0, hours: 1) succeeds
  expect schedule.book(2, candidate: 0, interviewer: 0, hours: 2) succeeds
}

test "the season's hours run out, and canceling today's interview gives them back" {
  var schedule = Schedule(1)
  for day in 1..=10 { schedule.book(day, candidate: 0, interviewer: 0, hours: 2) }
  expect schedule.book(10, candidate: 1, interviewer: 1, hours: 1) fails :out_of_hours
  expect schedule.cancel(11, 0) fails :no_interview_today
  schedule.cancel(10, 0)
  expect schedule.hours_left() == 2
}

fn note_by(interviewer: Panelist, hours: Hours, candidate: Candidate, seed: Int) -> Note {
  var rng = random.new(seed)
  interview = Interview { day: 1, candidate: 0, interviewer, hours }
  write_note(edit rng, samples.company(1).panel[interviewer], candidate, 0, interview)
}

test "a harsh interviewer marks down, and scores polish in their blind spot" (seed: Int) {
  smooth_talker = Candidate { ..samples.candidate([60], fit: 50, leaves_on: 10), polish: 90 }
  note = note_by(1, 2, smooth_talker, seed)
  for skill in Skill.all {
    expected = if skill == :judgment { 70 } else { 30 }
    expect (note.scores.of(skill) - expected).abs() <= 8
  }

  expect note.interest == :keen and 8 <= note.decides_by <= 12
}

test "a second hour makes a note less noisy" {
  candidate = samples.candidate([10], fit: 50)
  errors = [1, 2].map(hours => {
    List
      .filled_by(200, seed => (note_by(0, hours, candidate, seed).scores.teamwork - 50).abs())
      .sum()
  })

  expect 0 < errors[1] < errors[0] / 2
}

test "a note is written once" {
  var schedule = Schedule(1)
  schedule.book(1, candidate: 0, interviewer: 0, hours: 1)
  expect not schedule.has_note_on(0)
  notes = [1, 2].map(seed => note_by(0, 1, samples.candidate([10]), seed))
  for note in notes { schedule.write_notes(_ => note) }
  expect schedule.has_note_on(0) and schedule.interviews[0].note == notes[0]
}
