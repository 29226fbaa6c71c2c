// What a team's notes said, with each one's scores weighed by what its company needs. The review,
// the debrief and the stories all start from these.
import ./cast { Day, Panelist, Seat }
import ./game { Game }
import ./interviews { Hours, Interview }

// `said` is the fit that the note gave her.
pub data WeighedNote { day: Day, candidate: Size, interviewer: Panelist, hours: Hours, said: Int }

// The team's notes on this candidate, oldest first.
pub fn on_candidate(game: Game, seat: Seat, candidate: Size) -> List<WeighedNote> {
  weigh(game, seat, interview => interview.candidate == candidate)
}

// The notes that this interviewer of the team's wrote, oldest first.
pub fn by_interviewer(game: Game, seat: Seat, at: Panelist) -> List<WeighedNote> {
  weigh(game, seat, interview => interview.interviewer == at)
}

fn weigh(game: Game, seat: Seat, is_wanted: fn(Interview) -> Bool) -> List<WeighedNote> {
  company = game.market.cast.companies[seat]
  game.schedules[seat].interviews.filter_map(interview => {
    if not is_wanted(interview) { return none }
    Interview { day, candidate, interviewer, hours, note } = interview
    WeighedNote { day, candidate, interviewer, hours, said: company.fit((try note).scores) }
  })
}
