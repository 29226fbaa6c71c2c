// The reasons why the game refuses a request. A case's name is the code that the client gets.
import error

pub table Refusal    | status: u16 | message: error.Sentence {
  already_joined     | 409         | "You already have a team in this season."
  season_full        | 409         | "A season has at most 8 teams."
  season_over        | 409         | "The season is over."
  no_such_candidate  | 404         | "There's no such candidate."
  candidate_gone     | 409         | "She has been hired or has walked away."
  deadline_passed    | 409         | "The deadline can't be before today."
  already_offered    | 409         | "She already has a live offer from you."
  no_free_opening    | 409         | "Each of your openings has a hire or a live offer."
  no_unseen_offer    | 404         | "Only an offer that you made today can be taken back."
  already_booked     | 409         | "She already has an interview with you today."
  out_of_hours       | 409         | "You don't have that many interview hours left."
  interviewer_busy   | 409         | "An interviewer has only 2 hours a day."
  no_interview_today | 404         | "She has no interview with you today."
  not_interviewed    | 409         | "You need an interview note on her before you make an offer."
  not_host           | 403         | "Only the host can do that."
  no_teams           | 409         | "A season needs a team before it can start."
  already_started    | 409         | "The season has already started."
  not_started        | 409         | "The season hasn't started."
  not_playing        | 403         | "You have no team in this season."
  wrong_day          | 409         | "That isn't today."
  not_over           | 409         | "The review opens when the season is over."
}

// Runs part of the game for a route, whose failures have to be Errors.
pub fn as_error<T>(run: fn() -> T fails Refusal) -> T {
  run() catch refusal {
    fail error.new(refusal.status, refusal.message, code: "{refusal}")
  }
}
