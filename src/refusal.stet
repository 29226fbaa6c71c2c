// The reasons why the game refuses a request. A case's name is the code that the client gets.
import error

pub table Refusal | status: u16 | message: error.Sentence {
  already_joined  | 409         | "You already have a team in this season."
  season_full     | 409         | "A season has at most 8 teams."
}

pub fn Refusal.to_error(self) -> error.Error { error.new(@status, @message, code: "{self}") }
