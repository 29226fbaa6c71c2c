import ./cast { Seat, by_skill }
import ./interviews { Note }
import ./market as markets

// Gives today's interviews notes whose fit the test has chosen, by candidate.
pub fn dictate_notes(edit game: Game, seat: Seat, fits: [Int]) {
  game.schedules[seat].write_notes(interview => Note {
    scores: by_skill(_ => fits[interview.candidate]),
    interest: :keen,
    cares_about: :stability,
    decides_by: 21,
  })
}

// Leaves the game as a release that didn't record the night of an answer would have saved it.
pub fn forget_closing_nights(edit game: Game) { markets.forget_closing_nights(edit game.market) }
