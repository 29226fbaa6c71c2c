import ./game { Game }

// Swaps in a game whose truth the test has chosen. No route can do this.
pub fn rig(edit season: Season, take game: Game) { season.game = game }
