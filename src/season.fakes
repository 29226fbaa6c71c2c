import ./game { Game }

// Swaps in a game whose truth the test has chosen. No route can do this.
pub fn rig(edit season: Season, take game: Game) { season.game = game }

// Gives the season a title that an older release would have accepted.
pub fn retitle(edit season: Season, take title: Title) { season.settings.title = title }
