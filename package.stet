stet 55 sha384:26ddffcae810c9e652173bd82c143449b901fbec22662ef3d37be99e9c436ea6b13803723d2f2c6d0cbd96cded67af8a

// All that this program may access.
limits src/main.stet
  may listen on ($HOST or 127.0.0.1):($PORT or 8080)
  may read $BACKUP_SENT
  // `including` lets an operator link a subfolder to another disk, which they name in MORE_DATA.
  may edit ($DATA or data) including $MORE_DATA
  // A new route that reads a season goes through src/replies, and only the review and the debrief
  // tell the truth.
  only src/replies may use src/state.State.season, src/state.State.seasons_of, src/review.of_game
  only src/replies may use src/debrief.of_game, src/story.of_candidate, src/progress.of_season
  only src/replies, src/secrecy may use src/views.of_season
  only src/review, src/debrief, src/swaps, src/story may use src/hindsight.stet
  only src/debrief may use src/par.stet, src/swaps.stet
  nobody may use saved_state.Tx.skip_proof
