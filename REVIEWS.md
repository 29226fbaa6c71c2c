# Reviews

## 2027-01-09, of f61c65c
**No bug found.**

### What was tried
All of it was against the built server.
- **Play.** 300 random seasons, with 1 to 8 teams, 1 to 5 openings, 47,000 moves and recruiters leaving.
  A model written apart from the program checked whether each move was allowed, each night's answers,
  the progress, the review and the debrief, with the truth taken from the stories. Nothing differed.
- **Strangers and odd input.** Every route of a started season, as an outsider and with no token. A new
  account with a deleted host's or recruiter's name. Odd titles, names, ids and candidate numbers.
- **Repeats and races.** One key with another body, path, season or account, and after a restart. Many
  requests at once to be ready, to book one interviewer, and to use one key.
- **Restarts and storage.** Kills while nights were falling, one-minute days across an outage, two servers
  on one folder, a linked folder, and a journal that was cut short, emptied or had a bit flipped. Finished
  and unfinished seasons that c9e8228 had saved. A full disk wasn't tried, nor an attack on the seed.
- **The largest input.** 100 seasons of 8 teams and 5 openings, with the same nine accounts. The review
  took 2 ms, the list of seasons 6 ms, and deleting an account that was in them all under 30 ms.

### For the owner to decide
Each of these was seen. README.md, NOTES.md or a claim allows it, but it could hurt a user.
1. **A player can see their rivals' moves by hosting from a second account.** Ann hosts as `annalt` and
   plays as `ann`. The progress shows her Bob's interviews as he books them, and it lists live offers
   too. The season's page doesn't tell Bob who hosts.
2. **`no_chance` can excuse a team that had every chance.** A lone team kept five openings free all
   season, and first interviewed a 65 on day 21, who had been looking since day 1. The cause is
   `no_chance`. Had it ignored her, it would be `never_interviewed`. In the random seasons, 719 of 845
   `no_chance` swaps and close calls were of this kind, with a chance before the first interview.
3. **A host who joined by mistake can't give up just the team.** README.md says to coach without joining,
   but `DELETE /seasons/:id/me` in the lobby calls the season off for everyone.
4. **Leaving is final, with no warning.** A host who leaves can't come back, and nobody gets the progress
   again. A trainee who leaves never gets the review or the debrief. If they were the last recruiter,
   the season is played out at once.
5. **One idle team holds everyone up.** Anyone with the id can take a seat and never be ready. The host
   can neither remove them nor end a day, so a season with the default day takes all three weeks.
6. **The cap on keys bounds an account, and not a person.** 2,000 keyed moves with a 28 KB desk took the
   server from 24 MB to 91 MB, and one address could sign up 40 accounts in a row.
7. **A journal that's cut short doesn't stop the server.** With half of it gone, the server logged that
   it had dropped an incomplete end, and started with what was left. That's the store's way. It refused
   to start on the emptied journal and on the flipped bit.
8. **An old save can still wait for nobody.** A season whose recruiters had all left under c9e8228 shows
   every team as ready, and its host gets `not_over` until its next nightfall, up to a day later.

### What's called proved
With these three slips made at once, in a copy, `stet prove` still passed. README.md now calls each of
those jobs only tested, and gives the exception in 8.
- The clock stops for good after the fifth night.
- A host who leaves a started season is still its host, and so still gets the progress.
- Every company has five openings, whatever the host chose.
