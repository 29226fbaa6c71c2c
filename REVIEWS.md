# Reviews

## 2027-01-09, of f61c65c
**No bug found.**

### What was tried
All of it was against the built server.
- **Play.** 300 random seasons, with 1 to 8 teams, 1 to 5 openings, 47,000 moves and recruiters leaving.
  A model written apart from the program checked whether each move was allowed, each night's answers,
  the progress, the review and the debrief, with the truth taken from the stories. Nothing differed.
- **Strangers and odd input.** Every route of a started season, as an outsider and with no token. A new
  account with a deleted host's or recruiter's name. Odd titles, names, ids and candidate numbers.
- **Repeats and races.** One key with another body, path, season or account, and after a restart. Many
  requests at once to be ready, to book one interviewer, and to use one key.
- **Restarts and storage.** Kills while nights were falling, one-minute days across an outage, two servers
  on one folder, a linked folder, and a journal that was cut short, emptied or had a bit flipped. Finished
  and unfinished seasons that c9e8228 had saved. A full disk wasn't tried, nor an attack on the seed.
- **The largest input.** 100 seasons of 8 teams and 5 openings, with the same nine accounts. The review
  took 2 ms, the list of seasons 6 ms, and deleting an account that was in them all under 30 ms.

### For the owner to decide
Each of these was seen. README.md, NOTES.md or a claim allows it, but it could hurt a user.
1. **A player can see their rivals' moves by hosting from a second account.** Ann hosts as `annalt` and
   plays as `ann`. The progress shows her Bob's interviews as he books them, and it lists live offers
   too. The season's page doesn't tell Bob who hosts.
2. **`no_chance` can excuse a team that had every chance.** A lone team kept five openings free all
   season, and first interviewed a 65 on day 21, who had been looking since day 1. The cause is
   `no_chance`. Had it ignored her, it would be `never_interviewed`. In the random seasons, 719 of 845
   `no_chance` swaps and close calls were of this kind, with a chance before the first interview.
3. **A host who joined by mistake can't give up just the team.** README.md says to coach without joining,
   but `DELETE /seasons/:id/me` in the lobby calls the season off for everyone.
4. **Leaving is final, with no warning.** A host who leaves can't come back, and nobody gets the progress
   again. A trainee who leaves never gets the review or the debrief. If they were the last recruiter,
   the season is played out at once.
5. **One idle team holds everyone up.** Anyone with the id can take a seat and never be ready. The host
   can neither remove them nor end a day, so a season with the default day takes all three weeks.
6. **The cap on keys bounds an account, and not a person.** 2,000 keyed moves with a 28 KB desk took the
   server from 24 MB to 91 MB, and one address could sign up 40 accounts in a row.
7. **A journal that's cut short doesn't stop the server.** With half of it gone, the server logged that
   it had dropped an incomplete end, and started with what was left. That's the store's way. It refused
   to start on the emptied journal and on the flipped bit.
8. **An old save can still wait for nobody.** A season whose recruiters had all left under c9e8228 shows
   every team as ready, and its host gets `not_over` until its next nightfall, up to a day later.

### What's called proved
With these three slips made at once, in a copy, `stet prove` still passed. README.md now calls each of
those jobs only tested, and gives the exception in 8.
- The clock stops for good after the fifth night.
- A host who leaves a started season is still its host, and so still gets the progress.
- Every company has five openings, whatever the host chose.

## 2027-01-09, second review, of 9aff26b
**No bug found.** The nearest thing to one is 9, below.

### What was tried
This looked where the first review didn't. It was against the built server, except where it says simulated.
- **No room.** Memory filled with seasons, and with keys. A full disk, simulated: moves got 507, the clock
  waited, and 50 minutes of it ended just one ten-minute day.
- **The clock.** 2,000 seasons with one-minute days, whose nights all fell within 15 ms of their time. In
  200, the last team said ready just as time ran out, and each had one night. A server paused for 150 s
  lost one day. The date moved three days on and back, simulated.
- **What the notes say.** 48,000 notes from 400 seasons, against the truth at the end. Harshness, the blind
  spot, the second hour, interest, `decides_by`, perks and stars all work as README.md says. No team
  number is favored, and no name repeats within a season.
- **Accounts.** Logging out, 21 sessions, wrong passwords, lookalike names, and keys on logins. An account
  deletion that 3368c30 had left unfinished, and over 2,000 keys saved by that build.
- **HTTP.** Odd JSON and keys, escapes in paths, and README.md's example. An outsider's replies to seven
  methods matched those for a missing season, headers included. A rival's booking changed no header.
- **The most offers.** 100 of the largest seasons, with up to 490 offers each. Deleting their last recruiter
  played them all out in 30 ms. Their reviews, debriefs and progress were the same after a kill.

Still not tried: a real full disk, restoring a backup, or an attack on the seed.

### For the owner to decide
The numbers go on from the first review's.

9. **When memory is full, nights go on while nobody can interview.** With `STET_MEMORY=128M`, about 220
   accounts from one address started 2,641 of the largest seasons in a minute. In another season, with
   one-minute days, every booking tried from late on day 3 to day 21 got 507. Its nights kept falling,
   `/healthz` said 200, and the debrief gave five of six swaps the cause `never_interviewed`. NOTES.md says
   that an outage ends at most one day. This isn't called a bug, since the server was up and still took
   an offer. Finished seasons stay until their last member leaves, so ordinary use fills memory too, slowly.
10. **She still gambles on a company that can never make her an offer.** A company with no hours left and no
    note on her counts as still hiring. In the 400 seasons, 315 of 2,264 offers that were declined as
    `waiting_for_better` had only such companies to wait for.
11. **The review blames notes that cost the team nothing.** Of 2,621 `talked_down` notes, 872 were on someone
    who wouldn't have come. Of 1,751 `talked_up` notes, 640 were on someone whom the team didn't hire.
12. **A token can run out during a season, and a forgotten password is final.** A session ends 30 days after
    its login, even if it's used daily. Simulated, a trainee who signed up 12 days before the start got 401
    on day 19, and had to log in again. No route changes or resets a password, and README.md mentions neither.
13. **README.md doesn't say that `DELETE /me` needs `{password}`** once a session is ten minutes old. Before
    that, even a wrong password deletes the account.
14. **A repeated key can show what's gone.** Bob left a season, and repeating his keyed `ready` got 200 and
    its page as he'd first seen it. Ann's repeat still named a recruiter who had deleted their account.
15. **A repeat may not get its first reply.** With `STET_MEMORY=64M`, one account's 1,463rd keyed move was
    made, but its repeat got 409 `already_done`. The log had warned that half of memory was used.
16. **A name can pass for another.** `Ann` is refused once `ann` is taken, but `аnn` with a Cyrillic first
    letter isn't. The name is all that a host sees of who joined.
