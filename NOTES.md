# Notes

## Open questions
None.

## Rules that must always hold
1. Whoever leaves, a candidate accepts at most one offer, and never one that she likes less than
   another in her hand. A hire is never undone.
2. No company has more live offers and hires than openings.
3. No offer is still open after its deadline.
4. No team spends more interview hours than it has.
5. No candidate holds or declines an offer in order to wait for a company whose recruiter has left.
6. An outage, or a server with no room, costs a season at most one day.
7. People outside a season see nothing of it. Until it's over, nobody is shown the truth about a
   candidate or an interviewer, and so nobody gets the review, the debrief or a story. Nor is any
   player, even a host who plays, shown a rival's interviews and open offers. Nobody but the host ever
   gets the progress, and apart from that the host sees no more than a team does.
8. Whatever the progress shows of a team agrees with that team's desk and the season's page at that
   moment.
9. Every missed match in the review is one that both sides would prefer, and none is left out.
10. The review never blames a note that put her on the right side of the bar.
11. The par hires give nobody two jobs, overfill no company, and leave no missed match.
12. No way of filling a team's openings from its hires and missed matches beats `within_reach`, and
    its swaps score exactly that.
13. The debrief never says `no_chance` if, on a morning after her arrival, she was looking and the
    team had a free opening.
14. A wrong password never deletes an account.

## Other rules
- For `DELETE /me`, a `password` that's empty or isn't text is a wrong one, and a null is none.
- In a title, white space is what Unicode calls White_Space. A zero-width character isn't.
- An account has at most one team in a season.
- Despite rule 7, an outsider who has a season's id and asks to join may be told that it's full or has
  started.
- Rule 7 is about what's shown, and a team may draw conclusions from its own notes and answers. She may
  say that she prefers another offer, but only her story tells whose.
- Nobody can choose or see a season's seed.
- A started season lasts until its last member leaves, and nobody takes over from a host who has left.
- A team whose recruiter left keeps its hires, its live offers run their course, and it counts as
  ready. So if every recruiter leaves, the remaining nights pass at once. The review and the debrief
  treat such a team like any other.
- A team that is ready can still move until night falls, but can't take its readiness back.
- A move counts for whichever day it is when the server saves it.
- The clock counts memory as full from half a megabyte before bookings are refused, because what's in
  use wavers. So on a server that's all but full, a booking may work while an overdue day waits.
- A team interviews a candidate at most once a day, and has at most one live offer to her. It may
  make another once she has declined.
- Offers have no salary. Of two that a candidate likes equally, she keeps the earlier.
- An offer that was taken back, or an interview that was canceled, counts for nothing in the debrief.
- For an answer that was saved without its night, `talked_down`, `no_chance` and `met_too_late` assume
  that a decline came at once, and a hire as late as it could.
