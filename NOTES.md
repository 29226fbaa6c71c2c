# Notes

## Open questions
None.

## Rules that must always hold
1. Whoever leaves, a candidate accepts at most one offer, and a hire is never undone.
2. Whoever leaves, she never takes an offer that she likes less than another in her hand.
3. No company has more live offers and hires than openings.
4. Every missed match in the review is one that both sides would prefer, and none is left out.
5. No offer is still open after its deadline.
6. No team spends more interview hours than it has.
7. Until the season is over, nobody is shown the truth about a candidate or an interviewer, or a
   rival's interviews and open offers. That holds for a host who plays. People outside a season see
   nothing of it.
8. No candidate holds or declines an offer in order to wait for a company whose recruiter has left.
9. The review never blames a note that put her on the right side of the bar.
10. The par hires give nobody two jobs, overfill no company, and leave no missed match.
11. No way of filling a team's openings from its hires and missed matches beats `within_reach`, and
    its swaps score exactly that.
12. Nobody sees the debrief or a candidate's story before the season is over, and outsiders never do.
13. Whatever the progress shows of a team agrees with that team's desk and the season's page at that
    moment.
14. Nobody but the host ever gets the progress.
15. A server with no room costs a season at most one day.
16. The debrief never says `no_chance` if, on a morning after her arrival, she was looking and the
    team had a free opening.
17. A wrong password never deletes an account.

## Other rules
- One account runs one team.
- For `DELETE /me`, a `password` that's empty or isn't text is a wrong one, and a null is none.
- In a title, white space is what Unicode calls White_Space. A zero-width character isn't.
- A season is 21 days of play, whose length the host picks.
- Offers have no salary, and can't be withdrawn once she has seen them.
- She may say that she prefers another offer, but not whose, which only her story tells once the
  season is over. Rule 7 is about what's shown, and a team may draw conclusions from its own notes and
  answers.
- Apart from the progress, the host sees no more than a team does. Nobody can choose or see a season's
  seed. It has 64 bits, which is enough for training.
- A host who has left is an outsider, so from then on nobody gets that season's progress.
- An offer that she declined still counts for `last_move_on`.
- The id is the invitation. Whoever has it may join before the start, and may be told that the season
  is full or has started. The host can't remove anyone else's team.
- If the host leaves before the start, the season is called off. After the start it lasts until its
  last member leaves. A team whose recruiter left keeps its hires, its live offers run their course,
  and it counts as ready. So if every recruiter leaves, the remaining nights pass at once, and the
  host gets the review and the debrief, which treat such a team like any other.
- A team that is ready can still move until night falls, but can't take its readiness back.
- A move counts for whichever day it is when the server saves it.
- Each day is timed from the night before, so an outage ends at most one day.
- The clock counts memory as full from half a megabyte before bookings are refused, because what's in
  use wavers. So on a server that's all but full, a booking may work while an overdue day waits.
- A team interviews a candidate at most once a day, and has at most one live offer to her. It may
  make another once she has declined.
- Of two offers that a candidate likes equally, she keeps the earlier.
- For an answer that was saved without its night, the review assumes that a decline came at once, and
  a hire as late as it could.
- The debrief judges `no_chance` and `met_too_late` by that same assumption, and her story leaves out
  `answered_on`.
- A story is refused as the review is before her number is looked at. After that, anything that isn't
  a candidate's number gets `no_such_candidate`, even if it's negative, huge or not a number.
- An offer that was taken back, or an interview that was canceled, counts for nothing in the debrief.
