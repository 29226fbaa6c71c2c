# Notes

## Open questions
SPEC.md is a brief, so these were decided without the owner.
- **Is a team one person?** Here it is: one account runs one company.
- **Are the three weeks real?** They're 21 days of play. A day lasts 24 hours unless the host picks a
  shorter one, and ends early once every team is ready, so that a class can play in one sitting.
- **What does a company "prefer"?** The candidate's true fit for its needs, and not what its notes
  said. It would rather leave an opening empty than hire someone at or below its bar.
- **Can an offer be withdrawn?** Not once the candidate has seen it. Otherwise a long deadline would
  cost nothing. Offers have no salary, since the brief names none.

## Rules that must always hold
1. A candidate accepts at most one offer, and a hire is never undone.
2. A candidate never takes an offer that she likes less than another in her hand.
3. No company has more live offers and hires than openings.
4. Every missed match in the review is one that both sides would prefer, and none is left out.
5. No offer is still open after its deadline.
6. No team spends more interview hours than it has.
7. Until the season is over, nobody is shown the truth about a candidate or an interviewer, or a
   rival's interviews and open offers. People outside a season see nothing of it.
