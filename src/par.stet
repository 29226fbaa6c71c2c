// Who would have been hired where, had everyone known the truth.
import ./cast { Candidate, Cast, Seat, bar }

// By candidate, the company that she joins. With none, she stays in her old job.
pub type Jobs = List<Seat?>

// Companies ask until each is full or has nobody left. The order in which they take their turns
// makes no difference to the outcome.
pub fn jobs(cast: Cast) -> Jobs {
  var kept: Jobs = List.filled(cast.candidates.size, none)
  while next_offer(cast, kept) is some((seat, her)) { kept[her] = seat }
  kept
}

// The next offer that's kept. Whoever turns a company down would do so again later, since what she
// keeps only gets better. So there's no need to remember whom it has asked.
fn next_offer(cast: Cast, kept: [Seat?]) -> (Seat, Size)? {
  for seat, company in cast.companies {
    if kept.count(job => job == seat) >= company.openings { continue }
    var best: Size? = none, best_fit = bar
    for her, person in cast.candidates {
      fit = company.fit(person.skills)
      if fit > best_fit and would_keep(person, seat, kept[her]) {
        best = her
        best_fit = fit
      }
    }

    if best is some(her) { return (seat, her) }
  }

  none
}

// Whether she'd give up what she has for this company. Of two that she likes equally, she keeps the
// one with the lower number.
fn would_keep(person: Candidate, seat: Seat, job: Seat?) -> Bool {
  appeal = person.appeal
  rival = job else return appeal[seat] > 0
  appeal[seat] > appeal[rival] or (appeal[seat] == appeal[rival] and seat < rival)
}
