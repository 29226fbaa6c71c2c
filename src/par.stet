// Who would have been hired where, had everyone known the truth.
part par_lemmas

import ./cast { Candidate, Cast, Seat, bar }

// By candidate, the company that she joins. With none, she stays in her old job.
pub type Jobs = List<Seat?>

spec fn fit_at(cast: Cast, seat: Seat, her: Size) -> Int {
  cast.companies[seat].fit(cast.candidates[her].skills)
}

pub spec fn are_stable(cast: Cast, jobs: [Seat?]) -> Bool {
  are_fair(cast, jobs) and every seat in 0..cast.companies.size {
    every her in 0..cast.candidates.size { not is_missed_match(cast, jobs, seat, her) }
  }
}

// Each hire is above her company's bar and likes it more than her old job, and no company is
// overfilled.
spec fn are_fair(cast: Cast, jobs: [Seat?]) -> Bool {
  has_room = every seat, company in cast.companies {
    jobs.count(job => job == seat) <= company.openings
  }

  has_room and jobs.size == cast.candidates.size and every her, job in jobs {
    if job is some(seat) {
      seat < cast.companies.size
        and fit_at(cast, seat, her) > 50
        and cast.candidates[her].appeal[seat] > 0
    }
  }
}

// Both sides would prefer each other to what these jobs give them.
spec fn is_missed_match(cast: Cast, jobs: [Seat?], seat: Seat, her: Size) -> Bool {
  appeal = cast.candidates[her].appeal
  has_room = jobs.count(job => job == seat) < cast.companies[seat].openings
  has_hired_worse = any other, job in jobs {
    job == seat and fit_at(cast, seat, other) < fit_at(cast, seat, her)
  }

  fit_at(cast, seat, her) > 50
    and (has_room or has_hired_worse)
    and appeal[seat] > 0
    and if jobs[her] is some(rival) { appeal[rival] < appeal[seat] }
}

// Companies ask until each is full or has nobody left. The order in which they take their turns
// makes no difference to the outcome.
pub fn jobs(cast: Cast) -> Jobs {
  // No company is overfilled, and there's no missed match.
  claim are_stable(cast, result)
  claim terminates

  var kept: Jobs = List.filled(cast.candidates.size, none)
  while next_offer(cast, kept) is some((seat, her)) {
    decreases total_shortfall(cast, kept)

    // Anyone whom a company prefers to one of its hires would turn it down.
    invariant every hire, job in kept {
      if job is some(seat) { would_all_refuse(cast, kept, seat, fit_at(cast, seat, hire)) }
    }

    proof offer_is_progress(cast, kept, seat, her)
    kept[her] = seat
  }

  kept
}

// The next offer that's kept. Whoever turns a company down would do so again later, since what she
// keeps only gets better. So there's no need to remember whom it has asked.
fn next_offer(cast: Cast, kept: [Seat?]) -> (Seat, Size)? {
  require kept.size == cast.candidates.size
  claim match result {
    some((seat, her)) => seat < cast.companies.size
      and kept.count(job => job == seat) < cast.companies[seat].openings
      and is_next(cast, kept, seat, her)
    none => every seat, company in cast.companies {
      kept.count(job => job == seat) >= company.openings or would_all_refuse(cast, kept, seat, 50)
    }
  }

  for seat, company in cast.companies {
    has_room = kept.count(job => job == seat) < company.openings
    if has_room and best_willing(cast, kept, seat) is some(her) { return (seat, her) }
  }

  none
}

// The best candidate above the company's bar who would keep its offer. In a tie, it's the first.
fn best_willing(cast: Cast, kept: [Seat?], seat: Seat) -> Size? {
  require kept.size == cast.candidates.size, seat < cast.companies.size
  claim match result {
    some(her) => is_next(cast, kept, seat, her)
    none => would_all_refuse(cast, kept, seat, 50)
  }

  var best: Size? = none, best_fit = bar
  for her, person in cast.candidates {
    invariant match best {
      some(found) => found < her
        and best_fit == fit_at(cast, seat, found)
        and best_fit > 50
        and would_keep(cast.candidates[found], seat, kept[found])
      none => best_fit == 50
    }

    fit = cast.companies[seat].fit(person.skills)
    if fit > best_fit and would_keep(person, seat, kept[her]) {
      best = her
      best_fit = fit
    }
  }

  best
}

// Whether she'd give up what she has for this company. Of two that she likes equally, she keeps the
// one with the lower number.
fn would_keep(person: Candidate, seat: Seat, job: Seat?) -> Bool {
  appeal = person.appeal
  rival = job else return appeal[seat] > 0
  appeal[seat] > appeal[rival] or (appeal[seat] == appeal[rival] and seat < rival)
}
