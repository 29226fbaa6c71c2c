// The job market: the offers that companies make, and how candidates answer them.
import server/store
import ./cast { Cast, Day, Seat, season_days }
import ./refusal { Refusal }

pub type Decline = not_interested | prefers_another_offer | waiting_for_better

// An offer is `sent` until its first night, when the candidate sees it.
pub type Status = sent | held | accepted | declined(Decline)

// The candidate has to answer by the night of the deadline.
pub data Offer {
  company: Seat,
  candidate: Size,
  made_on: Day,
  deadline: Day,
  status: Status = :sent,
  closed_on: Day? = none,  // the night when she accepted or declined, which older saves lack
}

pub fn Offer.is_live(self) -> Bool { @status is :sent | :held }

pub fn Offer.is_accepted(self) -> Bool { @status is :accepted }

pub type Nights = Int where 0 <= it <= season_days

pub type Market {
  pub readonly cast: Cast,
  pub readonly nights: Nights = 0,  // how many have passed
  pub readonly offers: List<Offer> = [],
}
  claim every offer in @offers {
    offer.company < @cast.companies.size and offer.candidate < @cast.candidates.size
  }

  // No company has more live offers and hires than openings.
  // allow(slow-guard): there are at most 8 companies
  claim every seat, company in @cast.companies {
    @offers.count(offer => offer.company == seat and offer.status is not :declined(_))
      <= company.openings
  }

  // A candidate accepts at most one offer, and has then declined all the others.
  // allow(slow-guard): the inner loop runs once for each hire, and there are at most 40
  claim every at, taken in @offers {
    if taken.status is :accepted {
      every other_at, other in @offers {
        if other.candidate == taken.candidate and other_at != at { other.status is :declined(_) }
      }
    }
  }

  // No offer is still open after the night of its deadline.
  claim every offer in @offers {
    if offer.status is :sent | :held { @nights < offer.deadline }
  }

  // A hire is never undone, and the truth never changes.
  claim every method {
    @cast == old @cast and every offer in old @offers {
      if offer.status is :accepted { @offers.has(offer) }
    }
  }

pub Market is store.Row
pub Market is Equal

pub fn Market.new(take cast: Cast) -> Market { Market { cast } }

pub fn Market.is_over(self) -> Bool { @nights == season_days }

// Today, or none once the season is over.
pub fn Market.day(self) -> Day? {
  if @is_over() { none } else { @nights + 1 }
}

pub fn Market.today(self) -> Day { @day() else fail Refusal.season_over }

pub type Whereabouts = not_arrived | looking | hired(Seat) | walked_away

pub fn Market.whereabouts(self, candidate: Size) -> Whereabouts {
  if @offers.first_where(offer => offer.candidate == candidate and offer.is_accepted())
      is some(offer) {
    return :hired(offer.company)
  }

  person = @cast.candidates[candidate]
  if @nights >= person.leaves_on {
    :walked_away
  } else if @nights + 1 < person.arrives_on {
    :not_arrived
  } else {
    :looking
  }
}

// She has arrived, her last night is still to come, and she has accepted no offer.
pub spec fn Market.is_available(self, candidate: Size) -> Bool {
  @cast.candidates.get(candidate) is some(person)
    and person.arrives_on <= @nights + 1 <= person.leaves_on
    and every offer in @offers {
      if offer.candidate == candidate { offer.status is not :accepted }
    }
}

// Refuses anyone who can't be interviewed or made an offer today.
pub fn Market.require_looking(self, candidate: Size) {
  claim succeeds == @is_available(candidate)

  if candidate >= @cast.candidates.size { fail Refusal.no_such_candidate }
  match @whereabouts(candidate) {
    :looking => {}
    :not_arrived => fail Refusal.no_such_candidate
    :hired(_) | :walked_away => fail Refusal.candidate_gone
  }
}

// The openings that have neither a hire nor a live offer.
pub fn Market.free_openings(self, company: Seat) -> Int {
  taken =
    @offers.count(offer => offer.company == company and (offer.is_live() or offer.is_accepted()))
  @cast.companies[company].openings - taken
}

// She's available and has no live offer from this company, which has an opening to spare, and the
// deadline is today or later.
pub spec fn Market.is_fair_offer(self, company: Seat, candidate: Size, deadline: Day) -> Bool {
  tied_up = @offers.count(offer => offer.company == company and offer.status is not :declined(_))
  @is_available(candidate)
    and deadline > @nights
    and @cast.companies.get(company) is some(employer)
    and tied_up < employer.openings
    and every offer in @offers {
      if offer.company == company and offer.candidate == candidate { offer.status is :declined(_) }
    }
}

pub fn Market.make_offer(edit self, company: Seat, candidate: Size, deadline: Day) {
  // Every fair offer is allowed, and no other.
  claim succeeds == (old self).is_fair_offer(company, candidate, deadline)
  claim @nights == old @nights
  claim if fails { self == old self }
  claim if succeeds {
    @offers == old @offers + [Offer { company, candidate, made_on: @nights + 1, deadline }]
  }

  today = @today()
  @require_looking(candidate)
  if deadline < today { fail Refusal.deadline_passed }
  if @offers.any(offer => offer.is_between(company, candidate) and offer.is_live()) {
    fail Refusal.already_offered
  }

  if @free_openings(company) <= 0 { fail Refusal.no_free_opening }
  @offers.push(Offer { company, candidate, made_on: today, deadline })
}

pub fn Offer.is_between(self, company: Seat, candidate: Size) -> Bool {
  @company == company and @candidate == candidate
}

pub spec fn Market.has_unseen_offer(self, company: Seat, candidate: Size) -> Bool {
  any offer in @offers {
    offer.company == company and offer.candidate == candidate and offer.status is :sent
  }
}

// An offer can be taken back only until the candidate has seen it.
pub fn Market.take_back_offer(edit self, company: Seat, candidate: Size) {
  claim succeeds == (old self).has_unseen_offer(company, candidate)
  claim @nights == old @nights
  claim if fails { self == old self }
  claim if succeeds {
    any at, offer in old @offers {
      offer.company == company
        and offer.candidate == candidate
        and offer.status is :sent
        and @offers == (old @offers).without(at)
    }
  }

  at = @offers.find_where(offer => offer.is_between(company, candidate) and offer.status is :sent)
    else fail Refusal.no_unseen_offer

  _ = @offers.remove(at)
}

// Every candidate answers the offers in her hand. They all answer at once, from the market as it
// was at dusk, so their order makes no difference. `gone` lists the companies whose recruiters
// have left.
pub fn Market.pass_night(edit self, gone: [Seat] = []) {
  claim fails == (old @nights == season_days)
  claim if succeeds { @nights == old @nights + 1 }
  claim @offers.size == (old @offers).size

  // Only her answer to a live offer changes, so a hire is never undone.
  claim every at, offer in old @offers {
    @offers[at]
      == if offer.status is :sent | :held {
        status = @offers[at].status
        Offer { ..offer, status, closed_on: if status is :held { none } else { @nights } }
      } else {
        offer
      }
  }

  // She never takes an offer that she likes less than another in hand, or than the job she has.
  claim every at, offer in old @offers {
    if offer.status is not :accepted and @offers[at].status is :accepted {
      appeal = @cast.candidates[offer.candidate].appeal
      appeal[offer.company] > 0 and every other in old @offers {
        if other.candidate == offer.candidate and other.status is :sent | :held {
          appeal[other.company] <= appeal[offer.company]
        }
      }
    }
  }

  // By morning she has answered every offer, and holds at most one.
  claim every offer in @offers { offer.status is not :sent }
  claim every at, kept in @offers {
    if kept.status is :held {
      every other_at, other in @offers {
        if other.candidate == kept.candidate and other_at != at { other.status is :declined(_) }
      }
    }
  }

  // What she holds is the best that she had in hand, and she doesn't walk away with it.
  claim every kept in @offers {
    if kept.status is :held {
      person = @cast.candidates[kept.candidate]
      @nights < person.leaves_on
        and person.appeal[kept.company] > 0
        and every other in old @offers {
          if other.candidate == kept.candidate and other.status is :sent | :held {
            person.appeal[other.company] <= person.appeal[kept.company]
          }
        }
    }
  }

  // She waits only for a company that she'd like more, and that's still hiring.
  claim if succeeds {
    every at, offer in old @offers {
      if offer.status is :sent | :held
          and @offers[at].status is :held | :declined(:waiting_for_better) {
        appeal = @cast.candidates[offer.candidate].appeal
        any seat, company in @cast.companies {
          appeal[seat] > appeal[offer.company]
            and not gone.has(seat)
            and (old self).hires(seat).size < company.openings
        }
      }
    }
  }

  tonight = @today()
  answered = List.filled_by(@offers.size, at => {
    offer = @offers[at]
    if not offer.is_live() { return offer }
    status = @answer(at, tonight, gone)
    Offer { ..offer, status, closed_on: if status is :held { none } else { tonight } }
  })

  @offers = answered
  @nights = tonight
}

// Her answer to a live offer.
fn Market.answer(self, at: Size, tonight: Day, gone: [Seat]) -> Status {
  offer = @offers[at]
  if @appeal(offer) <= 0 { return :declined(:not_interested) }
  if not @is_favorite(at) { return :declined(:prefers_another_offer) }

  person = @cast.candidates[offer.candidate]
  if tonight >= person.leaves_on or not @could_do_better(offer, gone) { return :accepted }
  if tonight < offer.deadline { return :held }

  // She doesn't gamble away an offer that she has turned others down for.
  if tonight >= person.settles_on or @has_beaten_another(at) { return :accepted }
  :declined(:waiting_for_better)
}

fn Market.appeal(self, offer: Offer) -> Int {
  @cast.candidates[offer.candidate].appeal[offer.company]
}

// Whether this is the best offer in her hand. Of two that she likes as well, the earlier wins.
fn Market.is_favorite(self, at: Size) -> Bool {
  offer = @offers[at]
  every other_at, other in @offers {
    other.candidate != offer.candidate
      or not other.is_live()
      or @appeal(other) < @appeal(offer)
      or (@appeal(other) == @appeal(offer) and at <= other_at)
  }
}

// Whether a company that she'd like more is still hiring. Hires are public, but offers aren't.
fn Market.could_do_better(self, offer: Offer, gone: [Seat]) -> Bool {
  appeal = @cast.candidates[offer.candidate].appeal
  any seat, company in @cast.companies {
    appeal[seat] > appeal[offer.company]
      and not gone.has(seat)
      and @hires(seat).size < company.openings
  }
}

// Whether she has declined an offer because she had a better one, or is about to.
fn Market.has_beaten_another(self, at: Size) -> Bool {
  any other_at, other in @offers {
    other_at != at
      and other.candidate == @offers[at].candidate
      and (other.status is :declined(:prefers_another_offer)
        or (other.is_live() and @appeal(other) > 0))
  }
}

// The offers of this company's that were accepted.
pub fn Market.hires(self, company: Seat) -> List<Offer> {
  @offers.filter(offer => offer.company == company and offer.is_accepted())
}
