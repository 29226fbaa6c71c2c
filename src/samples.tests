// Small casts, markets and seasons, for tests.
import random
import ./cast {
  Appeal, BySkill, Candidate, Cast, Company, Day, Interviewer, Openings, Score, by_skill,
}
import ./game { Game, Move }
import ./invent
import ./market { Market }
import ./season { Recruiter, Season, Settings }

// Its panel is fair, harsh, soft and fair, with blind spots in the order of the skills.
pub fn company(openings: Openings) -> Company {
  Company {
    name: "Dovetail",
    business: "makes furniture",
    openings,
    needs: BySkill { craft: 40, judgment: 30, communication: 20, teamwork: 10 },
    perks: [:stability],
    panel: [
      Interviewer { name: "Fay", harshness: 0, blind_spot: :craft },
      Interviewer { name: "Hal", harshness: 20, blind_spot: :judgment },
      Interviewer { name: "Sol", harshness: -20, blind_spot: :communication },
      Interviewer { name: "Fin", harshness: 0, blind_spot: :teamwork },
    ],
  }
}

// She has the same score in every skill, which is then her fit at any company.
pub fn candidate(
  appeal: [Appeal],
  fit: Score = 70,
  settles_on: Day = 1,
  leaves_on: Day = 21,
) -> Candidate {
  var by_seat: [Appeal; 8] = [0; 8]
  for seat, amount in appeal { by_seat[seat] = amount }

  Candidate {
    name: "Ada Eze",
    background: "5 years at a ferry line",
    resume_stars: 3,
    skills: by_skill(_ => fit),
    polish: fit,
    cares_about: :stability,
    appeal: by_seat,
    arrives_on: 1,
    settles_on,
    leaves_on,
  }
}

const company_names: List<Text> = ["Anvil", "Bobbin", "Cog"]
const candidate_names: List<Text> = ["Ada", "Bea", "Cat", "Dee", "Eve", "Flo", "Gia", "Hua", "Ida"]

// Three companies, with as many openings each. Everyone gets a different name, so that a reply that
// names the wrong one is noticed.
pub fn with_candidates(take candidates: List<Candidate>, openings: Openings = 1) -> Cast {
  for at in 0..candidates.size { candidates[at].name = candidate_names[at] }
  Cast { companies: company_names.map(name => Company { ..company(openings), name }), candidates }
}

// She has these fits at the companies of `with_specialists`.
pub fn specialist(appeal: [Appeal], fits: [Score]) -> Candidate {
  Candidate { ..candidate(appeal), skills: by_skill(skill => fits.get(Int(skill)) else 0) }
}

// Up to three companies, which each need a different skill and no other.
pub fn with_specialists(
  take candidates: List<Candidate>,
  teams: Size,
  openings: Openings = 1,
) -> Cast {
  var specialists = with_candidates(candidates, openings)
  specialists.companies.truncate(teams)
  for seat in 0..teams {
    specialists.companies[seat].needs = by_skill(skill => if Int(skill) == seat { 100 } else { 0 })
  }

  specialists
}

pub const now = Moment.epoch()

// A season with one-hour days, which these players have joined in order. Ann's id is "ann", and her
// name is "ann's name".
pub fn lobby(players: [Text], host: Str = "host", openings: Openings = 1) -> Season {
  var season = Season(Settings { title: "Spring", openings, day_minutes: 60 }, host)
  for id in players { season.join(Recruiter { id, name: "{id}'s name" }) }
  season
}

// Like `lobby`, but its host started it at `now`.
pub fn started_season(
  players: [Text],
  host: Str = "host",
  openings: Openings = 1,
  seed: u64 = 1,
) -> Season {
  var season = lobby(players, host, openings)
  season.start(host, seed, now)
  season
}

// A whole season, in which companies crowd a few candidates with offers.
pub fn played_at_random(seed: Int) -> Market {
  var rng = random.new(seed)
  teams = rng.between(1, 5)
  var market = Market(invent.cast(edit rng, teams, rng.between(1, 3)))
  for day in 1..=21 {
    for _ in 0..rng.below(5) {
      deadline = min(day + rng.below(6), 21)
      market.make_offer(rng.below(teams), rng.below(4 + day / 2), deadline) catch _ {}
    }

    market.pass_night()
  }

  market
}

// A move that may well be refused. It picks among few candidates, so that teams often collide.
pub fn random_move(edit rng: random.Rng, day: Day) -> Move {
  who = rng.below(4 + day / 2)
  match rng.below(10) {
    0 => :cancel_interview(who)
    1 => :take_back_offer(who)
    2..=5 => :offer(who, min(day + rng.below(6), 21))
    else => :interview(who, rng.below(4), rng.between(1, 2))
  }
}

// Each team tries a few moves today.
pub fn move_at_random(edit game: Game, edit rng: random.Rng) {
  today = game.market.today()
  for _ in 0..3 * game.schedules.size {
    game.play(rng.below(game.schedules.size), random_move(edit rng, today)) catch _ {}
  }
}
