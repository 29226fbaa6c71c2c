// Invents a season's cast from a random generator.
import random { Rng }
import ./cast {
  Appeal, Candidate, Cast, Company, Harshness, Interviewer, Openings, Perk, Score, Skill, Stars,
  by_skill, max_teams, panel_size, season_days,
}

const businesses: List<(Text, Text)> = [
  ("Brightwater", "builds tide turbines"),
  ("Copper Kettle", "runs kitchens for night-shift workers"),
  ("Dovetail", "makes furniture that needs no screws"),
  ("Farthing", "is a bank for market traders"),
  ("Lanternfish", "maps the sea floor"),
  ("Mossback", "grows forests on old mines"),
  ("Night Owl Freight", "moves parcels by sleeper train"),
  ("Paper Crane", "translates children's books"),
  ("Quillon", "makes surgical robots"),
  ("Second Wind", "rebuilds electric bicycles"),
  ("Tumbleweed", "forecasts dust storms"),
  ("Understory", "farms mushrooms in car parks"),
]

const candidate_names = `
  Ada Amara Beatriz Bronwen Carmen Chiara Dalia Devika Elif Esme Farah Freya Gita Greta Hana Ilse
  Imani Jun Keiko Leila Lucia Maren Mei Nadia Noor Odile Priya Rosa Saoirse Talia Uma Vera Wanjiru
  Ximena Yara Zofia
  `

const family_names = `
  Abara Bergstrom Castillo Dang Eze Fontaine Gallagher Haddad Ivanova Joshi Kowal Lindqvist Moreau
  Nakamura Okafor Petrakis Quintero Rahman Sato Tesfaye Ueda Varga Whitlock Yilmaz Zhou
  `

const interviewer_names = `
  Anders Basil Cleo Dmitri Edith Felix Gus Harriet Idris Joan Kofi Lars Mabel Nico Otto Pilar
  Quentin Ruth Sanjay Thea Ulrich Viv Walt Xavier Yusuf Zelda Bea Conrad Dot Emeka Flora Hugo
  `

const former_jobs: List<Text> = [
  "planning routes",
  "leading a support desk",
  "testing prototypes",
  "managing projects",
  "analyzing sales",
  "training new staff",
  "running operations",
  "designing products",
]

const former_employers: List<Text> = [
  "a ferry line",
  "a failed start-up",
  "a city hospital",
  "a toy maker",
  "a famous consultancy",
  "her family's bakery chain",
  "an Antarctic base",
  "a touring circus",
  "the tax office",
]

pub type TeamCount = Int where 1 <= it <= max_teams

pub fn cast(edit rng: Rng, teams: TeamCount, openings: Openings) -> Cast {
  chosen = rng.sample(businesses, teams)
  panel_names = rng.sample(interviewer_names.words().list(), teams * panel_size)
  companies = List.filled_by(teams, seat => {
    company(edit rng, chosen[seat], panel_names[seat * panel_size..], openings)
  })

  // There are enough to fill every opening, and too few good ones to go round.
  names = full_names(edit rng, 2 * teams * openings + 10)
  candidates = List.filled_by(names.size, number => {
    arrives_on = if number < names.size * 2 / 3 { 1 } else { rng.between(2, 12) }
    candidate(edit rng, names[number], arrives_on, companies)
  })

  Cast { companies, candidates: candidates.sorted_by(each => each.arrives_on) }
}

// The two lists' sizes have no common factor, so no name repeats until every pair has been used.
fn full_names(edit rng: Rng, count: Size) -> List<Text> {
  var given = candidate_names.words().list(), family = family_names.words().list()
  rng.shuffle(edit given)
  rng.shuffle(edit family)
  List.filled_by(count, i => "{given[i % given.size]} {family[i % family.size]}")
}

// Every panel has the same mix of tempers and one blind spot in each skill, so that no team is
// dealt a worse one.
fn company(edit rng: Rng, business: (Text, Text), names: [Str], openings: Openings) -> Company {
  var shares: [Score; 4] = [40, 30, 20, 10]
  var tempers: [Harshness; panel_size] = [-13, -4, 4, 13]
  var blind_spots = copy Skill.all
  rng.shuffle(edit shares)
  rng.shuffle(edit tempers)
  rng.shuffle(edit blind_spots)
  panel = List.filled_by(panel_size, at => Interviewer {
    name: names[at],
    harshness: tempers[at] + rng.between(-3, 3),
    blind_spot: blind_spots[at],
  })

  Company {
    name: business.0,
    business: business.1,
    openings,
    needs: by_skill(skill => shares[Int(skill)]),
    perks: rng.sample(Perk.all, 2),
    panel: [panel[0], panel[1], panel[2], panel[3]],
  }
}

fn candidate(edit rng: Rng, name: Str, arrives_on: Int, companies: [Company]) -> Candidate {
  talent = rng.between(30, 75)
  polish = rng.between(15, 95)
  cares_about = one_of(edit rng, Perk.all)
  var appeal: [Appeal; max_teams] = [0; max_teams]
  for seat, each in companies {
    appeal[seat] = rng.between(-15, 50) + if each.perks.has(cares_about) { 30 } else { 0 }
  }

  leaves_on = min(arrives_on + rng.between(6, 20), season_days)
  years = rng.between(2, 14)
  Candidate {
    name,
    background: "{years} years {one_of(edit rng, former_jobs)} at {one_of(edit rng, former_employers)}",
    resume_stars: stars(talent, polish),
    skills: by_skill(_ => talent + rng.between(-25, 25)),
    polish,
    cares_about,
    appeal,
    arrives_on,
    settles_on: rng.between(arrives_on, leaves_on),
    leaves_on,
  }
}

// A résumé shows some talent, and some polish.
table stars_for(impression: Int) -> Stars {
  ..=39   => 1
  40..=48 => 2
  49..=58 => 3
  59..=67 => 4
  else    => 5
}

fn stars(talent: Int, polish: Int) -> Stars { stars_for((2 * talent + polish) / 3) }

pub fn one_of<T: Copy>(edit rng: Rng, choices: [T]) -> T {
  require not choices.is_empty()

  choices[rng.below(choices.size)]
}
