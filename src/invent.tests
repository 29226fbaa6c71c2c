fn invented(seed: Int, teams: TeamCount, openings: Openings) -> Cast {
  var rng = random.new(seed)
  cast(edit rng, teams, openings)
}

test "a seed decides the cast" {
  expect invented(1, 3, 2) == invented(1, 3, 2)
  expect invented(1, 3, 2) != invented(2, 3, 2)
}

test "no two people or companies share a name" (seed: Int, teams: TeamCount, openings: Openings) {
  Cast { companies, candidates } = invented(seed, teams, openings)
  names = candidates.map(each => each.name)
    + companies.map(each => each.name)
    + companies.flat_map(each => each.panel.map(interviewer => interviewer.name))

  expect Set.of(names).size == candidates.size + teams * (1 + panel_size)
}

test "every company's needs make 100%, and its panel has each blind spot once" (seed: Int) {
  for each in invented(seed, max_teams, 1).companies {
    expect each.fit(by_skill(_ => 100)) == 100
    expect Skill.all.all(skill => each.panel.count(one => one.blind_spot == skill) == 1)
  }
}

test "candidates outnumber openings, and each stays a week" (
  seed: Int,
  teams: TeamCount,
  openings: Openings,
) {
  candidates = invented(seed, teams, openings).candidates
  expect candidates.count(each => each.arrives_on == 1) > teams * openings
  for each in candidates {
    expect each.arrives_on <= each.settles_on <= each.leaves_on
    expect each.leaves_on - each.arrives_on >= 6
  }
}

test "a company appeals more to those who care about one of its perks" {
  var catered_to = List<Int>(), others = List<Int>()
  for seed in 0..40 {
    Cast { companies, candidates } = invented(seed, 2, 3)
    for seat, each in companies {
      for person in candidates {
        edit group = if each.perks.has(person.cares_about) { catered_to } else { others }
        group.push(person.appeal[seat])
      }
    }
  }

  expect catered_to.sum() / catered_to.size > others.sum() / others.size + 20
}
