import ./samples { candidate, specialist, with_specialists }

test "each company gets its first choice, though both candidates would rather swap" {
  people = [specialist([10, 50], fits: [80, 60]), specialist([50, 10], fits: [60, 80])]
  expect jobs(with_specialists(people, teams: 2)) == [some(0), some(1)]
}

test "ties go to the lower number, on both sides" {
  people = List.filled(3, candidate([20, 20]))
  expect jobs(with_specialists(people, teams: 2)) == [some(0), some(1), none]

  // Team 0 only comes to the second candidate once team 2 has taken the first from it.
  late = [specialist([10, 0, 30], fits: [90, 0, 90]), specialist([20, 20], fits: [70, 70])]
  expect jobs(with_specialists(late, teams: 3)) == [some(2), some(0)]
}

test "a company that's turned down asks its next" {
  people = [
    specialist([10, 40], fits: [80, 75]),
    specialist([0, 30], fits: [70, 65]),
    specialist([20, 20], fits: [60, 50]),
  ]

  expect jobs(with_specialists(people, teams: 2)) == [some(1), none, some(0)]
}

test "an opening stays empty unless someone above the bar would leave her old job for it" {
  people = [candidate([30], fit: 50), candidate([0], fit: 90), candidate([1], fit: 51)]
  expect jobs(with_specialists(people, teams: 1, openings: 3)) == [none, none, some(0)]
}

test "days play no part" {
  brief = Candidate { ..candidate([30], fit: 90, leaves_on: 12), arrives_on: 12 }
  expect jobs(with_specialists([candidate([30]), brief], teams: 1)) == [none, some(0)]
}
