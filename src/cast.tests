import arrays

test "fit weighs each skill by the company's need for it, and rounds down" {
  company = Company {
    name: "Dovetail",
    business: "makes furniture",
    openings: 1,
    needs: BySkill { craft: 40, judgment: 30, communication: 20, teamwork: 10 },
    perks: [],
    panel: arrays.map([1, 2, 3, 4], n => Interviewer {
      name: "{n}",
      harshness: 0,
      blind_spot: :craft,
    }),
  }

  expect company.fit(BySkill { craft: 90, judgment: 50, communication: 20, teamwork: 9 }) == 55
}
