import ./samples

test "fit weighs each skill by the company's need for it, and rounds down" {
  company = samples.company(1)
  expect company.fit(BySkill { craft: 90, judgment: 50, communication: 20, teamwork: 9 }) == 55
}
