test "a grant can be lowered as far as what's spent, and no further" {
  budget = Budget { granted: 100, spent: 40 }
  expect budget.with_grant(150)?.available() == some(110)
  expect budget.with_grant(40)?.available() == some(0)
  expect budget.with_grant(39) is none
}

test "a team can spend its last millionth, and no more" {
  budget = Budget { granted: 100, spent: 40 }
  expect budget.after_charge(60)?.available() == some(0)
  expect budget.after_charge(61) is none
  expect budget.after_charge(-40)?.available() == some(100)
}
