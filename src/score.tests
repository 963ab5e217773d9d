import ./watching { award_at }

test "a committee earns 100, less 5 a step and 10 a defeat, and never below 0" {
  awards = [
    award_at(0),
    award_at(2),
    award_at(7, defeats: 2),
    award_at(3),
    award_at(21, defeats: 1),
  ]
  expect awards.map(award => award.points()) == [100, 90, 45, 85, 0]
  expect total(awards) == 320
}

test "no number of defeats takes points from another committee" (defeats: Size) {
  expect total([award_at(2), award_at(20, defeats)]) == 90
}
