fn tip_of(waited: Int, mud: F64, dogs_ahead: Size) -> Int {
  Reunion { dog: :pip, gate: :oak, at: 0.0, waited, coat: coat_with(mud), dogs_ahead }.tip()
}

test "a tip is a dollar, with more for speed, a clean coat and each dog ahead" {
  expect tip_of(11, 0.09, 4) == 15
  expect tip_of(12, 0.0, 0) == 9
  expect tip_of(24, 0.1, 0) == 5
  expect tip_of(36, 0.35, 2) == 4
  expect tip_of(9000, 1.0, 0) == 1
}

// Six dogs can earn $81 at most.
expect [6, 43, 44, 63, 64, 81].map(total => stars_for_tips(total, 6)) == [1, 1, 2, 2, 3, 3]
