import ./air { outside_air }

test "in fresh air, cherries breathe at about the rates that handbooks give" {
  expect 3_000 <= respiration(0, outside_air) <= 5_000
  expect 5_000 <= respiration(5, outside_air) <= 9_000
  expect 22_000 <= respiration(20, outside_air) <= 28_000
}

test "warmer cherries breathe faster" {
  fruit = Celsius.units(each(-8..80) * 500_000)
  expect respiration(fruit + 0.5, outside_air) > respiration(fruit, outside_air)
}

test "less oxygen or more carbon dioxide slows the cherries' breathing" {
  expect respiration(20, Air { oxygen: 2.5, carbon_dioxide: 0 }) == 14_000
  expect respiration(20, Air { oxygen: 2.5, carbon_dioxide: 10 }) == 11_200
  expect respiration(20, Air { oxygen: 0, carbon_dioxide: 0 }) == 0
}
