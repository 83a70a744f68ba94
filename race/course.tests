test "a stretch begins just where the one before it ends" {
  road = Road([2, 1, 3].map(length_m => Stretch { length_m }))
  positions_um = [0, 1_999_999, 2_000_000, 2_999_999, 3_000_000, 5_999_999]
  expect positions_um.map(position_um => road.ahead_of(position_um).stretches[0].length_m)
    == [2, 2, 1, 1, 3, 3]
  expect positions_um.map(position_um => road.ahead_of(position_um).into_um)
    == [0, 1_999_999, 0, 999_999, 0, 2_999_999]
  expect road.length_m == 6
}
