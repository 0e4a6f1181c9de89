test "a half goes up to the nearest multiple" {
  expect nearest_multiple(each(1039.50, 1040, 1040.49), 1) == 104_000
  expect nearest_multiple(each(0.03, 0.07), 0.05) == 5
  expect nearest_multiple(0.49, 1) == 0
}

test "rounding back stops at the first multiple" {
  expect round_back(each(1060, 1060.99), 1, 1010) == 1060
  expect round_back(each(949.01, 950), 1, 1010) == 950
}

test "rounding back stops at the start, if no multiple comes first" {
  expect round_back(each(1234.01, 1234.50, 1234.99), 1, 1234.50) == 1234.50
}

test "the largest price can be rounded" {
  most = Euros.units(Int.max_value())
  expect nearest_multiple(most, 0.10) == i128(Int.max_value()) + 3
  expect round_back(most - 0.01, 0.10, most) == most
  expect round_back(0.01, most, most) == most
}
