import ./sample_lines { rules_with }

fn child_fares(minimum: Yen, adults: [Yen]) -> List<Int> {
  rules = rules_with(bands: [], min_child_yen: minimum)
  adults.map(adult => Int(rules.child_fare(adult)))
}

test "a half is rounded first, and then raised to exactly the minimum" {
  adults: List<Yen> = [180, 190, 250, 270]
  expect child_fares(0, adults) == [90, 100, 130, 140]
  expect child_fares(96, adults) == [96, 100, 130, 140]
  expect child_fares(100, adults) == [100, 100, 130, 140]
  expect child_fares(135, adults) == [135, 135, 135, 140]
}

test "the minimum stops at the adult's fare" {
  expect child_fares(100, [0, 80, 99, 100, 101]) == [0, 80, 99, 100, 100]
  most: Yen = 9_223_372_036_854_775_807
  expect child_fares(most, [180, most]) == [180, most]
}
