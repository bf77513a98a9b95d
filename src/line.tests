import ./fare_rules { SpecialFare }
import ./sample_lines { line_with, set_special_fare }

test "a journey is priced by its distance, in either direction" {
  line = line_with(km: [0.1, 3.1, 6.2], bands: [(3, 180), (10, 230)])
  expect line.fare(0, 1) == Fare { adult: 180, child: 90 }
  expect line.fare(1, 2) == Fare { adult: 230, child: 120 }
  expect line.fare(2, 1) == Fare { adult: 230, child: 120 }
  expect line.distance(2, 0) == 6.1
}

test "a special fare replaces the band's in both directions, for that pair only" {
  var line = line_with(km: [0, 1, 2], bands: [(3, 180)])
  set_special_fare(edit line, 0, 1, SpecialFare { adult: 250 })
  set_special_fare(edit line, 1, 2, SpecialFare { adult: 100, child: 0 })
  expect line.fare(0, 1) == Fare { adult: 250, child: 130 }
  expect line.fare(1, 0) == Fare { adult: 250, child: 130 }
  expect line.fare(2, 1) == Fare { adult: 100, child: 0 }
  expect line.fare(0, 2) == Fare { adult: 180, child: 90 }
}

test "the minimum raises half of a band's or a special fare, but not a child's own fare" {
  var line = line_with(km: [0, 1, 2, 3], bands: [(3, 180)], min_child_yen: 100)
  set_special_fare(edit line, 0, 1, SpecialFare { adult: 150 })
  set_special_fare(edit line, 0, 2, SpecialFare { adult: 80 })
  set_special_fare(edit line, 0, 3, SpecialFare { adult: 180, child: 50 })
  expect line.fare(1, 2) == Fare { adult: 180, child: 100 }
  expect line.fare(1, 0) == Fare { adult: 150, child: 100 }
  expect line.fare(2, 0) == Fare { adult: 80, child: 80 }
  expect line.fare(3, 0) == Fare { adult: 180, child: 50 }

  // A group spreads its lowest fare, even if that's below the minimum.
  expect line.with_join(2, true).fare(0, each(2, 3)) == Fare { adult: 80, child: 50 }
}

test "a journey between two groups costs the lowest fare between any of their stations" {
  plain = line_with(km: [0, 3, 5, 9, 13], bands: [(3, 180), (6, 250), (9, 330), (13, 420)])
  line = plain.with_join(1, true).with_join(3, true)
  expect [1, 2].all(to => line.fare(0, to) == Fare { adult: 180, child: 90 })
  expect line.fare(each(1, 2), each(3, 4)) == Fare { adult: 250, child: 130 }
  expect line.fare(4, 0) == Fare { adult: 330, child: 170 }
  expect line.ungrouped_fare(4, 0).adult == 420 and line.distance(4, 0) == 13
  expect line.with_join(1, false).with_join(3, false) == plain
}

test "a journey within a group costs the lowest fare between two different stations of it" {
  line = line_with(km: [0, 4, 11], bands: [(3, 180), (6, 250), (11, 330)])
  expect line.with_join(0, true).with_join(1, true).fare(each(0, 1), 2).adult == 250
  expect line.with_join(1, true).fare(2, 1).adult == 330
}

test "the lowest adult fare and the lowest child fare are found separately" {
  var line = line_with(km: [0, 1, 2], bands: [(3, 250)]).with_join(1, true)
  set_special_fare(edit line, 0, 1, SpecialFare { adult: 200 })
  set_special_fare(edit line, 0, 2, SpecialFare { adult: 300, child: 50 })
  expect line.fare(0, each(1, 2)) == Fare { adult: 200, child: 50 }
}
