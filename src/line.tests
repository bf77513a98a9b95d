import ./sample_lines { line_with, set_special_fare }

test "a journey is priced by its distance, in either direction" {
  line = line_with(km: [0.1, 3.1, 6.2], bands: [(3, 180), (10, 230)])
  expect line.fare(0, 1) == Fare { adult: 180, child: 90 }
  expect line.fare(1, 2) == Fare { adult: 230, child: 120 }
  expect line.fare(2, 1) == Fare { adult: 230, child: 120 }
  expect line.distance(2, 0) == 6.1
}

test "a special fare replaces the band's in both directions, for that pair only" {
  var line = line_with(km: [0, 1, 2], bands: [(3, 180)])
  set_special_fare(edit line, 0, 1, SpecialFare { adult: 250 })
  set_special_fare(edit line, 1, 2, SpecialFare { adult: 100, child: 0 })
  expect line.fare(0, 1) == Fare { adult: 250, child: 130 }
  expect line.fare(1, 0) == Fare { adult: 250, child: 130 }
  expect line.fare(2, 1) == Fare { adult: 100, child: 0 }
  expect line.fare(0, 2) == Fare { adult: 180, child: 90 }
}
