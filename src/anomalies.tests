import ./fare_rules { SpecialFare }
import ./line { Station }
import ./sample_lines { line_with, set_special_fare, with_station }

// Each anomaly as its origin, its destination, the longer journey's destination and who pays more.
fn found_on(line: Line) -> List<(Int, Int, Int, Passenger)> {
  find_anomalies(line).map(found => {
    (Int(found.from), Int(found.journey.to), Int(found.longer.to), found.passenger)
  })
}

test "fares that rise or stay level with distance aren't reported" {
  expect found_on(line_with(km: [0, 1, 2, 5], bands: [(3, 180), (6, 230)])) == []
}

test "every journey that a special fare undercuts is reported, and not just the nearest" {
  var line = line_with(km: [0, 1, 2, 3], bands: [(3, 200)])
  set_special_fare(edit line, 0, 3, SpecialFare { adult: 190, child: 100 })
  expect found_on(line)
    == [(0, 1, 3, :adult), (0, 2, 3, :adult), (3, 1, 0, :adult), (3, 2, 0, :adult)]
}

test "a child's fare is reported by itself" {
  var line = line_with(km: [0, 1, 2], bands: [(3, 200)])
  set_special_fare(edit line, 0, 2, SpecialFare { adult: 200, child: 50 })
  expect found_on(line) == [(0, 1, 2, :child), (2, 1, 0, :child)]
}

test "a journey the other way counts if it's longer, and not if it's as long" {
  var line = line_with(km: [0, 2, 4], bands: [(9, 200)])
  set_special_fare(edit line, 1, 2, SpecialFare { adult: 190, child: 100 })
  expect found_on(line) == []
  expect found_on(with_station(line, 2, Station { name: "C", km: 4.1 })) == [(1, 0, 2, :adult)]
}

test "bands that get cheaper are reported against the cheapest longer journey" {
  line = line_with(km: [0, 1, 2, 3], bands: [(1, 200), (2, 199), (3, 198)])
  expect found_on(line).filter(found => found.0 == 0) == [(0, 1, 3, :adult), (0, 2, 3, :adult)]
}
