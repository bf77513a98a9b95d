test "a band includes its upper edge" {
  bands = [Band { up_to_km: 3, yen: 180 }, Band { up_to_km: 6, yen: 230 }]
  expect band_fare(bands, 0.001) == 180
  expect band_fare(bands, 3) == 180
  expect band_fare(bands, 3.001) == 230
  expect band_fare(bands, 6) == 230
  expect band_fare(bands, 6.001) is none
  expect band_fare([], 1) is none
}

fn halves(round: Rounding, to_yen: RoundingUnit, adults: [Yen]) -> List<Int> {
  adults.map(adult => Int(ChildRounding { round, to_yen }.half_fare(adult)))
}

test "a child pays half, rounded as the company says" {
  adults: List<Yen> = [0, 180, 181, 189, 190, 199]
  expect halves(:up, 10, adults) == [0, 90, 100, 100, 100, 100]
  expect halves(:down, 10, adults) == [0, 90, 90, 90, 90, 90]
  expect halves(:nearest, 10, adults) == [0, 90, 90, 90, 100, 100]
  expect halves(:nearest, 1, adults) == [0, 90, 91, 95, 95, 100]
}

test "rounding up stops at the adult's fare" {
  expect halves(:up, 100, [5, 99, 100, 101]) == [5, 99, 100, 100]
}

test "the largest fares and units don't overflow" {
  most: RoundingUnit = 9_223_372_036_854_775_807
  expect halves(:up, most, [most]) == [most]
  expect halves(:nearest, 1, [most]) == [most / 2 + 1]
}

test "a distance is written with as many places as it needs, and at least one" {
  distances: List<Distance> = [0, 10, 4.1, 4.25, 4.005]
  expect distances.map(km => km_text(km)) == ["0.0", "10.0", "4.1", "4.25", "4.005"]
}
