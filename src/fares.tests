test "a band includes its upper edge" {
  bands = [Band { up_to_km: 3, yen: 180 }, Band { up_to_km: 6, yen: 230 }]
  expect band_fare(bands, 0.001) == 180
  expect band_fare(bands, 3) == 180
  expect band_fare(bands, 3.001) == 230
  expect band_fare(bands, 6) == 230
  expect band_fare(bands, 6.001) is none
  expect band_fare([], 1) is none
}

fn halves(round: Rounding, to_yen: RoundingUnit, adults: [Yen]) -> List<Int> {
  adults.map(adult => Int(ChildRounding { round, to_yen }.child_fare(adult)))
}

test "a child pays half, rounded as the company says" {
  adults: List<Yen> = [0, 180, 181, 189, 190, 199]
  expect halves(:up, 10, adults) == [0, 90, 100, 100, 100, 100]
  expect halves(:down, 10, adults) == [0, 90, 90, 90, 90, 90]
  expect halves(:nearest, 10, adults) == [0, 90, 90, 90, 100, 100]
  expect halves(:nearest, 1, adults) == [0, 90, 91, 95, 95, 100]
}

test "rounding up stops at the adult's fare" {
  expect halves(:up, 100, [5, 99, 100, 101]) == [5, 99, 100, 100]
}

fn raised_halves(minimum: Yen, adults: [Yen]) -> List<Int> {
  rounding = ChildRounding { round: :up, to_yen: 10 }
  adults.map(adult => Int(rounding.raised_child_fare(adult, minimum)))
}

test "a half is rounded first, and then raised to exactly the minimum" {
  adults: List<Yen> = [180, 190, 250, 270]
  expect raised_halves(0, adults) == [90, 100, 130, 140]
  expect raised_halves(96, adults) == [96, 100, 130, 140]
  expect raised_halves(100, adults) == [100, 100, 130, 140]
  expect raised_halves(135, adults) == [135, 135, 135, 140]
}

test "the minimum stops at the adult's fare" {
  expect raised_halves(100, [0, 80, 99, 100, 101]) == [0, 80, 99, 100, 100]
  most: Yen = 9_223_372_036_854_775_807
  expect raised_halves(most, [180, most]) == [180, most]
}

test "the largest fares and units don't overflow" {
  most: RoundingUnit = 9_223_372_036_854_775_807
  expect halves(:up, most, [most]) == [most]
  expect halves(:nearest, 1, [most]) == [most / 2 + 1]
}

test "a distance is written with as many places as it needs, and at least one" {
  distances: List<Distance> = [0, 10, 4.1, 4.25, 4.005]
  expect distances.map(km => km_text(km)) == ["0.0", "10.0", "4.1", "4.25", "4.005"]
}
