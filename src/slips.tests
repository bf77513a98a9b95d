import ./fare_rules { SpecialFare }
import ./sample_lines { line_with, set_special_fare }

fn numbering(line: Line) -> Numbering { assign_slips(line, line.services[0]) }

test "nobody shares while there are enough windows, even on a flat fare" {
  line = line_with(km: [0, 1, 2, 3], bands: [(9, 200)], windows: each(3, 4, 1_000_000_000_000))
  expect numbering(line) == :fits([1, 2, 3])
}

test "only as many stops share as have to" {
  var line = line_with(km: [0, 1, 2, 3, 4], bands: [(9, 200)], windows: 3)
  expect numbering(line) == :fits([1, 2, 3, 3])
  line.windows = 1
  expect numbering(line) == :fits([1, 1, 1, 1])
}

test "a fare that differs at just the last stop keeps two stops apart" {
  var line = line_with(km: [0, 1, 5, 9], bands: [(9, 200)], windows: 1)
  set_special_fare(edit line, 0, 3, SpecialFare { adult: 190, child: 100 })
  expect numbering(line) == :too_few_windows([0, 1])
}

test "a child's fare alone keeps two stops apart" {
  var line = line_with(km: [0, 1, 2], bands: [(9, 200)], windows: 1)
  set_special_fare(edit line, 0, 2, SpecialFare { adult: 200, child: 50 })
  expect numbering(line) == :too_few_windows([0, 1])
}

test "fares before the later stop, or at a station that's skipped, don't matter" {
  var line = line_with(km: [0, 1, 2, 3], bands: [(9, 200)], windows: 1)
  set_special_fare(edit line, 0, 1, SpecialFare { adult: 100 })
  set_special_fare(edit line, 0, 2, SpecialFare { adult: 150 })
  expect assign_slips(line, Service { name: "Rapid", stops: [0, 1, 3] }) == :fits([1, 1])
}

test "stops that aren't neighbours share if they must, and are the first to be separated" {
  var line = line_with(km: [0, 1, 2, 3, 4], bands: [(9, 200)], windows: 2)
  set_special_fare(edit line, 1, 4, SpecialFare { adult: 150 })
  expect numbering(line) == :fits([1, 2, 1, 1])
  line.windows = 3
  expect numbering(line) == :fits([1, 2, 3, 3])
}
