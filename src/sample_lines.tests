// Small lines for the other tests to use.
import ./fare_rules { FareRules, SpecialFare, station_pair }
import ./fares { Band, ChildRounding, Distance, Km, Yen }
import ./line { Line, Service, Station, WindowCount }

// A child's fare is rounded up to 10 yen.
pub fn rules_with(bands: [(Km, Yen)], min_child_yen: Yen) -> FareRules {
  FareRules {
    bands: bands.map(((up_to_km, yen)) => Band { up_to_km, yen }),
    special_fares: Map(),
    child_rounding: ChildRounding { round: :up, to_yen: 10 },
    min_child_yen,
  }
}

// The stations are called A, B, C and so on, and one service stops at them all.
pub fn line_with(
  km: [Km],
  bands: [(Km, Yen)],
  windows: WindowCount = 10,
  other_services: [Service] = [],
  min_child_yen: Yen = 0,
) -> Line {
  Line(
    name: "Test Line",
    stations: List.filled_by(km.size, at => Station { name: "{Char(u8(65 + at))}", km: km[at] }),
    rules: rules_with(bands, min_child_yen),
    windows: windows,
    services: [Service { name: "Local", stops: List.filled_by(km.size, at => at) }]
      + other_services,
    joins: List.filled(km.size - 1, false),
  )
}

// The same line, priced again from these stations and rules.
fn repriced(line: Line, take stations: List<Station>, take rules: FareRules) -> Line {
  Line(line.name, stations, rules, line.windows, line.services, line.joins)
}

// The same line, with one station replaced.
pub fn with_station(line: Line, at: Size, station: Station) -> Line {
  var stations = line.stations
  stations[at] = station
  repriced(line, stations, line.rules)
}

pub fn set_special_fare(edit line: Line, from: Size, to: Size, fare: SpecialFare) {
  var rules = line.rules
  rules.special_fares[station_pair(from, to)] = fare
  line = repriced(line, line.stations, rules)
}

// The positions of stations that are 1 km apart.
pub fn evenly_spaced(count: Size) -> List<Km> {
  List.filled_by(count, at => Km(Distance.units(at * 1000)))
}
