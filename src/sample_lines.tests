// Small lines for the other tests to use.
import ./fares { Band, ChildRounding, Distance, Km, Yen }
import ./line { Line, Service, SpecialFare, Station, WindowCount, station_pair }

// The stations are called A, B, C and so on. One service stops at them all, and a child's fare is
// rounded up to 10 yen.
pub fn line_with(
  km: [Km],
  bands: [(Km, Yen)],
  windows: WindowCount = 10,
  other_services: [Service] = [],
  min_child_yen: Yen = 0,
) -> Line {
  Line(
    name: "Test Line",
    stations: List.filled_by(km.size, at => Station { name: "{Char(u8(65 + at))}", km: km[at] }),
    bands: bands.map(((up_to_km, yen)) => Band { up_to_km, yen }),
    special_fares: Map(),
    child_rounding: ChildRounding { round: :up, to_yen: 10 },
    min_child_yen: min_child_yen,
    windows: windows,
    services: [Service { name: "Local", stops: List.filled_by(km.size, at => at) }]
      + other_services,
    joins: List.filled(km.size - 1, false),
  )
}

// The same line, with one station replaced.
pub fn with_station(line: Line, at: Size, station: Station) -> Line {
  var stations = line.stations
  stations[at] = station
  Line(
    line.name, stations, line.bands, line.special_fares, line.child_rounding, line.min_child_yen,
    line.windows, line.services, line.joins,
  )
}

pub fn set_special_fare(edit line: Line, from: Size, to: Size, fare: SpecialFare) {
  var special_fares = line.special_fares
  special_fares[station_pair(from, to)] = fare
  line = Line(
    line.name, line.stations, line.bands, special_fares, line.child_rounding, line.min_child_yen,
    line.windows, line.services, line.joins,
  )
}

// The positions of stations that are 1 km apart.
pub fn evenly_spaced(count: Size) -> List<Km> {
  List.filled_by(count, at => Km(Distance.units(at * 1000)))
}
