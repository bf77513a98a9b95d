// Reads the company's description of its line, and refuses one that's ambiguous or incomplete.
import json { Json }
import scan
import ./fares { Band, ChildRounding, Km, Yen, km_text }
import ./line {
  Line, Service, SpecialFare, Station, WindowCount, can_run, covers, is_in_order, runs_one_way,
  station_pair,
}
import ./names { Name, name_key, names_differ }

pub data Mistake { message: Text }

data LineFile is Json {
  name: Name,
  windows: WindowCount,
  stations: List<StationEntry>,
  bands: List<Band>,
  special_fares: List<SpecialEntry> = [],
  fare_groups: List<GroupEntry> = [],
  child_rounding: ChildRounding,
  min_child_yen: Yen = 0,
  services: List<ServiceEntry>,
}

data StationEntry { name: Name, romaji: Name?, km: Km }
data SpecialEntry { between: (Name, Name), yen: Yen, child_yen: Yen? }
data GroupEntry { from: Name, to: Name }
data ServiceEntry { name: Name, stops: List<Name> }

// Each station's position on the line, by the `name_key` of its name.
type Positions = Map<Text, Size>

fn mistake(take message: Text) -> Mistake { Mistake { message } }

pub fn parse(source: [u8]) -> Line {
  text = source.utf8() else fail mistake("the file must be saved as UTF-8")
  file = json.decode_strict<LineFile>(text) catch e { fail mistake(with_line_number(e, text)) }
  line_from(file)
}

// The line is the one that the company described: nothing is dropped, added or mixed up.
fn line_from(file: LineFile) -> Line {
  claim if succeeds {
    result.name == file.name
      and result.bands == file.bands
      and result.child_rounding == file.child_rounding
      and result.min_child_yen == file.min_child_yen
      and result.windows == file.windows
      and result.stations.size == file.stations.size
      and every at, station in result.stations {
        entry = file.stations[at]
        station.name == entry.name and station.romaji == entry.romaji and station.km == entry.km
      }
  }

  claim if succeeds {
    result.services.size == file.services.size and every at, service in result.services {
      entry = file.services[at]
      service.name == entry.name
        and service.stops.size == entry.stops.size
        and every step, stop in service.stops { is_called(result, stop, entry.stops[step]) }
    }
  }

  // A passenger finds a fare by its station's name, and a slip by its service's.
  claim if succeeds {
    names_differ(result.stations.map(station => station.name))
      and names_differ(result.services.map(service => service.name))
  }

  // Each special fare is under the key that `Line.fare` looks for, whichever station is named
  // first.
  claim if succeeds {
    result.special_fares.size == file.special_fares.size
      and every at, stored in result.special_fares.entry_list() {
        entry = file.special_fares[at]
        (low, high) = stored.key
        (one, other) = entry.between
        low < high
          and stored.value.adult == entry.yen
          and stored.value.child == entry.child_yen
          and ((is_called(result, low, one) and is_called(result, high, other))
            or (is_called(result, low, other) and is_called(result, high, one)))
      }
  }

  // Two neighbours are in one group exactly when one of the file's groups reaches across both.
  claim if succeeds {
    every place, is_joined in result.joins {
      is_joined == any entry in file.fare_groups { reaches_across(entry, result.stations, place) }
    }
  }

  stations = file.stations.map(at => Station { name: at.name, romaji: at.romaji, km: at.km })
  positions = index_stations(stations)
  check_bands(file.bands, stations)
  prove every at, station in stations { positions.get(name_key(station.name)) == at }
  prove every entry in file.fare_groups {
    every place in 0..stations.size - 1 {
      spans(entry, positions, place) == reaches_across(entry, stations, place)
    }
  }

  Line(
    name: file.name,
    stations: stations,
    bands: file.bands,
    special_fares: read_special_fares(file.special_fares, positions),
    child_rounding: file.child_rounding,
    min_child_yen: file.min_child_yen,
    windows: file.windows,
    services: read_services(file.services, positions),
    joins: read_groups(file.fare_groups, positions),
  )
}

spec fn is_called(line: Line, station: Size, name: Str) -> Bool {
  station < line.stations.size and name_key(line.stations[station].name) == name_key(name)
}

spec fn reaches_across(entry: GroupEntry, stations: [Station], place: Int) -> Bool {
  any low in 0..place + 1 {
    any high in place + 1..stations.size {
      ends = (name_key(stations[low].name), name_key(stations[high].name))
      ends == (name_key(entry.from), name_key(entry.to))
        or ends == (name_key(entry.to), name_key(entry.from))
    }
  }
}

// Syntax errors and unknown names already give their line, and the other errors don't.
fn with_line_number(problem: json.Error, text: Str) -> Text {
  message = "{problem}"
  offset = problem.offset else return message
  place = "line {scan.position(text, offset).line}"
  if message.contains(place) { message } else { "{place}: {message}" }
}

fn index_stations(stations: [Station]) -> Positions {
  claim if succeeds {
    is_in_order(stations) and names_differ(stations.map(station => station.name))
  }

  claim if succeeds {
    result.size == stations.size
      and every key, at in result { at < stations.size and name_key(stations[at].name) == key }
  }

  if stations.size < 2 { fail mistake("a line needs at least two stations") }
  var positions: Positions = Map()
  for at, station in stations {
    key = name_key(station.name)
    if positions.has(key) { fail mistake("two stations are called {station.name}") }
    if at > 0 and station.km <= stations[at - 1].km {
      fail mistake("{station.name} must be at a higher km than {stations[at - 1].name} before it")
    }

    positions[key] = at
  }

  positions
}

fn check_bands(bands: [Band], stations: [Station]) {
  require stations.size >= 1
  claim succeeds == covers(bands, stations)

  last = bands.last() else fail mistake("a line needs at least one fare band")
  for at in 1..bands.size {
    if bands[at].up_to_km <= bands[at - 1].up_to_km {
      fail mistake("band {at + 1} must reach further than band {at}")
    }
  }

  length = stations[stations.size - 1].km - stations[0].km
  if last.up_to_km < length {
    reach = km_text(last.up_to_km)
    fail mistake("the bands end at {reach} km, but the line is {km_text(length)} km long")
  }
}

fn find_station(positions: Positions, name: Str, named_by: Str) -> Size {
  claim if succeeds { positions.get(name_key(name)) == result }

  positions.get(name_key(name)) else fail mistake("{named_by}: there's no station called {name}")
}

spec fn are_special_fares(
  fares: Map<(Size, Size), SpecialFare>,
  entries: [SpecialEntry],
  positions: Positions,
) -> Bool {
  fares.size == entries.size and every at, stored in fares.entry_list() {
    positions.get(name_key(entries[at].between.0)) is some(one)
      and positions.get(name_key(entries[at].between.1)) is some(other)
      and one != other
      and stored.key.0 == min(one, other)
      and stored.key.1 == max(one, other)
      and stored.value.adult == entries[at].yen
      and stored.value.child == entries[at].child_yen
  }
}

fn read_special_fares(
  entries: [SpecialEntry],
  positions: Positions,
) -> Map<(Size, Size), SpecialFare> {
  claim if succeeds { are_special_fares(result, entries, positions) }

  var special_fares = Map<(Size, Size), SpecialFare>()
  for at, entry in entries {
    invariant are_special_fares(special_fares, entries[..at], positions)

    (one, other) = entry.between
    label = "special fare between {one} and {other}"
    pair = station_pair(find_station(positions, one, label), find_station(positions, other, label))
    if pair.0 == pair.1 { fail mistake("{label}: it needs two different stations") }
    if special_fares.has(pair) { fail mistake("{label}: these stations already have one") }
    if entry.child_yen is some(child) and child > entry.yen {
      fail mistake("{label}: a child would pay more than an adult")
    }

    special_fares[pair] = SpecialFare { adult: entry.yen, child: entry.child_yen }
  }

  special_fares
}

spec fn spans(entry: GroupEntry, positions: Positions, place: Int) -> Bool {
  positions.get(name_key(entry.from)) is some(one)
    and positions.get(name_key(entry.to)) is some(other)
    and min(one, other) <= place < max(one, other)
}

spec fn are_joins(joins: [Bool], entries: [GroupEntry], positions: Positions) -> Bool {
  joins.size == positions.size - 1 and every place, is_joined in joins {
    is_joined == any entry in entries { spans(entry, positions, place) }
  }
}

fn read_groups(entries: [GroupEntry], positions: Positions) -> List<Bool> {
  proved require positions.size >= 1 and every _, at in positions { at < positions.size }
  claim if succeeds { are_joins(result, entries, positions) }

  var joins = List.filled(positions.size - 1, false)
  for entry in entries {
    label = "fare group from {entry.from} to {entry.to}"
    (first, last) = station_pair(
      find_station(positions, entry.from, label),
      find_station(positions, entry.to, label),
    )

    if first == last { fail mistake("{label}: it needs at least two stations") }

    // A station that's in another group is joined to the one before it, or the one after.
    if joins[max(first - 1, 0)..min(last + 1, joins.size)].has(true) {
      fail mistake("{label}: it overlaps another, and a station can only be in one")
    }

    for place in first..last { joins[place] = true }
  }

  joins
}

spec fn is_service(service: Service, entry: ServiceEntry, positions: Positions) -> Bool {
  can_run(service, positions.size)
    and service.name == entry.name
    and service.stops.size == entry.stops.size
    and every at, stop in service.stops { positions.get(name_key(entry.stops[at])) == stop }
}

fn read_services(entries: [ServiceEntry], positions: Positions) -> List<Service> {
  proved require every _, at in positions { at < positions.size }
  claim if succeeds {
    result.size == entries.size >= 1
      and every at, service in result { is_service(service, entries[at], positions) }
  }

  claim if succeeds { names_differ(result.map(service => service.name)) }

  if entries.is_empty() { fail mistake("a line needs at least one service") }
  var services = List<Service>(), names = Set<Text>()
  for entry in entries {
    if names.has(name_key(entry.name)) { fail mistake("two services are called {entry.name}") }
    names.add(name_key(entry.name))
    services.push(read_service(entry, positions))
  }

  services
}

fn read_service(entry: ServiceEntry, positions: Positions) -> Service {
  proved require every _, at in positions { at < positions.size }
  claim if succeeds { is_service(result, entry, positions) }

  label = "service {entry.name}"
  if entry.stops.size < 2 { fail mistake("{label}: it needs at least two stops") }
  stops = entry.stops.map(name => find_station(positions, name, label))
  is_outbound = stops[0] < stops[1]
  for at in 1..stops.size {
    if stops[at] == stops[at - 1] or (stops[at - 1] < stops[at]) != is_outbound {
      order = "{entry.stops[at]} can't follow {entry.stops[at - 1]}"
      fail mistake("{label}: {order}, since a service runs one way along the line")
    }
  }

  Service { name: entry.name, stops }
}
