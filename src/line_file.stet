// Reads the company's description of its line, and refuses one that's ambiguous or incomplete.
import json { Json }
import scan
import unicode
import ./fares { Band, ChildRounding, Km, Yen, km_text }
import ./line {
  Line, Service, SpecialFare, Station, WindowCount, can_run, covers, is_in_order, station_pair,
}

pub data Mistake { message: Text }

type Name = Text where is_name(it), "must be one line of text, and not blank"

data LineFile is Json {
  name: Name,
  windows: WindowCount,
  stations: List<StationEntry>,
  bands: List<Band>,
  special_fares: List<SpecialEntry> = [],
  child_rounding: ChildRounding,
  services: List<ServiceEntry>,
}

data StationEntry { name: Name, romaji: Name?, km: Km }
data SpecialEntry { between: (Name, Name), yen: Yen, child_yen: Yen? }
data ServiceEntry { name: Name, stops: List<Name> }

// Each station's position on the line, by the `name_key` of its name.
type Positions = Map<Text, Size>

fn is_name(text: Str) -> Bool {
  not unicode.trim(text).is_empty() and not text.chars.any(char => char.is_unsafe_to_print())
}

// Full-width and half-width spellings of a name are the same name to a passenger.
fn name_key(name: Str) -> Text { unicode.name_key(unicode.nfkc(name)) }

fn mistake(take message: Text) -> Mistake { Mistake { message } }

pub fn parse(source: [u8]) -> Line {
  text = source.utf8() else fail mistake("the file must be saved as UTF-8")
  file = json.decode_strict<LineFile>(text) catch e { fail mistake(with_line_number(e, text)) }
  stations = file.stations.map(at => Station { name: at.name, romaji: at.romaji, km: at.km })
  positions = index_stations(stations)
  check_bands(file.bands, stations)
  Line(
    name: file.name,
    stations: stations,
    bands: file.bands,
    special_fares: read_special_fares(file.special_fares, positions),
    child_rounding: file.child_rounding,
    windows: file.windows,
    services: read_services(file.services, positions),
  )
}

// Syntax errors and unknown names already give their line, and the other errors don't.
fn with_line_number(problem: json.Error, text: Str) -> Text {
  message = "{problem}"
  offset = problem.offset else return message
  place = "line {scan.position(text, offset).line}"
  if message.contains(place) { message } else { "{place}: {message}" }
}

fn index_stations(stations: [Station]) -> Positions {
  claim if succeeds { is_in_order(stations) }
  claim if succeeds {
    result.size == stations.size and every _, at in result { at < stations.size }
  }

  if stations.size < 2 { fail mistake("a line needs at least two stations") }
  var positions: Positions = Map()
  for at, station in stations {
    key = name_key(station.name)
    if positions.has(key) { fail mistake("two stations are called {station.name}") }
    if at > 0 and station.km <= stations[at - 1].km {
      fail mistake("{station.name} must be at a higher km than {stations[at - 1].name} before it")
    }

    positions[key] = at
  }

  positions
}

fn check_bands(bands: [Band], stations: [Station]) {
  require stations.size >= 1
  claim succeeds == covers(bands, stations)

  last = bands.last() else fail mistake("a line needs at least one fare band")
  for at in 1..bands.size {
    if bands[at].up_to_km <= bands[at - 1].up_to_km {
      fail mistake("band {at + 1} must reach further than band {at}")
    }
  }

  length = stations[stations.size - 1].km - stations[0].km
  if last.up_to_km < length {
    reach = km_text(last.up_to_km)
    fail mistake("the bands end at {reach} km, but the line is {km_text(length)} km long")
  }
}

fn find_station(positions: Positions, name: Str, named_by: Str) -> Size {
  positions.get(name_key(name)) else fail mistake("{named_by}: there's no station called {name}")
}

fn read_special_fares(
  entries: [SpecialEntry],
  positions: Positions,
) -> Map<(Size, Size), SpecialFare> {
  var special_fares = Map<(Size, Size), SpecialFare>()
  for entry in entries {
    (one, other) = entry.between
    label = "special fare between {one} and {other}"
    pair = station_pair(find_station(positions, one, label), find_station(positions, other, label))
    if pair.0 == pair.1 { fail mistake("{label}: it needs two different stations") }
    if special_fares.has(pair) { fail mistake("{label}: these stations already have one") }
    if entry.child_yen is some(child) and child > entry.yen {
      fail mistake("{label}: a child would pay more than an adult")
    }

    special_fares[pair] = SpecialFare { adult: entry.yen, child: entry.child_yen }
  }

  special_fares
}

fn read_services(entries: [ServiceEntry], positions: Positions) -> List<Service> {
  proved require every _, at in positions { at < positions.size }
  claim if succeeds {
    result.size >= 1 and every service in result { can_run(service, positions.size) }
  }

  if entries.is_empty() { fail mistake("a line needs at least one service") }
  var services = List<Service>(), names = Set<Text>()
  for entry in entries {
    if names.has(name_key(entry.name)) { fail mistake("two services are called {entry.name}") }
    names.add(name_key(entry.name))
    services.push(read_service(entry, positions))
  }

  services
}

fn read_service(entry: ServiceEntry, positions: Positions) -> Service {
  proved require every _, at in positions { at < positions.size }
  claim if succeeds { can_run(result, positions.size) }

  label = "service {entry.name}"
  if entry.stops.size < 2 { fail mistake("{label}: it needs at least two stops") }
  stops = entry.stops.map(name => find_station(positions, name, label))
  is_outbound = stops[0] < stops[1]
  for at in 1..stops.size {
    if stops[at] == stops[at - 1] or (stops[at - 1] < stops[at]) != is_outbound {
      order = "{entry.stops[at]} can't follow {entry.stops[at - 1]}"
      fail mistake("{label}: {order}, since a service runs one way along the line")
    }
  }

  Service { name: entry.name, stops }
}
