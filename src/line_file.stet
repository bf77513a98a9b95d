// Reads the company's description of its line. This module decodes the JSON, and those in entries/
// each check one kind of entry, and refuse any that's ambiguous or incomplete.
import json { Json }
import scan
import ./entries/bands { check_bands }
import ./entries/fare_groups { GroupEntry, are_joins_of, read_groups }
import ./entries/services { ServiceEntry, are_services_of, read_services }
import ./entries/special_fares { SpecialEntry, are_special_fares_of, read_special_fares }
import ./entries/stations { StationEntry, are_stations_of, read_stations }
import ./fare_rules { FareRules }
import ./fares { Band, ChildRounding, Yen }
import ./line { Line, WindowCount }
import ./mistake { mistake }
import ./names { Name, names_differ }

data LineFile is Json {
  name: Name,
  windows: WindowCount,
  stations: List<StationEntry>,
  bands: List<Band>,
  special_fares: List<SpecialEntry> = [],
  fare_groups: List<GroupEntry> = [],
  child_rounding: ChildRounding,
  min_child_yen: Yen = 0,
  services: List<ServiceEntry>,
}

pub fn parse(source: [u8]) -> Line {
  text = source.utf8() else fail mistake("the file must be saved as UTF-8")
  file = json.decode_strict<LineFile>(text) catch e { fail mistake(with_line_number(e, text)) }
  line_from(file)
}

// Syntax errors and unknown names already give their line, and the other errors don't.
fn with_line_number(problem: json.Error, text: Str) -> Text {
  message = "{problem}"
  offset = problem.offset else return message
  place = "line {scan.position(text, offset).line}"
  if message.contains(place) { message } else { "{place}: {message}" }
}

// The line is the one that the company described: nothing is dropped, added or mixed up.
spec fn is_line_of(line: Line, file: LineFile) -> Bool {
  line.name == file.name
    and line.windows == file.windows
    and line.rules.bands == file.bands
    and line.rules.child_rounding == file.child_rounding
    and line.rules.min_child_yen == file.min_child_yen
    and are_stations_of(line.stations, file.stations)
    and are_special_fares_of(line.rules.special_fares, file.special_fares, line.stations)
    and are_services_of(line.services, file.services, line.stations)
    and are_joins_of(line.joins, file.fare_groups, line.stations)
}

// Only the first mistake is reported, so the order of these checks matters.
fn line_from(file: LineFile) -> Line {
  claim if succeeds { is_line_of(result, file) }

  // A passenger finds a fare by its station's name, and a slip by its service's.
  claim if succeeds { names_differ(result.stations.map(station => station.name)) }
  claim if succeeds { names_differ(result.services.map(service => service.name)) }

  index = read_stations(file.stations)
  check_bands(file.bands, index.stations)
  rules = FareRules {
    bands: file.bands,
    special_fares: read_special_fares(file.special_fares, index),
    child_rounding: file.child_rounding,
    min_child_yen: file.min_child_yen,
  }

  Line(
    name: file.name,
    stations: index.stations,
    rules: rules,
    windows: file.windows,
    services: read_services(file.services, index),
    joins: read_groups(file.fare_groups, index),
  )
}
