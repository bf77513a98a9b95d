// The file's `stations`, and how its other entries find one by name.
import ../fares { Km }
import ../line { Station, is_in_order }
import ../mistake { mistake }
import ../names { Name, name_key, names_differ }

pub data StationEntry { name: Name, romaji: Name?, km: Km }

// `positions` only makes a station quick to find. Claims elsewhere go by the names, by `is_called`.
pub type StationIndex {
  pub readonly stations: List<Station>,
  positions: Map<Text, Size>,  // by the `name_key` of each station's name
}
  claim is_in_order(@stations) and every _, at in @positions { at < @stations.size }

// This holds of every index that `read_stations` returns. If it were a claim on the type, or a
// precondition, nearly every proof in the program would have to assume that `name_key` returns.
pub spec fn StationIndex.matches_names(self) -> Bool {
  names_differ(@stations.map(station => station.name))
    and every key, at in @positions { name_key(@stations[at].name) == key }
}

pub spec fn are_stations_of(stations: [Station], entries: [StationEntry]) -> Bool {
  stations.size == entries.size and every at, station in stations {
    entry = entries[at]
    station.name == entry.name and station.romaji == entry.romaji and station.km == entry.km
  }
}

// There's a station at this position, and `name` is a spelling of its name.
pub spec fn is_called(stations: [Station], at: Int, name: Str) -> Bool {
  0 <= at < stations.size and name_key(stations[at].name) == name_key(name)
}

// These two stations have those two names, in either order.
pub spec fn are_called(stations: [Station], low: Int, high: Int, one: Str, other: Str) -> Bool {
  (is_called(stations, low, one) and is_called(stations, high, other))
    or (is_called(stations, low, other) and is_called(stations, high, one))
}

pub fn read_stations(entries: [StationEntry]) -> StationIndex {
  claim if succeeds {
    result.matches_names() and are_stations_of(result.stations, entries)
  }

  if entries.size < 2 { fail mistake("a line needs at least two stations") }
  stations = entries.map(entry => Station { name: entry.name, romaji: entry.romaji, km: entry.km })
  var positions = Map<Text, Size>()
  for at, station in stations {
    // `positions` has the stations so far, each under its own name, and nothing else.
    invariant every done in 0..at { positions.get(name_key(stations[done].name)) == done }
    invariant every known, done in positions {
      done < at and name_key(stations[done].name) == known
    }

    key = name_key(station.name)
    if positions.has(key) { fail mistake("two stations are called {station.name}") }
    if at > 0 and station.km <= stations[at - 1].km {
      fail mistake("{station.name} must be at a higher km than {stations[at - 1].name} before it")
    }

    positions[key] = at
  }

  StationIndex { stations, positions }
}

// Returns the station's position. `named_by` is the entry to blame if there's no such station.
pub fn StationIndex.find(self, name: Str, named_by: Str) -> Size {
  // That station has the name, and no other does.
  claim if succeeds and @matches_names() {
    is_called(@stations, result, name)
      and every at in 0..@stations.size { at == result or not is_called(@stations, at, name) }
  }

  @positions.get(name_key(name)) else fail mistake("{named_by}: there's no station called {name}")
}
