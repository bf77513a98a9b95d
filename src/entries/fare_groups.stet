// The file's `fare_groups`, which become the line's joins.
import ../fare_rules { station_pair }
import ../line { Station }
import ../mistake { mistake }
import ../names { Name }
import ./stations { StationIndex, are_called }

pub data GroupEntry { from: Name, to: Name }

// The entry names a station on each side of this place between two neighbours.
spec fn reaches_across(entry: GroupEntry, stations: [Station], place: Int) -> Bool {
  any low in 0..place + 1 {
    any high in place + 1..stations.size { are_called(stations, low, high, entry.from, entry.to) }
  }
}

// Two neighbours are in one group exactly when one of the entries reaches across both.
pub spec fn are_joins_of(joins: [Bool], entries: [GroupEntry], stations: [Station]) -> Bool {
  joins.size == stations.size - 1 and every place, is_joined in joins {
    is_joined == any entry in entries { reaches_across(entry, stations, place) }
  }
}

pub fn read_groups(entries: [GroupEntry], index: StationIndex) -> List<Bool> {
  claim if succeeds and index.matches_names() { are_joins_of(result, entries, index.stations) }

  var joins = List.filled(index.stations.size - 1, false)
  for entry in entries {
    label = "fare group from {entry.from} to {entry.to}"
    (first, last) = station_pair(index.find(entry.from, label), index.find(entry.to, label))
    if first == last { fail mistake("{label}: it needs at least two stations") }

    // A station that's in another group is joined to the one before it, or the one after.
    if joins[max(first - 1, 0)..min(last + 1, joins.size)].has(true) {
      fail mistake("{label}: it overlaps another, and a station can only be in one")
    }

    for place in first..last { joins[place] = true }
  }

  joins
}
