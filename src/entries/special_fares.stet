// The file's `special_fares`.
import ../fare_rules { SpecialFare, station_pair }
import ../fares { Yen }
import ../line { Station }
import ../mistake { mistake }
import ../names { Name }
import ./stations { StationIndex, are_called }

pub data SpecialEntry { between: (Name, Name), yen: Yen, child_yen: Yen? }

// Each entry's fares are under the key that `Line.ungrouped_fare` claims to go by, which has the
// lower position first, whichever station the entry names first.
pub spec fn are_special_fares_of(
  fares: Map<(Size, Size), SpecialFare>,
  entries: [SpecialEntry],
  stations: [Station],
) -> Bool {
  fares.size == entries.size and every at, stored in fares.entry_list() {
    entry = entries[at]
    (low, high) = stored.key
    low < high
      and are_called(stations, low, high, entry.between.0, entry.between.1)
      and stored.value.adult == entry.yen
      and stored.value.child == entry.child_yen
  }
}

pub fn read_special_fares(
  entries: [SpecialEntry],
  index: StationIndex,
) -> Map<(Size, Size), SpecialFare> {
  claim if succeeds and index.matches_names() {
    are_special_fares_of(result, entries, index.stations)
  }

  var special_fares = Map<(Size, Size), SpecialFare>()
  for at, entry in entries {
    invariant if index.matches_names() {
      are_special_fares_of(special_fares, entries[..at], index.stations)
    }

    (one, other) = entry.between
    label = "special fare between {one} and {other}"
    pair = station_pair(index.find(one, label), index.find(other, label))
    if pair.0 == pair.1 { fail mistake("{label}: it needs two different stations") }
    if special_fares.has(pair) { fail mistake("{label}: these stations already have one") }
    if entry.child_yen is some(child) and child > entry.yen {
      fail mistake("{label}: a child would pay more than an adult")
    }

    special_fares[pair] = SpecialFare { adult: entry.yen, child: entry.child_yen }
  }

  special_fares
}
