// The file's `bands`, which are used just as they're decoded.
import ../fares { Band, km_text }
import ../line { Station, covers }
import ../mistake { mistake }

pub fn check_bands(bands: [Band], stations: [Station]) {
  require stations.size >= 1
  claim succeeds == covers(bands, stations)

  last = bands.last() else fail mistake("a line needs at least one fare band")
  for at in 1..bands.size {
    if bands[at].up_to_km <= bands[at - 1].up_to_km {
      fail mistake("band {at + 1} must reach further than band {at}")
    }
  }

  length = stations[stations.size - 1].km - stations[0].km
  if last.up_to_km < length {
    reach = km_text(last.up_to_km)
    fail mistake("the bands end at {reach} km, but the line is {km_text(length)} km long")
  }
}
