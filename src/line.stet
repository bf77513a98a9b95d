// The railway, and the fare of every journey on it. Everything that shows a fare gets it from
// `Line.fare`. Stations are identified by their positions in `Line.stations`.
import ./fares { Band, ChildRounding, Fare, Km, Yen, band_fare }

pub data Station { name: Text, romaji: Text? = none, km: Km }

// Without a child's fare of its own, a child pays half as usual.
pub data SpecialFare { adult: Yen, child: Yen? = none } where (child else adult) <= adult

pub data Service { name: Text, stops: List<Size> }

pub type WindowCount = Int where it >= 1, "must be at least 1"

pub data Line {
  name: Text,
  stations: List<Station>,
  bands: List<Band>,
  special_fares: Map<(Size, Size), SpecialFare>,  // keyed by `station_pair`
  child_rounding: ChildRounding,
  windows: WindowCount,
  services: List<Service>,
}

// A special fare applies in both directions, so its key has the lower position first.
pub fn station_pair(a: Size, b: Size) -> (Size, Size) {
  if a <= b { (a, b) } else { (b, a) }
}

pub fn Line.distance(self, from: Size, to: Size) -> Km {
  claim result
    == max(@stations[from].km, @stations[to].km) - min(@stations[from].km, @stations[to].km)

  (@stations[to].km - @stations[from].km).abs()
}

pub fn Line.fare(self, from: Size, to: Size) -> Fare {
  claim match @special_fares.get((min(from, to), max(from, to))) {
    some(special) => result.adult == special.adult
      and result.child == (special.child else @child_rounding.child_fare(special.adult))
    none => band_fare(@bands, @distance(from, to)) == result.adult
      and result.child == @child_rounding.child_fare(result.adult)
  }

  claim result.child <= result.adult

  if @special_fares.get(station_pair(from, to)) is some(special) {
    child = special.child else @child_rounding.child_fare(special.adult)
    return Fare { adult: special.adult, child }
  }

  adult = band_fare(@bands, @distance(from, to)) else panic("the bands cover the whole line")
  Fare { adult, child: @child_rounding.child_fare(adult) }
}
