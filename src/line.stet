// The railway, and the fare of every journey on it. Everything that shows a fare gets it from
// `Line.fare`. Stations are identified by their positions in `Line.stations`.
import ./fare_rules { FareRules, station_pair }
import ./fares { Band, Fare, FareTable, Km, Passenger, band_fare, is_square }
import ./groups { are_group_fares, group_fares, group_of, in_one_group, is_no_dearer }

pub data Station { name: Text, romaji: Text? = none, km: Km }

pub data Service { name: Text, stops: List<Size> }

pub type WindowCount = Int where it >= 1, "must be at least 1"

pub type Line {
  pub name: Text,
  pub readonly stations: List<Station>,
  pub readonly rules: FareRules,
  pub windows: WindowCount,
  pub readonly services: List<Service>,
  pub readonly joins: List<Bool>,  // the fare groups, as ./groups describes
  ungrouped_fares: FareTable,
  grouped_fares: FareTable,
}
  claim is_in_order(@stations) and covers(@rules.bands, @stations)
  claim @services.size >= 1 and every service in @services { can_run(service, @stations.size) }
  claim @joins.size == @stations.size - 1
  claim @ungrouped_fares == price_journeys(@stations, @rules)
  claim are_group_fares(@grouped_fares, @ungrouped_fares, @joins)

// There are two or more stations, and each is further along the line than those before it.
pub spec fn is_in_order(stations: [Station]) -> Bool {
  stations.size >= 2 and every later in 0..stations.size {
    every earlier in 0..later { stations[earlier].km < stations[later].km }
  }
}

// Each band reaches further than the one before, and the last reaches from end to end of the line.
pub spec fn covers(bands: [Band], stations: [Station]) -> Bool {
  bands.size >= 1
    and stations.size >= 1
    and stations[stations.size - 1].km - stations[0].km <= bands[bands.size - 1].up_to_km
    and every at in 1..bands.size { bands[at - 1].up_to_km < bands[at].up_to_km }
}

// The service stops at two or more of the line's stations.
pub spec fn has_real_stops(service: Service, station_count: Int) -> Bool {
  service.stops.size >= 2 and every stop in service.stops { stop < station_count }
}

// It never turns back, or stops at a station twice.
pub spec fn runs_one_way(stops: [Size]) -> Bool {
  (every later in 0..stops.size {
    every earlier in 0..later { stops[earlier] < stops[later] }
  })
    or (every later in 0..stops.size {
      every earlier in 0..later { stops[earlier] > stops[later] }
    })
}

pub spec fn can_run(service: Service, station_count: Int) -> Bool {
  has_real_stops(service, station_count) and runs_one_way(service.stops)
}

pub fn Line.new(
  take name: Text,
  take stations: List<Station>,
  take rules: FareRules,
  windows: WindowCount,
  take services: List<Service>,
  take joins: List<Bool>,
) -> Line {
  proved require is_in_order(stations) and covers(rules.bands, stations)
  proved require services.size >= 1 and joins.size == stations.size - 1
  proved require every service in services { can_run(service, stations.size) }
  claim result.stations == stations and result.joins == joins

  ungrouped_fares = price_journeys(stations, rules)
  grouped_fares = group_fares(ungrouped_fares, joins)
  Line { name, stations, rules, windows, services, joins, ungrouped_fares, grouped_fares }
}

// Only the groups, and so the fares that they cut, may differ.
pub spec fn Line.is_regrouping_of(self, other: Line) -> Bool {
  @name == other.name
    and @stations == other.stations
    and identical(@rules, other.rules)
    and @windows == other.windows
    and @services == other.services
}

// The same line, with the stations on each side of `place` in one group, or in two.
pub fn Line.with_join(take self, place: Size, is_joined: Bool) -> Line {
  require place < @joins.size
  claim result.is_regrouping_of(old self)
  claim every at, join in result.joins {
    join == if at == place { is_joined } else { (old @joins)[at] }
  }

  var joins = @joins
  joins[place] = is_joined
  grouped_fares = group_fares(@ungrouped_fares, joins)
  Line { ..self, joins, grouped_fares }
}

fn price_journeys(stations: [Station], rules: FareRules) -> FareTable {
  proved require is_in_order(stations) and covers(rules.bands, stations)
  claim is_square(result, stations.size)

  List.filled_by(stations.size, from => List.filled_by(stations.size, to => {
    if rules.special_fares.get(station_pair(from, to)) is some(special) {
      child = special.child else rules.child_fare(special.adult)
      return Fare { adult: special.adult, child }
    }

    km = (stations[to].km - stations[from].km).abs()
    adult = band_fare(rules.bands, km) else panic("the bands cover the whole line")
    Fare { adult, child: rules.child_fare(adult) }
  }))
}

pub fn Line.distance(self, from: Size, to: Size) -> Km {
  require from < @stations.size, to < @stations.size
  claim never panics
  claim result
    == max(@stations[from].km, @stations[to].km) - min(@stations[from].km, @stations[to].km)

  (@stations[to].km - @stations[from].km).abs()
}

// What the journey would cost if there were no groups.
pub fn Line.ungrouped_fare(self, from: Size, to: Size) -> Fare {
  require from < @stations.size, to < @stations.size

  // Every journey has a fare.
  claim never panics
  claim match @rules.special_fares.get((min(from, to), max(from, to))) {
    some(special) => result.adult == special.adult
      and result.child == (special.child else @rules.child_fare(special.adult))
    none => band_fare(@rules.bands, @distance(from, to)) == result.adult
      and result.child == @rules.child_fare(result.adult)
  }

  claim result.child <= result.adult

  @ungrouped_fares[from][to]
}

// What the journey costs with the groups. The lemmas below say what that is.
pub fn Line.fare(self, from: Size, to: Size) -> Fare {
  require from < @stations.size, to < @stations.size
  claim never panics
  claim result.child <= result.adult

  @grouped_fares[from][to]
}

// `one` and `other` are two different stations, in the groups of `from` and `to`.
spec fn Line.is_between_groups(self, one: Int, other: Int, from: Int, to: Int) -> Bool {
  one != other and in_one_group(@joins, one, from) and in_one_group(@joins, other, to)
}

// A journey costs the lowest ungrouped fare between its stations' groups, for each kind of
// passenger.
pub proof fn fare_is_lowest(line: Line, from: Size, to: Size, passenger: Passenger) {
  require from < line.stations.size, to < line.stations.size, from != to

  spec paid = line.fare(from, to).paid_by(passenger)
  claim every one in 0..line.stations.size {
    every other in 0..line.stations.size {
      if line.is_between_groups(one, other, from, to) {
        paid <= line.ungrouped_fare(one, other).paid_by(passenger)
      }
    }
  }

  claim any one in 0..line.stations.size {
    any other in 0..line.stations.size {
      line.is_between_groups(one, other, from, to)
        and paid == line.ungrouped_fare(one, other).paid_by(passenger)
    }
  }

  spec origin = group_of(line.joins, from)
  spec destination = group_of(line.joins, to)
  prove any one in origin.first..origin.last + 1 {
    any other in destination.first..destination.last + 1 {
      one != other and paid == line.ungrouped_fares[one][other].paid_by(passenger)
    }
  }
}

// Whatever the groups are, nobody pays more than they would without them.
pub proof fn groups_raise_no_fare(line: Line, from: Size, to: Size) {
  require from < line.stations.size, to < line.stations.size, from != to
  claim is_no_dearer(line.fare(from, to), line.ungrouped_fare(from, to))
}

// The stations of a group have the same fare to every other station, in the group or outside it.
pub proof fn group_has_one_fare(line: Line, one: Size, other: Size) {
  require in_one_group(line.joins, one, other)
  claim every to in 0..line.stations.size { line.fare(one, to) == line.fare(other, to) }
}

// Everything that sets a fare is the same, but for the minimum.
pub spec fn Line.is_priced_like(self, other: Line) -> Bool {
  @stations == other.stations
    and identical(@rules, FareRules { ..other.rules, min_child_yen: @rules.min_child_yen })
    and @joins == other.joins
}

// Adding a minimum, or raising one, lowers no child's fare and changes no adult's, whatever the
// groups are.
pub proof fn minimum_only_raises_child_fares(line: Line, raised: Line, from: Size, to: Size) {
  require raised.is_priced_like(line), raised.rules.min_child_yen >= line.rules.min_child_yen
  require from < line.stations.size, to < line.stations.size, from != to
  claim raised.fare(from, to).adult == line.fare(from, to).adult
  claim raised.fare(from, to).child >= line.fare(from, to).child

  prove every one in 0..line.stations.size {
    every other in 0..line.stations.size {
      raised.ungrouped_fare(one, other).adult == line.ungrouped_fare(one, other).adult
        and raised.ungrouped_fare(one, other).child >= line.ungrouped_fare(one, other).child
    }
  }

  fare_is_lowest(line, from, to, :adult)
  fare_is_lowest(raised, from, to, :adult)
  fare_is_lowest(line, from, to, :child)
  fare_is_lowest(raised, from, to, :child)
}
