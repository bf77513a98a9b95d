// Neighbouring stations that are priced as one. A line's groups are kept as its `joins`, which has
// an entry for each place between two stations: `joins[place]` says that station `place` is in one
// group with the next. So groups can't overlap, and a lone station is a group by itself.
import ./fares { Fare, FareTable, is_square }

// These two stations and all between.
pub data Group { first: Size, last: Size } where first <= last

fn group_of(joins: [Bool], station: Size) -> Group {
  proved require station <= joins.size

  var first = station, last = station
  while first > 0 and joins[first - 1] { first -= 1 }
  while last < joins.size and joins[last] { last += 1 }
  Group { first, last }
}

// The groups of two or more stations, in line order.
pub fn list_groups(joins: [Bool]) -> List<Group> {
  var groups = List<Group>()
  for place, is_joined in joins {
    if is_joined and (place == 0 or not joins[place - 1]) { groups.push(group_of(joins, place)) }
  }

  groups
}

// Each journey costs the lowest ungrouped fare between its two stations' groups.
pub fn group_fares(ungrouped: FareTable, joins: [Bool]) -> FareTable {
  proved require is_square(ungrouped, joins.size + 1)

  var table: FareTable = []
  for from in 0..ungrouped.size {
    if from > 0 and joins[from - 1] {
      table.push(table[from - 1])
    } else {
      table.push(fares_from(ungrouped, joins, group_of(joins, from)))
    }
  }

  table
}

fn fares_from(ungrouped: FareTable, joins: [Bool], origin: Group) -> List<Fare> {
  proved require is_square(ungrouped, joins.size + 1) and origin.last <= joins.size

  var row = List<Fare>()
  for to in 0..ungrouped.size {
    if to > 0 and joins[to - 1] {
      row.push(row[to - 1])
    } else {
      row.push(lowest_fare(ungrouped, origin, group_of(joins, to)))
    }
  }

  row
}

// The adult's fare and the child's may come from different journeys.
fn lowest_fare(ungrouped: FareTable, origin: Group, destination: Group) -> Fare {
  // Even within a group, this is a journey between two stations.
  var lowest = ungrouped[origin.first][destination.last]
  for from in origin.first..origin.last + 1 {
    for to in destination.first..destination.last + 1 {
      if from == to { continue }
      fare = ungrouped[from][to]
      lowest = Fare { adult: min(lowest.adult, fare.adult), child: min(lowest.child, fare.child) }
    }
  }

  lowest
}
