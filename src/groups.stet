// Neighbouring stations that are priced as one. A line's groups are kept as its `joins`, which has
// an entry for each place between two stations: `joins[place]` says that station `place` is in one
// group with the next. So groups can't overlap, and a lone station is a group by itself.
import ./fares { Fare, FareTable, Passenger, is_square }

// These two stations and all between.
pub data Group { first: Size, last: Size } where first <= last

pub spec fn in_one_group(joins: [Bool], a: Int, b: Int) -> Bool {
  0 <= min(a, b)
    and max(a, b) <= joins.size
    and every place in min(a, b)..max(a, b) { joins[place] }
}

// Its stations are joined to each other, and to no other.
spec fn is_group(group: Group, joins: [Bool]) -> Bool {
  in_one_group(joins, group.first, group.last)
    and (group.first == 0 or not joins[group.first - 1])
    and (group.last == joins.size or not joins[group.last])
}

pub fn group_of(joins: [Bool], station: Size) -> Group {
  proved require station <= joins.size
  claim is_group(result, joins) and result.first <= station <= result.last
  claim every other in 0..=joins.size {
    in_one_group(joins, other, station) == (result.first <= other <= result.last)
  }

  var first = station, last = station
  while first > 0 and joins[first - 1] { first -= 1 }
  while last < joins.size and joins[last] { last += 1 }
  Group { first, last }
}

// The groups of two or more stations, in line order.
pub fn list_groups(joins: [Bool]) -> List<Group> {
  claim every b, group in result {
    is_group(group, joins)
      and group.first < group.last
      and every a in 0..b { result[a].last < group.first }
  }

  claim every place, is_joined in joins {
    if is_joined {
      any group in result { group.first <= place < group.last }
    }
  }

  var groups = List<Group>()
  for place, is_joined in joins {
    if is_joined and (place == 0 or not joins[place - 1]) { groups.push(group_of(joins, place)) }
  }

  groups
}

// Each journey costs the lowest ungrouped fare between its two stations' groups.
pub spec fn are_group_fares(table: FareTable, ungrouped: FareTable, joins: [Bool]) -> Bool {
  is_square(ungrouped, joins.size + 1)
    and is_square(table, joins.size + 1)
    and every from, row in table { is_row_from(row, ungrouped, joins, group_of(joins, from)) }
}

pub fn group_fares(ungrouped: FareTable, joins: [Bool]) -> FareTable {
  proved require is_square(ungrouped, joins.size + 1)
  claim are_group_fares(result, ungrouped, joins)

  var table: FareTable = []
  for from in 0..ungrouped.size {
    if from > 0 and joins[from - 1] {
      table.push(table[from - 1])
    } else {
      table.push(fares_from(ungrouped, joins, group_of(joins, from)))
    }
  }

  table
}

spec fn is_row_from(row: [Fare], ungrouped: FareTable, joins: [Bool], origin: Group) -> Bool {
  require is_square(ungrouped, joins.size + 1) and origin.last <= joins.size

  row.size == ungrouped.size
    and every to, fare in row { fare == lowest_fare(ungrouped, origin, group_of(joins, to)) }
}

fn fares_from(ungrouped: FareTable, joins: [Bool], origin: Group) -> List<Fare> {
  proved require is_square(ungrouped, joins.size + 1) and origin.last <= joins.size
  claim is_row_from(result, ungrouped, joins, origin)

  var row = List<Fare>()
  for to in 0..ungrouped.size {
    if to > 0 and joins[to - 1] {
      row.push(row[to - 1])
    } else {
      row.push(lowest_fare(ungrouped, origin, group_of(joins, to)))
    }
  }

  row
}

pub spec fn is_no_dearer(fare: Fare, other: Fare) -> Bool {
  fare.adult <= other.adult and fare.child <= other.child
}

// Some journey between the groups costs this much. Only a lone station has one to itself.
spec fn is_charged(
  yen: Int,
  passenger: Passenger,
  ungrouped: FareTable,
  origin: Group,
  destination: Group,
) -> Bool {
  require is_square(ungrouped, ungrouped.size)
  require origin.last < ungrouped.size and destination.last < ungrouped.size

  any from in origin.first..origin.last + 1 {
    any to in destination.first..destination.last + 1 {
      (from != to or origin.first == destination.last)
        and ungrouped[from][to].paid_by(passenger) == yen
    }
  }
}

// The adult's fare and the child's may come from different journeys.
fn lowest_fare(ungrouped: FareTable, origin: Group, destination: Group) -> Fare {
  proved require is_square(ungrouped, ungrouped.size)
  proved require origin.last < ungrouped.size and destination.last < ungrouped.size
  claim every from in origin.first..origin.last + 1 {
    every to in destination.first..destination.last + 1 {
      from == to or is_no_dearer(result, ungrouped[from][to])
    }
  }

  claim is_charged(result.adult, :adult, ungrouped, origin, destination)
  claim is_charged(result.child, :child, ungrouped, origin, destination)

  // Even within a group, this is a journey between two stations.
  var lowest = ungrouped[origin.first][destination.last]
  for from in origin.first..origin.last + 1 {
    for to in destination.first..destination.last + 1 {
      if from == to { continue }
      fare = ungrouped[from][to]
      lowest = Fare { adult: min(lowest.adult, fare.adult), child: min(lowest.child, fare.child) }
    }
  }

  lowest
}
