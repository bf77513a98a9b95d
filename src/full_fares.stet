// Counts the journeys on which a child pays the adult's fare, and that's no more than the minimum.
// There may be many if the minimum was mistyped.
import ./line { Line, fare_is_lowest }

spec fn is_full_fare(line: Line, from: Int, to: Int) -> Bool {
  0 <= from < line.stations.size
    and 0 <= to < line.stations.size
    and from != to
    and line.fare(from, to).child == line.fare(from, to).adult
    and 0 < line.fare(from, to).adult <= line.rules.min_child_yen
}

spec fn full_fares_from(line: Line, from: Int) -> Int {
  range_list(0, line.stations.size).count(to => is_full_fare(line, from, to))
}

// Each direction counts.
pub spec fn full_fares_on(line: Line) -> Int {
  range_list(0, line.stations.size).sum(from => full_fares_from(line, from))
}

pub fn count_full_fares(line: Line) -> i128 {
  claim never panics
  claim result == full_fares_on(line)

  var count: i128 = 0
  for from in 0..line.stations.size { count += count_from(line, from) }
  count
}

fn count_from(line: Line, from: Size) -> Size {
  proved require from < line.stations.size
  claim result == full_fares_from(line, from)

  var count = 0
  for to in 0..line.stations.size {
    fare = line.fare(from, to)
    if to != from and fare.child == fare.adult and 0 < fare.adult <= line.rules.min_child_yen {
      count += 1
    }
  }

  count
}

// If a child pays the adult's fare, and would pay less with a lower minimum or none, then that
// journey is counted, whatever the groups are.
pub proof fn no_full_fare_goes_unreported(line: Line, lower: Line, from: Size, to: Size) {
  require line.is_priced_like(lower), from < line.stations.size, to < line.stations.size, from != to
  require lower.fare(from, to).child < line.fare(from, to).child
  require line.fare(from, to).child == line.fare(from, to).adult
  claim is_full_fare(line, from, to) and full_fares_on(line) > 0

  fare_is_lowest(lower, from, to, :child)
  fare_is_lowest(line, from, to, :child)
  prove is_full_fare(line, from, to)

  // The count goes through this journey's two stations.
  prove range_list(0, line.stations.size)[to] == to
  prove range_list(0, line.stations.size)[from] == from
}
