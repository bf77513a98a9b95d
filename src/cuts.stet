// Finds the fares that groups have lowered, and what that adds up to.
import ./fares { Fare }
import ./line { Line }

// `earlier` is the station nearer the start of the line. The fare is the same in both directions.
pub data Cut { earlier: Size, later: Size, ungrouped: Fare, grouped: Fare }

pub fn find_cuts(line: Line) -> List<Cut> {
  var cuts = List<Cut>()
  for earlier in 0..line.stations.size {
    for later in earlier + 1..line.stations.size {
      ungrouped = line.ungrouped_fare(earlier, later)
      grouped = line.fare(earlier, later)
      if grouped != ungrouped { cuts.push(Cut { earlier, later, ungrouped, grouped }) }
    }
  }

  cuts
}

// Only adults' fares count. A fare can be as large as an Int, so the total may not fit in one.
pub fn total_cut(cuts: [Cut]) -> i128 {
  var total: i128 = 0
  for cut in cuts { total += cut.ungrouped.adult - cut.grouped.adult }
  total
}
