// Finds the fares that groups have lowered, and what that adds up to.
import ./fares { Fare }
import ./line { Line }

// `earlier` is the station nearer the start of the line. The fare is the same in both directions.
pub data Cut { earlier: Size, later: Size, ungrouped: Fare, grouped: Fare }

// Each pair of stations whose fare has changed is listed with both its fares, once and in line
// order.
pub spec fn are_cuts_on(cuts: [Cut], line: Line) -> Bool {
  (every cut in cuts { is_cut_on(cut, line) })
    and are_cuts_in_order(cuts)
    and every earlier in 0..line.stations.size {
      lists_all_cuts_from(cuts, line, earlier, line.stations.size)
    }
}

// It has the old and new fares of two of the line's stations, and they differ.
spec fn is_cut_on(cut: Cut, line: Line) -> Bool {
  cut.earlier < cut.later < line.stations.size
    and cut.ungrouped == line.ungrouped_fare(cut.earlier, cut.later)
    and cut.grouped == line.fare(cut.earlier, cut.later)
    and cut.grouped != cut.ungrouped
}

// By the earlier station and then the later, so no pair is listed twice.
spec fn are_cuts_in_order(cuts: [Cut]) -> Bool {
  every b, cut in cuts {
    every a in 0..b {
      cuts[a].earlier < cut.earlier
        or (cuts[a].earlier == cut.earlier and cuts[a].later < cut.later)
    }
  }
}

// Every cut between `earlier` and a later station before `end` is listed.
spec fn lists_all_cuts_from(cuts: [Cut], line: Line, earlier: Int, end: Int) -> Bool {
  require earlier >= 0, end <= line.stations.size

  every later in earlier + 1..end {
    if line.fare(earlier, later) != line.ungrouped_fare(earlier, later) {
      any cut in cuts { cut.earlier == earlier and cut.later == later }
    }
  }
}

pub fn find_cuts(line: Line) -> List<Cut> {
  claim are_cuts_on(result, line)

  var cuts = List<Cut>()
  for earlier in 0..line.stations.size {
    for later in earlier + 1..line.stations.size {
      // The cuts so far are real and in order, and all come before this pair.
      invariant are_cuts_in_order(cuts) and every cut in cuts { is_cut_on(cut, line) }
      invariant every cut in cuts {
        cut.earlier < earlier or (cut.earlier == earlier and cut.later < later)
      }

      // None has been missed from the stations before this one.
      invariant every done in 0..earlier {
        lists_all_cuts_from(cuts, line, done, line.stations.size)
      }

      // Nor has any been missed from this station so far.
      invariant lists_all_cuts_from(cuts, line, earlier, later)

      ungrouped = line.ungrouped_fare(earlier, later)
      grouped = line.fare(earlier, later)
      if grouped != ungrouped { cuts.push(Cut { earlier, later, ungrouped, grouped }) }
    }
  }

  cuts
}

// Only adults' fares count. A fare can be as large as an Int, so the total may not fit in one.
pub fn total_cut(cuts: [Cut]) -> i128 {
  claim never panics
  claim result == cuts.sum(cut => cut.ungrouped.adult - cut.grouped.adult)

  var total: i128 = 0
  for cut in cuts { total += cut.ungrouped.adult - cut.grouped.adult }
  total
}
