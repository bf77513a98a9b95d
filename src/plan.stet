// Everything that's worked out from a line before anything is written.
import ./anomalies { Anomaly, are_anomalies_on, find_anomalies }
import ./board { Board, is_right }
import ./cuts { Cut, are_cuts_on, find_cuts }
import ./full_fares { count_full_fares, full_fares_on }
import ./line { Line, Service }
import ./slips { assign_slips, fits_board, no_numbering_fits, outnumber_windows }

// A service that doesn't fit the board. No two of the stops in `apart` may share a number.
pub data Misfit { service: Service, apart: List<Size> }

// Each service is in either `boards` or `misfits`, in the company's order.
pub data Plan {
  boards: List<Board>,
  misfits: List<Misfit>,
  cuts: List<Cut>,
  full_fare_count: i128,
  anomalies: List<Anomaly>,
}

pub spec fn is_plan_for(plan: Plan, line: Line) -> Bool {
  plan.boards.size + plan.misfits.size == line.services.size
    and (every board in plan.boards { is_right(board, line) })
    and (every misfit in plan.misfits { outnumber_windows(line, misfit.service, misfit.apart) })
    and are_cuts_on(plan.cuts, line)
    and plan.full_fare_count == full_fares_on(line)
    and are_anomalies_on(plan.anomalies, line)
}

pub fn make_plan(line: Line) -> Plan {
  claim never panics
  claim terminates
  claim is_plan_for(result, line)

  // No service is left out, added or repeated.
  claim every service: Service {
    result.boards.count(board => board.service == service)
        + result.misfits.count(misfit => misfit.service == service)
      == line.services.count(each => each == service)
  }

  claim if result.misfits.is_empty() { result.boards.map(board => board.service) == line.services }

  // A service is refused only if no numbering could fit.
  claim every misfit in result.misfits {
    every numbers: List<Int> { not fits_board(line, misfit.service, numbers) }
  } by {
    no_numbering_fits(line, misfit.service, misfit.apart, numbers)
  }

  var boards = List<Board>(), misfits = List<Misfit>()
  for service in line.services {
    match assign_slips(line, service) {
      :fits(numbers) => boards.push(Board.new(line, service, numbers))
      :too_few_windows(apart) => misfits.push(Misfit { service, apart })
    }
  }

  Plan {
    boards,
    misfits,
    cuts: find_cuts(line),
    full_fare_count: count_full_fares(line),
    anomalies: find_anomalies(line),
  }
}
