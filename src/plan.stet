// Everything that's worked out from a line before anything is written.
import ./anomalies { Anomaly, find_anomalies }
import ./board { Board, lights_only_issued, shows_own_fares }
import ./line { Line, Service }
import ./slips { assign_slips }

// A service that doesn't fit the board. No two of the stops in `apart` may share a number.
pub data Misfit { service: Service, apart: List<Size> }

// Each service is in either `boards` or `misfits`, in the company's order.
pub data Plan { boards: List<Board>, misfits: List<Misfit>, anomalies: List<Anomaly> }

pub fn make_plan(line: Line) -> Plan {
  claim result.boards.size + result.misfits.size == line.services.size

  // However the numbers were chosen, each slip has a window, and it shows its holder's own fare.
  // A window is dark until its slip has been issued.
  claim every board in result.boards {
    line.services.has(board.service)
      and board.displays.size == board.service.stops.size
      and board.numbers.size == board.service.stops.size - 1
      and board.numbers.all(number => number <= line.windows)
      and every exit, display in board.displays {
        shows_own_fares(display, line, board.service, board.numbers, exit)
          and lights_only_issued(display, board.numbers, exit)
      }
  }

  var boards = List<Board>(), misfits = List<Misfit>()
  for service in line.services {
    match assign_slips(line, service) {
      :fits(numbers) => boards.push(Board.new(line, service, numbers))
      :too_few_windows(apart) => misfits.push(Misfit { service, apart })
    }
  }

  Plan { boards, misfits, anomalies: find_anomalies(line) }
}
