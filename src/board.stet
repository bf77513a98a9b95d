// What the fare board shows at each stop of a service.
import csv
import ./fares { Fare, Passenger }
import ./line { Line, Service }
import ./slips { counts_up_from_one, fits_board, is_safe, shares_only_when_full }

// One entry for each window in use, from number 1. It's dark until its number has been issued.
pub type Display = List<Fare?>

pub type Board {
  pub readonly service: Service,
  pub readonly numbers: List<Int>,       // the slip that's issued at each stop but the last
  pub readonly displays: List<Display>,  // what's shown to those who leave at each stop
}
  claim @displays.size == @service.stops.size and @displays.size == @numbers.size + 1

// Wherever a passenger boarded, the window with their slip's number shows their own fare.
spec fn shows_own_fares(
  display: [Fare?],
  line: Line,
  service: Service,
  numbers: [Int],
  exit: Int,
) -> Bool {
  every entry in 0..exit {
    1 <= numbers[entry] <= display.size
      and display[numbers[entry] - 1] == line.fare(service.stops[entry], service.stops[exit])
  }
}

// There's a window for each number in use and no other, and it's dark until that number is issued.
spec fn lights_only_issued(display: [Fare?], numbers: [Int], exit: Int) -> Bool {
  numbers.has(display.size)
    and (every number in numbers { number <= display.size })
    and every at, window in display {
      (window is none) == every entry, number in numbers { entry >= exit or number != at + 1 }
    }
}

// However the numbers were chosen, each slip has a window. It's dark until the slip has been
// issued, and then it shows its holder's own fare.
pub spec fn is_right(board: Board, line: Line) -> Bool {
  line.services.has(board.service)
    and fits_board(line, board.service, board.numbers)
    and shares_only_when_full(line, board.numbers)
    and counts_up_from_one(board.numbers)
    and board.displays.size == board.service.stops.size
    and every exit, display in board.displays {
      shows_own_fares(display, line, board.service, board.numbers, exit)
        and lights_only_issued(display, board.numbers, exit)
    }
}

pub fn Board.new(line: Line, service: Service, numbers: [Int]) -> Board {
  proved require is_safe(line, service, numbers)
  claim result.service == service and result.numbers == numbers
  claim result.displays.size == service.stops.size
  claim every exit, display in result.displays {
    shows_own_fares(display, line, service, numbers, exit)
      and lights_only_issued(display, numbers, exit)
  }

  var displays = List<Display>()
  for exit in 0..service.stops.size { displays.push(display_at(line, service, numbers, exit)) }
  Board { service, numbers, displays }
}

fn display_at(line: Line, service: Service, numbers: [Int], exit: Size) -> Display {
  proved require is_safe(line, service, numbers) and exit < service.stops.size
  claim shows_own_fares(result, line, service, numbers, exit)
  claim lights_only_issued(result, numbers, exit)

  window_count = numbers.max() else panic("a service has at least two stops")
  var display: Display = List.filled(window_count, none)
  for entry in 0..exit {
    display[numbers[entry] - 1] = line.fare(service.stops[entry], service.stops[exit])
  }

  display
}

// How many of the board's windows this service uses.
pub fn Board.window_count(self) -> Size { @displays[0].size }

// Returns none if the service skips this station, or ends there.
pub fn Board.slip_issued_at(self, station: Size) -> Int? {
  @numbers.get(try @service.stops.find(station))
}

pub fn Board.stops_issuing(self, number: Int) -> List<Size> {
  claim every stop in result { stop < @numbers.size and @numbers[stop] == number }
  claim every stop, issued in @numbers { issued != number or result.has(stop) }

  var stops = List<Size>()
  for stop, issued in @numbers {
    if issued == number { stops.push(stop) }
  }

  stops
}

// The display sequence of every service, with an adult's row and a child's for each stop.
pub fn board_csv(line: Line, boards: [Board]) -> Text {
  proved require every board in boards { is_right(board, line) }

  window_count =
    boards.map(board => board.window_count()).max() else panic("a line has at least one service")
  var out = csv.Writer.for_programs(',')
  for heading in ["service", "step", "station", "slip", "passenger"] { out.write_cell(heading) }
  for number in 1..=window_count { out.write_cell("{number}") }
  out.end_row()

  for board in boards {
    for stop in 0..board.displays.size {
      for passenger in Passenger.all {
        for cell in csv_cells(line, board, stop, passenger) { out.write_cell(cell) }
        for _ in board.window_count()..window_count { out.write_cell("") }
        out.end_row()
      }
    }
  }

  out.take_text()
}

// A row starts with its service, step, station, slip and passenger. This is for the claims alone,
// and is deliberately not taken from the code, so that they fail if a column is added or dropped.
const cells_before_windows = 5

// Where in a row the window with this number is. Windows count from 1, and cells from 0.
pub spec fn window_cell(number: Int) -> Int { cells_before_windows + number - 1 }

// One row of the sequence: the cells that say where and for whom it is, and then the windows.
pub fn csv_cells(line: Line, board: Board, stop: Size, passenger: Passenger) -> List<Text> {
  proved require is_right(board, line) and stop < board.service.stops.size
  spec stops = board.service.stops
  claim result.size == cells_before_windows + board.displays[stop].size
  claim result[..cells_before_windows] is [service_name, _step, station_name, slip, passenger_name]
    and service_name == board.service.name
    and station_name == line.stations[stops[stop]].name
    and slip == (if stop < board.numbers.size { "{board.numbers[stop]}" } else { "" })
    and passenger_name == passenger.name

  // Each passenger on board finds their own fare under their slip's number, and the rest are dark.
  claim every entry in 0..stop {
    result[window_cell(board.numbers[entry])]
      == "{line.fare(stops[entry], stops[stop]).paid_by(passenger)}"
  }

  claim every number in 1..=result.size - cells_before_windows {
    board.numbers[..stop].has(number) or result[window_cell(number)] == ""
  }

  var cells: List<Text> = [
    board.service.name,
    "{stop + 1}",
    line.stations[board.service.stops[stop]].name,
    if board.numbers.get(stop) is some(number) { "{number}" } else { "" },
    passenger.name,
  ]
  cells.append(board.displays[stop].map(window => window_text(window, passenger)))
  cells
}

fn window_text(window: Fare?, passenger: Passenger) -> Text {
  if window is some(fare) { "{fare.paid_by(passenger)}" } else { "" }
}
