// The first rule, as a passenger meets it: the board, the poster and the driver's card agree.
import ./board { Board, csv_cells, is_right, window_cell }
import ./cards { card, promised_stops_per_sheet }
import ./fares { Passenger }
import ./line { Line }
import ./posters { poster }

// Someone boards at any stop of a service, takes the slip there, and leaves at any later stop.
pub proof fn all_three_agree(
  line: Line,
  boards: [Board],
  board: Board,
  entry: Size,
  exit: Size,
  passenger: Passenger,
) {
  require boards.has(board), every each in boards { is_right(each, line) }
  require entry < exit < board.service.stops.size

  spec from = board.service.stops[entry]
  spec to = board.service.stops[exit]
  spec slip = board.numbers[entry]
  spec sheet = card(line, board)[entry / promised_stops_per_sheet]
  spec column = entry % promised_stops_per_sheet
  spec row = sheet.rows[exit - (entry - column) - 1]

  // The driver finds the journey under that slip, and the poster gives the same number.
  claim sheet.columns[column].station == from and row.station == to
  claim sheet.columns[column].slip == slip
  claim any listed in poster(line, boards, from).slips {
    listed.service_name == board.service.name and listed.number == slip
  }

  claim poster(line, boards, from).destinations[to] is some(posted)
    and posted.station == to
    and row.fares[column] == posted.fare
    and csv_cells(line, board, exit, passenger)[window_cell(slip)]
      == "{posted.fare.paid_by(passenger)}"
}
