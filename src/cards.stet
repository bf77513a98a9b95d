// The driver's card for each service: a column for each boarding stop, headed by its slip number,
// and a row for each stop where a passenger may leave.
import markup
import ./board { Board, is_right }
import ./fares { Fare }
import ./line { Line }
import ./printing { document, station_label }

// As many as fit across an A4 page. A longer service goes on to further sheets.
const columns_per_sheet = 10

// The same number as NOTES.md gives it, for the claims. It's deliberately independent of
// `columns_per_sheet`, so that they fail if that's changed by mistake.
pub const promised_stops_per_sheet = 10

pub data Column { station: Size, slip: Int, is_shared: Bool }

// There's a fare for each column, or none if the train hasn't left that column's stop yet.
pub data Row { station: Size, fares: List<Fare?> }
pub data Sheet { columns: List<Column>, rows: List<Row> }

pub fn cards_html(line: Line, boards: [Board]) -> Text {
  proved require every board in boards { is_right(board, line) }

  var pages = List<Html>()
  for board in boards {
    sheets = card(line, board)
    for at, sheet in sheets {
      pages.push(sheet_html(line, board.service.name, sheet, "{at + 1}/{sheets.size}"))
    }
  }

  document("{line.name} 運転士用運賃表 Driver's cards", pages)
}

// The sheet has as many boarding stops as it can, from `first` on, and a row for every stop after
// that one. Each fare is the one between the two stations that head its column and its row.
spec fn is_sheet_from(sheet: Sheet, line: Line, board: Board, first: Int) -> Bool {
  require is_right(board, line), first >= 0

  stops = board.service.stops
  sheet.columns.size == min(promised_stops_per_sheet, board.numbers.size - first)
    and sheet.rows.size == board.numbers.size - first
    and (every at, column in sheet.columns {
      column.station == stops[first + at] and column.slip == board.numbers[first + at]
    })
    and every down, row in sheet.rows {
      row.station == stops[first + 1 + down]
        and row.fares.size == sheet.columns.size
        and every across, fare in row.fares {
          if across <= down {
            fare == line.fare(sheet.columns[across].station, row.station)
          } else {
            fare is none
          }
        }
    }
}

pub fn card(line: Line, board: Board) -> List<Sheet> {
  proved require is_right(board, line)
  claim result.size == board.numbers.size.ceil_div(promised_stops_per_sheet)
  claim every at, sheet in result {
    is_sheet_from(sheet, line, board, promised_stops_per_sheet * at)
  }

  sheet_count = board.numbers.size.ceil_div(columns_per_sheet)
  List.filled_by(sheet_count, at => sheet_from(line, board, at * columns_per_sheet))
}

fn sheet_from(line: Line, board: Board, first: Size) -> Sheet {
  proved require is_right(board, line) and first < board.numbers.size
  claim is_sheet_from(result, line, board, first)

  end = min(first + columns_per_sheet, board.numbers.size)
  Sheet {
    columns: List.filled_by(end - first, at => column_for(board, first + at)),
    rows: List.filled_by(
      board.numbers.size - first,
      at => row_for(line, board.service.stops, first, end, first + 1 + at),
    ),
  }
}

fn column_for(board: Board, entry: Size) -> Column {
  slip = board.numbers[entry]
  Column {
    station: board.service.stops[entry],
    slip,
    is_shared: board.stops_issuing(slip).size > 1,
  }
}

fn row_for(line: Line, stops: [Size], first: Size, end: Size, exit: Size) -> Row {
  var fares: List<Fare?> = List.filled(end - first, none)
  for entry in first..min(end, exit) { fares[entry - first] = line.fare(stops[entry], stops[exit]) }
  Row { station: stops[exit], fares }
}

// A table that runs over a page repeats its heading row, so that row names the service too.
fn sheet_html(line: Line, service_name: Str, sheet: Sheet, position: Str) -> Html {
  headings = sheet.columns.map(column => column_html(line, column))
  rows = sheet.rows.map(row => row_html(line, row))
  """
    <section class="card">
    <header><p>{line.name} ・ 運転士用運賃表 Driver's card {position}</p><h1>{service_name}</h1></header>
    <table>
    <thead><tr><th>{service_name}<br>整理券 Slip →<br>降車 Leaving at ↓</th>{headings}</tr></thead>
    <tbody>
    {rows}</tbody>
    </table>
    <footer><p>円 Yen. 上段 大人 Adult above, 下段 小児 child below. 黒地は共通番号 A black number is shared.</p></footer>
    </section>

    """
}

fn column_html(line: Line, column: Column) -> Html {
  class = if column.is_shared { "slip shared" } else { "slip" }
  name = station_label(line.stations[column.station])
  "<th><span class='{class}'>{column.slip}</span><br>{name}</th>"
}

fn row_html(line: Line, row: Row) -> Html {
  cells = row.fares.map(fare => fare_cell(fare))
  "<tr><th>{station_label(line.stations[row.station])}</th>{cells}</tr>\n"
}

fn fare_cell(cell: Fare?) -> Html {
  fare = cell else return "<td></td>"
  "<td><b>{fare.adult.with_commas()}</b><br>{fare.child.with_commas()}</td>"
}
