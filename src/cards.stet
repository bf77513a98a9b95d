// The driver's card for each service: a column for each boarding stop, headed by its slip number,
// and a row for each stop where a passenger may leave.
import markup
import ./board { Board }
import ./fares { Fare }
import ./line { Line }
import ./printing { document, station_label }

// As many as fit across an A4 page. A longer service goes on to further sheets.
const columns_per_sheet = 10

pub fn cards_html(line: Line, boards: [Board]) -> Text {
  var sheets = List<Html>()
  for board in boards {
    for first in 0..board.numbers.size by columns_per_sheet {
      sheets.push(sheet(line, board, first))
    }
  }

  document("{line.name} 運転士用運賃表 Driver's cards", sheets)
}

// A table that runs over a page repeats its heading row, so that row names the service too.
fn sheet(line: Line, board: Board, first: Size) -> Html {
  end = min(first + columns_per_sheet, board.numbers.size)
  var headings = List<Html>(), rows = List<Html>()
  for entry in first..end { headings.push(column_heading(line, board, entry)) }
  for exit in first + 1..board.service.stops.size { rows.push(row(line, board, first, end, exit)) }
  position = "{first / columns_per_sheet + 1}/{board.numbers.size.ceil_div(columns_per_sheet)}"
  """
    <section class="card">
    <header><p>{line.name} ・ 運転士用運賃表 Driver's card {position}</p><h1>{board.service.name}</h1></header>
    <table>
    <thead><tr><th>{board.service.name}<br>整理券 Slip →<br>降車 Leaving at ↓</th>{headings}</tr></thead>
    <tbody>
    {rows}</tbody>
    </table>
    <footer><p>円 Yen. 上段 大人 Adult above, 下段 小児 child below. 黒地は共通番号 A black number is shared.</p></footer>
    </section>

    """
}

fn column_heading(line: Line, board: Board, entry: Size) -> Html {
  number = board.numbers[entry]
  class = if board.stops_issuing(number).size > 1 { "slip shared" } else { "slip" }
  name = station_label(line.stations[board.service.stops[entry]])
  "<th><span class='{class}'>{number}</span><br>{name}</th>"
}

fn row(line: Line, board: Board, first: Size, end: Size, exit: Size) -> Html {
  stops = board.service.stops
  var cells = List<Html>()
  for entry in first..end {
    cells.push(
      if entry < exit { fare_cell(line.fare(stops[entry], stops[exit])) } else { "<td></td>" }
    )
  }

  "<tr><th>{station_label(line.stations[stops[exit]])}</th>{cells}</tr>\n"
}

fn fare_cell(fare: Fare) -> Html {
  "<td><b>{fare.adult.with_commas()}</b><br>{fare.child.with_commas()}</td>"
}
