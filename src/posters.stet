// A poster for each station, with the fare to every other and the slips that are issued there.
import markup
import ./board { Board }
import ./fares { km_text, yen_text }
import ./line { Line }
import ./printing { document, station_label }

// More stations than this only fit on an A4 page in smaller type.
const most_stations_in_large_type = 16

pub fn posters_html(line: Line, boards: [Board]) -> Text {
  posters = List.filled_by(line.stations.size, from => poster(line, boards, from))
  document("{line.name} 運賃表 Fares", posters)
}

// A table that runs over a page repeats its heading row, so that row names the station too.
fn poster(line: Line, boards: [Board], from: Size) -> Html {
  rows = List.filled_by(line.stations.size, to => fare_row(line, from, to))
  class = if line.stations.size > most_stations_in_large_type { "poster long" } else { "poster" }
  """
    <section class="{class}">
    <header><p>{line.name} ・ 運賃表 Fares from</p><h1>{station_label(line.stations[from])}</h1></header>
    <table>
    <thead><tr><th>{line.stations[from].name} → 行先 To</th><th>km</th><th>大人 Adult</th><th>小児 Child</th></tr></thead>
    <tbody>
    {rows}</tbody>
    </table>
    {slip_list(boards, from)}
    </section>

    """
}

fn fare_row(line: Line, from: Size, to: Size) -> Html {
  name = station_label(line.stations[to])
  if to == from {
    return "<tr class='here'><th>{name}</th><td colspan='3'>当駅 You are here</td></tr>\n"
  }

  fare = line.fare(from, to)
  km: Html = "<td class='km'>{km_text(line.distance(from, to))}</td>"
  prices: Html = "<td class='adult'>{yen_text(fare.adult)}</td><td>{yen_text(fare.child)}</td>"
  "<tr><th>{name}</th>{km}{prices}</tr>\n"
}

fn slip_list(boards: [Board], station: Size) -> Html {
  var slips = List<Html>()
  for board in boards {
    if board.slip_issued_at(station) is some(number) {
      slips.push("<p><span class='slip'>{number}</span> {board.service.name}</p>")
    }
  }

  if slips.is_empty() { return "" }
  "<footer><h2>整理券番号 Your slip number from this station</h2>{slips}</footer>"
}
