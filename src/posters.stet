// A poster for each station, with the fare to every other and the slips that are issued there.
import markup
import ./board { Board, is_right }
import ./fares { Fare, Km, km_text, yen_text }
import ./line { Line, Station }
import ./printing { document, station_label }

// More stations than this only fit on an A4 page in smaller type.
const most_stations_in_large_type = 16

pub data Destination { station: Size, km: Km, fare: Fare }
pub data Slip { service_name: Text, number: Int }

// There's a destination for each station in the line's order, or none for the poster's own.
pub data Poster { station: Size, destinations: List<Destination?>, slips: List<Slip> }

pub fn posters_html(line: Line, boards: [Board]) -> Text {
  proved require every board in boards { is_right(board, line) }

  pages = List.filled_by(line.stations.size, from => poster_html(line, poster(line, boards, from)))
  document("{line.name} 運賃表 Fares", pages)
}

pub fn poster(line: Line, boards: [Board], from: Size) -> Poster {
  proved require from < line.stations.size and every board in boards { is_right(board, line) }
  claim result.station == from and result.destinations.size == line.stations.size
  claim every to, destination in result.destinations {
    match destination {
      some(shown) => to != from
        and shown.station == to
        and shown.km == line.distance(from, to)
        and shown.fare == line.fare(from, to)
      none => to == from
    }
  }

  // It lists the slip of each service that can be boarded here, and no other.
  claim every board in boards {
    every entry, number in board.numbers {
      if board.service.stops[entry] == from {
        any slip in result.slips {
          slip.service_name == board.service.name and slip.number == number
        }
      }
    }
  }

  claim every slip in result.slips {
    any board in boards {
      any entry, number in board.numbers {
        board.service.stops[entry] == from
          and slip.service_name == board.service.name
          and slip.number == number
      }
    }
  }

  var slips = List<Slip>()
  for board in boards {
    if board.slip_issued_at(from) is some(number) {
      slips.push(Slip { service_name: board.service.name, number })
    }
  }

  destinations = List.filled_by(line.stations.size, to => destination_for(line, from, to))
  Poster { station: from, destinations, slips }
}

fn destination_for(line: Line, from: Size, to: Size) -> Destination? {
  if to == from { return none }
  Destination { station: to, km: line.distance(from, to), fare: line.fare(from, to) }
}

// A table that runs over a page repeats its heading row, so that row names the station too.
fn poster_html(line: Line, contents: Poster) -> Html {
  here = line.stations[contents.station]
  rows = contents.destinations.map(destination => fare_row(line, here, destination))
  class = if line.stations.size > most_stations_in_large_type { "poster long" } else { "poster" }
  """
    <section class="{class}">
    <header><p>{line.name} ・ 運賃表 Fares from</p><h1>{station_label(here)}</h1></header>
    <table>
    <thead><tr><th>{here.name} → 行先 To</th><th>km</th><th>大人 Adult</th><th>小児 Child</th></tr></thead>
    <tbody>
    {rows}</tbody>
    </table>
    {slip_list(here, contents.slips)}
    </section>

    """
}

fn fare_row(line: Line, here: Station, destination: Destination?) -> Html {
  to = destination
    else return "<tr class='here'><th>{station_label(here)}</th><td colspan='3'>当駅 You are here</td></tr>\n"

  km: Html = "<td class='km'>{km_text(to.km)}</td>"
  prices: Html =
    "<td class='adult'>{yen_text(to.fare.adult)}</td><td>{yen_text(to.fare.child)}</td>"
  "<tr><th>{station_label(line.stations[to.station])}</th>{km}{prices}</tr>\n"
}

// The list may run on to another sheet, so its heading names the station.
fn slip_list(here: Station, slips: [Slip]) -> Html {
  if slips.is_empty() { return "" }
  var items = List<Html>()
  for slip in slips {
    items.push("<p><span class='slip'>{slip.number}</span> {slip.service_name}</p>")
  }

  "<footer><h2>整理券番号 Your slip number from {here.name}</h2>{items}</footer>"
}
