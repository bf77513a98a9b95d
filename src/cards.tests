import ./fare_rules { SpecialFare }
import ./plan { make_plan }
import ./read_back { Page, read_pages }
import ./sample_lines { evenly_spaced, line_with, set_special_fare }

fn printed(line: Line) -> Text { cards_html(line, make_plan(line).boards) }

test "a card has a column for each boarding stop, and marks the shared numbers" {
  line = line_with(km: [0, 1, 4, 6], bands: [(2, 180), (6, 1230)], windows: 2)
  [card] = read_pages(printed(line)) else panic("one service has one card")
  expect card.heading == "Local" and card.rows[0][0].starts_with("Local|")
  expect card.rows.map(row => row[1..].join(" "))
    == ["1|A 1|B 2|C", "180|90  ", "1,230|620 1,230|620 ", "1,230|620 1,230|620 180|90"]
  expect card.rows[1..].map(row => row[0]) == ["B", "C", "D"]
  expect printed(line).count("slip shared") == 2
}

// The number of fare rows and fare columns on each sheet.
fn sheet_sizes(stops: Size) -> List<(Int, Int)> {
  sheets = read_pages(printed(line_with(km: evenly_spaced(stops), bands: [(99, 180)])))
  sheets.map(sheet => (sheet.rows.size - 1, sheet.rows[0].size - 1))
}

test "a long service goes on to further sheets" {
  expect sheet_sizes(11) == [(10, 10)]
  expect sheet_sizes(12) == [(11, 10), (1, 1)]
  expect sheet_sizes(25) == [(24, 10), (14, 10), (4, 4)]
}

test "each further sheet has its own stops' slips and fares" {
  // Every journey has a different fare, which spells out its two stations' positions.
  var line = line_with(km: evenly_spaced(23), bands: [(99, 180)], windows: 22)
  for to in 0..23 {
    for from in 0..to {
      set_special_fare(edit line, from, to, SpecialFare {
        adult: 1000 * to + from,
        child: 25 * to + from,
      })
    }
  }

  [_, second, third] = read_pages(printed(line)) else panic("22 boarding stops take three sheets")
  expect second.rows[0][1..].join(" ") == "11|K 12|L 13|M 14|N 15|O 16|P 17|Q 18|R 19|S 20|T"
  expect second.rows[2] == ["M", "12,010|310", "12,011|311", "", "", "", "", "", "", "", ""]
  expect second.rows[12][0] == "W" and second.rows[12][10] == "22,019|569"
  expect third.rows[0][1..] == ["21|U", "22|V"]
  expect third.rows[1..] == [["V", "21,020|545", ""], ["W", "22,020|570", "22,021|571"]]
  expect ["1/3", "2/3", "3/3"].all(position => printed(line).count("card {position}<") == 1)
}
