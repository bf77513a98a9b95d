import ./plan { make_plan }
import ./read_back { Page, read_pages }
import ./sample_lines { evenly_spaced, line_with }

fn printed(line: Line) -> Text { cards_html(line, make_plan(line).boards) }

test "a card has a column for each boarding stop, and marks the shared numbers" {
  line = line_with(km: [0, 1, 4, 6], bands: [(2, 180), (6, 1230)], windows: 2)
  [card] = read_pages(printed(line)) else panic("one service has one card")
  expect card.heading == "Local" and card.rows[0][0].starts_with("Local|")
  expect card.rows.map(row => row[1..].join(" "))
    == ["1|A 1|B 2|C", "180|90  ", "1,230|620 1,230|620 ", "1,230|620 1,230|620 180|90"]
  expect card.rows[1..].map(row => row[0]) == ["B", "C", "D"]
  expect printed(line).count("slip shared") == 2
}

// The number of fare rows and fare columns on each sheet.
fn sheet_sizes(stops: Size) -> List<(Int, Int)> {
  sheets = read_pages(printed(line_with(km: evenly_spaced(stops), bands: [(99, 180)])))
  sheets.map(sheet => (sheet.rows.size - 1, sheet.rows[0].size - 1))
}

test "a long service goes on to further sheets" {
  expect sheet_sizes(11) == [(10, 10)]
  expect sheet_sizes(12) == [(11, 10), (1, 1)]
  expect sheet_sizes(25) == [(24, 10), (14, 10), (4, 4)]
}
