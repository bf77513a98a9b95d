// Reads back the four files that a build has saved in out/, and compares them with the model. The
// model doesn't say who shares a number, so the slips are taken from board.csv. Every journey is
// then followed with its slip through each of the files.
import csv
import server/scenarios { read_file }
import ../read_back { Page, read_pages }
import ./world { World }

// In board.csv, the windows come after the service, step, station, slip and passenger.
const first_window = 5
const stops_per_sheet = 10

// A service, with its rows of board.csv and the slip that they give for each boarding stop.
data Route { name: Text, stops: List<Int>, rows: List<List<Text>>, slips: List<Int> }

pub fn saved(name: Str) -> Text { read_file("out/{name}") else panic("{name} wasn't saved") }

pub fn expect_files(world: World) {
  sequence = csv.rows(saved("board.csv"), ',')
  routes = world.services().map(((name, stops)) => read_route(sequence, name, stops))
  expect_board(world, sequence, routes)
  expect_posters(world, routes)
  expect_cards(world, routes)
  for route in routes { expect_slips_in_report(route) }
}

// Each stop has an adult's row, and then a child's.
fn read_route(sequence: [List<Text>], name: Str, stops: [Int]) -> Route {
  rows = sequence.filter(row => row[0] == name)
  expect rows.size == 2 * stops.size
  slips = List.filled_by(stops.size - 1, at => rows[2 * at][3].to_int() else panic("no slip"))
  Route { name, stops, rows, slips }
}

fn expect_board(world: World, sequence: [List<Text>], routes: [Route]) {
  expect sequence[0][first_window..]
    == List.filled_by(min(world.windows, world.size() - 1), at => "{at + 1}")
  expect sequence.all(row => row.size == sequence[0].size)
  for route in routes {
    expect Set.of(route.slips).size == min(world.windows, route.slips.size)
    expect route.slips.all(slip => 1 <= slip <= world.windows)
    expect_own_fares_on_board(world, route)
    expect_rows_in_order(route)
  }
}

fn expect_own_fares_on_board(world: World, route: Route) {
  (stops, rows) = (route.stops, route.rows)
  for entry, slip in route.slips {
    window = first_window + slip - 1
    for exit in entry + 1..stops.size {
      [adult, child] = world.fares(stops[entry], stops[exit])
      expect rows[2 * exit][2] == "S{stops[exit]}"
      expect rows[2 * exit][window] == "{adult}" and rows[2 * exit + 1][window] == "{child}"
    }
  }
}

// Each row names its stop and the slip to issue there, and only issued numbers are lit.
fn expect_rows_in_order(route: Route) {
  for at, row in route.rows {
    stop = at / 2
    slip = if stop < route.slips.size { "{route.slips[stop]}" } else { "" }
    expect row[1..first_window]
      == ["{stop + 1}", "S{route.stops[stop]}", slip, ["adult", "child"][at % 2]]
    for window, cell in row[first_window..] {
      expect cell.is_empty() != route.slips[..stop].has(window + 1)
    }
  }
}

fn expect_posters(world: World, routes: [Route]) {
  var notes = List.filled(world.size(), List<Text>())
  for route in routes {
    for entry, slip in route.slips { notes[route.stops[entry]].push("{slip}|{route.name}") }
  }

  posters = read_pages(saved("posters.html"))
  expect posters.map(poster => poster.notes) == notes
  for from, poster in posters {
    expect poster.heading == "S{from}"
    if not notes[from].is_empty() {
      expect poster.notes_heading == "整理券番号 Your slip number from S{from}"
    }

    for to in 0..world.size() {
      if to == from { continue }
      [adult, child] = world.fares(from, to)
      expect poster.rows[1 + to] == ["S{to}", world.km(from, to), "¥{adult}", "¥{child}"]
    }
  }
}

fn expect_cards(world: World, routes: [Route]) {
  cards = read_pages(saved("driver-cards.html"))
  expect cards.map(sheet => sheet.heading)
    == routes.flat_map(route => List.filled(route.slips.size.ceil_div(stops_per_sheet), route.name))
  for route in routes {
    expect_card(world, route, cards.filter(sheet => sheet.heading == route.name))
  }

  // A number is marked exactly when it's shared.
  slip_tags = saved("driver-cards.html").split_text("<span class='slip")
  expect slip_tags[1..].map(tag => tag.starts_with(" shared")) == routes.flat_map(
    route => route.slips.map(slip => route.slips.count(each => each == slip) > 1)
  )
}

fn expect_card(world: World, route: Route, sheets: [Page]) {
  (stops, slips) = (route.stops, route.slips)
  for entry, slip in slips {
    for exit in entry + 1..stops.size {
      [adult, child] = world.fares(stops[entry], stops[exit])
      expect find_on_card(sheets, stops[entry], stops[exit]) == [("{slip}", "{adult}|{child}")]
    }
  }

  // The card has no other fares, and its stops are in the order of the route.
  cells = sheets.flat_map(sheet => sheet.rows[1..].flat_map(row => copy row[1..]))
  expect cells.count(cell => not cell.is_empty()) == stops.size * (stops.size - 1) / 2
  expect sheets.flat_map(sheet => copy sheet.rows[0][1..])
    == List.filled_by(slips.size, entry => "{slips[entry]}|S{stops[entry]}")
  for at, sheet in sheets {
    expect sheet.rows[1..].map(row => row[0])
      == stops[stops_per_sheet * at + 1..].map(to => "S{to}")
  }
}

// Looks up a journey as a driver would: by the two stations' names, on whichever sheet has them.
// Returns the slip number and the fares from each place where it's printed.
fn find_on_card(sheets: [Page], from: Int, to: Int) -> List<(Text, Text)> {
  var found = List<(Text, Text)>()
  for sheet in sheets {
    for column, heading in sheet.rows[0] {
      (slip, station) = heading.cut('|')
      if station != "S{from}" { continue }
      for row in sheet.rows {
        if row[0] == "S{to}" { found.push((slip, row[column])) }
      }
    }
  }

  found
}

fn expect_slips_in_report(route: Route) {
  (stops, slips) = (route.stops, route.slips)
  var listing = "Slip numbers for {route.name}\n"
  for number in 1..=Set.of(slips).size {
    entries = List.filled_by(slips.size, at => at).filter(at => slips[at] == number)
    listing.add(" {"{number}".pad_start(2)}  {entries.map(at => "S{stops[at]}").join(", ")}\n")
  }

  expect saved("report.txt").contains("\n{listing}\n")
}
