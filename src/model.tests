// Builds generated lines with the real main, reads the saved files back, and compares them with a
// slow model of SPEC.md. The model calls none of the program's code.
import csv
import server/scenarios { read_file, run_command }
import ./main
import ./read_back { read_pages }

// There are few choices, so that fares often match and distances often tie or end on a band's edge.
type Few = Int where 0 <= it <= 3
type Place = Int where 0 <= it <= 7
type Way = up | down | nearest
const prices = [0, 175, 180, 250]
const units = [1, 5, 10, 200]

data Stop { half_km_from_last: Few, is_skipped: Bool }
data Special { one: Place, other: Place, price: Few, child_quarters: Few? }

data World {
  stops: [Stop; 8],
  missing_stations: Place,
  band_prices: [Few; 3],
  specials: [Special?; 3],
  way: Way,
  unit: Few,
  extra_windows: Place,
}

fn World.size(self) -> Int { max(2, 8 - @missing_stations) }
fn World.windows(self) -> Int { 1 + @extra_windows }

fn World.tenths(self, at: Int) -> Int {
  @stops[..at + 1].sum(stop => 5 + 5 * stop.half_km_from_last)
}

fn World.length(self, from: Int, to: Int) -> Int { (@tenths(from) - @tenths(to)).abs() }

fn Special.joins(self, a: Int, b: Int) -> Bool {
  (@one, @other) == (a, b) or (@one, @other) == (b, a)
}

fn Special.child(self) -> Int? { prices[@price] * (try @child_quarters) / 4 }

// The special fares that a file may hold: the first for each pair of stations on the line.
fn World.valid_specials(self) -> List<Special> {
  var valid = List<Special>()
  for drawn in @specials {
    special = drawn else continue
    if special.one == special.other or max(special.one, special.other) >= @size() { continue }
    if not valid.any(each => each.joins(special.one, special.other)) { valid.push(special) }
  }

  valid
}

// One service stops everywhere, and the other comes back and skips some stations.
fn World.services(self) -> List<(Text, List<Int>)> {
  everywhere = List.filled_by(@size(), at => Int(at))
  back = everywhere.filter(at => at == 0 or at == @size() - 1 or not @stops[at].is_skipped)
  [("Down", everywhere), ("Up", back.reversed())]
}

fn World.file(self) -> Text {
  stations = List.filled_by(@size(), at => {
    "\{\"name\": \"S{at}\", \"km\": {@tenths(at) / 10}.{@tenths(at) % 10}}"
  })

  bands = List.filled_by(3, at => {
    "\{\"up_to_km\": {[2, 5, 20][at]}, \"yen\": {prices[@band_prices[at]]}}"
  })

  specials = @valid_specials().map(special => {
    child = if special.child() is some(yen) { ", \"child_yen\": {yen}" } else { "" }
    pair = "[\"S{special.one}\", \"S{special.other}\"]"
    "\{\"between\": {pair}, \"yen\": {prices[special.price]}{child}}"
  })

  services = @services().map(((name, stops)) => {
    "\{\"name\": \"{name}\", \"stops\": [{stops.map(at => "\"S{at}\"").join(",")}]}"
  })

  """
    \{"name": "Model", "windows": {@windows()}, "stations": [{stations.join(",")}],
    "bands": [{bands.join(",")}], "special_fares": [{specials.join(",")}],
    "child_rounding": \{"round": "{@way.name}", "to_yen": {units[@unit]}},
    "services": [{services.join(",")}]}
    """
}

fn World.half(self, adult: Int) -> Int {
  var below = 0
  while 2 * (below + units[@unit]) <= adult { below += units[@unit] }
  above = if 2 * below == adult { below } else { below + units[@unit] }
  min(adult, match @way {
    :up => above
    :down => below
    :nearest => if 2 * above - adult <= adult - 2 * below { above } else { below }
  })
}

// The adult's fare and then the child's.
fn World.fares(self, from: Int, to: Int) -> [Int; 2] {
  if @valid_specials().first_where(special => special.joins(from, to)) is some(special) {
    return [prices[special.price], special.child() else @half(prices[special.price])]
  }

  band = if @length(from, to) <= 20 { 0 } else if @length(from, to) <= 50 { 1 } else { 2 }
  adult = prices[@band_prices[band]]
  [adult, @half(adult)]
}

fn World.may_share(self, stops: [Int], a: Int, b: Int) -> Bool {
  stops[max(a, b) + 1..].all(to => @fares(stops[a], to) == @fares(stops[b], to))
}

// Tries every way to number the stops that come after those in `numbers`.
fn World.can_number(self, stops: [Int], numbers: [Int]) -> Bool {
  if numbers.size == stops.size - 1 { return true }
  for number in 1..=min(@windows(), (numbers.max() else 0) + 1) {
    var is_allowed = true
    for at, taken in numbers {
      if taken == number and not @may_share(stops, at, numbers.size) { is_allowed = false }
    }

    if is_allowed and @can_number(stops, numbers + [number]) { return true }
  }

  false
}

fn World.expect_anomalies(self, report: Str) {
  var count = 0
  for from in 0..@size() {
    others = List.filled_by(@size(), at => Int(at)).filter(at => at != from)
    for to in others {
      for who, passenger in ["adult", "child"] {
        price = @fares(from, to)[who]
        is_odd = others.any(further => {
          @length(from, further) > @length(from, to) and @fares(from, further)[who] < price
        })

        expect report.contains("From S{from}, {passenger}: ¥{price} to S{to} (") == is_odd
        if is_odd { count += 1 }
      }
    }
  }

  expect report.count("From S") == count
}

fn saved(name: Str) -> Text { read_file("out/{name}") else panic("{name} wasn't saved") }

// Follows every journey on every service: takes a slip, and looks it up on leaving.
fn World.expect_outputs(self) {
  posters = read_pages(saved("posters.html"))
  cards = read_pages(saved("driver-cards.html"))
  sequence = csv.rows(saved("board.csv"), ',')
  for from in 0..@size() {
    expect posters[from].heading == "S{from}"
    for to in 0..@size() {
      if to == from { continue }
      [adult, child] = @fares(from, to)
      km = "{@length(from, to) / 10}.{@length(from, to) % 10}"
      expect posters[from].rows[1 + to] == ["S{to}", km, "¥{adult}", "¥{child}"]
    }
  }

  for index, (name, stops) in @services() {
    card = cards[index]
    rows = sequence.filter(row => row[0] == name)
    expect card.heading == name and rows.size == 2 * stops.size
    slips = List.filled_by(stops.size - 1, at => rows[2 * at][3].to_int() else panic("no slip"))
    expect Set.of(slips).size == min(@windows(), slips.size)
    for entry, slip in slips {
      expect 1 <= slip <= @windows()
      expect posters[stops[entry]].notes.has("{slip}|{name}")
      expect card.rows[0][1 + entry] == "{slip}|S{stops[entry]}"
      for exit in entry + 1..stops.size {
        [adult, child] = @fares(stops[entry], stops[exit])
        expect rows[2 * exit][2] == "S{stops[exit]}" and card.rows[exit][0] == "S{stops[exit]}"
        expect rows[2 * exit][4 + slip] == "{adult}" and rows[2 * exit + 1][4 + slip] == "{child}"
        expect card.rows[exit][1 + entry] == "{adult}|{child}"
      }
    }
  }
}

test "the board, the posters, the cards and the report agree with the model" (world: World)
    with scenarios {
  scenarios.run(main.main, autostart: false, files: [("line.json", world.file())], () => {
    result = run_command("build line.json out")
    world.expect_anomalies(result.stdout)
    fits = world.services().all(((_, stops)) => world.can_number(stops, []))
    expect result.exit_code == if fits { 0 } else { 1 }
    if fits { world.expect_outputs() } else { expect read_file("out/board.csv") is none }
  })
}
