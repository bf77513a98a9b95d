// Builds generated lines with the real main, reads the saved files back, and compares them with a
// slow model of SPEC.md and NOTES.md. The model calls none of the program's code.
import csv
import server/scenarios { CommandResult, read_file, run_command, write_file }
import ./main
import ./read_back { Page, read_pages }

// There are few choices, so that fares often match and distances often tie or end on a band's edge.
type Few = Int where 0 <= it <= 3
type Minimum = Int where 0 <= it <= 5
type Place = Int where 0 <= it <= 7
type FarPlace = Int where 0 <= it <= 23
type Way = up | down | nearest
const prices = [0, 175, 180, 250]
const band_ends_in_km = [2, 5, 9, 14, 20, 27, 35, 48]
const units = [1, 5, 10, 200]
const minimums = [0, 89, 103, 178, 180, 1000]  // The last three reach some prices that aren't free.

data Stop { half_km_from_last: Few, is_skipped: Bool }
data Special { one: FarPlace, other: FarPlace, price: Few, child_quarters: Few? }
data Tariff { band_prices: [Few; 8], way: Way, unit: Few, minimum: Minimum? }
data Span { first: Int, last: Int }

data World {
  stops: List<Stop>,
  specials: List<Special>,
  tariff: Tariff,
  windows: Int,
  groups: List<Span> = [],  // in line order
}

fn World.size(self) -> Int { @stops.size }

fn World.tenths(self, at: Int) -> Int {
  @stops[..at + 1].sum(stop => 5 + 5 * stop.half_km_from_last)
}

fn World.length(self, from: Int, to: Int) -> Int { (@tenths(from) - @tenths(to)).abs() }

fn Special.joins(self, a: Int, b: Int) -> Bool {
  (@one, @other) == (a, b) or (@one, @other) == (b, a)
}

fn Special.child(self) -> Int? { prices[@price] * (try @child_quarters) / 4 }

// The special fares that a file may hold: the first for each pair of stations on the line.
fn World.valid_specials(self) -> List<Special> {
  var valid = List<Special>()
  for special in @specials {
    if special.one == special.other or max(special.one, special.other) >= @size() { continue }
    if not valid.any(each => each.joins(special.one, special.other)) { valid.push(special) }
  }

  valid
}

// One service stops everywhere, and the other comes back and skips some stations.
fn World.services(self) -> List<(Text, List<Int>)> {
  everywhere = List.filled_by(@size(), at => Int(at))
  back = everywhere.filter(at => at == 0 or at == @size() - 1 or not @stops[at].is_skipped)
  [("Down", everywhere), ("Up", back.reversed())]
}

fn World.file(self) -> Text {
  stations = List.filled_by(@size(), at => {
    "\{\"name\": \"S{at}\", \"km\": {@tenths(at) / 10}.{@tenths(at) % 10}}"
  })

  bands = List.filled_by(band_ends_in_km.size, at => {
    "\{\"up_to_km\": {band_ends_in_km[at]}, \"yen\": {prices[@tariff.band_prices[at]]}}"
  })

  specials = @valid_specials().map(special => {
    child = if special.child() is some(yen) { ", \"child_yen\": {yen}" } else { "" }
    pair = "[\"S{special.one}\", \"S{special.other}\"]"
    "\{\"between\": {pair}, \"yen\": {prices[special.price]}{child}}"
  })

  services = @services().map(((name, stops)) => {
    "\{\"name\": \"{name}\", \"stops\": [{stops.map(at => "\"S{at}\"").join(",")}]}"
  })

  // The file names the groups, and the ends of each, against the line's order.
  spans = @groups.reversed().map(span => "\{\"from\": \"S{span.last}\", \"to\": \"S{span.first}\"}")
  groups = if spans.is_empty() { "" } else { "\"fare_groups\": [{spans.join(",")}]," }
  minimum = @tariff.minimum.map(at => "\"min_child_yen\": {minimums[at]},") else ""

  """
    \{"name": "Model", "windows": {@windows}, "stations": [{stations.join(",")}],
    "bands": [{bands.join(",")}], "special_fares": [{specials.join(",")}], {groups}
    "child_rounding": \{"round": "{@tariff.way.name}", "to_yen": {units[@tariff.unit]}}, {minimum}
    "services": [{services.join(",")}]}
    """
}

fn World.half(self, adult: Int) -> Int {
  var below = 0
  while 2 * (below + units[@tariff.unit]) <= adult { below += units[@tariff.unit] }
  above = if 2 * below == adult { below } else { below + units[@tariff.unit] }
  min(adult, match @tariff.way {
    :up => above
    :down => below
    :nearest => if 2 * above - adult <= adult - 2 * below { above } else { below }
  })
}

// A half that's below the minimum goes up a yen at a time, until it reaches that or the adult's.
fn World.raised_half(self, adult: Int) -> Int {
  var yen = @half(adult)
  at = @tariff.minimum else return yen
  while yen < minimums[at] and yen < adult { yen += 1 }
  yen
}

// The adult's fare and then the child's.
fn World.ungrouped_fares(self, from: Int, to: Int) -> [Int; 2] {
  if @valid_specials().first_where(special => special.joins(from, to)) is some(special) {
    return [prices[special.price], special.child() else @raised_half(prices[special.price])]
  }

  length = @length(from, to)
  adult = prices[@tariff.band_prices[band_ends_in_km.count(end => 10 * end < length)]]
  [adult, @raised_half(adult)]
}

fn World.group_of(self, at: Int) -> Span {
  @groups.first_where(span => span.first <= at <= span.last) else Span { first: at, last: at }
}

fn World.fares(self, from: Int, to: Int) -> [Int; 2] {
  (origin, destination) = (@group_of(from), @group_of(to))
  var choices = List<[Int; 2]>()
  for one in origin.first..=origin.last {
    for other in destination.first..=destination.last {
      if one != other { choices.push(@ungrouped_fares(one, other)) }
    }
  }

  lowest = [0, 1].map(who => choices.map(fares => fares[who]).min() else panic("no journey"))
  [lowest[0], lowest[1]]
}

fn World.may_share(self, stops: [Int], a: Int, b: Int) -> Bool {
  stops[max(a, b) + 1..].all(to => @fares(stops[a], to) == @fares(stops[b], to))
}

// Tries every way to number the stops that come after those in `numbers`.
fn World.can_number(self, stops: [Int], numbers: [Int]) -> Bool {
  if numbers.size == stops.size - 1 { return true }
  for number in 1..=min(@windows, (numbers.max() else 0) + 1) {
    var is_allowed = true
    for at, taken in numbers {
      if taken == number and not @may_share(stops, at, numbers.size) { is_allowed = false }
    }

    if is_allowed and @can_number(stops, numbers + [number]) { return true }
  }

  false
}

fn World.km(self, from: Int, to: Int) -> Text {
  "{@length(from, to) / 10}.{@length(from, to) % 10}"
}

fn World.describe(self, from: Int, to: Int, who: Int) -> Text {
  "¥{@fares(from, to)[who]} to S{to} ({@km(from, to)} km)"
}

fn World.expect_anomalies(self, report: Str) {
  var expected = List<Text>()
  for from in 0..@size() {
    others = List.filled_by(@size(), at => Int(at)).filter(at => at != from)
    for who, passenger in ["adult", "child"] {
      for to in others {
        var cheapest = to
        for further in others {
          if @length(from, further) > @length(from, to)
              and @fares(from, further)[who] < @fares(from, cheapest)[who] {
            cheapest = further
          }
        }

        if cheapest == to { continue }
        journeys = "{@describe(from, to, who)}, but {@describe(from, cheapest, who)}"
        expected.push("  From S{from}, {passenger}: {journeys}")
      }
    }
  }

  expect report.lines().filter(line => line.contains("From S")).join("\n") == expected.join("\n")
  expect report.contains("No journey costs more than a longer one.") == expected.is_empty()
}

// The report's line for each pair of stations whose fares are cut, and the cut in the adult's.
fn World.cuts(self) -> List<(Text, Int)> {
  var cuts = List<(Text, Int)>()
  for from in 0..@size() {
    for to in from + 1..@size() {
      (was, now) = (@ungrouped_fares(from, to), @fares(from, to))
      if now[0] < was[0] or now[1] < was[1] {
        change = "adult ¥{was[0]} to ¥{now[0]}, child ¥{was[1]} to ¥{now[1]}"
        cuts.push(("  Between S{from} and S{to}: {change}\n", was[0] - now[0]))
      }
    }
  }

  cuts
}

fn World.total_cut(self) -> Int { @cuts().sum(cut => cut.1) }

// The section on journeys where a child pays the adult's fare, if there are any.
fn World.minimum_notice(self) -> Text? {
  minimum = minimums[try @tariff.minimum]
  var journeys = 0
  for from in 0..@size() {
    for to in 0..@size() {
      if to == from { continue }
      [adult, child] = @fares(from, to)
      if adult == child and adult > 0 and adult <= minimum { journeys += 1 }
    }
  }

  if journeys == 0 { return none }
  "With a minimum of ¥{minimum.with_commas()}, a child pays the adult's fare on {journeys} journeys."
}

// It comes just before the last section, and nothing else mentions the minimum.
fn World.expect_minimum_notice(self, report: Str) {
  expect report.count("minimum") == if @minimum_notice() is none { 0 } else { 1 }
  sections = report.split_text("\n\n")
  if @minimum_notice() is some(notice) { expect sections[sections.size - 2] == notice }
}

// If there's any group, the two sections come just before the last, or the one on the minimum.
fn World.expect_groups(self, report: Str) {
  if @groups.is_empty() {
    expect not report.lower_ascii().contains("groups")
    return
  }

  sections = report.split_text("\n\n")
  end = sections.size - if @minimum_notice() is none { 1 } else { 2 }
  names = @groups.map(span => "\n  S{span.first} to S{span.last}").join("")
  cuts = @cuts().map(cut => cut.0).join("")
  heading = "Fares cut by groups: ¥{@total_cut().with_commas()} in all"
  expect sections[end - 2] == "Fare groups{names}"
  expect "{sections[end - 1]}\n"
    == if cuts.is_empty() { "Groups cut no fare.\n" } else { "{heading}\n{cuts}" }
}

fn saved(name: Str) -> Text { read_file("out/{name}") else panic("{name} wasn't saved") }

// Looks up a journey as a driver would: by the two stations' names, on whichever sheet has them.
// Returns the slip number and the fares from each place where it's printed.
fn find_on_card(sheets: [Page], from: Int, to: Int) -> List<(Text, Text)> {
  var found = List<(Text, Text)>()
  for sheet in sheets {
    for column, heading in sheet.rows[0] {
      (slip, station) = heading.cut('|')
      if station != "S{from}" { continue }
      for row in sheet.rows {
        if row[0] == "S{to}" { found.push((slip, row[column])) }
      }
    }
  }

  found
}

// Follows every journey on every service: takes a slip, and looks it up on leaving.
fn World.expect_outputs(self) {
  posters = read_pages(saved("posters.html"))
  cards = read_pages(saved("driver-cards.html"))
  sequence = csv.rows(saved("board.csv"), ',')
  expect sequence[0][5..] == List.filled_by(min(@windows, @size() - 1), at => "{at + 1}")
  expect sequence.all(row => row.size == sequence[0].size)
  for from in 0..@size() {
    expect posters[from].heading == "S{from}"
    for to in 0..@size() {
      if to == from { continue }
      [adult, child] = @fares(from, to)
      expect posters[from].rows[1 + to] == ["S{to}", @km(from, to), "¥{adult}", "¥{child}"]
    }
  }

  expect cards.map(sheet => sheet.heading)
    == @services().flat_map(((name, stops)) => List.filled((stops.size - 1).ceil_div(10), name))

  var notes = List.filled(@size(), List<Text>()), shared_marks = List<Bool>()
  for (name, stops) in @services() {
    sheets = cards.filter(sheet => sheet.heading == name)
    rows = sequence.filter(row => row[0] == name)
    expect rows.size == 2 * stops.size
    slips = List.filled_by(stops.size - 1, at => rows[2 * at][3].to_int() else panic("no slip"))
    expect Set.of(slips).size == min(@windows, slips.size)
    for entry, slip in slips {
      expect 1 <= slip <= @windows
      notes[stops[entry]].push("{slip}|{name}")
      for exit in entry + 1..stops.size {
        [adult, child] = @fares(stops[entry], stops[exit])
        expect rows[2 * exit][2] == "S{stops[exit]}"
        expect rows[2 * exit][4 + slip] == "{adult}" and rows[2 * exit + 1][4 + slip] == "{child}"
        expect find_on_card(sheets, stops[entry], stops[exit]) == [("{slip}", "{adult}|{child}")]
      }
    }

    var listing = "Slip numbers for {name}\n"
    for number in 1..=Set.of(slips).size {
      entries = List.filled_by(slips.size, at => at).filter(at => slips[at] == number)
      listing.add(" {"{number}".pad_start(2)}  {entries.map(at => "S{stops[at]}").join(", ")}\n")
    }

    expect saved("report.txt").contains("\n{listing}\n")

    // Each row names its stop and the slip to issue there, and only issued numbers are lit.
    for at, row in rows {
      stop = at / 2
      slip = if stop < slips.size { "{slips[stop]}" } else { "" }
      expect row[1..5] == ["{stop + 1}", "S{stops[stop]}", slip, ["adult", "child"][at % 2]]
      for window, cell in row[5..] { expect cell.is_empty() != slips[..stop].has(window + 1) }
    }

    shared_marks.extend(slips.map(slip => slips.count(each => each == slip) > 1))

    // The card has no other fares, and its stops are in the order of the route.
    cells = sheets.flat_map(sheet => sheet.rows[1..].flat_map(row => copy row[1..]))
    expect cells.count(cell => not cell.is_empty()) == stops.size * (stops.size - 1) / 2
    expect sheets.flat_map(sheet => copy sheet.rows[0][1..])
      == List.filled_by(slips.size, entry => "{slips[entry]}|S{stops[entry]}")
    for at, sheet in sheets {
      expect sheet.rows[1..].map(row => row[0]) == stops[10 * at + 1..].map(to => "S{to}")
    }
  }

  expect posters.map(poster => poster.notes) == notes
  for at, poster in posters {
    if not notes[at].is_empty() {
      expect poster.notes_heading == "整理券番号 Your slip number from S{at}"
    }
  }

  slip_tags = saved("driver-cards.html").split_text("<span class='slip")
  expect slip_tags[1..].map(tag => tag.starts_with(" shared")) == shared_marks
}

// A refusal names more stops than there are windows, and no two of them may share. Returns the
// most windows that any service is said to need.
fn World.expect_refusals(self, report: Str) -> Int {
  lines = report.lines()
  var most_needed = 0
  for (name, stops) in @services() {
    at = lines.find_where(line => line.starts_with("Too few windows for {name}:")) else continue
    names = lines[at + 1].trim_prefix("  No two of these can share a number: ").split_text(", ")
    apart = names.map(station => stops.find_where(to => station == "S{to}") else panic("no stop"))
    expect apart.size > @windows and lines[at].ends_with("it needs {apart.size}")
    for later, b in apart {
      expect b < stops.size - 1 and apart[..later].all(a => not @may_share(stops, a, b))
    }

    most_needed = max(most_needed, apart.size)
  }

  most_needed
}

// Builds the line, and returns whether it fitted the board.
fn World.build(self) -> Bool {
  result = run_command("build line.json out")
  @expect_anomalies(result.stdout)
  @expect_minimum_notice(result.stdout)
  @expect_groups(result.stdout)
  if result.exit_code == 0 {
    expect saved("report.txt") == result.stdout
    @expect_outputs()
    return true
  }

  expect result.exit_code == 1 and read_file("out/board.csv") is none
  needed = @expect_refusals(result.stdout)
  expect needed > @windows

  // A board of the size that the report asks for is enough.
  larger = World { ..self, windows: needed }
  write_file("line.json", larger.file())
  expect run_command("build line.json out").exit_code == 0
  larger.expect_outputs()
  false
}

fn short_line(stops: [Stop], specials: [Special?], tariff: Tariff, windows: Int) -> World {
  World {
    stops,
    specials: specials
      .filter_map(drawn => drawn)
      .map(drawn => Special { ..drawn, one: drawn.one % 8, other: drawn.other % 8 }),
    tariff,
    windows,
  }
}

// Adds each drawn group that's on the line and shares no station with an earlier one.
fn World.with_groups(self, drawn: [(Place, Few)]) -> World {
  var groups = List<Span>()
  for (first, more) in drawn {
    last = min(first + 1 + more, @size() - 1)
    if first < last and groups.all(span => span.last < first or last < span.first) {
      groups.push(Span { first, last })
    }
  }

  World { ..self, groups: groups.sorted_by(span => span.first) }
}

fn World.fits(self) -> Bool { @services().all(((_, route)) => @can_number(route, [])) }

test "the board, the posters, the cards and the report agree with the model" (
  stops: [Stop; 8],
  missing_stations: Place,
  specials: [Special?; 3],
  tariff: Tariff,
  extra_windows: Place,
) with scenarios {
  world = short_line(stops[..max(2, 8 - missing_stations)], specials, tariff, 1 + extra_windows)
  scenarios.run(main.main, autostart: false, files: [("line.json", world.file())], () => {
    expect world.build() == world.fits()
  })
}

test "so do those of a line with fare groups" (
  stops: [Stop; 8],
  missing_stations: Few,
  specials: [Special?; 6],
  tariff: Tariff,
  extra_windows: Few,
  groups: [(Place, Few); 3],
) with scenarios {
  plain = short_line(stops[..8 - missing_stations], specials, tariff, 1 + extra_windows)
  world = plain.with_groups(groups)
  scenarios.run(main.main, autostart: false, files: [("line.json", world.file())], () => {
    expect world.build() == world.fits()
  })
}

// There are too many numberings to try here. But the files show that a line fits, and the stops
// that a refusal names show that it can't.
test "so do those of a line whose cards have two or three sheets" (
  stops: [Stop; 24],
  missing_stations: [Few; 4],
  specials: [Special; 6],
  tariff: Tariff,
  missing_windows: FarPlace,
) with scenarios {
  set_time_limit(120s)
  world = World {
    stops: copy stops[..24 - missing_stations.sum()],
    specials: copy specials[..],
    tariff,
    windows: 24 - missing_windows,
  }

  scenarios.run(main.main, autostart: false, files: [("line.json", world.file())], () => {
    _ = world.build()
  })
}

// Every group, with the lone stations too.
fn World.all_groups(self) -> List<Span> {
  var spans = List.filled_by(@size(), at => @group_of(at))
  spans.dedup()
  spans
}

fn World.regrouped(self, spans: [Span]) -> World {
  World { ..self, groups: spans.filter(span => span.first < span.last) }
}

// Every way to join two neighbouring groups, from the start of the line.
fn World.ways_to_join(self) -> List<World> {
  spans = @all_groups()
  List.filled_by(spans.size - 1, at => {
    joined = Span { first: spans[at].first, last: spans[at + 1].last }
    @regrouped(spans[..at] + [joined] + spans[at + 2..])
  })
}

// Every way to split a group without splitting one of the file's, from the start of the line.
fn World.ways_to_undo(self, file: World) -> List<World> {
  var worlds = List<World>()
  for at, span in @groups {
    for last in span.first..span.last {
      if file.group_of(last) == file.group_of(last + 1) { continue }
      halves = [Span { ..span, last }, Span { ..span, first: last + 1 }]
      worlds.push(@regrouped(@groups[..at] + halves + @groups[at + 1..]))
    }
  }

  worlds
}

fn first_cheapest(worlds: [World]) -> World? {
  lowest = try worlds.map(world => world.total_cut()).min()
  worlds.first_where(world => world.total_cut() == lowest)
}

fn World.proposal(self) -> World {
  var world = self
  while not world.fits() {
    world = first_cheapest(world.ways_to_join()) else panic("no join")
  }

  while first_cheapest(world.ways_to_undo(self).filter(split => split.fits())) is some(split) {
    world = split
  }

  world
}

fn World.expect_proposal(self) {
  proposal = @proposal()
  entries = proposal.groups.map(span => "\{\"from\": \"S{span.first}\", \"to\": \"S{span.last}\"}")
  advice = if @fits() {
    "Every service already fits."
  } else {
    "\"fare_groups\": [{entries.join(", ")}]"
  }

  scenarios.run(main.main, autostart: false, files: [("given.json", @file())], () => {
    result = run_command("fit given.json")
    write_file("line.json", proposal.file())
    expect proposal.build()
    expect result == CommandResult { stdout: "{advice}\n\n{saved("report.txt")}" }
  })
}

test "fit proposes the model's groups, and prints the report of a file that has them" (
  stops: [Stop; 8],
  missing_stations: Few,
  specials: [Special?; 6],
  tariff: Tariff,
  extra_windows: Few,
  groups: [(Place, Few)?; 2],
) with scenarios {
  plain = short_line(stops[..8 - missing_stations], specials, tariff, 1 + extra_windows)
  plain.with_groups(groups.filter_map(drawn => drawn)).expect_proposal()
}
