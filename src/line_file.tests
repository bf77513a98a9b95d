import ./fare_rules { SpecialFare }
import ./line { Station }
import ./mistake { Mistake }
import ./report { groups_field }

pub const valid = """
  \{"name": "Test Line", "windows": 4,
  "stations": [\{"name": "A", "km": 1}, \{"name": "ガ", "km": 2.5}, \{"name": "C", "km": 7}],
  "bands": [\{"up_to_km": 3, "yen": 180}, \{"up_to_km": 6, "yen": 230}],
  "special_fares": [\{"between": ["C", "A"], "yen": 200, "child_yen": 50}],
  "child_rounding": \{"round": "up", "to_yen": 10},
  "services": [\{"name": "Up", "stops": ["C", "ガ", "A"]}, \{"name": "Down", "stops": ["A", "C"]}]}
  """

pub fn outcome(source: Str) -> Text {
  _ = parse(source) catch e { return e.message }
  "accepted"
}

// Returns what's wrong with the valid file once `part` of it has been replaced.
pub fn mistake_with(part: Str, replacement: Str) -> Text {
  outcome(valid.replace(part, replacement))
}

// The same, with one of the file's lists emptied. Each list is on a line of its own.
fn mistake_without(list: Str) -> Text {
  row = valid.lines().first_where(row => row.starts_with("\"{list}\"")) else panic("no such list")
  mistake_with(row[..row.size - 1], "\"{list}\": []")
}

test "a valid file becomes a line" {
  line = parse(valid)
  expect line.stations[1] == Station { name: "ガ", km: 2.5 }
  expect line.rules.special_fares == Map.of_pairs([((0, 2), SpecialFare { adult: 200, child: 50 })])
  expect line.services.map(service => service.stops) == [[2, 1, 0], [0, 2]]
  expect parse("\u{feff}{valid}") == line
  expect parse(valid.replace("2.5", `2.5, "romaji": "Ga"`)).stations[1].romaji == "Ga"
}

test "a value of the wrong kind is refused with its place" {
  expect mistake_with("180", "180.5") == `line 3: "bands[0].yen": must be a whole number`
  expect mistake_with("180", "-1") == `line 3: "bands[0].yen": can't be negative`
  expect mistake_with("2.5", "2.5001")
    == `line 2: "stations[1].km": must have at most 3 digits after the point`
  expect mistake_with(": 4", ": 0") == `line 1: "windows": must be at least 1`
  expect mistake_with(": 10", ": 0") == `line 5: "child_rounding.to_yen": must be at least 1 yen`
  expect mistake_with("Test Line", each("\u{3000}", `Test\nLine`))
    == `line 1: "name": must be one line of text, and not blank`
}

fn with_minimum(yen: Str) -> Text {
  valid.replace(`"windows"`, "\"min_child_yen\": {yen}, \"windows\"")
}

test "the minimum for children is an amount of yen, and 0 if it's left out" {
  expect parse(with_minimum("135")).rules.min_child_yen == 135
  expect parse(with_minimum("0")) == parse(valid)
  expect outcome(with_minimum("-10")) == `line 1: "min_child_yen": can't be negative`
  expect outcome(with_minimum("99.5")) == `line 1: "min_child_yen": must be a whole number`
}

test "a file that isn't in the format is refused" {
  expect mistake_with("special_fares", "special")
    == "line 4: the name at column 1 isn't allowed here. Did you mean special_fares?"
  expect mistake_with("2.5", "2.5,") == "must be JSON, but has a syntax error at line 2, column 62"
  expect parse([0x8e, 0x52]) fails Mistake { message: "the file must be saved as UTF-8" }
}

test "stations have to be in order" {
  expect mistake_without("stations") == "a line needs at least two stations"
  expect mistake_with("2.5", each("7", "8")) == "C must be at a higher km than ガ before it"
}

test "bands have to be in order, and cover the line" {
  expect mistake_without("bands") == "a line needs at least one fare band"
  expect mistake_with(": 3,", each(": 6,", ": 7,")) == "band 2 must reach further than band 1"
  expect mistake_with(": 6,", ": 5.999,")
    == "the bands end at 5.999 km, but the line is 6.0 km long"
}

test "a special fare has to be the only one between two stations" {
  expect mistake_without("special_fares") == "accepted"
  expect mistake_with(`["C", "A"]`, `["C", "X"]`)
    == "special fare between C and X: there's no station called X"
  expect mistake_with(`["C", "A"]`, `["C", "C"]`)
    == "special fare between C and C: it needs two different stations"
  expect mistake_with("50}", `50}, {"between": ["A", "C"], "yen": 210}`)
    == "special fare between A and C: these stations already have one"
  expect mistake_with("50}", "200}") == "accepted"
  expect mistake_with("50}", "201}")
    == "special fare between C and A: a child would pay more than an adult"
}

fn with_groups(groups: [(Str, Str)]) -> Text {
  entries = groups.map(((from, to)) => "\{\"from\": \"{from}\", \"to\": \"{to}\"}")
  valid
    .replace(`"km": 7}`, `"km": 5}, {"name": "D", "km": 6}, {"name": "E", "km": 7}`)
    .replace(`"windows"`, "\"fare_groups\": [{entries.join(", ")}], \"windows\"")
}

test "a fare group is two stations, in either order, and all between" {
  expect parse(with_groups([])).joins == [false, false, false, false]
  expect parse(with_groups([("d", "ｶﾞ")])).joins == [false, true, true, false]
  expect parse(with_groups([("C", "E"), ("A", "ガ")])).joins == [true, false, true, true]
}

test "a fare group needs two known stations" {
  expect outcome(with_groups([("A", "X")])) == "fare group from A to X: there's no station called X"
  expect outcome(with_groups([("C", "ｃ")]))
    == "fare group from C to ｃ: it needs at least two stations"
}

test "two fare groups are refused exactly when they share a station" {
  names = ["A", "ガ", "C", "D", "E"]
  (a, b, c, d) = (each(0..5), each(0..5), each(0..5), each(0..5))
  if a == b or c == d { return }
  are_apart = max(a, b) < min(c, d) or max(c, d) < min(a, b)
  overlap = "it overlaps another, and a station can only be in one"
  expect outcome(with_groups([(names[a], names[b]), (names[c], names[d])]))
    == if are_apart { "accepted" } else { "fare group from {names[c]} to {names[d]}: {overlap}" }
}

test "groups are written with the stations' own names, and can be read back" {
  name = `"葛\"城\\ Ｘ"`
  line = parse(with_groups([("E", "c"), ("ガ", "A")]).replace(`"ガ"`, name))
  field = groups_field(line)
  expect field == `"fare_groups": [{"from": "A", "to": ` + name + `}, {"from": "C", "to": "E"}]`
  expect parse(with_groups([]).replace(`"ガ"`, name).replace(`"fare_groups": []`, field)) == line
}

test "a service has to run one way between known stations" {
  expect mistake_without("services") == "a line needs at least one service"
  expect mistake_with("Down", "UP") == "two services are called UP"
  expect mistake_with(`["A", "C"]`, `["A"]`) == "service Down: it needs at least two stops"
  expect mistake_with(`["A", "C"]`, `["A", "X"]`) == "service Down: there's no station called X"
  expect mistake_with(`["A", "C"]`, `["A", "A"]`)
    == "service Down: A can't follow A, since a service runs one way along the line"
  expect mistake_with(`["A", "C"]`, `["A", "C", "ガ"]`)
    == "service Down: ガ can't follow C, since a service runs one way along the line"
}

test "a damaged file is refused, or has a fare for every journey" (position: u16, new_byte: u8?) {
  var source = copy valid.bytes
  at = Int(position) % source.size
  if new_byte is some(byte) { source[at] = byte } else { source.truncate(at) }
  line = parse(source) catch _ { return }
  for from in 0..line.stations.size {
    for to in 0..line.stations.size { _ = line.fare(from, to) }
  }
}
