// The owner's worked examples of fare groups and the minimum for children, run through the real
// main.
import server/scenarios { CommandResult, read_file, run_command }
import ./main

data Kawa {
  km: List<Int>,
  windows: Int = 3,
  names: List<Text> = ["A", "B", "C", "D", "E", "F"],
  bands: List<(Int, Int)> = [(3, 180), (6, 250), (9, 330), (12, 420), (15, 520)],
  groups: List<(Text, Text)> = [],
  special_fares: Text = "",
  min_child_yen: Text? = none,
  runs_up: Bool = true,
}

fn Kawa.file(self) -> Text {
  stops = @names[..@km.size].map(name => "\"{name}\"")
  stations = List.filled_by(@km.size, at => "\{\"name\": {stops[at]}, \"km\": {@km[at]}}")
  bands = @bands.map(((km, yen)) => "\{\"up_to_km\": {km}, \"yen\": {yen}}")
  groups = @groups.map(((from, to)) => "\{\"from\": \"{from}\", \"to\": \"{to}\"}")
  minimum = if @min_child_yen is some(yen) { "\"min_child_yen\": {yen}," } else { "" }
  up = ", \{\"name\": \"Up\", \"stops\": [{stops.reversed().join(", ")}]}"
  """
    \{"name": "Kawa Line", "windows": {@windows}, "stations": [{stations.join(", ")}],
    "bands": [{bands.join(", ")}],
    "special_fares": [{@special_fares}],
    "fare_groups": [{groups.join(", ")}],
    "child_rounding": \{"round": "up", "to_yen": 10}, {minimum}
    "services": [\{"name": "Down", "stops": [{stops.join(", ")}]}{if @runs_up { up } else { "" }}]}
    """
}

fn Kawa.expect_result(self, command: Str, expected: CommandResult) {
  scenarios.run(main.main, autostart: false, files: [("line.json", @file())], () => {
    expect run_command(command) == expected
    if command.starts_with("build") { expect read_file("fares/report.txt") == expected.stdout }
  })
}

test "a group lets a line fit, and its cuts are reported" with scenarios {
  stdout = """
    Kawa Line
    5 stations, 20 journeys, 3 windows

    Slip numbers for Down
      1  A
      2  B, C
      3  D

    Slip numbers for Up
      1  E
      2  D
      3  C, B

    Fare groups
      B to C

    Fares cut by groups: ¥160 in all
      Between A and C: adult ¥250 to ¥180, child ¥130 to ¥90
      Between B and E: adult ¥420 to ¥330, child ¥210 to ¥170

    Journeys that cost more than a longer one
      From C, adult: ¥250 to D (4.0 km), but ¥180 to A (5.0 km)
      From C, child: ¥130 to D (4.0 km), but ¥90 to A (5.0 km)

    """
  line = Kawa { km: [0, 3, 5, 9, 13], groups: [("C", "B")] }
  line.expect_result("build line.json fares", CommandResult { stdout })
}

test "a group spreads the lowest special fares, for adults and children apart" with scenarios {
  stdout = """
    Kawa Line
    5 stations, 20 journeys, 3 windows

    Slip numbers for Down
      1  A
      2  B
      3  C, D

    Fare groups
      B to D

    Fares cut by groups: ¥470 in all
      Between A and B: adult ¥250 to ¥200, child ¥130 to ¥50
      Between A and C: adult ¥200 to ¥200, child ¥100 to ¥50
      Between A and D: adult ¥300 to ¥200, child ¥50 to ¥50
      Between B and D: adult ¥250 to ¥180, child ¥130 to ¥90
      Between B and E: adult ¥420 to ¥250, child ¥210 to ¥130
      Between C and E: adult ¥330 to ¥250, child ¥170 to ¥130

    Journeys that cost more than a longer one
      From B, child: ¥90 to C (2.0 km), but ¥50 to A (4.0 km)
      From C, child: ¥90 to B (2.0 km), but ¥50 to A (6.0 km)
      From C, child: ¥90 to D (2.0 km), but ¥50 to A (6.0 km)
      From D, adult: ¥250 to E (6.0 km), but ¥200 to A (8.0 km)
      From D, child: ¥90 to B (4.0 km), but ¥50 to A (8.0 km)
      From D, child: ¥90 to C (2.0 km), but ¥50 to A (8.0 km)
      From D, child: ¥130 to E (6.0 km), but ¥50 to A (8.0 km)

    """
  special_fares = """
    \{"between": ["A", "C"], "yen": 200}, \{"between": ["A", "D"], "yen": 300, "child_yen": 50}
    """
  line = Kawa { km: [0, 4, 6, 8, 14], groups: [("B", "D")], special_fares, runs_up: false }
  line.expect_result("check line.json", CommandResult { stdout })
}

test "groups are reported even when windows are too few" with scenarios {
  stdout = """
    Kawa Line
    5 stations, 20 journeys, 2 windows

    Too few windows for Down: it needs 3
      No two of these can share a number: A, B, D

    Too few windows for Up: it needs 3
      No two of these can share a number: E, D, C

    Fare groups
      B to C

    Fares cut by groups: ¥160 in all
      Between A and C: adult ¥250 to ¥180, child ¥130 to ¥90
      Between B and E: adult ¥420 to ¥330, child ¥210 to ¥170

    Journeys that cost more than a longer one
      From C, adult: ¥250 to D (4.0 km), but ¥180 to A (5.0 km)
      From C, child: ¥130 to D (4.0 km), but ¥90 to A (5.0 km)

    """
  stderr =
    "fareboard: the board has too few windows for Down, Up. Try `fareboard fit` for fare groups\n"
  line = Kawa { km: [0, 3, 5, 9, 13], windows: 2, groups: [("B", "C")] }
  line.expect_result("check line.json", CommandResult { exit_code: 1, stdout, stderr })
}

test "groups that share a station are a mistake" with scenarios {
  stderr =
    "fareboard: fare group from C to E: it overlaps another, and a station can only be in one\n"
  line = Kawa { km: [0, 3, 5, 9, 13], windows: 4, groups: [("A", "C"), ("C", "E")] }
  line.expect_result("{each("check", "fit")} line.json", CommandResult { exit_code: 1, stderr })
}

test "fit proposes a group, and prints the report for it" with scenarios {
  stdout = """
    "fare_groups": [\{"from": "桜田", "to": "川原"}]

    Kawa Line
    5 stations, 20 journeys, 3 windows

    Slip numbers for Down
      1  山吹
      2  桜田, 川原
      3  杉沢

    Slip numbers for Up
      1  滝見
      2  杉沢
      3  川原, 桜田

    Fare groups
      桜田 to 川原

    Fares cut by groups: ¥220 in all
      Between 山吹 and 川原: adult ¥250 to ¥180, child ¥130 to ¥90
      Between 桜田 and 杉沢: adult ¥250 to ¥180, child ¥130 to ¥90
      Between 桜田 and 滝見: adult ¥330 to ¥250, child ¥170 to ¥130

    No journey costs more than a longer one.

    """
  line = Kawa { km: [0, 3, 6, 9, 12], names: ["山吹", "桜田", "川原", "杉沢", "滝見"] }
  line.expect_result("fit line.json", CommandResult { stdout })
}

test "fit keeps the file's own groups" with scenarios {
  stdout = """
    "fare_groups": [\{"from": "A", "to": "B"}, \{"from": "C", "to": "D"}]

    Kawa Line
    6 stations, 30 journeys, 3 windows

    Slip numbers for Down
      1  A, B
      2  C, D
      3  E

    Fare groups
      A to B
      C to D

    Fares cut by groups: ¥620 in all
      Between A and C: adult ¥250 to ¥180, child ¥130 to ¥90
      Between A and D: adult ¥330 to ¥180, child ¥170 to ¥90
      Between B and D: adult ¥330 to ¥180, child ¥170 to ¥90
      Between C and E: adult ¥330 to ¥250, child ¥170 to ¥130
      Between C and F: adult ¥420 to ¥250, child ¥210 to ¥130

    Journeys that cost more than a longer one
      From D, adult: ¥250 to C (4.0 km), but ¥180 to A (8.0 km)
      From D, adult: ¥250 to E (4.0 km), but ¥180 to A (8.0 km)
      From D, adult: ¥250 to F (6.0 km), but ¥180 to A (8.0 km)
      From D, child: ¥130 to C (4.0 km), but ¥90 to A (8.0 km)
      From D, child: ¥130 to E (4.0 km), but ¥90 to A (8.0 km)
      From D, child: ¥130 to F (6.0 km), but ¥90 to A (8.0 km)

    """
  line = Kawa { km: [0, 1, 4, 8, 12, 14], groups: [("A", "B")], runs_up: false }
  line.expect_result("fit line.json", CommandResult { stdout })
}

test "fit proposes nothing for a line that already fits" with scenarios {
  stdout = """
    Every service already fits.

    Kawa Line
    4 stations, 12 journeys, 3 windows

    Slip numbers for Down
      1  A
      2  B
      3  C

    Slip numbers for Up
      1  D
      2  C
      3  B

    Fare groups
      B to C

    Groups cut no fare.

    No journey costs more than a longer one.

    """
  line = Kawa { km: [0, 4, 5, 9], groups: [("B", "C")] }
  line.expect_result("fit line.json", CommandResult { stdout })
}

test "fit can make the whole line one group" with scenarios {
  stdout = """
    "fare_groups": [\{"from": "A", "to": "D"}]

    Kawa Line
    4 stations, 12 journeys, 1 window

    Slip numbers for Down
      1  A, B, C

    Slip numbers for Up
      1  D, C, B

    Fare groups
      A to D

    Fares cut by groups: ¥680 in all
      Between A and C: adult ¥330 to ¥180, child ¥170 to ¥90
      Between A and D: adult ¥420 to ¥180, child ¥210 to ¥90
      Between B and C: adult ¥250 to ¥180, child ¥130 to ¥90
      Between B and D: adult ¥330 to ¥180, child ¥170 to ¥90
      Between C and D: adult ¥250 to ¥180, child ¥130 to ¥90

    No journey costs more than a longer one.

    """
  line = Kawa { km: [0, 3, 7, 12], windows: 1 }
  line.expect_result("fit line.json", CommandResult { stdout })
}

fn kawa_with_minimum(yen: Str) -> Kawa {
  Kawa { km: [0, 3, 5, 9, 13], min_child_yen: yen, runs_up: false }
}

test "a group's lowest child fare is a raised one" with scenarios {
  stdout = """
    Kawa Line
    5 stations, 20 journeys, 3 windows

    Slip numbers for Down
      1  A
      2  B, C
      3  D

    Fare groups
      B to C

    Fares cut by groups: ¥160 in all
      Between A and C: adult ¥250 to ¥180, child ¥130 to ¥100
      Between B and E: adult ¥420 to ¥330, child ¥210 to ¥170

    Journeys that cost more than a longer one
      From C, adult: ¥250 to D (4.0 km), but ¥180 to A (5.0 km)
      From C, child: ¥130 to D (4.0 km), but ¥100 to A (5.0 km)

    """
  line = Kawa { ..kawa_with_minimum("100"), groups: [("B", "C")] }
  line.expect_result("build line.json fares", CommandResult { stdout })
}

test "the minimum isn't rounded, and raises half of a special fare too" with scenarios {
  stdout = """
    Kawa Line
    5 stations, 20 journeys, 4 windows

    Slip numbers for Down
      1  A
      2  B
      3  C
      4  D

    Journeys that cost more than a longer one
      From A, adult: ¥250 to C (5.0 km), but ¥200 to E (13.0 km)
      From A, adult: ¥330 to D (9.0 km), but ¥200 to E (13.0 km)
      From A, child: ¥170 to D (9.0 km), but ¥135 to E (13.0 km)
      From E, adult: ¥420 to B (10.0 km), but ¥200 to A (13.0 km)
      From E, adult: ¥330 to C (8.0 km), but ¥200 to A (13.0 km)
      From E, adult: ¥250 to D (4.0 km), but ¥200 to A (13.0 km)
      From E, child: ¥210 to B (10.0 km), but ¥135 to A (13.0 km)
      From E, child: ¥170 to C (8.0 km), but ¥135 to A (13.0 km)

    """
  special_fares = `{"between": ["A", "E"], "yen": 200}`
  line = Kawa { ..kawa_with_minimum("135"), windows: 4, special_fares }
  line.expect_result("check line.json", CommandResult { stdout })
}

test "a child's own fare stays below the minimum, and a group spreads it" with scenarios {
  stdout = """
    Kawa Line
    5 stations, 20 journeys, 3 windows

    Slip numbers for Down
      1  A
      2  B, C
      3  D

    Fare groups
      B to C

    Fares cut by groups: ¥160 in all
      Between A and C: adult ¥250 to ¥180, child ¥130 to ¥50
      Between B and E: adult ¥420 to ¥330, child ¥210 to ¥170

    Journeys that cost more than a longer one
      From B, child: ¥100 to C (2.0 km), but ¥50 to A (3.0 km)
      From C, adult: ¥250 to D (4.0 km), but ¥180 to A (5.0 km)
      From C, child: ¥100 to B (2.0 km), but ¥50 to A (5.0 km)
      From C, child: ¥130 to D (4.0 km), but ¥50 to A (5.0 km)

    """
  special_fares = `{"between": ["A", "B"], "yen": 180, "child_yen": 50}`
  line = Kawa { ..kawa_with_minimum("100"), groups: [("B", "C")], special_fares }
  line.expect_result("check line.json", CommandResult { stdout })
}

// A and B can share its one window only if a child's half fare from A to C stays at ¥90.
fn short_kawa_with_minimum(yen: Str) -> Kawa {
  special_fares = `{"between": ["B", "C"], "yen": 180, "child_yen": 90}`
  Kawa { ..kawa_with_minimum(yen), km: [0, 1, 3], windows: 1, special_fares }
}

test "a minimum can stop two stations from sharing" with scenarios {
  stdout = """
    Kawa Line
    3 stations, 6 journeys, 1 window

    Too few windows for Down: it needs 2
      No two of these can share a number: A, B

    Journeys that cost more than a longer one
      From B, child: ¥100 to A (1.0 km), but ¥90 to C (2.0 km)

    """
  stderr =
    "fareboard: the board has too few windows for Down. Try `fareboard fit` for fare groups\n"
  line = short_kawa_with_minimum("100")
  line.expect_result("check line.json", CommandResult { exit_code: 1, stdout, stderr })
}

test "fit works from the raised fares" with scenarios {
  stdout = """
    "fare_groups": [\{"from": "A", "to": "B"}]

    Kawa Line
    3 stations, 6 journeys, 1 window

    Slip numbers for Down
      1  A, B

    Fare groups
      A to B

    Fares cut by groups: ¥0 in all
      Between A and C: adult ¥180 to ¥180, child ¥100 to ¥90

    Journeys that cost more than a longer one
      From A, child: ¥100 to B (1.0 km), but ¥90 to C (3.0 km)
      From B, child: ¥100 to A (1.0 km), but ¥90 to C (2.0 km)

    """
  short_kawa_with_minimum("100").expect_result("fit line.json", CommandResult { stdout })
}

test "a minimum of 0 raises nothing" with scenarios {
  stdout = """
    Kawa Line
    3 stations, 6 journeys, 1 window

    Slip numbers for Down
      1  A, B

    No journey costs more than a longer one.

    """
  short_kawa_with_minimum("0").expect_result("check line.json", CommandResult { stdout })
}

test "a negative or fractional minimum is a mistake" with scenarios {
  (yen, problem) = each(("-10", "can't be negative"), ("99.5", "must be a whole number"))
  stderr = "fareboard: line 5: \"min_child_yen\": {problem}\n"
  line = Kawa { ..kawa_with_minimum(yen), windows: 4 }
  line.expect_result("check line.json", CommandResult { exit_code: 1, stderr })
}

fn three_stations() -> Kawa {
  Kawa { km: [0, 1, 5], windows: 2, bands: [(3, 180), (6, 250)], runs_up: false }
}

test "the report says when a mistyped minimum charges children the adult's fare" with scenarios {
  stdout = """
    Kawa Line
    3 stations, 6 journeys, 2 windows

    Slip numbers for Down
      1  A
      2  B

    With a minimum of ¥1,000, a child pays the adult's fare on 6 journeys.

    No journey costs more than a longer one.

    """
  line = Kawa { ..three_stations(), min_child_yen: "1000" }
  line.expect_result("build line.json fares", CommandResult { stdout })
}

test "an adult's fare that equals the minimum is counted" with scenarios {
  stdout = """
    Kawa Line
    3 stations, 6 journeys, 2 windows

    Slip numbers for Down
      1  A
      2  B

    With a minimum of ¥180, a child pays the adult's fare on 2 journeys.

    No journey costs more than a longer one.

    """
  line = Kawa { ..three_stations(), min_child_yen: "180" }
  line.expect_result("check line.json", CommandResult { stdout })
}

test "nothing is said of a minimum that's below every fare, or of rounding alone" with scenarios {
  stdout = """
    Kawa Line
    3 stations, 6 journeys, 2 windows

    Slip numbers for Down
      1  A
      2  B

    No journey costs more than a longer one.

    """
  just_below = Kawa { ..three_stations(), min_child_yen: "179" }
  rounded_up = Kawa { ..three_stations(), bands: [(3, 10), (6, 250)] }
  each(just_below, rounded_up).expect_result("check line.json", CommandResult { stdout })
}

test "a child's own fare is counted if it's the adult's, unless it's free or above the minimum"
    with scenarios {
  stdout = """
    Kawa Line
    4 stations, 12 journeys, 3 windows

    Slip numbers for Down
      1  A
      2  B
      3  C

    With a minimum of ¥100, a child pays the adult's fare on 2 journeys.

    No journey costs more than a longer one.

    """
  special_fares = """
    \{"between": ["A", "B"], "yen": 0}, \{"between": ["B", "C"], "yen": 100, "child_yen": 30},
    \{"between": ["C", "D"], "yen": 90, "child_yen": 90},
    \{"between": ["A", "D"], "yen": 200, "child_yen": 200}
    """
  line = Kawa {
    ..kawa_with_minimum("100"),
    km: [0, 1, 2, 3],
    bands: [(3, 180), (6, 250)],
    special_fares,
  }

  line.expect_result("check line.json", CommandResult { stdout })
}

// An adult pays less than the minimum between A and B.
fn kawa_with_cheap_band() -> Kawa {
  bands: List<(Int, Int)> = [(1, 80), (3, 180), (6, 250), (9, 330)]
  Kawa { ..kawa_with_minimum("100"), km: [0, 1, 3, 7], bands }
}

test "full fares for children are counted after groups" with scenarios {
  stdout = """
    Kawa Line
    4 stations, 12 journeys, 3 windows

    Slip numbers for Down
      1  A
      2  B
      3  C

    Fare groups
      B to C

    Fares cut by groups: ¥100 in all
      Between A and C: adult ¥180 to ¥80, child ¥100 to ¥80

    With a minimum of ¥100, a child pays the adult's fare on 4 journeys.

    Journeys that cost more than a longer one
      From C, adult: ¥180 to B (2.0 km), but ¥80 to A (3.0 km)
      From C, child: ¥100 to B (2.0 km), but ¥80 to A (3.0 km)

    """
  line = Kawa { ..kawa_with_cheap_band(), groups: [("B", "C")] }
  line.expect_result("check line.json", CommandResult { stdout })
}

test "full fares for children are reported even when windows are too few" with scenarios {
  stdout = """
    Kawa Line
    4 stations, 12 journeys, 1 window

    Too few windows for Down: it needs 2
      No two of these can share a number: A, B

    With a minimum of ¥100, a child pays the adult's fare on 2 journeys.

    No journey costs more than a longer one.

    """
  stderr =
    "fareboard: the board has too few windows for Down. Try `fareboard fit` for fare groups\n"
  line = Kawa { ..kawa_with_cheap_band(), windows: 1 }
  line.expect_result("check line.json", CommandResult { exit_code: 1, stdout, stderr })
}

test "fit reports full fares for children too" with scenarios {
  stdout = """
    "fare_groups": [\{"from": "A", "to": "B"}]

    Kawa Line
    4 stations, 12 journeys, 1 window

    Slip numbers for Down
      1  A, B, C

    Fare groups
      A to B

    Fares cut by groups: ¥80 in all
      Between A and D: adult ¥330 to ¥250, child ¥170 to ¥130

    With a minimum of ¥100, a child pays the adult's fare on 2 journeys.

    No journey costs more than a longer one.

    """
  line = Kawa { ..kawa_with_cheap_band(), windows: 1 }
  line.expect_result("fit line.json", CommandResult { stdout })
}
