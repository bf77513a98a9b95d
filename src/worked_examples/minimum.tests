// The owner's examples of a minimum fare for children.
import server/scenarios { CommandResult }
import ./kawa_line { Kawa }

fn five_stations_one_way() -> Kawa { Kawa { km: [0, 3, 5, 9, 13], runs_up: false } }

// A and B can share its one window only if a child's half fare from A to C stays at ¥90.
fn one_window_one_way() -> Kawa {
  special_fares = `{"between": ["B", "C"], "yen": 180, "child_yen": 90}`
  Kawa { km: [0, 1, 3], windows: 1, special_fares, runs_up: false }
}

test "a group's lowest child fare is a raised one" with scenarios {
  stdout = """
    Kawa Line
    5 stations, 20 journeys, 3 windows

    Slip numbers for Down
      1  A
      2  B, C
      3  D

    Fare groups
      B to C

    Fares cut by groups: ¥160 in all
      Between A and C: adult ¥250 to ¥180, child ¥130 to ¥100
      Between B and E: adult ¥420 to ¥330, child ¥210 to ¥170

    Journeys that cost more than a longer one
      From C, adult: ¥250 to D (4.0 km), but ¥180 to A (5.0 km)
      From C, child: ¥130 to D (4.0 km), but ¥100 to A (5.0 km)

    """
  line = Kawa { ..five_stations_one_way(), min_child_yen: "100", groups: [("B", "C")] }
  line.expect_result("build line.json fares", CommandResult { stdout })
}

test "the minimum isn't rounded, and raises half of a special fare too" with scenarios {
  stdout = """
    Kawa Line
    5 stations, 20 journeys, 4 windows

    Slip numbers for Down
      1  A
      2  B
      3  C
      4  D

    Journeys that cost more than a longer one
      From A, adult: ¥250 to C (5.0 km), but ¥200 to E (13.0 km)
      From A, adult: ¥330 to D (9.0 km), but ¥200 to E (13.0 km)
      From A, child: ¥170 to D (9.0 km), but ¥135 to E (13.0 km)
      From E, adult: ¥420 to B (10.0 km), but ¥200 to A (13.0 km)
      From E, adult: ¥330 to C (8.0 km), but ¥200 to A (13.0 km)
      From E, adult: ¥250 to D (4.0 km), but ¥200 to A (13.0 km)
      From E, child: ¥210 to B (10.0 km), but ¥135 to A (13.0 km)
      From E, child: ¥170 to C (8.0 km), but ¥135 to A (13.0 km)

    """
  special_fares = `{"between": ["A", "E"], "yen": 200}`
  line = Kawa { ..five_stations_one_way(), min_child_yen: "135", windows: 4, special_fares }
  line.expect_result("check line.json", CommandResult { stdout })
}

test "a child's own fare stays below the minimum, and a group spreads it" with scenarios {
  stdout = """
    Kawa Line
    5 stations, 20 journeys, 3 windows

    Slip numbers for Down
      1  A
      2  B, C
      3  D

    Fare groups
      B to C

    Fares cut by groups: ¥160 in all
      Between A and C: adult ¥250 to ¥180, child ¥130 to ¥50
      Between B and E: adult ¥420 to ¥330, child ¥210 to ¥170

    Journeys that cost more than a longer one
      From B, child: ¥100 to C (2.0 km), but ¥50 to A (3.0 km)
      From C, adult: ¥250 to D (4.0 km), but ¥180 to A (5.0 km)
      From C, child: ¥100 to B (2.0 km), but ¥50 to A (5.0 km)
      From C, child: ¥130 to D (4.0 km), but ¥50 to A (5.0 km)

    """
  special_fares = `{"between": ["A", "B"], "yen": 180, "child_yen": 50}`
  line = Kawa {
    ..five_stations_one_way(),
    min_child_yen: "100",
    groups: [("B", "C")],
    special_fares,
  }

  line.expect_result("check line.json", CommandResult { stdout })
}

test "a minimum can stop two stations from sharing" with scenarios {
  stdout = """
    Kawa Line
    3 stations, 6 journeys, 1 window

    Too few windows for Down: it needs 2
      No two of these can share a number: A, B

    Journeys that cost more than a longer one
      From B, child: ¥100 to A (1.0 km), but ¥90 to C (2.0 km)

    """
  stderr =
    "fareboard: the board has too few windows for Down. Try `fareboard fit` for fare groups\n"
  line = Kawa { ..one_window_one_way(), min_child_yen: "100" }
  line.expect_result("check line.json", CommandResult { exit_code: 1, stdout, stderr })
}

test "fit works from the raised fares" with scenarios {
  stdout = """
    "fare_groups": [\{"from": "A", "to": "B"}]

    Kawa Line
    3 stations, 6 journeys, 1 window

    Slip numbers for Down
      1  A, B

    Fare groups
      A to B

    Fares cut by groups: ¥0 in all
      Between A and C: adult ¥180 to ¥180, child ¥100 to ¥90

    Journeys that cost more than a longer one
      From A, child: ¥100 to B (1.0 km), but ¥90 to C (3.0 km)
      From B, child: ¥100 to A (1.0 km), but ¥90 to C (2.0 km)

    """
  line = Kawa { ..one_window_one_way(), min_child_yen: "100" }
  line.expect_result("fit line.json", CommandResult { stdout })
}

test "a minimum of 0 raises nothing" with scenarios {
  stdout = """
    Kawa Line
    3 stations, 6 journeys, 1 window

    Slip numbers for Down
      1  A, B

    No journey costs more than a longer one.

    """
  line = Kawa { ..one_window_one_way(), min_child_yen: "0" }
  line.expect_result("check line.json", CommandResult { stdout })
}

test "a negative or fractional minimum is a mistake" with scenarios {
  (yen, problem) = each(("-10", "can't be negative"), ("99.5", "must be a whole number"))
  stderr = "fareboard: line 5: \"min_child_yen\": {problem}\n"
  line = Kawa { ..five_stations_one_way(), min_child_yen: yen, windows: 4 }
  line.expect_result("check line.json", CommandResult { exit_code: 1, stderr })
}
