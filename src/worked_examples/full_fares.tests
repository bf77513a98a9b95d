// The owner's examples of the report's count of journeys on which a child pays the adult's fare.
import server/scenarios { CommandResult }
import ./kawa_line { Kawa }

fn three_stations_one_way() -> Kawa {
  Kawa { km: [0, 1, 5], windows: 2, bands: [(3, 180), (6, 250)], runs_up: false }
}

// An adult pays less than the minimum between A and B.
fn band_below_minimum_one_way() -> Kawa {
  bands: List<(Int, Int)> = [(1, 80), (3, 180), (6, 250), (9, 330)]
  Kawa { km: [0, 1, 3, 7], bands, min_child_yen: "100", runs_up: false }
}

test "the report says when a mistyped minimum charges children the adult's fare" with scenarios {
  stdout = """
    Kawa Line
    3 stations, 6 journeys, 2 windows

    Slip numbers for Down
      1  A
      2  B

    With a minimum of ¥1,000, a child pays the adult's fare on 6 journeys.

    No journey costs more than a longer one.

    """
  line = Kawa { ..three_stations_one_way(), min_child_yen: "1000" }
  line.expect_result("build line.json fares", CommandResult { stdout })
}

test "an adult's fare that equals the minimum is counted" with scenarios {
  stdout = """
    Kawa Line
    3 stations, 6 journeys, 2 windows

    Slip numbers for Down
      1  A
      2  B

    With a minimum of ¥180, a child pays the adult's fare on 2 journeys.

    No journey costs more than a longer one.

    """
  line = Kawa { ..three_stations_one_way(), min_child_yen: "180" }
  line.expect_result("check line.json", CommandResult { stdout })
}

test "nothing is said of a minimum that's below every fare, or of rounding alone" with scenarios {
  stdout = """
    Kawa Line
    3 stations, 6 journeys, 2 windows

    Slip numbers for Down
      1  A
      2  B

    No journey costs more than a longer one.

    """
  just_below = Kawa { ..three_stations_one_way(), min_child_yen: "179" }
  rounded_up = Kawa { ..three_stations_one_way(), bands: [(3, 10), (6, 250)] }
  each(just_below, rounded_up).expect_result("check line.json", CommandResult { stdout })
}

test "a child's own fare is counted if it's the adult's, unless it's free or above the minimum"
    with scenarios {
  stdout = """
    Kawa Line
    4 stations, 12 journeys, 3 windows

    Slip numbers for Down
      1  A
      2  B
      3  C

    With a minimum of ¥100, a child pays the adult's fare on 2 journeys.

    No journey costs more than a longer one.

    """
  special_fares = """
    \{"between": ["A", "B"], "yen": 0}, \{"between": ["B", "C"], "yen": 100, "child_yen": 30},
    \{"between": ["C", "D"], "yen": 90, "child_yen": 90},
    \{"between": ["A", "D"], "yen": 200, "child_yen": 200}
    """
  line = Kawa {
    km: [0, 1, 2, 3],
    bands: [(3, 180), (6, 250)],
    special_fares,
    min_child_yen: "100",
    runs_up: false,
  }

  line.expect_result("check line.json", CommandResult { stdout })
}

test "full fares for children are counted after groups" with scenarios {
  stdout = """
    Kawa Line
    4 stations, 12 journeys, 3 windows

    Slip numbers for Down
      1  A
      2  B
      3  C

    Fare groups
      B to C

    Fares cut by groups: ¥100 in all
      Between A and C: adult ¥180 to ¥80, child ¥100 to ¥80

    With a minimum of ¥100, a child pays the adult's fare on 4 journeys.

    Journeys that cost more than a longer one
      From C, adult: ¥180 to B (2.0 km), but ¥80 to A (3.0 km)
      From C, child: ¥100 to B (2.0 km), but ¥80 to A (3.0 km)

    """
  line = Kawa { ..band_below_minimum_one_way(), groups: [("B", "C")] }
  line.expect_result("check line.json", CommandResult { stdout })
}

test "full fares for children are reported even when windows are too few" with scenarios {
  stdout = """
    Kawa Line
    4 stations, 12 journeys, 1 window

    Too few windows for Down: it needs 2
      No two of these can share a number: A, B

    With a minimum of ¥100, a child pays the adult's fare on 2 journeys.

    No journey costs more than a longer one.

    """
  stderr =
    "fareboard: the board has too few windows for Down. Try `fareboard fit` for fare groups\n"
  line = Kawa { ..band_below_minimum_one_way(), windows: 1 }
  line.expect_result("check line.json", CommandResult { exit_code: 1, stdout, stderr })
}

test "fit reports full fares for children too" with scenarios {
  stdout = """
    "fare_groups": [\{"from": "A", "to": "B"}]

    Kawa Line
    4 stations, 12 journeys, 1 window

    Slip numbers for Down
      1  A, B, C

    Fare groups
      A to B

    Fares cut by groups: ¥80 in all
      Between A and D: adult ¥330 to ¥250, child ¥170 to ¥130

    With a minimum of ¥100, a child pays the adult's fare on 2 journeys.

    No journey costs more than a longer one.

    """
  line = Kawa { ..band_below_minimum_one_way(), windows: 1 }
  line.expect_result("fit line.json", CommandResult { stdout })
}
