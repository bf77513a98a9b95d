// The owner's examples of fare groups.
import server/scenarios { CommandResult }
import ./kawa_line { Kawa }

test "a group lets a line fit, and its cuts are reported" with scenarios {
  stdout = """
    Kawa Line
    5 stations, 20 journeys, 3 windows

    Slip numbers for Down
      1  A
      2  B, C
      3  D

    Slip numbers for Up
      1  E
      2  D
      3  C, B

    Fare groups
      B to C

    Fares cut by groups: ¥160 in all
      Between A and C: adult ¥250 to ¥180, child ¥130 to ¥90
      Between B and E: adult ¥420 to ¥330, child ¥210 to ¥170

    Journeys that cost more than a longer one
      From C, adult: ¥250 to D (4.0 km), but ¥180 to A (5.0 km)
      From C, child: ¥130 to D (4.0 km), but ¥90 to A (5.0 km)

    """
  line = Kawa { km: [0, 3, 5, 9, 13], groups: [("C", "B")] }
  line.expect_result("build line.json fares", CommandResult { stdout })
}

test "a group spreads the lowest special fares, for adults and children apart" with scenarios {
  stdout = """
    Kawa Line
    5 stations, 20 journeys, 3 windows

    Slip numbers for Down
      1  A
      2  B
      3  C, D

    Fare groups
      B to D

    Fares cut by groups: ¥470 in all
      Between A and B: adult ¥250 to ¥200, child ¥130 to ¥50
      Between A and C: adult ¥200 to ¥200, child ¥100 to ¥50
      Between A and D: adult ¥300 to ¥200, child ¥50 to ¥50
      Between B and D: adult ¥250 to ¥180, child ¥130 to ¥90
      Between B and E: adult ¥420 to ¥250, child ¥210 to ¥130
      Between C and E: adult ¥330 to ¥250, child ¥170 to ¥130

    Journeys that cost more than a longer one
      From B, child: ¥90 to C (2.0 km), but ¥50 to A (4.0 km)
      From C, child: ¥90 to B (2.0 km), but ¥50 to A (6.0 km)
      From C, child: ¥90 to D (2.0 km), but ¥50 to A (6.0 km)
      From D, adult: ¥250 to E (6.0 km), but ¥200 to A (8.0 km)
      From D, child: ¥90 to B (4.0 km), but ¥50 to A (8.0 km)
      From D, child: ¥90 to C (2.0 km), but ¥50 to A (8.0 km)
      From D, child: ¥130 to E (6.0 km), but ¥50 to A (8.0 km)

    """
  special_fares = """
    \{"between": ["A", "C"], "yen": 200}, \{"between": ["A", "D"], "yen": 300, "child_yen": 50}
    """
  line = Kawa { km: [0, 4, 6, 8, 14], groups: [("B", "D")], special_fares, runs_up: false }
  line.expect_result("check line.json", CommandResult { stdout })
}

test "groups are reported even when windows are too few" with scenarios {
  stdout = """
    Kawa Line
    5 stations, 20 journeys, 2 windows

    Too few windows for Down: it needs 3
      No two of these can share a number: A, B, D

    Too few windows for Up: it needs 3
      No two of these can share a number: E, D, C

    Fare groups
      B to C

    Fares cut by groups: ¥160 in all
      Between A and C: adult ¥250 to ¥180, child ¥130 to ¥90
      Between B and E: adult ¥420 to ¥330, child ¥210 to ¥170

    Journeys that cost more than a longer one
      From C, adult: ¥250 to D (4.0 km), but ¥180 to A (5.0 km)
      From C, child: ¥130 to D (4.0 km), but ¥90 to A (5.0 km)

    """
  stderr =
    "fareboard: the board has too few windows for Down, Up. Try `fareboard fit` for fare groups\n"
  line = Kawa { km: [0, 3, 5, 9, 13], windows: 2, groups: [("B", "C")] }
  line.expect_result("check line.json", CommandResult { exit_code: 1, stdout, stderr })
}

test "groups that share a station are a mistake" with scenarios {
  stderr =
    "fareboard: fare group from C to E: it overlaps another, and a station can only be in one\n"
  line = Kawa { km: [0, 3, 5, 9, 13], windows: 4, groups: [("A", "C"), ("C", "E")] }
  line.expect_result("{each("check", "fit")} line.json", CommandResult { exit_code: 1, stderr })
}
