// The owner's examples of what `fit` proposes.
import server/scenarios { CommandResult }
import ./kawa_line { Kawa }

test "fit proposes a group, and prints the report for it" with scenarios {
  stdout = """
    "fare_groups": [\{"from": "桜田", "to": "川原"}]

    Kawa Line
    5 stations, 20 journeys, 3 windows

    Slip numbers for Down
      1  山吹
      2  桜田, 川原
      3  杉沢

    Slip numbers for Up
      1  滝見
      2  杉沢
      3  川原, 桜田

    Fare groups
      桜田 to 川原

    Fares cut by groups: ¥220 in all
      Between 山吹 and 川原: adult ¥250 to ¥180, child ¥130 to ¥90
      Between 桜田 and 杉沢: adult ¥250 to ¥180, child ¥130 to ¥90
      Between 桜田 and 滝見: adult ¥330 to ¥250, child ¥170 to ¥130

    No journey costs more than a longer one.

    """
  line = Kawa { km: [0, 3, 6, 9, 12], names: ["山吹", "桜田", "川原", "杉沢", "滝見"] }
  line.expect_result("fit line.json", CommandResult { stdout })
}

test "fit keeps the file's own groups" with scenarios {
  stdout = """
    "fare_groups": [\{"from": "A", "to": "B"}, \{"from": "C", "to": "D"}]

    Kawa Line
    6 stations, 30 journeys, 3 windows

    Slip numbers for Down
      1  A, B
      2  C, D
      3  E

    Fare groups
      A to B
      C to D

    Fares cut by groups: ¥620 in all
      Between A and C: adult ¥250 to ¥180, child ¥130 to ¥90
      Between A and D: adult ¥330 to ¥180, child ¥170 to ¥90
      Between B and D: adult ¥330 to ¥180, child ¥170 to ¥90
      Between C and E: adult ¥330 to ¥250, child ¥170 to ¥130
      Between C and F: adult ¥420 to ¥250, child ¥210 to ¥130

    Journeys that cost more than a longer one
      From D, adult: ¥250 to C (4.0 km), but ¥180 to A (8.0 km)
      From D, adult: ¥250 to E (4.0 km), but ¥180 to A (8.0 km)
      From D, adult: ¥250 to F (6.0 km), but ¥180 to A (8.0 km)
      From D, child: ¥130 to C (4.0 km), but ¥90 to A (8.0 km)
      From D, child: ¥130 to E (4.0 km), but ¥90 to A (8.0 km)
      From D, child: ¥130 to F (6.0 km), but ¥90 to A (8.0 km)

    """
  line = Kawa { km: [0, 1, 4, 8, 12, 14], groups: [("A", "B")], runs_up: false }
  line.expect_result("fit line.json", CommandResult { stdout })
}

test "fit proposes nothing for a line that already fits" with scenarios {
  stdout = """
    Every service already fits.

    Kawa Line
    4 stations, 12 journeys, 3 windows

    Slip numbers for Down
      1  A
      2  B
      3  C

    Slip numbers for Up
      1  D
      2  C
      3  B

    Fare groups
      B to C

    Groups cut no fare.

    No journey costs more than a longer one.

    """
  line = Kawa { km: [0, 4, 5, 9], groups: [("B", "C")] }
  line.expect_result("fit line.json", CommandResult { stdout })
}

test "fit can make the whole line one group" with scenarios {
  stdout = """
    "fare_groups": [\{"from": "A", "to": "D"}]

    Kawa Line
    4 stations, 12 journeys, 1 window

    Slip numbers for Down
      1  A, B, C

    Slip numbers for Up
      1  D, C, B

    Fare groups
      A to D

    Fares cut by groups: ¥680 in all
      Between A and C: adult ¥330 to ¥180, child ¥170 to ¥90
      Between A and D: adult ¥420 to ¥180, child ¥210 to ¥90
      Between B and C: adult ¥250 to ¥180, child ¥130 to ¥90
      Between B and D: adult ¥330 to ¥180, child ¥170 to ¥90
      Between C and D: adult ¥250 to ¥180, child ¥130 to ¥90

    No journey costs more than a longer one.

    """
  line = Kawa { km: [0, 3, 7, 12], windows: 1 }
  line.expect_result("fit line.json", CommandResult { stdout })
}

test "fit undoes the joins that it turns out not to need" with scenarios {
  stdout = """
    "fare_groups": [\{"from": "A", "to": "B"}, \{"from": "C", "to": "D"}]

    Kawa Line
    5 stations, 20 journeys, 2 windows

    Slip numbers for Down
      1  A, B
      2  C, D

    Fare groups
      A to B
      C to D

    Fares cut by groups: ¥350 in all
      Between A and D: adult ¥420 to ¥330, child ¥210 to ¥170
      Between A and E: adult ¥520 to ¥420, child ¥260 to ¥210
      Between B and D: adult ¥420 to ¥330, child ¥210 to ¥170
      Between C and E: adult ¥250 to ¥180, child ¥130 to ¥90

    Journeys that cost more than a longer one
      From C, adult: ¥250 to D (4.0 km), but ¥180 to E (5.0 km)
      From C, child: ¥130 to D (4.0 km), but ¥90 to E (5.0 km)

    """
  line = Kawa { km: [0, 1, 8, 12, 13], windows: 2, runs_up: false }
  line.expect_result("fit line.json", CommandResult { stdout })
}
