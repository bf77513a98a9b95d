// The owner's examples of fares by distance.
import server/scenarios { CommandResult }
import ./kawa_line { Kawa }

test "a metre past a band's edge is in the next, and a cheaper last band is reported"
    with scenarios {
  stdout = """
    Kawa Line
    4 stations, 12 journeys, 3 windows

    Slip numbers for Down
      1  A
      2  B
      3  C

    Journeys that cost more than a longer one
      From A, adult: ¥190 to B (3.0 km), but ¥180 to D (7.0 km)
      From A, adult: ¥245 to C (3.001 km), but ¥180 to D (7.0 km)
      From A, child: ¥100 to B (3.0 km), but ¥90 to D (7.0 km)
      From A, child: ¥120 to C (3.001 km), but ¥90 to D (7.0 km)
      From D, adult: ¥245 to B (4.0 km), but ¥180 to A (7.0 km)
      From D, adult: ¥245 to C (3.999 km), but ¥180 to A (7.0 km)
      From D, child: ¥120 to B (4.0 km), but ¥90 to A (7.0 km)
      From D, child: ¥120 to C (3.999 km), but ¥90 to A (7.0 km)

    """
  bands: List<(Int, Int)> = [(3, 190), (6, 245), (9, 180)]
  line = Kawa { km: [0, 3, 3.001, 7], bands, round: "nearest", runs_up: false }
  line.expect_result("check line.json", CommandResult { stdout })
}

test "bands that end a metre short of the line are a mistake" with scenarios {
  stderr = "fareboard: the bands end at 6.0 km, but the line is 6.001 km long\n"
  line = Kawa { km: [0, 1, 6.001], windows: 2, bands: [(3, 180), (6, 250)], runs_up: false }
  line.expect_result("check line.json", CommandResult { exit_code: 1, stderr })
}
