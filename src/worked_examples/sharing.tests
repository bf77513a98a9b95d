// The owner's examples of which stations share a number.
import server/scenarios { CommandResult }
import ./kawa_line { Kawa }

fn flat_fare_one_way() -> Kawa {
  Kawa { km: [0, 1, 2, 3, 4], windows: 2, bands: [(9, 200)], runs_up: false }
}

test "on a flat fare, the latest stops share" with scenarios {
  stdout = """
    Kawa Line
    5 stations, 20 journeys, 2 windows

    Slip numbers for Down
      1  A
      2  B, C, D

    No journey costs more than a longer one.

    """
  flat_fare_one_way().expect_result("check line.json", CommandResult { stdout })
}

test "stops share across one that has a fare of its own" with scenarios {
  stdout = """
    Kawa Line
    5 stations, 20 journeys, 2 windows

    Slip numbers for Down
      1  A, C, D
      2  B

    Journeys that cost more than a longer one
      From E, adult: ¥250 to B (3.0 km), but ¥200 to A (4.0 km)
      From E, child: ¥130 to B (3.0 km), but ¥100 to A (4.0 km)

    """
  line = Kawa { ..flat_fare_one_way(), special_fares: `{"between": ["B", "E"], "yen": 250}` }
  line.expect_result("check line.json", CommandResult { stdout })
}
