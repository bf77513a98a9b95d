// The owner's example of names that are spelled in several ways.
import server/scenarios { CommandResult }
import ./kawa_line { expect_result_for }

test "a station is found however it's spelled, and printed as its own entry has it" with scenarios {
  stdout = """
    Kawa Line
    4 stations, 12 journeys, 3 windows

    Slip numbers for Local
      1  カワ
      2  Mid Town
      3  ガケ

    Slip numbers for Rapid
      1  Umi
      2  ガケ

    Journeys that cost more than a longer one
      From カワ, adult: ¥190 to Mid Town (2.0 km), but ¥170 to ガケ (5.0 km)
      From カワ, child: ¥90 to Mid Town (2.0 km), but ¥80 to ガケ (5.0 km)
      From ガケ, adult: ¥190 to Mid Town (3.0 km), but ¥170 to カワ (5.0 km)
      From ガケ, adult: ¥250 to Umi (4.0 km), but ¥170 to カワ (5.0 km)
      From ガケ, child: ¥90 to Mid Town (3.0 km), but ¥80 to カワ (5.0 km)
      From ガケ, child: ¥120 to Umi (4.0 km), but ¥80 to カワ (5.0 km)

    """
  file = """
    \{"name": "Kawa Line", "windows": 3,
    "stations": [\{"name": "カワ", "km": 0}, \{"name": "Mid Town", "km": 2},
      \{"name": "ガケ", "km": 5}, \{"name": "Umi", "km": 9}],
    "bands": [\{"up_to_km": 3, "yen": 190}, \{"up_to_km": 6, "yen": 250},
      \{"up_to_km": 9, "yen": 330}],
    "special_fares": [\{"between": ["ｶﾜ", "ｶﾞｹ"], "yen": 170}],
    "child_rounding": \{"round": "down", "to_yen": 10},
    "services": [\{"name": "Local", "stops": ["カワ", "mid  town", "ガケ", "ＵＭＩ"]},
      \{"name": "Rapid", "stops": [" umi", "ｶﾞｹ", "カワ"]}]}
    """
  expect_result_for(file, "build line.json fares", CommandResult { stdout })
}
