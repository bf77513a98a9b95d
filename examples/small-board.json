{
  "name": "山吹鉄道 Yamabuki Railway",
  "windows": 4,
  "stations": [
    { "name": "山吹", "romaji": "Yamabuki", "km": 0.0 },
    { "name": "高校前", "romaji": "Kōkō-mae", "km": 0.6 },
    { "name": "桜田", "romaji": "Sakurada", "km": 4.1 },
    { "name": "川原", "romaji": "Kawara", "km": 7.8 },
    { "name": "上川原", "romaji": "Kami-Kawara", "km": 8.7 },
    { "name": "杉沢", "romaji": "Sugisawa", "km": 12.9 },
    { "name": "滝見", "romaji": "Takimi", "km": 17.3 },
    { "name": "湯ノ口", "romaji": "Yunokuchi", "km": 18.4 },
    { "name": "奥山温泉", "romaji": "Okuyama-Onsen", "km": 23.5 }
  ],
  "bands": [
    { "up_to_km": 3, "yen": 180 },
    { "up_to_km": 7, "yen": 250 },
    { "up_to_km": 12, "yen": 370 },
    { "up_to_km": 16, "yen": 490 },
    { "up_to_km": 20, "yen": 610 },
    { "up_to_km": 25, "yen": 730 }
  ],
  "special_fares": [
    { "between": ["山吹", "高校前"], "yen": 100, "child_yen": 30 },
    { "between": ["桜田", "奥山温泉"], "yen": 450 }
  ],
  "child_rounding": { "round": "up", "to_yen": 10 },
  "services": [
    {
      "name": "普通 下り Local down",
      "stops": ["山吹", "高校前", "桜田", "川原", "上川原", "杉沢", "滝見", "湯ノ口", "奥山温泉"]
    },
    {
      "name": "普通 上り Local up",
      "stops": ["奥山温泉", "湯ノ口", "滝見", "杉沢", "上川原", "川原", "桜田", "高校前", "山吹"]
    },
    { "name": "快速 下り Rapid down", "stops": ["山吹", "桜田", "杉沢", "奥山温泉"] }
  ]
}
