山吹鉄道 Yamabuki Railway
9 stations, 72 journeys, 6 windows

Slip numbers for 普通 下り Local down
  1  山吹
  2  高校前
  3  桜田
  4  川原, 上川原
  5  杉沢
  6  滝見, 湯ノ口

Slip numbers for 普通 上り Local up
  1  奥山温泉
  2  湯ノ口, 滝見
  3  杉沢
  4  上川原, 川原
  5  桜田
  6  高校前

Slip numbers for 快速 下り Rapid down
  1  山吹
  2  桜田
  3  杉沢

Journeys that cost more than a longer one
  From 桜田, adult: ¥490 to 滝見 (13.2 km), but ¥450 to 奥山温泉 (19.4 km)
  From 桜田, adult: ¥490 to 湯ノ口 (14.3 km), but ¥450 to 奥山温泉 (19.4 km)
  From 桜田, child: ¥250 to 滝見 (13.2 km), but ¥230 to 奥山温泉 (19.4 km)
  From 桜田, child: ¥250 to 湯ノ口 (14.3 km), but ¥230 to 奥山温泉 (19.4 km)
  From 奥山温泉, adult: ¥490 to 川原 (15.7 km), but ¥450 to 桜田 (19.4 km)
  From 奥山温泉, adult: ¥490 to 上川原 (14.8 km), but ¥450 to 桜田 (19.4 km)
  From 奥山温泉, child: ¥250 to 川原 (15.7 km), but ¥230 to 桜田 (19.4 km)
  From 奥山温泉, child: ¥250 to 上川原 (14.8 km), but ¥230 to 桜田 (19.4 km)
