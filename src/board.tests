import ./fare_rules { SpecialFare }
import ./sample_lines { line_with, set_special_fare }

test "a shared window shows the earlier station's fare until the later one is passed" {
  var line = line_with(km: [0, 1, 2, 5], bands: [(2, 180), (5, 230)])
  set_special_fare(edit line, 0, 1, SpecialFare { adult: 100 })
  board = Board.new(line, line.services[0], [1, 1, 2])
  expect board.displays.map(display => display.map(window => window_text(window, :adult)))
    == [["", ""], ["100", ""], ["180", ""], ["230", "230"]]
}

test "the sequence has every service's rows, all as wide as the widest" {
  line = line_with(km: [0, 1, 5], bands: [(2, 180), (5, 230)])
  boards = [
    Board.new(line, line.services[0], [1, 2]),
    Board.new(line, Service { name: "Rapid, up", stops: [2, 0] }, [1]),
  ]
  expect board_csv(line, boards).lines() == [
    "service,step,station,slip,passenger,1,2",
    "Local,1,A,1,adult,,",
    "Local,1,A,1,child,,",
    "Local,2,B,2,adult,180,",
    "Local,2,B,2,child,90,",
    "Local,3,C,,adult,230,230",
    "Local,3,C,,child,120,120",
    `"Rapid, up",1,C,1,adult,,`,
    `"Rapid, up",1,C,1,child,,`,
    `"Rapid, up",2,A,,adult,230,`,
    `"Rapid, up",2,A,,child,120,`,
  ]
}
