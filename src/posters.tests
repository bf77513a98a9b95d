import ./line { Service }
import ./plan { make_plan }
import ./read_back { Page, read_pages }
import ./sample_lines { evenly_spaced, line_with, with_station }

fn posters_of(line: Line) -> List<Page> { read_pages(posters_html(line, make_plan(line).boards)) }

test "a poster has the fare to every other station, in the line's order" {
  plain = line_with(km: [0, 1, 50.5], bands: [(2, 180), (60, 1230)])
  line = with_station(plain, 1, Station { name: "B", romaji: "Bee", km: 1 })
  expect posters_of(line)[1] == Page {
    heading: "B|Bee",
    rows: [
      ["B → 行先 To", "km", "大人 Adult", "小児 Child"],
      ["A", "1.0", "¥180", "¥90"],
      ["B|Bee", "当駅 You are here"],
      ["C", "49.5", "¥1,230", "¥620"],
    ],
    notes_heading: "整理券番号 Your slip number from B",
    notes: ["2|Local"],
  }
}

test "a poster lists a slip only for the services that can be boarded there" {
  rapid = Service { name: "Rapid", stops: [2, 0] }
  line = line_with(km: [0, 1, 2], bands: [(2, 180)], other_services: [rapid])
  expect posters_of(line).map(page => page.notes) == [["1|Local"], ["2|Local"], ["1|Rapid"]]
}

test "a long line is set in smaller type" {
  stations = each(16, 17)
  line = line_with(km: evenly_spaced(stations), bands: [(99, 180)])
  expect posters_html(line, make_plan(line).boards).contains("poster long") == (stations == 17)
}

test "a name is printed as it's written, even if it looks like markup" {
  plain = line_with(km: [0, 1], bands: [(2, 180)])
  line = with_station(plain, 0, Station { name: "<b>A &amp; B", km: 0 })
  expect posters_of(line)[0].heading == "<b>A &amp; B"
}

const name_parts = ["高校前", "ｶﾞ", "A\u{3000} b", "<b>", "&amp;", "'\"", "葛\u{e0100}"]
type NamePart = Int where 0 <= it < name_parts.size

test "whatever a station is called, its slip numbers name it as its title does, without romaji" (
  parts: [NamePart; 3],
  has_romaji: Bool,
) {
  name = parts.map(at => name_parts[at]).join("")
  romaji: Text? = if has_romaji { "Kōkō-mae" } else { none }
  plain = line_with(km: [0, 1, 2], bands: [(2, 180)])
  page = posters_of(with_station(plain, 1, Station { name, romaji, km: 1 }))[1]
  expect page.heading.cut('|').0 == name
  expect page.notes_heading == "整理券番号 Your slip number from {name}"
}
