// Makes a line from the values that a test has drawn, and writes the file that describes it.
import ./world { Few, Span, Special, Stop, Tariff, World, band_ends_in_km, minimums, prices, units }

// A position on a short line, which has up to eight stations.
pub type Place = Int where 0 <= it <= 7

pub fn short_line(stops: [Stop], specials: [Special?], tariff: Tariff, windows: Int) -> World {
  World {
    stops,
    specials: specials
      .filter_map(drawn => drawn)
      .map(drawn => Special { ..drawn, one: drawn.one % 8, other: drawn.other % 8 }),
    tariff,
    windows,
  }
}

// Adds each drawn group that's on the line and shares no station with an earlier one.
pub fn with_groups(world: World, drawn: [(Place, Few)]) -> World {
  var groups = List<Span>()
  for (first, more) in drawn {
    last = min(first + 1 + more, world.size() - 1)
    if first < last and groups.all(span => span.last < first or last < span.first) {
      groups.push(Span { first, last })
    }
  }

  World { ..world, groups: groups.sorted_by(span => span.first) }
}

pub fn line_json(world: World) -> Text {
  stations = List.filled_by(world.size(), at => {
    "\{\"name\": \"S{at}\", \"km\": {world.tenths(at) / 10}.{world.tenths(at) % 10}}"
  })

  bands = List.filled_by(band_ends_in_km.size, at => {
    "\{\"up_to_km\": {band_ends_in_km[at]}, \"yen\": {prices[world.tariff.band_prices[at]]}}"
  })

  specials = world.valid_specials().map(special => {
    child = if special.child() is some(yen) { ", \"child_yen\": {yen}" } else { "" }
    pair = "[\"S{special.one}\", \"S{special.other}\"]"
    "\{\"between\": {pair}, \"yen\": {prices[special.price]}{child}}"
  })

  services = world.services().map(((name, stops)) => {
    "\{\"name\": \"{name}\", \"stops\": [{stops.map(at => "\"S{at}\"").join(",")}]}"
  })

  // The file names the groups, and the ends of each, against the line's order.
  spans =
    world.groups.reversed().map(span => "\{\"from\": \"S{span.last}\", \"to\": \"S{span.first}\"}")
  groups = if spans.is_empty() { "" } else { "\"fare_groups\": [{spans.join(",")}]," }
  minimum = world.tariff.minimum.map(at => "\"min_child_yen\": {minimums[at]},") else ""

  """
    \{"name": "Model", "windows": {world.windows}, "stations": [{stations.join(",")}],
    "bands": [{bands.join(",")}], "special_fares": [{specials.join(",")}], {groups}
    "child_rounding": \{"round": "{world.tariff.way.name}", "to_yen": {units[world.tariff.unit]}}, {minimum}
    "services": [{services.join(",")}]}
    """
}
