// A slow model of SPEC.md and NOTES.md, which calls none of the program's code. A World is a line,
// and its methods say what the program should find there.

// There are few choices, so that fares often match and distances often tie or end on a band's edge.
pub type Few = Int where 0 <= it <= 3
pub type Minimum = Int where 0 <= it <= 5
pub type FarPlace = Int where 0 <= it <= 23
pub type Way = up | down | nearest
pub const prices = [0, 175, 180, 250]
pub const band_ends_in_km = [2, 5, 9, 14, 20, 27, 35, 48]
pub const units = [1, 5, 10, 200]

// The last three reach some prices that aren't free.
pub const minimums = [0, 89, 103, 178, 180, 1000]

pub data Stop { half_km_from_last: Few, is_skipped: Bool }
pub data Special { one: FarPlace, other: FarPlace, price: Few, child_quarters: Few? }
pub data Tariff { band_prices: [Few; 8], way: Way, unit: Few, minimum: Minimum? }
pub data Span { first: Int, last: Int }

pub data World {
  stops: List<Stop>,
  specials: List<Special>,
  tariff: Tariff,
  windows: Int,
  groups: List<Span> = [],  // in line order
}

// The line.

pub fn World.size(self) -> Int { @stops.size }

pub fn World.tenths(self, at: Int) -> Int {
  @stops[..at + 1].sum(stop => 5 + 5 * stop.half_km_from_last)
}

fn World.length(self, from: Int, to: Int) -> Int { (@tenths(from) - @tenths(to)).abs() }

pub fn World.km(self, from: Int, to: Int) -> Text {
  "{@length(from, to) / 10}.{@length(from, to) % 10}"
}

fn Special.joins(self, a: Int, b: Int) -> Bool {
  (@one, @other) == (a, b) or (@one, @other) == (b, a)
}

pub fn Special.child(self) -> Int? { prices[@price] * (try @child_quarters) / 4 }

// The special fares that a file may hold: the first for each pair of stations on the line.
pub fn World.valid_specials(self) -> List<Special> {
  var valid = List<Special>()
  for special in @specials {
    if special.one == special.other or max(special.one, special.other) >= @size() { continue }
    if not valid.any(each => each.joins(special.one, special.other)) { valid.push(special) }
  }

  valid
}

// One service stops everywhere, and the other comes back and skips some stations.
pub fn World.services(self) -> List<(Text, List<Int>)> {
  everywhere = List.filled_by(@size(), at => Int(at))
  back = everywhere.filter(at => at == 0 or at == @size() - 1 or not @stops[at].is_skipped)
  [("Down", everywhere), ("Up", back.reversed())]
}

// Its fares.

fn World.half(self, adult: Int) -> Int {
  var below = 0
  while 2 * (below + units[@tariff.unit]) <= adult { below += units[@tariff.unit] }
  above = if 2 * below == adult { below } else { below + units[@tariff.unit] }
  min(adult, match @tariff.way {
    :up => above
    :down => below
    :nearest => if 2 * above - adult <= adult - 2 * below { above } else { below }
  })
}

// A half that's below the minimum goes up a yen at a time, until it reaches that or the adult's.
fn World.raised_half(self, adult: Int) -> Int {
  var yen = @half(adult)
  at = @tariff.minimum else return yen
  while yen < minimums[at] and yen < adult { yen += 1 }
  yen
}

// The adult's fare and then the child's.
fn World.ungrouped_fares(self, from: Int, to: Int) -> [Int; 2] {
  if @valid_specials().first_where(special => special.joins(from, to)) is some(special) {
    return [prices[special.price], special.child() else @raised_half(prices[special.price])]
  }

  length = @length(from, to)
  adult = prices[@tariff.band_prices[band_ends_in_km.count(end => 10 * end < length)]]
  [adult, @raised_half(adult)]
}

fn World.group_of(self, at: Int) -> Span {
  @groups.first_where(span => span.first <= at <= span.last) else Span { first: at, last: at }
}

pub fn World.fares(self, from: Int, to: Int) -> [Int; 2] {
  (origin, destination) = (@group_of(from), @group_of(to))
  var choices = List<[Int; 2]>()
  for one in origin.first..=origin.last {
    for other in destination.first..=destination.last {
      if one != other { choices.push(@ungrouped_fares(one, other)) }
    }
  }

  lowest = [0, 1].map(who => choices.map(fares => fares[who]).min() else panic("no journey"))
  [lowest[0], lowest[1]]
}

// Its slips.

pub fn World.may_share(self, stops: [Int], a: Int, b: Int) -> Bool {
  stops[max(a, b) + 1..].all(to => @fares(stops[a], to) == @fares(stops[b], to))
}

// Tries every way to number the stops that come after those in `numbers`.
fn World.can_number(self, stops: [Int], numbers: [Int]) -> Bool {
  if numbers.size == stops.size - 1 { return true }
  for number in 1..=min(@windows, (numbers.max() else 0) + 1) {
    var is_allowed = true
    for at, taken in numbers {
      if taken == number and not @may_share(stops, at, numbers.size) { is_allowed = false }
    }

    if is_allowed and @can_number(stops, numbers + [number]) { return true }
  }

  false
}

pub fn World.fits(self) -> Bool { @services().all(((_, route)) => @can_number(route, [])) }

// What the report finds.

// Where the cheapest of the longer journeys goes, if that costs less than this one. `who` is 0 for
// an adult, and 1 for a child.
pub fn World.cheaper_and_further(self, from: Int, to: Int, who: Int) -> Int? {
  var cheapest = to
  for further in 0..@size() {
    if @length(from, further) > @length(from, to)
        and @fares(from, further)[who] < @fares(from, cheapest)[who] {
      cheapest = further
    }
  }

  if cheapest == to { none } else { cheapest }
}

pub data Cut { from: Int, to: Int, was: [Int; 2], now: [Int; 2] }

pub fn World.cuts(self) -> List<Cut> {
  var cuts = List<Cut>()
  for from in 0..@size() {
    for to in from + 1..@size() {
      (was, now) = (@ungrouped_fares(from, to), @fares(from, to))
      if now[0] < was[0] or now[1] < was[1] { cuts.push(Cut { from, to, was, now }) }
    }
  }

  cuts
}

pub fn World.total_cut(self) -> Int { @cuts().sum(cut => cut.was[0] - cut.now[0]) }

// How many journeys cost a child the adult's fare, where that's above 0 and at most `minimum`.
pub fn World.full_fares(self, minimum: Int) -> Int {
  var journeys = 0
  for from in 0..@size() {
    for to in 0..@size() {
      if to == from { continue }
      [adult, child] = @fares(from, to)
      if adult == child and adult > 0 and adult <= minimum { journeys += 1 }
    }
  }

  journeys
}

// What `fit` proposes.

// Every group, with the lone stations too.
fn World.all_groups(self) -> List<Span> {
  var spans = List.filled_by(@size(), at => @group_of(at))
  spans.dedup()
  spans
}

fn World.regrouped(self, spans: [Span]) -> World {
  World { ..self, groups: spans.filter(span => span.first < span.last) }
}

// Every way to join two neighbouring groups, from the start of the line.
fn World.ways_to_join(self) -> List<World> {
  spans = @all_groups()
  List.filled_by(spans.size - 1, at => {
    joined = Span { first: spans[at].first, last: spans[at + 1].last }
    @regrouped(spans[..at] + [joined] + spans[at + 2..])
  })
}

// Every way to split a group without splitting one of the file's, from the start of the line.
fn World.ways_to_undo(self, file: World) -> List<World> {
  var worlds = List<World>()
  for at, span in @groups {
    for last in span.first..span.last {
      if file.group_of(last) == file.group_of(last + 1) { continue }
      halves = [Span { ..span, last }, Span { ..span, first: last + 1 }]
      worlds.push(@regrouped(@groups[..at] + halves + @groups[at + 1..]))
    }
  }

  worlds
}

fn first_cheapest(worlds: [World]) -> World? {
  lowest = try worlds.map(world => world.total_cut()).min()
  worlds.first_where(world => world.total_cut() == lowest)
}

pub fn World.proposal(self) -> World {
  var world = self
  while not world.fits() {
    world = first_cheapest(world.ways_to_join()) else panic("no join")
  }

  while first_cheapest(world.ways_to_undo(self).filter(split => split.fits())) is some(split) {
    world = split
  }

  world
}
