// Gives each boarding stop of a service its slip number. Here a "stop" is a position in
// `Service.stops`, and passengers board at every stop but the last.
import ./groups { in_one_group }
import ./line { Line, Service, group_has_one_fare, has_real_stops }

pub type Numbering =
  // The number for each boarding stop, counting from 1.
  | fits(List<Int>)
  // More boarding stops than there are windows, no two of which may share a number.
  | too_few_windows(List<Size>)

// Two stops' fares match, for adults and for children, at every stop after both.
pub spec fn fares_match(line: Line, service: Service, earlier: Int, later: Int) -> Bool {
  require has_real_stops(service, line.stations.size), 0 <= earlier < later

  every exit in later + 1..service.stops.size {
    line.fare(service.stops[earlier], service.stops[exit])
      == line.fare(service.stops[later], service.stops[exit])
  }
}

// Each boarding stop has a number, and two have the same one only if their fares match.
pub spec fn is_safe(line: Line, service: Service, numbers: [Int]) -> Bool {
  has_real_stops(service, line.stations.size)
    and numbers.size == service.stops.size - 1
    and every later in 0..numbers.size {
      every earlier in 0..later {
        if numbers[earlier] == numbers[later] { fares_match(line, service, earlier, later) }
      }
    }
}

pub spec fn fits_board(line: Line, service: Service, numbers: [Int]) -> Bool {
  is_safe(line, service, numbers) and every number in numbers { 1 <= number <= line.windows }
}

// No window is left idle while stops share.
pub spec fn shares_only_when_full(line: Line, numbers: [Int]) -> Bool {
  every number in 1..=min(line.windows, numbers.size) { numbers.has(number) }
}

// A number is first issued only after the one below it has been.
pub spec fn counts_up_from_one(numbers: [Int]) -> Bool {
  every stop, number in numbers { number == 1 or numbers[..stop].has(number - 1) }
}

// There are more of these boarding stops than windows, and no two of them may share a number.
pub spec fn outnumber_windows(line: Line, service: Service, apart: [Size]) -> Bool {
  has_real_stops(service, line.stations.size)
    and apart.size > line.windows
    and every b in 0..apart.size {
      apart[b] < service.stops.size - 1 and every a in 0..b {
        apart[a] < apart[b] and not fares_match(line, service, apart[a], apart[b])
      }
    }
}

pub fn assign_slips(line: Line, service: Service) -> Numbering {
  proved require has_real_stops(service, line.stations.size)
  claim never panics
  claim terminates
  claim if result is :fits(numbers) {
    fits_board(line, service, numbers) and shares_only_when_full(line, numbers)
  }

  claim if result is :fits(numbers) { counts_up_from_one(numbers) }
  claim if result is :too_few_windows(apart) { outnumber_windows(line, service, apart) }

  // A stop that matches no earlier one needs a new number, and any other can reuse its partner's.
  // So this is the most sharing that's possible.
  var partners = List.filled_by(service.stops.size - 1, stop => find_partner(line, service, stop))
  apart = stops_without_partner(partners)
  if apart.size > line.windows { return :too_few_windows(apart) }

  use_spare_windows(edit partners, line.windows)
  numbers = number_stops(partners)
  proof sharing_is_safe(line, service, partners, numbers, numbers.size)
  :fits(numbers)
}

// Returns the nearest earlier stop that this one may share a number with.
fn find_partner(line: Line, service: Service, stop: Size) -> Size? {
  proved require has_real_stops(service, line.stations.size)
  claim match result {
    some(partner) => partner < stop
      and fares_match(line, service, partner, stop)
      and every nearer in partner + 1..stop { not fares_match(line, service, nearer, stop) }
    none => every earlier in 0..stop { not fares_match(line, service, earlier, stop) }
  }

  for earlier in reverse 0..stop {
    if may_share(line, service, earlier, stop) { return earlier }
  }

  none
}

fn may_share(line: Line, service: Service, earlier: Size, later: Size) -> Bool {
  proved require has_real_stops(service, line.stations.size) and earlier < later
  claim result == fares_match(line, service, earlier, later)

  stops = service.stops
  for exit in later + 1..stops.size {
    if line.fare(stops[earlier], stops[exit]) != line.fare(stops[later], stops[exit]) {
      return false
    }
  }

  true
}

fn stops_without_partner(partners: [Size?]) -> List<Size> {
  claim result.size == partners.count(partner => partner is none)
  claim every b, stop in result {
    stop < partners.size and partners[stop] is none and every a in 0..b { result[a] < stop }
  }

  var stops = List<Size>()
  for stop, partner in partners {
    if partner is none { stops.push(stop) }
  }

  stops
}

// Separates stops from their partners until the windows run out. The pairs that are furthest apart
// go first, so that it's neighbours who share and the numbers rise along the route.
fn use_spare_windows(edit partners: List<Size?>, windows: Int) {
  require partners.count(partner => partner is none) <= windows
  claim partners.size == (old partners).size
  claim partners.count(partner => partner is none) == min(windows, partners.size)
  claim every stop, partner in partners { partner is none or partner == (old partners)[stop] }
  claim every stop, was in old partners {
    if was is some(earlier) and partners[stop] is none { is_widest_pair(stop, earlier, partners) }
  }

  while partners.count(partner => partner is none) < windows {
    decreases windows - partners.count(partner => partner is none)

    stop = furthest_from_partner(partners) else break
    partners[stop] = none
  }
}

// No other stop in `partners` is further from its partner, or as far and earlier on the route.
spec fn is_widest_pair(stop: Int, earlier: Int, partners: [Size?]) -> Bool {
  every other, partner in partners {
    if partner is some(its_earlier) {
      other - its_earlier < stop - earlier
        or (other - its_earlier == stop - earlier and other >= stop)
    }
  }
}

// Returns the earliest if several tie, and none if no stop has a partner.
fn furthest_from_partner(partners: [Size?]) -> Size? {
  claim match result {
    some(stop) => stop < partners.size
      and partners[stop] is some(earlier)
      and is_widest_pair(stop, earlier, partners)
    none => every partner in partners { partner is none }
  }

  var furthest: Size? = none, widest_gap = 0
  for stop, partner in partners {
    invariant match furthest {
      some(best) => best < stop
        and partners[best] == best - widest_gap
        and is_widest_pair(best, best - widest_gap, partners[..stop])
      none => every each in partners[..stop] { each is none }
    }

    if partner is some(earlier) and (furthest is none or stop - earlier > widest_gap) {
      furthest = stop
      widest_gap = stop - earlier
    }
  }

  furthest
}

// Each stop takes its partner's number, or else the next unused one.
fn number_stops(partners: [Size?]) -> List<Int> {
  proved require every stop, partner in partners {
    if partner is some(earlier) { earlier < stop }
  }

  spec own_numbers = partners.count(partner => partner is none)
  claim follows_partners(result, partners) and counts_up_from_one(result)
  claim every number in result { 1 <= number <= own_numbers }
  claim every number in 1..=own_numbers { result.has(number) }

  var numbers = List<Int>(), issued = 0
  for stop, partner in partners {
    // One number has been issued for each stop so far that has no partner.
    invariant issued == partners[..stop].count(each => each is none)
    invariant every number in numbers { 1 <= number <= issued }

    if partner is some(earlier) {
      numbers.push(numbers[earlier])
    } else {
      issued += 1
      numbers.push(issued)
    }
  }

  numbers
}

spec fn follows_partners(numbers: [Int], partners: [Size?]) -> Bool {
  numbers.size == partners.size and every stop, partner in partners {
    match partner {
      some(earlier) => earlier < stop and numbers[stop] == numbers[earlier]
      none => every earlier in 0..stop { numbers[earlier] != numbers[stop] }
    }
  }
}

// A stop is only compared with its partner. But the partner already matches the others with that
// number from an earlier stop on, so the new stop matches them too.
proof fn sharing_is_safe(
  line: Line,
  service: Service,
  partners: [Size?],
  numbers: [Int],
  count: Int,
) {
  require has_real_stops(service, line.stations.size)
  require 0 <= count <= numbers.size < service.stops.size, follows_partners(numbers, partners)
  require every stop, partner in partners {
    if partner is some(earlier) { fares_match(line, service, earlier, stop) }
  }

  claim every later in 0..count {
    every earlier in 0..later {
      if numbers[earlier] == numbers[later] { fares_match(line, service, earlier, later) }
    }
  }

  if count > 0 { sharing_is_safe(line, service, partners, numbers, count - 1) }
}

// Each of the stops in `apart` would need a window of its own, so a refusal is never needless.
pub proof fn no_numbering_fits(line: Line, service: Service, apart: [Size], numbers: [Int]) {
  require outnumber_windows(line, service, apart)
  claim not fits_board(line, service, numbers)

  if fits_board(line, service, numbers) {
    pigeonhole_in_range(
      apart.map(stop => numbers.get(stop) else 0),
      number => number,
      1,
      line.windows + 1,
    )
  }
}

// A group's stations can always share a number, on any service.
pub proof fn group_can_share(line: Line, service: Service, earlier: Size, later: Size) {
  require has_real_stops(service, line.stations.size), earlier < later < service.stops.size
  require in_one_group(line.joins, service.stops[earlier], service.stops[later])
  claim fares_match(line, service, earlier, later)

  // Their fares match at every station, and so at the stops after both.
  group_has_one_fare(line, service.stops[earlier], service.stops[later])
}
