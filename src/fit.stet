// Proposes fare groups with which every service fits the board.
import ./cuts { find_cuts, total_cut }
import ./line { Line }
import ./slips { assign_slips, group_can_share }

// Returns the line with the proposed groups, which are its own if it already fits.
pub fn propose_groups(line: Line) -> Line {
  claim never panics
  claim terminates
  claim result.is_regrouping_of(line) and keeps_joins(result.joins, line.joins)
  claim every_service_fits(result)
  claim (result.joins == line.joins) == every_service_fits(line)

  // No fare is cut by a join that isn't needed.
  claim every place, is_joined in result.joins {
    if is_joined and not line.joins[place] {
      not every_service_fits(result.with_join(place, false))
    }
  }

  var proposal = line
  while not every_service_fits(proposal) {
    invariant proposal.is_regrouping_of(line) and keeps_joins(proposal.joins, line.joins)
    decreases proposal.joins.count(is_joined => not is_joined)

    proof one_group_fits(proposal)
    place = cheapest_join(proposal) else panic("a line that's one group needs only one window")
    proposal = proposal.with_join(place, true)
  }

  // Undoing one join can make another needless, or needed, so each round tries them all again.
  while cheapest_undo(proposal, line.joins) is some(place) {
    // A join is only undone if the line still fits.
    invariant every_service_fits(proposal)
    invariant if every_service_fits(line) { identical(proposal, line) }
    decreases proposal.joins.count(is_joined => is_joined)

    proposal = proposal.with_join(place, false)
  }

  proposal
}

spec fn keeps_joins(joins: [Bool], fixed: [Bool]) -> Bool {
  joins.size == fixed.size and every place, is_fixed in fixed { joins[place] or not is_fixed }
}

fn every_service_fits(line: Line) -> Bool {
  claim never panics
  claim terminates
  claim result == every service in line.services { assign_slips(line, service) is :fits(_) }

  line.services.all(service => assign_slips(line, service) is :fits(_))
}

// A refusal names two stops that can't share, and any two stations of one group can.
proof fn one_group_fits(line: Line) {
  claim line.joins.has(false) or every_service_fits(line)

  prove every service in line.services {
    line.joins.has(false) or assign_slips(line, service) is :fits(_)
  } by {
    if not line.joins.has(false) and assign_slips(line, service) is :too_few_windows(apart) {
      group_can_share(line, service, apart[0], apart[1])
    }
  }
}

data Choice { place: Size, total: i128 }

fn total_with(line: Line, place: Size, is_joined: Bool) -> i128 {
  require place < line.joins.size

  total_cut(find_cuts((copy line).with_join(place, is_joined)))
}

// `place` leaves a lower total than `other`, or the same and is no further from the first station.
spec fn goes_first(line: Line, place: Int, other: Int, is_joined: Bool) -> Bool {
  require 0 <= place < line.joins.size, 0 <= other < line.joins.size

  (total, other_total) = (total_with(line, place, is_joined), total_with(line, other, is_joined))
  total < other_total or (total == other_total and place <= other)
}

// Returns the first place if several tie, and none if the whole line is one group.
fn cheapest_join(line: Line) -> Size? {
  claim match result {
    some(place) => place < line.joins.size
      and not line.joins[place]
      and every other, is_joined in line.joins { is_joined or goes_first(line, place, other, true) }
    none => not line.joins.has(false)
  }

  var best: Choice? = none
  for place, is_joined in line.joins {
    invariant match best {
      some(chosen) => chosen.place < place
        and not line.joins[chosen.place]
        and chosen.total == total_with(line, chosen.place, true)
        and every other in 0..place {
          line.joins[other] or goes_first(line, chosen.place, other, true)
        }
      none => every other in 0..place { line.joins[other] }
    }

    if is_joined { continue }
    total = total_with(line, place, true)
    if best is some(chosen) and chosen.total <= total { continue }
    best = Choice { place, total }
  }

  best?.place
}

spec fn can_undo(line: Line, fixed: [Bool], place: Int) -> Bool {
  require 0 <= place < fixed.size, fixed.size == line.joins.size

  line.joins[place] and not fixed[place] and every_service_fits(line.with_join(place, false))
}

// Chooses among the joins that aren't `fixed`, and that every service fits without. Returns the
// first place if several tie, and none if there's no such join.
fn cheapest_undo(line: Line, fixed: [Bool]) -> Size? {
  proved require fixed.size == line.joins.size
  claim match result {
    some(place) => place < fixed.size
      and can_undo(line, fixed, place)
      and every other in 0..fixed.size {
        if can_undo(line, fixed, other) { goes_first(line, place, other, false) }
      }
    none => every place in 0..fixed.size { not can_undo(line, fixed, place) }
  }

  var best: Choice? = none
  for place, is_joined in line.joins {
    invariant match best {
      some(chosen) => chosen.place < place
        and can_undo(line, fixed, chosen.place)
        and chosen.total == total_with(line, chosen.place, false)
        and every other in 0..place {
          if can_undo(line, fixed, other) { goes_first(line, chosen.place, other, false) }
        }
      none => every other in 0..place { not can_undo(line, fixed, other) }
    }

    if not is_joined or fixed[place] { continue }
    total = total_with(line, place, false)
    if best is some(chosen) and chosen.total <= total { continue }
    if every_service_fits((copy line).with_join(place, false)) { best = Choice { place, total } }
  }

  best?.place
}
