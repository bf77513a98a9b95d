// Proposes fare groups with which every service fits the board.
import ./cuts { find_cuts, total_cut }
import ./line { Line }
import ./slips { assign_slips, group_can_share }

// Returns the line with the proposed groups, which are its own if it already fits.
pub fn propose_groups(line: Line) -> Line {
  claim never panics
  claim terminates
  claim result.is_regrouping_of(line) and keeps_joins(result.joins, line.joins)
  claim every_service_fits(result)
  claim (result.joins == line.joins) == every_service_fits(line)

  // No fare is cut by a join that isn't needed.
  claim every place, is_joined in result.joins {
    if is_joined and not line.joins[place] {
      not every_service_fits(result.with_join(place, false))
    }
  }

  var proposal = line
  while not every_service_fits(proposal) {
    invariant proposal.is_regrouping_of(line) and keeps_joins(proposal.joins, line.joins)
    decreases proposal.joins.count(is_joined => not is_joined)

    proof one_group_fits(proposal)
    place = cheapest_place(proposal, line.joins, :join)
      else panic("a line that's one group needs only one window")
    proposal = proposal.with_join(place, true)
  }

  // Undoing one join can make another needless, or needed, so each round tries them all again.
  while cheapest_place(proposal, line.joins, :undo) is some(place) {
    // A join is only undone if the line still fits.
    invariant every_service_fits(proposal)
    invariant if every_service_fits(line) { identical(proposal, line) }
    decreases proposal.joins.count(is_joined => is_joined)

    proposal = proposal.with_join(place, false)
  }

  proposal
}

spec fn keeps_joins(joins: [Bool], fixed: [Bool]) -> Bool {
  joins.size == fixed.size and every place, is_fixed in fixed { joins[place] or not is_fixed }
}

fn every_service_fits(line: Line) -> Bool {
  claim never panics
  claim terminates
  claim result == every service in line.services { assign_slips(line, service) is :fits(_) }

  line.services.all(service => assign_slips(line, service) is :fits(_))
}

// A refusal names two stops that can't share, and any two stations of one group can.
proof fn one_group_fits(line: Line) {
  claim line.joins.has(false) or every_service_fits(line)

  prove every service in line.services {
    line.joins.has(false) or assign_slips(line, service) is :fits(_)
  } by {
    if not line.joins.has(false) and assign_slips(line, service) is :too_few_windows(apart) {
      group_can_share(line, service, apart[0], apart[1])
    }
  }
}

// A step either joins the two groups that meet at a place, or undoes the join there.
table Step | leaves_joined: Bool {
  join     | true
  undo     | false
}

// Any two groups can be joined. A join can be undone if it isn't `fixed`, and every service fits
// without it.
spec fn is_allowed(line: Line, fixed: [Bool], step: Step, place: Int) -> Bool {
  require 0 <= place < fixed.size, fixed.size == line.joins.size

  match step {
    :join => not line.joins[place]
    :undo =>
      line.joins[place] and not fixed[place] and every_service_fits(line.with_join(place, false))
  }
}

fn total_after(line: Line, step: Step, place: Size) -> i128 {
  require place < line.joins.size

  total_cut(find_cuts((copy line).with_join(place, step.leaves_joined)))
}

// `place` leaves a lower total than `other`, or the same and is no further from the first station.
spec fn is_as_good_a_place(line: Line, step: Step, place: Int, other: Int) -> Bool {
  require 0 <= place < line.joins.size, 0 <= other < line.joins.size

  (total, other_total) = (total_after(line, step, place), total_after(line, step, other))
  total < other_total or (total == other_total and place <= other)
}

// It's the best place before `end` where the step is allowed, or none if there's no such place.
spec fn is_best_before(line: Line, fixed: [Bool], step: Step, best: Size?, end: Int) -> Bool {
  require end <= fixed.size, fixed.size == line.joins.size

  match best {
    some(place) => place < end and is_allowed(line, fixed, step, place) and every other in 0..end {
      if is_allowed(line, fixed, step, other) { is_as_good_a_place(line, step, place, other) }
    }
    none => every other in 0..end { not is_allowed(line, fixed, step, other) }
  }
}

data Choice { place: Size, total: i128 }

// Returns where the step leaves the lowest total cut, or none if it isn't allowed anywhere. `fixed`
// is the file's own joins.
fn cheapest_place(line: Line, fixed: [Bool], step: Step) -> Size? {
  proved require fixed.size == line.joins.size
  claim is_best_before(line, fixed, step, result, fixed.size)

  var best: Choice? = none
  for place, is_joined in line.joins {
    invariant is_best_before(line, fixed, step, best?.place, place)
    invariant if best is some(chosen) { chosen.total == total_after(line, step, chosen.place) }

    if is_joined == step.leaves_joined or (step is :undo and fixed[place]) { continue }
    total = total_after(line, step, place)
    if best is some(chosen) and chosen.total <= total { continue }

    // Numbering every service is slow, so it's left until the place would be the best so far.
    if step is :undo and not every_service_fits((copy line).with_join(place, false)) { continue }
    best = Choice { place, total }
  }

  best?.place
}
