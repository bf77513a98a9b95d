// Proposes fare groups with which every service fits the board.
import ./cuts { find_cuts, total_cut }
import ./line { Line }
import ./slips { assign_slips }

// Returns the line with the proposed groups, which are its own if it already fits.
pub fn propose_groups(line: Line) -> Line {
  var proposal = line
  while not every_service_fits(proposal) {
    place = cheapest_join(proposal) else panic("a line that's one group needs only one window")
    proposal = proposal.with_join(place, true)
  }

  // Undoing one join can make another needless, or needed, so each round tries them all again.
  while cheapest_undo(proposal, line.joins) is some(place) {
    proposal = proposal.with_join(place, false)
  }

  proposal
}

fn every_service_fits(line: Line) -> Bool {
  line.services.all(service => assign_slips(line, service) is :fits(_))
}

data Choice { place: Size, total: i128 }

// Returns the first place if several tie, and none if the whole line is one group.
fn cheapest_join(line: Line) -> Size? {
  var best: Choice? = none
  for place, is_joined in line.joins {
    if is_joined { continue }
    total = total_cut(find_cuts((copy line).with_join(place, true)))
    if best is some(chosen) and chosen.total <= total { continue }
    best = Choice { place, total }
  }

  best?.place
}

// Chooses among the joins that aren't `fixed`, and that every service fits without. Returns the
// first place if several tie, and none if there's no such join.
fn cheapest_undo(line: Line, fixed: [Bool]) -> Size? {
  proved require fixed.size == line.joins.size

  var best: Choice? = none
  for place, is_joined in line.joins {
    if not is_joined or fixed[place] { continue }
    split = (copy line).with_join(place, false)
    total = total_cut(find_cuts(split))
    if best is some(chosen) and chosen.total <= total { continue }
    if every_service_fits(split) { best = Choice { place, total } }
  }

  best?.place
}
