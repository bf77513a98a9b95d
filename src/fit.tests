import ./sample_lines { line_with }

// All but B and C are joined first. Then either A or E can be split off, leaving a cut of ¥600 or
// ¥350, but not both.
test "of the joins that can be undone, the one that leaves the lowest total goes first" {
  line = line_with(
    km: [0, 1, 8, 12, 13],
    bands: [(3, 180), (6, 250), (9, 330), (12, 420), (15, 520)],
    windows: 2,
  )

  proposal = propose_groups(line)
  expect proposal.joins == [true, false, true, false]
  expect total_cut(find_cuts(proposal)) == 350
}
