// Finds the runs of a draft that every cheapest path follows for at least one word. The band can be
// a single diagonal along such an anchor, so the stretches between anchors are aligned separately.
//
// Say that a cheapest path leaves the draft, misses some runs and comes back. That detour can't
// cost more than the slips that it passes. But it pays at least 1 for each seed in the runs that it
// misses, as the base has that phrase nowhere else. So a run is an anchor if every detour around it
// would pass more seeds than slips.
import ./draft { Slip }
import ./manuscript { Manuscript }
import ./survey { Survey, loner_reach }
import ./wide_gaps

// Each gap that's treated as wide may take a pass over its window, so only the widest few are.
const max_wide_gaps = 16

// Run k lies between slips k and k + 1. Every path starts in the first run and ends in the last, so
// those always count. A gap is wide if the copy is shorter there by `wide_gap` words.
pub simd fn find(base: Manuscript, slips: [Slip], wide_gap: Int = 128) -> List<Bool> {
  var is_anchor = List.filled(slips.size - 1, true)
  costs = slips.map(slip => slip.cost())
  tolls = List.filled_by(
    is_anchor.size,
    run => base.survey.seed_count(slips[run].end, slips[run + 1].start),
  )
  weigh_detours(costs, tolls, edit is_anchor)

  var done = 0
  while slips[done + 1..].find_where(slip => slip.shortfall() >= wide_gap) is some(ahead) {
    gap = done + 1 + ahead
    first = is_anchor[..gap].find_last(true) else panic("the first run is an anchor")
    done = gap + (is_anchor[gap..].find(true) else panic("the last run is an anchor"))
    weigh_wide_gaps(
      base,
      slips[first..=done + 1],
      tolls[first..=done],
      wide_gap,
      edit is_anchor[first..=done],
    )
  }

  weigh_short_detours(base.survey, slips, costs, edit is_anchor)
  is_anchor
}

// Decides each run but the first and last. A detour pays a run's toll if it misses that run.
inline fn weigh_detours(costs: [Int], tolls: [Int], edit is_anchor: [Bool]) {
  // The most that a detour can have saved by the time that it comes to each run.
  var savings = List.filled(tolls.size, 0), saved = 0
  for run in 1..tolls.size {
    saved = costs[run] + max(saved - tolls[run - 1], 0)
    savings[run] = saved
  }

  saved = 0
  for run in reverse 1..tolls.size - 1 {
    saved = costs[run + 1] + max(saved - tolls[run + 1], 0)
    is_anchor[run] = tolls[run] > savings[run] + saved
  }
}

// Decides the runs between two anchors again. No detour around one that's out of a wide gap's reach
// also passes that gap, so its cost can be left out.
fn weigh_wide_gaps(
  base: Manuscript,
  slips: [Slip],
  tolls: [Int],
  wide_gap: Int,
  edit is_anchor: [Bool],
) {
  var gaps = List<Int>(), costs = slips.map(slip => slip.cost())
  for gap in 1..slips.size - 1 {
    if slips[gap].shortfall() >= wide_gap { gaps.push(gap) }
  }

  gaps.sort_by(gap => -slips[gap].shortfall())
  gaps.truncate(max_wide_gaps)
  for gap in gaps { costs[gap] = 0 }
  weigh_detours(costs, tolls, edit is_anchor)
  for gap in gaps {
    (start, end) = wide_gaps.reach(base, slips, gap)
    is_anchor[start..end].fill(false)
  }
}

// A detour stays between two anchors, and strays from the draft by no more words than the slips
// there cost. If that's few, it can't match a loner in a run that it misses, and most words are.
inline fn weigh_short_detours(base: Survey, slips: [Slip], costs: [Int], edit is_anchor: [Bool]) {
  // Each run that isn't an anchor, and what the slips cost between it and the anchor before it.
  var loose = List.filled(is_anchor.size, (0, 0)), count = 0, cost = 0
  for run in 1..is_anchor.size {
    cost += costs[run]
    loose[count] = (run, cost)
    count += Int(not is_anchor[run])
    cost *= Int(not is_anchor[run])
  }

  var ahead = 0
  for (run, behind) in reverse loose[..count] {
    ahead = costs[run + 1] + ahead * Int(not is_anchor[run + 1])
    toll = base.loner_count(slips[run].end, slips[run + 1].start)
    is_anchor[run] = (behind + ahead <= loner_reach) & (toll > behind + ahead)
  }
}
