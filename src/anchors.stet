// Finds the runs of a draft that every cheapest path follows for at least one word. The band can be
// a single diagonal along such an anchor, so the stretches between anchors are aligned separately.
//
// Say that a cheapest path leaves the draft, misses some runs and comes back. That detour can't
// cost more than the slips that it passes. But it pays at least 1 for each seed in the runs that it
// misses, as the base has that phrase nowhere else. So a run is an anchor if every detour around it
// would pass more seeds than slips.
import ./draft { Slip }
import ./survey { Survey, loner_reach }

// Run k lies between slips k and k + 1. Every path starts in the first run and ends in the last, so
// those always count.
pub simd fn find(base: Survey, slips: [Slip]) -> List<Bool> {
  var is_anchor = List.filled(slips.size - 1, true)
  tolls =
    List.filled_by(is_anchor.size, run => base.seed_count(slips[run].end, slips[run + 1].start))
  weigh_detours(slips, tolls, edit is_anchor)
  weigh_short_detours(base, slips, edit is_anchor)
  is_anchor
}

// Decides each run but the first and last. A detour pays a run's toll if it misses that run.
inline fn weigh_detours(slips: [Slip], tolls: [Int], edit is_anchor: [Bool]) {
  // The most that a detour can have saved by the time that it comes to each run.
  var savings = List.filled(tolls.size, 0), saved = 0
  for run in 1..tolls.size {
    saved = slips[run].cost() + max(saved - tolls[run - 1], 0)
    savings[run] = saved
  }

  saved = 0
  for run in reverse 1..tolls.size - 1 {
    saved = slips[run + 1].cost() + max(saved - tolls[run + 1], 0)
    is_anchor[run] = tolls[run] > savings[run] + saved
  }
}

// A detour stays between two anchors, and strays from the draft by no more words than the slips
// there cost. If that's few, it can't match a loner in a run that it misses, and most words are.
inline fn weigh_short_detours(base: Survey, slips: [Slip], edit is_anchor: [Bool]) {
  var costs_ahead = List.filled(is_anchor.size, 0), cost = 0
  for run in reverse 0..is_anchor.size - 1 {
    cost = slips[run + 1].cost() + cost * Int(not is_anchor[run + 1])
    costs_ahead[run] = cost
  }

  cost = 0
  for run in 1..is_anchor.size {
    cost = slips[run].cost() + cost * Int(not is_anchor[run - 1])
    budget = cost + costs_ahead[run]
    toll = base.loner_count(slips[run].end, slips[run + 1].start)
    is_anchor[run] |= (budget <= loner_reach) & (toll > budget)
  }
}
