// Finds the runs of a draft that every cheapest path follows for at least one word. The band can be
// a single diagonal along such an anchor, so the stretches between anchors are aligned separately.
//
// Say that a cheapest path leaves the draft, misses some runs and comes back. That detour can't
// cost more than the slips that it passes. But it pays at least 1 for each seed in the runs that it
// misses, as the base has that phrase nowhere else. So a run is an anchor if every detour around it
// would pass more seeds than slips.
part proofs/anchors

import ./draft { Slip }
import ./manuscript { Manuscript }
import ./survey { Survey, loner_reach }
import ./wide_gaps
import ./proofs/detours
import ./proofs/routes { Route, cost_of, costs_of }

// Each gap that's treated as wide may take a pass over its window, so only the widest few are.
const max_wide_gaps = 16

// Run k lies between slips k and k + 1. Every path starts in the first run and ends in the last, so
// those always count. A gap is wide if the copy is shorter there by `wide_gap` words.
pub simd fn find(
  base: Manuscript,
  slips: [Slip],
  route: ProofOnly<Route>,
  wide_gap: Int = 128,
) -> List<Bool> {
  proved require routes.is_surveyed(base, route) and route.spans(slips)

  // Whichever cheapest path the route is, it meets every anchor.
  claim are_met(route, slips, result)

  var is_anchor = List.filled(slips.size - 1, true)
  costs = slips.map(slip => slip.cost())
  tolls = List.filled_by(
    is_anchor.size,
    run => base.survey.seed_count(slips[run].end, slips[run + 1].start),
  )
  prove are_tolls(base.survey, slips, tolls) and are_costs(slips, costs, [])
  weigh_detours(costs, tolls, edit is_anchor)
  prove every run in 1..tolls.size - 1 { not is_anchor[run] or route.meets(slips, run) } by {
    outweighed_run_is_met(route, base.survey, slips, costs, tolls, [], run)
  }

  var done = 0
  while slips[done + 1..].find_where(slip => slip.shortfall() >= wide_gap) is some(ahead) {
    invariant done >= 0 and are_met(route, slips, is_anchor)

    gap = done + 1 + ahead
    first = is_anchor[..gap].find_last(true) else panic("the first run is an anchor")
    done = gap + (is_anchor[gap..].find(true) else panic("the last run is an anchor"))

    weigh_wide_gaps(
      base,
      slips[first..=done + 1],
      tolls[first..=done],
      wide_gap,
      edit is_anchor[first..=done],
      route,
    )
  }

  weigh_short_detours(base.survey, slips, costs, edit is_anchor, route)
  is_anchor
}

pub spec fn are_met(route: Route, slips: [Slip], is_anchor: [Bool]) -> Bool {
  is_anchor.size == slips.size - 1
    and every run in 0..is_anchor.size { not is_anchor[run] or route.meets(slips, run) }
}

// Decides each run but the first and last. A detour pays a run's toll if it misses that run.
inline fn weigh_detours(costs: [Int], tolls: [Int], edit is_anchor: [Bool]) {
  proved require is_anchor.size == tolls.size > 0 and costs.size == tolls.size + 1
  claim is_anchor.size == tolls.size
  claim every run in 1..tolls.size - 1 { not is_anchor[run] or outweighs(costs, tolls, run) }

  // The most that a detour can have saved by the time that it comes to each run.
  var savings = List.filled(tolls.size, 0), saved = 0
  for run in 1..tolls.size {
    invariant savings.size == tolls.size and saved == savings[run - 1]
    invariant every done in 1..run {
      every first in 0..done { savings[done] >= gain(costs, tolls, first, done) }
    }

    saved = costs[run] + max(saved - tolls[run - 1], 0)
    savings[run] = saved
  }

  saved = 0
  for run in reverse 1..tolls.size - 1 {
    invariant is_anchor.size == tolls.size
      and every last in run + 1..tolls.size { saved >= gain(costs, tolls, run, last) }
    invariant every done in run..tolls.size - 1 {
      not is_anchor[done] or outweighs(costs, tolls, done)
    }

    saved = costs[run + 1] + max(saved - tolls[run + 1], 0)
    is_anchor[run] = tolls[run] > savings[run] + saved
  }
}

// Decides the runs between two anchors again. No detour around one that's out of a wide gap's reach
// also passes that gap, so its cost can be left out.
fn weigh_wide_gaps(
  base: Manuscript,
  slips: [Slip],
  tolls: [Int],
  wide_gap: Int,
  edit is_anchor: [Bool],
  route: ProofOnly<Route>,
) {
  proved require routes.is_surveyed(base, route) and route.spans(slips)
  proved require are_tolls(base.survey, slips, tolls) and is_anchor.size == tolls.size
  claim are_met(route, slips, is_anchor)

  var gaps = List<Int>(), costs = slips.map(slip => slip.cost())
  for gap in 1..slips.size - 1 {
    if slips[gap].shortfall() >= wide_gap { gaps.push(gap) }
  }

  gaps.sort_by(gap => -slips[gap].shortfall())
  gaps.truncate(max_wide_gaps)
  for gap in gaps { costs[gap] = 0 }

  weigh_detours(costs, tolls, edit is_anchor)
  for done, gap in gaps {
    invariant is_anchor.size == tolls.size and every run in 1..tolls.size - 1 {
      not is_anchor[run]
        or outweighs(costs, tolls, run)
          and every k in 0..done { not is_bypassed(route, slips, gaps[k], run) }
    }

    (start, end) = wide_gaps.reach(base, slips, gap, route)
    is_anchor[start..end].fill(false)
  }

  prove every run in 1..tolls.size - 1 { not is_anchor[run] or route.meets(slips, run) } by {
    outweighed_run_is_met(route, base.survey, slips, costs, tolls, gaps, run)
  }
}

// A detour stays between two anchors, and strays from the draft by no more words than the slips
// there cost. If that's few, it can't match a loner in a run that it misses, and most words are.
inline fn weigh_short_detours(
  base: Survey,
  slips: [Slip],
  costs: [Int],
  edit is_anchor: [Bool],
  route: ProofOnly<Route>,
) {
  proved require route.base == base.ids
    and route.spans(slips)
    and are_costs(slips, costs, [])
    and are_met(route, slips, is_anchor)
  claim are_met(route, slips, is_anchor)

  // Each run that isn't an anchor, and what the slips cost between it and the anchor before it.
  var doubtful = List.filled(is_anchor.size, (0, 0)), count = 0, cost = 0
  for run in 1..is_anchor.size {
    invariant 0 <= count < run and are_doubtful(route, slips, is_anchor, doubtful[..count], run)
    invariant cost >= detours.cost_behind(route, slips, run) - costs[run.clamp(0, slips.size - 1)]
      and cost >= 0

    cost += costs[run]
    doubtful[count] = (run, cost)
    count += Int(not is_anchor[run])
    cost *= Int(not is_anchor[run])
  }

  var ahead = 0
  for done, (run, behind) in reverse doubtful[..count] {
    invariant are_met(route, slips, is_anchor)
      and every other in 0..is_anchor.size { is_anchor[other] or not (old is_anchor)[other] }
    invariant ahead >= 0
      and (done == count or ahead >= detours.cost_ahead(route, slips, doubtful[done].0))

    ahead = costs[run + 1] + ahead * Int(not is_anchor[run + 1])
    prove ahead >= detours.cost_ahead(route, slips, run)
    proof detours.short_detour_pays(route, base, slips, run)
    toll = base.loner_count(slips[run].end, slips[run + 1].start)
    is_anchor[run] = (behind + ahead <= loner_reach) & (toll > behind + ahead)
  }
}
