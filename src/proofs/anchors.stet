// Why a cheapest path can't miss a run whose tolls outweigh every detour around it.
part of anchors

spec fn sum_to(numbers: [Int], count: Int) -> Int {
  if 0 < count <= numbers.size { sum_to(numbers, count - 1) + numbers[count - 1] } else { 0 }
}

// The most that a detour can save, if it misses all the runs between these two.
spec fn gain(costs: [Int], tolls: [Int], first: Int, last: Int) -> Int {
  sum_to(costs, last + 1)
    - sum_to(costs, first + 1)
    - (sum_to(tolls, last) - sum_to(tolls, first + 1))
}

spec fn outweighs(costs: [Int], tolls: [Int], run: Int) -> Bool {
  every first in 0..run {
    every last in run + 1..tolls.size { gain(costs, tolls, first, last) < 0 }
  }
}

spec fn are_tolls(base: Survey, slips: [Slip], tolls: [Int]) -> Bool {
  tolls.size == slips.size - 1 and every run in 0..tolls.size {
    tolls[run] == detours.seeds_in(base, slips[run].end, slips[run + 1].start)
  }
}

// Whether these are the slips' costs, apart from some gaps.
spec fn are_costs(slips: [Slip], costs: [Int], gaps: [Int]) -> Bool {
  costs.size == slips.size
    and every k in 0..costs.size { costs[k] == cost_of(slips[k]) or gaps.has(k) }
}

// Whether the route misses this run on its way around that gap.
spec fn is_bypassed(route: Route, slips: [Slip], gap: Int, run: Int) -> Bool {
  route.last_met(slips, gap - 1) < run < route.next_met(slips, gap)
}

proof fn gain_is_true(
  base: Survey,
  slips: [Slip],
  costs: [Int],
  tolls: [Int],
  first: Int,
  last: Int,
) {
  require are_tolls(base, slips, tolls), costs.size == slips.size, 0 <= first < last < tolls.size
  require every k in first + 1..=last { costs[k] == cost_of(slips[k]) }
  decreases last
  claim gain(costs, tolls, first, last)
    == costs_of(slips, last + 1)
      - costs_of(slips, first + 1)
      - (detours.tolls_of(base, slips, last) - detours.tolls_of(base, slips, first + 1))

  if last > first + 1 { gain_is_true(base, slips, costs, tolls, first, last - 1) }
}

proof fn outweighed_run_is_met(
  route: Route,
  base: Survey,
  slips: [Slip],
  costs: [Int],
  tolls: [Int],
  gaps: [Int],
  run: Int,
) {
  require route.base == base.ids,
    route.spans(slips),
    are_tolls(base, slips, tolls),
    are_costs(slips, costs, gaps)
  require 0 < run < tolls.size - 1,
    outweighs(costs, tolls, run),
    every gap in gaps { not is_bypassed(route, slips, gap, run) }
  claim route.meets(slips, run)

  if route.meets(slips, run) { return }

  (first, last) = (route.last_met(slips, run), route.next_met(slips, run))
  prove first < run < last
  prove every k in first + 1..=last { is_bypassed(route, slips, k, run) }

  gain_is_true(base, slips, costs, tolls, first, last)
  detours.detour_pays(route, base, slips, first, last)
}

// Whether these are the runs before `end` that aren't anchors, in order, each with at least what
// lies behind it.
spec fn are_doubtful(
  route: Route,
  slips: [Slip],
  is_anchor: [Bool],
  doubtful: [(Int, Int)],
  end: Int,
) -> Bool {
  end <= is_anchor.size
    and (every k, (run, behind) in doubtful {
      0 < run < end
        and not is_anchor[run]
        and behind >= detours.cost_behind(route, slips, run)
        and (run + 1 == end or is_anchor[run + 1] or doubtful.get(k + 1)?.0 == run + 1)
        and (run + 1 < end or k + 1 == doubtful.size)
    })
}
