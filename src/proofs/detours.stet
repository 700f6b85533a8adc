// What a cheapest path pays for the seeds and the loners of a run that it misses, for proofs.
import ../draft { Slip, is_run }
import ./routes { Route, costs_of, row_after }
import ../survey { Survey, loner_reach }

// How many seeds lie wholly between these two places.
pub spec fn seeds_in(base: Survey, start: Int, end: Int) -> Int {
  base.seeds_before(end) - base.seeds_before(min(start + base.seed_size - 1, end))
}

// The seeds in the first `count` runs.
pub spec fn tolls_of(base: Survey, slips: [Slip], count: Int) -> Int {
  if 0 < count < slips.size {
    tolls_of(base, slips, count - 1) + seeds_in(base, slips[count - 1].end, slips[count].start)
  } else {
    0
  }
}

// Where a route pays nothing, it matches each word in turn.
proof fn free_stretch_agrees(route: Route, column: Int, size: Int) {
  require 0 <= column,
    0 < size <= route.witness.size - column,
    route.entry_cost(column + size) <= route.exit_cost(column)

  row = route.leaves(column)
  claim route.arrives(column + size) == row + size <= route.base.size
  claim every k in 0..size { route.base[row + k] == route.witness[column + k] }

  if size > 1 {
    routes.along(route, row, column, route.arrives(column + size - 1), column + size - 1)
    free_stretch_agrees(route, column, size - 1)
  }
}

proof fn pays_for_seeds(route: Route, base: Survey, before: Slip, after: Slip, column: Int) {
  require route.base == base.ids,
    is_run(route.base, route.witness, before, after),
    route.meeting(before, after) < 0
  require before.column_end() <= column <= after.column()
  decreases column

  (row, size, start) = (row_after(before, column), base.seed_size, before.column_end())
  count = seeds_in(base, before.end, row)
  claim count >= 0 and route.exit_cost(column) >= route.exit_cost(start) + count
  claim column == start or route.entry_cost(column) >= route.exit_cost(start) + count

  if column == start { return }

  pays_for_seeds(route, base, before, after, column - 1)
  survey.counts_seeds(base, row - 1)
  if column - start >= size and base.seeds_before(row) > base.seeds_before(row - 1) {
    pays_for_seeds(route, base, before, after, column - size)
    seed_is_not_free(route, before, after, column - size, size)
  }
}

// Matching a whole seed would put the route on the draft, as the base has that phrase nowhere else.
proof fn seed_is_not_free(route: Route, before: Slip, after: Slip, column: Int, size: Int) {
  require is_run(route.base, route.witness, before, after), route.meeting(before, after) < 0
  require size > 0, before.column_end() <= column <= after.column() - size

  row = row_after(before, column)

  require survey.is_unique(route.base, size, row + size - 1)

  claim route.entry_cost(column + size) > route.exit_cost(column)

  if route.entry_cost(column + size) <= route.exit_cost(column) {
    free_stretch_agrees(route, column, size)
    other = route.leaves(column)

    last = other + size - 1
    prove route.base[last + 1 - size..last + 1] == route.base[row..row + size]
  }
}

proof fn pays_for_runs(route: Route, base: Survey, slips: [Slip], first: Int, end: Int) {
  require route.base == base.ids,
    route.fits(slips),
    route.meets(slips, first),
    first < end < slips.size
  require every run in first + 1..end { not route.meets(slips, run) }
  decreases end

  toll = tolls_of(base, slips, end) - tolls_of(base, slips, first + 1)
  claim route.exit_cost(slips[end].column()) >= route.cost_after(slips[first]) + toll
  claim toll == 0 or route.entry_cost(slips[end].column()) >= route.cost_after(slips[first]) + toll

  (before, after) = (slips[end - 1], slips[end])
  if end == first + 1 {
    left = route.meeting(before, after)
    routes.in_run(route, before, after, left)
    routes.along(route, row_after(before, left), left, route.leaves(after.column()), after.column())
  } else {
    pays_for_runs(route, base, slips, first, end - 1)
    pays_for_seeds(route, base, before, after, after.column())
    costs_rise(route, before.column(), before.column_end())
  }
}

proof fn costs_rise(route: Route, left: Int, right: Int) {
  require 0 <= left <= right <= route.witness.size
  claim route.entry_cost(left) <= route.entry_cost(right)
    and route.exit_cost(left) <= route.exit_cost(right)
}

// A detour passes no more seeds than the slips that it passes cost.
pub proof fn detour_pays(route: Route, base: Survey, slips: [Slip], first: Int, last: Int) {
  require route.base == base.ids,
    route.fits(slips),
    first < last,
    route.meets(slips, first),
    route.meets(slips, last)
  require every run in first + 1..last { not route.meets(slips, run) }
  claim tolls_of(base, slips, last) - tolls_of(base, slips, first + 1)
    <= costs_of(slips, last + 1) - costs_of(slips, first + 1)

  (before, after) = (slips[last], slips[last + 1])
  right = route.meeting(before, after)
  pays_for_runs(route, base, slips, first, last)
  routes.draft_is_a_path(route, slips, first, last)
  routes.in_run(route, before, after, right)
  routes.along(
    route,
    route.arrives(before.column()),
    before.column(),
    row_after(before, right),
    right,
  )
}

// What the slips cost between a run and the nearest that the route meets, on each side.
pub spec fn cost_behind(route: Route, slips: [Slip], run: Int) -> Int {
  costs_of(slips, run + 1) - costs_of(slips, route.last_met(slips, run - 1) + 1)
}

pub spec fn cost_ahead(route: Route, slips: [Slip], run: Int) -> Int {
  costs_of(slips, route.next_met(slips, run + 1) + 1) - costs_of(slips, run + 1)
}

proof fn pays_for_loners(route: Route, base: Survey, before: Slip, after: Slip, column: Int) {
  require route.base == base.ids,
    is_run(route.base, route.witness, before, after),
    route.meeting(before, after) < 0
  require every j in before.column_end()..after.column() {
    (route.leaves(j) - row_after(before, j)).abs() <= loner_reach
  }

  require before.column_end() <= column <= after.column()
  decreases column

  (row, start) = (row_after(before, column), before.column_end())
  count = base.loners_before(row) - base.loners_before(before.end)
  claim route.exit_cost(column) >= route.exit_cost(start) + count
  claim column == start or route.entry_cost(column) >= route.exit_cost(start) + count

  if column > start {
    pays_for_loners(route, base, before, after, column - 1)
    survey.counts_loners(base, row - 1)
    routes.in_run(route, before, after, column - 1)
  }
}

// A cheap detour strays too little to match a loner, so it can't miss a run that has many.
pub proof fn short_detour_pays(route: Route, base: Survey, slips: [Slip], run: Int) {
  require route.base == base.ids, route.spans(slips), 0 < run < slips.size - 2

  (before, after) = (slips[run], slips[run + 1])
  cost = cost_behind(route, slips, run) + cost_ahead(route, slips, run)
  claim route.meets(slips, run)
    or cost > loner_reach
    or base.loners_before(after.start) - base.loners_before(before.end) <= cost

  if route.meets(slips, run) or cost > loner_reach { return }

  (first, last) = (route.last_met(slips, run - 1), route.next_met(slips, run + 1))
  (left, right) =
    (route.meeting(slips[first], slips[first + 1]), route.meeting(slips[last], slips[last + 1]))
  (top, bottom) = (row_after(slips[first], left), row_after(slips[last], right))
  routes.draft_is_a_path(route, slips, first, run)
  routes.draft_is_a_path(route, slips, run, last)
  routes.in_run(route, slips[first], slips[first + 1], left)
  routes.in_run(route, slips[last], slips[last + 1], right)
  prove every j in before.column_end()..after.column() {
    (route.leaves(j) - row_after(before, j)).abs() <= loner_reach
  } by {
    routes.along(route, top, left, route.leaves(j), j)
    routes.along(route, route.leaves(j), j, bottom, right)
  }

  pays_for_loners(route, base, before, after, after.column())
  routes.along(route, top, left, route.leaves(before.column_end()), before.column_end())
  routes.along(route, route.arrives(after.column()), after.column(), bottom, right)
}
