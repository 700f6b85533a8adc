// Why a side's savings are at least what a cheapest path really saves there.
part of wide_gaps

spec fn prices_of(slips: [Slip], count: Int) -> Int {
  if not (0 < count <= slips.size) { return 0 }

  slip = slips[count - 1]
  prices_of(slips, count - 1) + routes.cost_of(slip) - (slip.end - slip.start - slip.word_count)
}

proof fn prices_rise(slips: [Slip], start: Int, end: Int) {
  require 0 <= start <= end <= slips.size
  claim prices_of(slips, start) <= prices_of(slips, end)
}

// What the route has paid by this column, at prices that make a deletion free.
spec fn price_to(route: Route, column: Int) -> Int {
  route.entry_cost(column) - route.arrives(column) + column
}

proof fn route_moves_on(route: Route, left: Int, right: Int) {
  require 0 <= left <= right <= route.witness.size
  claim price_to(route, left) <= price_to(route, right)
    and route.arrives(left) <= route.arrives(right)

  routes.along(route, route.arrives(left), left, route.arrives(right), right)
}

// The nearest run on this side that the route meets, and how many it misses before that.
spec fn Side.met_run(self, route: Route, slips: [Slip]) -> Int {
  if @step > 0 { route.next_met(slips, @gap) } else { route.last_met(slips, @gap - 1) }
}

spec fn Side.runs_missed(self, route: Route, slips: [Slip]) -> Int {
  if @step > 0 { @met_run(route, slips) - @gap } else { @gap - 1 - @met_run(route, slips) }
}

spec fn Side.runs_done(self) -> Int {
  if @step > 0 { @run - @gap } else { @gap - 1 - @run }
}

// The column at which a run begins, going away from the gap.
spec fn Side.edge(self, slips: [Slip], run: Int) -> Int {
  if not (0 <= run < slips.size - 1) { return 0 }
  if @step > 0 { slips[run].column_end() } else { slips[run + 1].column() }
}

// The column just past a word of the next run.
spec fn Side.column_past(self, slips: [Slip], row: Int) -> Int {
  if not (0 <= @run < slips.size) { return 0 }
  slips[@run].column_end() + row - slips[@run].end + Int(@step > 0)
}

// This rises as the side goes away from the gap, by what the route pays.
spec fn Side.paid(self, route: Route, column: Int) -> Int {
  if @step > 0 { price_to(route, column) } else { -price_to(route, column) }
}

// The route's matches between the gap and this column are below this place, and its later ones
// aren't.
spec fn Side.frontier(self, route: Route, column: Int) -> Int {
  if @step > 0 { route.arrives(column) } else { 1 - route.arrives(column) }
}

// How much less than the draft the route pays, between the gap and this run.
spec fn Side.true_saving(self, route: Route, slips: [Slip], run: Int) -> Int {
  if @step > 0 {
    prices_of(slips, run + 1)
      - prices_of(slips, @gap + 1)
      - (@paid(route, @edge(slips, run)) - @paid(route, @edge(slips, @gap)))
  } else {
    prices_of(slips, @gap)
      - prices_of(slips, run + 1)
      - (@paid(route, @edge(slips, run)) - @paid(route, @edge(slips, @gap - 1)))
  }
}

spec fn Side.has_counted_detour(self, route: Route, slips: [Slip]) -> Bool {
  @savings.get(@runs_missed(route, slips)) is some(saved)
    and saved >= @true_saving(route, slips, @met_run(route, slips))
}

spec fn Side.is_in_range(self, route: Route, slips: [Slip]) -> Bool {
  route.spans(slips)
    and (@step == 1 or @step == -1)
    and 0 < @gap < slips.size - 1
    and 0 <= @run < slips.size - 1
    and @runs_done() >= 0
}

spec fn Side.is_true(self, route: Route, slips: [Slip], ends: [Int]) -> Bool {
  (done, missed) = (@runs_done(), @runs_missed(route, slips))
  @is_in_range(route, slips)
    and @savings.size == done + 1
    and @savings[0] == 0
    and is_rising(ends)
    and @unspent
      == (if @step > 0 {
        prices_of(slips, slips.size - 1) - prices_of(slips, @run + 1)
      } else {
        prices_of(slips, @run + 1) - prices_of(slips, 1)
      })
    and (done < missed or @has_counted_detour(route, slips))
    and (done > missed
      or has_series(
        ends,
        ends.size - @savings[done] + @true_saving(route, slips, @run),
        @frontier(route, @edge(slips, @run)),
      ))
}

spec fn is_rising(ends: [Int]) -> Bool {
  every j in 0..ends.size {
    every i in 0..j { ends[i] < ends[j] }
  }
}

// Whether a series of this many matches can end below that place.
spec fn has_series(ends: [Int], length: Int, bound: Int) -> Bool {
  length <= 0 or length <= ends.size and ends[length - 1] < bound
}

spec fn is_no_worse(ends: [Int], before: [Int]) -> Bool {
  ends.size >= before.size and every k in 0..before.size { ends[k] <= before[k] }
}

// Whether each series that could end below this place has been made longer by it.
spec fn has_match(ends: [Int], before: [Int], place: Int) -> Bool {
  every length in 0..=before.size {
    not has_series(before, length, place) or length < ends.size and ends[length] <= place
  }
}

spec fn has_twins(ids: [u32], row: Int, places: [Int]) -> Bool {
  0 <= row < ids.size and every twin in 0..ids.size { ids[twin] != ids[row] or places.has(twin) }
}

proof fn passes_words(route: Route, side: Side, ends: [Int], need: Int, start: Int, end: Int) {
  require is_rising(ends),
    has_series(ends, need - side.paid(route, start), side.frontier(route, start))
  require 0 <= min(start, end),
    max(start, end) <= route.witness.size,
    if side.step > 0 { start <= end } else { end <= start }
  claim has_series(ends, need - side.paid(route, end), side.frontier(route, end))

  route_moves_on(route, min(start, end), max(start, end))
}

proof fn passes_rare_word(
  route: Route,
  slips: [Slip],
  side: Side,
  before: [Int],
  after: [Int],
  need: Int,
  start: Int,
  row: Int,
  places: [Int],
) {
  require side.is_in_range(route, slips), side.runs_done() < side.runs_missed(route, slips)
  require slips[side.run].end <= row < slips[side.run + 1].start, has_twins(route.base, row, places)

  end = side.column_past(slips, row)

  require 0 <= start <= route.witness.size, if side.step > 0 { start < end } else { end < start }
  require is_rising(before), is_rising(after), is_no_worse(after, before)

  (top, bottom) = (slips[0].end, slips[slips.size - 1].start)

  require every place in places {
    if place != row and top <= place < bottom { has_match(after, before, place * side.step) }
  }

  require has_series(before, need - side.paid(route, start), side.frontier(route, start))

  claim has_series(after, need + 1 - side.paid(route, end), side.frontier(route, end))

  column = end - Int(side.step > 0)
  prove is_run(route.base, route.witness, slips[side.run], slips[side.run + 1])
    and not route.meets(slips, side.run)
  passes_words(route, side, before, need, start, end - side.step)
  length = max(need - side.paid(route, end - side.step), 0)
  if price_to(route, column + 1) == price_to(route, column) {
    place = route.leaves(column)
    free_word_is_a_twin(route, slips, side.run, column)
    prove places.has(place)
    prove has_match(after, before, place * side.step)
    prove has_series(before, length, place * side.step)
  }
}

// A word of a missed run that costs nothing is matched at another of its places, between the
// anchors.
proof fn free_word_is_a_twin(route: Route, slips: [Slip], run: Int, column: Int) {
  require route.spans(slips), 0 <= run < slips.size - 1, not route.meets(slips, run)
  require slips[run].column_end() <= column < slips[run + 1].column(),
    price_to(route, column + 1) == price_to(route, column)

  (row, place, last) = (row_after(slips[run], column), route.leaves(column), slips.size - 2)
  claim route.arrives(column) <= place and route.arrives(column + 1) == place + 1
  claim 0 <= slips[0].end <= place < slips[last + 1].start <= route.base.size
    and 0 <= row < route.base.size
  claim place != row and route.base[place] == route.base[row]

  (left, right) = (route.meeting(slips[0], slips[1]), route.meeting(slips[last], slips[last + 1]))
  routes.draft_is_a_path(route, slips, 0, run)
  routes.draft_is_a_path(route, slips, run, last)
  routes.along(route, row_after(slips[0], left), left, place, column)
  routes.along(route, route.arrives(column + 1), column + 1, row_after(slips[last], right), right)
}

proof fn edges_are_in_order(route: Route, slips: [Slip], side: Side, first: Int, last: Int) {
  require route.fits(slips), 0 <= first <= last < slips.size - 1
  claim price_to(route, side.edge(slips, first)) <= price_to(route, side.edge(slips, last))

  routes.draft_is_a_path(route, slips, first, last)
  route_moves_on(route, side.edge(slips, first), side.edge(slips, last))
}

// A longer detour can save no more than the price of the slips that are left.
proof fn rest_saves_little(route: Route, slips: [Slip], side: Side, ends: [Int]) {
  require side.is_true(route, slips, ends)

  met = side.met_run(route, slips)
  claim side.has_counted_detour(route, slips)
    or 0 < side.run < slips.size - 2
      and side.true_saving(route, slips, met) <= side.savings[side.savings.size - 1] + side.unspent

  if side.runs_done() < side.runs_missed(route, slips) {
    edges_are_in_order(route, slips, side, min(side.run, met), max(side.run, met))
    prices_rise(slips, 1, met + 1)
  }
}

proof fn prices_are_costs(route: Route, slips: [Slip], first: Int, last: Int) {
  require route.fits(slips), 0 <= first <= last < slips.size - 1
  decreases last
  claim prices_of(slips, last + 1) - prices_of(slips, first + 1)
    == costs_of(slips, last + 1)
      - costs_of(slips, first + 1)
      - (row_after(slips[last], 0) - row_after(slips[first], 0))

  if first < last { prices_are_costs(route, slips, first, last - 1) }
}

// A cheapest path around the gap pays no more than the draft does.
proof fn detour_saves(route: Route, slips: [Slip], before: Side, after: Side) {
  require before.is_in_range(route, slips),
    before.step == -1,
    after.step == 1,
    after.gap == before.gap

  (gap, first, last) = (before.gap, before.met_run(route, slips), after.met_run(route, slips))
  claim before.true_saving(route, slips, first)
      + after.true_saving(route, slips, last)
      + prices_of(slips, gap + 1)
      - prices_of(slips, gap)
    >= 0

  (left, right) =
    (route.meeting(slips[first], slips[first + 1]), route.meeting(slips[last], slips[last + 1]))
  prove is_run(route.base, route.witness, slips[gap], slips[gap + 1])
  routes.draft_is_a_path(route, slips, first, last)
  prices_are_costs(route, slips, first, last)
  routes.in_run(route, slips[first], slips[first + 1], left)
  routes.in_run(route, slips[last], slips[last + 1], right)
  routes.in_column(route, row_after(slips[first], left), left)
  route_moves_on(route, left, slips[first + 1].column())
  route_moves_on(route, slips[gap].column(), slips[gap].column_end())
  route_moves_on(route, slips[last].column_end(), right)
}
