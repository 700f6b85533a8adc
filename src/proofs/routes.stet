// A cheapest path through the slow table, and how it lies beside a draft, for proofs.
import ../draft { Slip, is_run }
import ./levenshtein { between, cell, is_match }
import ../manuscript { Manuscript }

// The row at which a path arrives in each column, and the row from which it leaves.
spec data Turns { arrives: List<Int>, leaves: List<Int> }

pub spec type Route { pub readonly base: List<u32>, pub readonly witness: List<u32>, turns: Turns }
  claim leads_to(@base, @witness, @turns, @base.size, @witness.size)

// Whether it's a path to this cell, on which each step adds just what it costs.
spec fn leads_to(base: [u32], witness: [u32], turns: Turns, row: Int, column: Int) -> Bool {
  Turns { arrives, leaves } = turns
  column >= 0
    and arrives.size == column + 1
    and leaves.size == column + 1
    and arrives[0] == 0
    and leaves[column] == row
    and (every j in 0..=column {
      0 <= arrives[j] <= leaves[j] <= row
        and cell(base, witness, leaves[j], j)
          == cell(base, witness, arrives[j], j) + leaves[j] - arrives[j]
    })
    and every j in 0..column {
      leaves[j] <= arrives[j + 1] <= leaves[j] + 1
        and cell(base, witness, arrives[j + 1], j + 1)
          == cell(base, witness, leaves[j], j)
            + Int(arrives[j + 1] == leaves[j] or not is_match(base, witness, leaves[j], j))
    }
}

spec fn turns_to(base: [u32], witness: [u32], row: Int, column: Int) -> Turns {
  opaque

  require row >= 0, column >= 0
  decreases row + column
  claim leads_to(base, witness, result, row, column)

  if column == 0 { return Turns { arrives: [0], leaves: [row] } }

  cost = cell(base, witness, row, column)
  if row > 0 and cost == cell(base, witness, row - 1, column) + 1 {
    above = turns_to(base, witness, row - 1, column)
    return Turns { arrives: above.arrives, leaves: above.leaves.with_item_at(column, row) }
  }

  before = turns_to(
    base,
    witness,
    if cost == cell(base, witness, row, column - 1) + 1 { row } else { row - 1 },
    column - 1,
  )
  Turns { arrives: before.arrives + [row], leaves: before.leaves + [row] }
}

pub spec fn cheapest(base: [u32], witness: [u32]) -> Route {
  opaque

  claim result.base == base and result.witness == witness

  Route { base, witness, turns: turns_to(base, witness, base.size, witness.size) }
}

// Whether the route is for this base, which still has its survey.
pub spec fn is_surveyed(base: Manuscript, route: Route) -> Bool {
  route.base == base.ids and base.survey.ids == base.ids
}

pub spec fn Route.cost(self, row: Int, column: Int) -> Int { cell(@base, @witness, row, column) }

pub spec fn Route.arrives(self, column: Int) -> Int { @turns.arrives.get(column) else 0 }

pub spec fn Route.leaves(self, column: Int) -> Int { @turns.leaves.get(column) else 0 }

pub spec fn Route.passes(self, row: Int, column: Int) -> Bool {
  0 <= column <= @witness.size and @arrives(column) <= row <= @leaves(column)
}

// The cost on arriving in a column, and on leaving it.
pub spec fn Route.entry_cost(self, column: Int) -> Int { @cost(@arrives(column), column) }

pub spec fn Route.exit_cost(self, column: Int) -> Int { @cost(@leaves(column), column) }

pub proof fn in_column(route: Route, row: Int, column: Int) {
  require route.passes(row, column)
  claim route.cost(row, column) == route.entry_cost(column) + row - route.arrives(column)

  levenshtein.costs_at_most(route.base, route.witness, row, column, route.leaves(column), column)
}

// From one of its cells to a later one, a route pays for the words between, and for each diagonal
// that it crosses.
pub proof fn along(route: Route, top: Int, left: Int, row: Int, column: Int) {
  require route.passes(top, left),
    route.passes(row, column),
    left < column or left == column and top <= row
  decreases row + column

  paid = route.cost(row, column) - route.cost(top, left)
  claim top <= row and paid >= ((row - top) - (column - left)).abs()
  claim paid >= between(route.base, route.witness, top, left, row, column)

  if left == column {} else if row > route.arrives(column) {
    along(route, top, left, row - 1, column)
    in_column(route, row - 1, column)
  } else {
    along(route, top, left, route.leaves(column - 1), column - 1)
  }
}

// Whether these slips are a true account of a stretch of the route's texts.
pub spec fn Route.fits(self, slips: [Slip]) -> Bool {
  slips.size >= 2 and every k in 1..slips.size { is_run(@base, @witness, slips[k - 1], slips[k]) }
}

// The row of the run after this slip, in one of its columns.
pub spec fn row_after(slip: Slip, column: Int) -> Int { slip.end + column - slip.column_end() }

// A column in which the route passes a cell of the run between these slips, or -1 if there's none.
pub spec fn Route.meeting(self, before: Slip, after: Slip) -> Int {
  opaque

  claim if result >= 0 {
    before.column_end() <= result <= after.column() and @passes(row_after(before, result), result)
  } else {
    every column in before.column_end()..=after.column() {
      not @passes(row_after(before, column), column)
    }
  }

  @first_meeting(before, after.column())
}

spec fn Route.first_meeting(self, before: Slip, last: Int) -> Int {
  decreases max(last + 1, 0)
  claim if result >= 0 {
    before.column_end() <= result <= last and @passes(row_after(before, result), result)
  } else {
    every column in before.column_end()..=last { not @passes(row_after(before, column), column) }
  }

  if last < max(before.column_end(), 0) { return -1 }
  if @passes(row_after(before, last), last) { last } else { @first_meeting(before, last - 1) }
}

pub spec fn Route.meets(self, slips: [Slip], run: Int) -> Bool {
  0 <= run < slips.size - 1 and @meeting(slips[run], slips[run + 1]) >= 0
}

// Whether it fits the slips, and meets their first and last runs.
pub spec fn Route.spans(self, slips: [Slip]) -> Bool {
  @fits(slips) and @meets(slips, 0) and @meets(slips, slips.size - 2)
}

pub spec fn cost_of(slip: Slip) -> Int { max(slip.end - slip.start, Int(slip.word_count)) }

// What the first `count` slips cost.
pub spec fn costs_of(slips: [Slip], count: Int) -> Int {
  if 0 < count <= slips.size { costs_of(slips, count - 1) + cost_of(slips[count - 1]) } else { 0 }
}

// The cost of the cell at the end of a slip, which all of the next run has.
pub spec fn Route.cost_after(self, slip: Slip) -> Int { @cost(slip.end, slip.column_end()) }

pub proof fn in_run(route: Route, before: Slip, after: Slip, column: Int) {
  require is_run(route.base, route.witness, before, after),
    before.column_end() <= column <= after.column()
  decreases column
  claim route.cost(row_after(before, column), column) == route.cost_after(before)
  claim column == after.column()
    or is_match(route.base, route.witness, row_after(before, column), column)

  if column > before.column_end() {
    in_run(route, before, after, column - 1)
    levenshtein.neighbors(route.base, route.witness, row_after(before, column - 1), column - 1)
  }
}

// From one run to a later one, the table rises by no more than the slips between them cost.
pub proof fn draft_is_a_path(route: Route, slips: [Slip], first: Int, last: Int) {
  require route.fits(slips), 0 <= first <= last < slips.size - 1
  decreases last

  cost = costs_of(slips, last + 1) - costs_of(slips, first + 1)
  claim route.cost_after(slips[last]) <= route.cost_after(slips[first]) + cost
  claim (row_after(slips[last], 0) - row_after(slips[first], 0)).abs() <= cost
  claim first == last
    or slips[first + 1].start <= slips[last].end
      and slips[first + 1].column() <= slips[last].column_end()

  if first < last {
    (before, slip) = (slips[last - 1], slips[last])
    draft_is_a_path(route, slips, first, last - 1)
    in_run(route, before, slip, slip.column())
    levenshtein.costs_at_most(
      route.base,
      route.witness,
      slip.start,
      slip.column(),
      slip.end,
      slip.column_end(),
    )
  }
}

// If the route meets two runs, aligning the window between them alone gives what the whole table
// does.
pub proof fn window_is_exact(route: Route, slips: [Slip], first: Int, last: Int) {
  require route.fits(slips), first < last, route.meets(slips, first), route.meets(slips, last)

  (before, opening, closing, after) = (slips[first], slips[first + 1], slips[last], slips[last + 1])
  claim 0 <= opening.start <= closing.end <= route.base.size
    and 0 <= opening.column() <= closing.column_end() <= route.witness.size
  claim route.cost_after(closing) - route.cost_after(before) == levenshtein.distance(
    route.base[opening.start..closing.end],
    route.witness[opening.column()..closing.column_end()],
  )

  (base, witness, left, right) =
    (route.base, route.witness, route.meeting(before, opening), route.meeting(closing, after))
  draft_is_a_path(route, slips, first, last)
  in_run(route, before, opening, left)
  in_run(route, before, opening, opening.column())
  in_run(route, closing, after, right)
  along(route, row_after(before, left), left, row_after(closing, right), right)
  trims_runs(
    base,
    witness,
    row_after(before, left),
    left,
    opening.column() - left,
    closing.end,
    closing.column_end(),
    right - closing.column_end(),
  )
  levenshtein.no_shortcut(
    base,
    witness,
    opening.start,
    opening.column(),
    closing.end,
    closing.column_end(),
  )
  levenshtein.between_is_a_table(
    base,
    witness,
    opening.start,
    opening.column(),
    closing.end,
    closing.column_end(),
  )
  levenshtein.cells_agree(
    base[opening.start..],
    witness[opening.column()..],
    base[opening.start..closing.end],
    witness[opening.column()..closing.column_end()],
    closing.end - opening.start,
    closing.column_end() - opening.column(),
  )
}

// Leaving out as many words from the start of both texts, or from their end, doesn't raise their
// distance.
proof fn trims_runs(
  base: [u32],
  witness: [u32],
  top: Int,
  left: Int,
  head: Int,
  row: Int,
  column: Int,
  tail: Int,
) {
  require head >= 0,
    tail >= 0,
    0 <= top,
    top + head <= min(row, base.size),
    0 <= left,
    left + head <= min(column, witness.size)
  decreases head + tail
  claim between(base, witness, top + head, left + head, row, column)
    <= between(base, witness, top, left, row + tail, column + tail)

  if head > 0 {
    levenshtein.drops_first_word(base, witness, top, left, row + tail, column + tail)
    trims_runs(base, witness, top + 1, left + 1, head - 1, row, column, tail)
  } else if tail > 0 {
    levenshtein.between_is_a_table(base, witness, top, left, row + tail, column + tail)
    levenshtein.between_is_a_table(base, witness, top, left, row + tail - 1, column + tail - 1)
    levenshtein.neighbors(
      base[top..],
      witness[left..],
      row + tail - 1 - top,
      column + tail - 1 - left,
    )
    trims_runs(base, witness, top, left, 0, row, column, tail - 1)
  }
}

// The last run up to this one that the route meets, and the first from this one on.
pub spec fn Route.last_met(self, slips: [Slip], run: Int) -> Int {
  claim 0 <= result <= max(run, 0) and (result == 0 or @meets(slips, result))
  claim every other in result + 1..=run { not @meets(slips, other) }

  if run <= 0 { 0 } else if @meets(slips, run) { run } else { @last_met(slips, run - 1) }
}

pub spec fn Route.next_met(self, slips: [Slip], run: Int) -> Int {
  decreases max(slips.size - run, 0)
  claim min(run, slips.size - 2) <= result <= slips.size - 2
    and (result == slips.size - 2 or @meets(slips, result))
  claim every other in run..result { not @meets(slips, other) }

  if run >= slips.size - 2 {
    slips.size - 2
  } else if @meets(slips, run) {
    run
  } else {
    @next_met(slips, run + 1)
  }
}
