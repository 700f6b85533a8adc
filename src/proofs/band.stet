// Why a band's costs are never too low, and are exact on every path that meets its limit.
part of band

// A row's cost in each column.
spec data Costs { values: List<Int> }

spec fn Costs.at(self, column: Int) -> Int { @values.get(column) else 0 }

spec fn Costs.are_stepped(self, first: Int, steps: [i8]) -> Bool {
  every k in 0..steps.size {
    -1 <= steps[k] <= 1 and @at(first + k + 1) == @at(first + k) + steps[k]
  }
}

spec fn Row.last_column(self) -> Int { @first_column + @steps.size }

pub spec fn is_corner(goal: Cell, base: [WordId], witness: [WordId]) -> Bool {
  goal.row == base.size and goal.column == witness.size
}

// Whether a path through this cell of the slow table could reach the last corner within the limit.
spec fn is_in_band(base: [WordId], witness: [WordId], limit: Int, row: Int, column: Int) -> Bool {
  0 <= row <= base.size
    and 0 <= column <= witness.size
    and cell(base, witness, row, column) + ((witness.size - column) - (base.size - row)).abs()
      <= limit
}

spec fn is_fair(
  base: [WordId],
  witness: [WordId],
  limit: Int,
  row: Int,
  column: Int,
  cost: Int,
) -> Bool {
  cost >= cell(base, witness, row, column)
    and (not is_in_band(base, witness, limit, row, column)
      or cost == cell(base, witness, row, column))
}

// Whether it's a row between two strips, which has each cell that's in the band at its true cost.
pub spec fn Row.is_true(self, base: [WordId], witness: [WordId], limit: Int) -> Bool {
  @index <= base.size
    and @last_column() <= witness.size
    and (@index == 0 or (base.size - @index) % strip_rows == 0)
    and (every column in 0..=witness.size {
      if is_in_band(base, witness, limit, @index, column) {
        @first_column <= column <= @last_column()
      }
    })
    and every column in @first_column..=@last_column() {
      is_fair(base, witness, limit, @index, column, @costs.at(column))
        and (@index > 0 or @costs.at(column) == column)
    }
}

spec fn Row.could_meet(self, column: Int, goal: Cell) -> Bool {
  column <= goal.column
    and @costs.at(column) + ((goal.column - column) - (goal.row - @index)).abs() <= goal.cost
}

pub spec fn Row.is_narrowed(self, wide: Row, goal: Cell) -> Bool {
  @index == wide.index
    and @costs == wide.costs
    and @could_meet(@last_column(), goal)
    and wide.first_column <= @first_column
    and @last_column() <= wide.last_column()
    and every column in wide.first_column..=wide.last_column() {
      if wide.could_meet(column, goal) { @first_column <= column <= @last_column() }
    }
}

pub proof fn narrowing_loses_nothing(
  wide: Row,
  row: Row,
  base: [WordId],
  witness: [WordId],
  goal: Cell,
) {
  require is_corner(goal, base, witness),
    wide.is_true(base, witness, goal.cost),
    row.is_narrowed(wide, goal)
  claim row.is_true(base, witness, goal.cost)
  claim row.index < base.size or row.last_cell().cost == levenshtein.distance(base, witness)

  if row.index == base.size {
    levenshtein.costs_at_most(base, witness, base.size, row.last_column(), base.size, witness.size)
  }
}

// Past its end, a row goes on by adding words.
spec fn Row.extended_cost(self, column: Int) -> Int {
  @costs.at(min(column, @last_column())) + max(column - @last_column(), 0)
}

spec fn Row.strip(self, base: [WordId], witness: [WordId], height: Int, width: Int) -> Grid {
  Grid {
    down: range_list(0, height).map(k => base.get(@index + k) else 0),
    across: range_list(0, width).map(k => witness.get(@first_column + k) else 0),
    top: range_list(0, width + 1).map(k => @extended_cost(@first_column + k)),
    pad: strip_rows - height,
  }
}

spec fn bottom_of(strip: Grid, first: Int) -> Costs {
  opaque

  claim every column in max(first, 0)..=first + strip.across.size {
    result.at(column) == strip.cost(strip_rows, column - first)
  }

  Costs {
    values: range_list(0, first + strip.across.size + 1)
      .map(column => strip.cost(strip_rows, column - first)),
  }
}

proof fn strip_has_top(row: Row, base: [WordId], witness: [WordId], height: Int, steps: [i8]) {
  require steps.size >= row.steps.size,
    every k in 0..steps.size { steps[k] == (row.steps.get(k) else 1) }

  strip = row.strip(base, witness, height, steps.size)
  claim strip.cost(0, 0) == row.first_cost
  claim every k in 0..steps.size {
    -1 <= steps[k] <= 1 and steps[k] == strip.cost(0, k + 1) - strip.cost(0, k)
  }
}

proof fn strip_has_side(
  strip: Grid,
  places: [u64; strip_blocks],
  verticals: [Deltas; strip_blocks],
) {
  require strip.pad >= 0, strip.height() == strip_rows, are_places(places, strip.pad, strip_rows)
  require every k in 0..strip_blocks { verticals[k].plus == places[k] and verticals[k].minus == 0 }
  claim every k in 0..strip_blocks { strip.has_steps(verticals[k], k, 0) }

  prove every row in 0..strip_rows {
    myers.delta(verticals[row / 64], row % 64) == strip.cost(row + 1, 0) - strip.cost(row, 0)
  }
}

proof fn strip_has_matches(
  strip: Grid,
  entries: [u16],
  matches: [[u64; strip_blocks]],
  column: Int,
) {
  require strip.height() == strip_rows,
    have_matches(strip.down, strip.pad, entries, matches, strip.down.size)
  require 0 <= column < strip.across.size,
    strip.across[column] < entries.size,
    entries[strip.across[column]] < matches.size

  found = matches[entries[strip.across[column]]]
  claim every k in 0..strip_blocks { strip.has_matches(found[k], k, column) }
}

proof fn steps_add_up(costs: Costs, first: Int, steps: [i8]) {
  require costs.are_stepped(first, steps)
  claim costs.at(first + steps.size) == costs.at(first) + steps.sum(step => Int(step))

  if steps.size > 0 { steps_add_up(costs, first, steps[..steps.size - 1]) }
}

// The band moves right by at most a column for each row, and never left.
proof fn band_drifts(
  top: Row,
  base: [WordId],
  witness: [WordId],
  limit: Int,
  row: Int,
  column: Int,
) {
  require top.is_true(base, witness, limit),
    row >= top.index,
    is_in_band(base, witness, limit, row, column)
  decreases row + column
  claim top.first_column <= column <= top.last_column() + row - top.index

  if row == top.index { return }
  if column == 0 {
    band_drifts(top, base, witness, limit, row - 1, 0)
    return
  }

  levenshtein.neighbors(base, witness, row - 1, column - 1)
  band_drifts(top, base, witness, limit, row - 1, column - 1)
}

proof fn strip_is_fair(
  top: Row,
  base: [WordId],
  witness: [WordId],
  limit: Int,
  strip: Grid,
  down: Int,
  across: Int,
) {
  (height, width) = (strip.down.size, strip.across.size)

  require top.is_true(base, witness, limit), strip == top.strip(base, witness, height, width)
  require top.index + height <= base.size,
    top.first_column + width <= witness.size,
    height <= strip_rows
  require height == strip_rows or top.index == 0, 0 <= down <= strip_rows, 0 <= across <= width
  decreases down + across

  (row, column) = (top.index + max(down - strip.pad, 0), top.first_column + across)
  claim is_fair(base, witness, limit, row, column, strip.cost(down, across))
  claim row > 0 or strip.cost(down, across) == column

  if down == 0 {
    levenshtein.costs_at_most(base, witness, row, min(column, top.last_column()), row, column)
    return
  }

  strip_is_fair(top, base, witness, limit, strip, down - 1, across)
  if across > 0 {
    strip_is_fair(top, base, witness, limit, strip, down - 1, across - 1)
    strip_is_fair(top, base, witness, limit, strip, down, across - 1)
  } else if down > strip.pad and column > 0 {
    // No cell to the left is in the band.
    if is_in_band(base, witness, limit, row, column - 1) {
      band_drifts(top, base, witness, limit, row, column - 1)
    }

    if is_in_band(base, witness, limit, row - 1, column - 1) {
      band_drifts(top, base, witness, limit, row - 1, column - 1)
    }
  }
}

proof fn next_row_is_true(
  top: Row,
  bottom: Row,
  base: [WordId],
  witness: [WordId],
  limit: Int,
  height: Int,
) {
  strip = top.strip(base, witness, height, bottom.steps.size)

  require top.is_true(base, witness, limit),
    top.index < base.size,
    height == (base.size - top.index - 1) % strip_rows + 1
  require bottom.index == top.index + height,
    bottom.first_column == top.first_column,
    bottom.costs == bottom_of(strip, top.first_column)
  require bottom.last_column() == min(top.last_column() + height, witness.size)

  claim bottom.is_true(base, witness, limit)

  prove every column in 0..=witness.size {
    if is_in_band(base, witness, limit, bottom.index, column) {
      bottom.first_column <= column <= bottom.last_column()
    }
  } by {
    band_drifts(top, base, witness, limit, bottom.index, column)
  }

  prove every column in bottom.first_column..=bottom.last_column() {
    is_fair(base, witness, limit, bottom.index, column, bottom.costs.at(column))
  } by {
    strip_is_fair(top, base, witness, limit, strip, strip_rows, column - top.first_column)
  }
}
