// Finds a cheapest alignment of two texts, in words.
//
// A sweep down the table finds the distance, and keeps a few rows as checkpoints. The path is then
// traced back up, a stretch at a time, by sweeping again from the checkpoint above to the cell that
// the path has reached. That cell's cost is known, so these bands are very narrow. Only the strip
// being traced is ever held whole.
part proofs/trail

import masks
import ./band { Cell, Row, Table, strip_blocks, strip_rows }
import ./lexicon { WordId }
import ./myers { Block, Deltas, block_rows }
import ./thin { Thin }
import ./proofs/bits
import ./proofs/grid
import ./proofs/levenshtein

// What the first band allows beyond the difference in length, which every alignment has to pay.
const first_slack = 64

// The words from `start` up to but not including `end`.
pub data Span { start: Int, end: Int }

pub fn Span.size(self) -> Int { @end - @start }

// A place where the copy has these words for those of the base. Either may be empty.
pub data Difference { base: Span, witness: Span }

pub fn Difference.shifted(self, rows: Int, columns: Int) -> Difference {
  Difference {
    base: Span { start: @base.start + rows, end: @base.end + rows },
    witness: Span { start: @witness.start + columns, end: @witness.end + columns },
  }
}

// The differences are in order, with at least one word between each and the next.
pub data Alignment { distance: Int, differences: List<Difference> }

// Whether the differences are in order, and the texts agree everywhere else. Their places are
// counted from `origin`.
pub spec fn is_alignment(
  base: [WordId],
  witness: [WordId],
  origin: Int,
  differences: [Difference],
) -> Bool {
  are_in_step(base, witness, origin, differences)
    and agree(base, witness, resumes(origin, differences, differences.size), Corner {
      row: base.size,
      column: witness.size,
    })
}

// The same, as far as the last difference.
pub spec fn are_in_step(
  base: [WordId],
  witness: [WordId],
  origin: Int,
  differences: [Difference],
) -> Bool {
  every k in 0..differences.size {
    differences[k].is_forward()
      and agree(base, witness, resumes(origin, differences, k), differences[k].first(origin))
  }
}

pub spec data Corner { row: Int, column: Int }

pub spec fn Difference.first(self, origin: Int) -> Corner {
  Corner { row: origin + @base.start, column: origin + @witness.start }
}

pub spec fn Difference.last(self, origin: Int) -> Corner {
  Corner { row: origin + @base.end, column: origin + @witness.end }
}

pub spec fn Difference.is_forward(self) -> Bool {
  @base.start <= @base.end and @witness.start <= @witness.end
}

// Where the first `count` differences end.
pub spec fn resumes(origin: Int, differences: [Difference], count: Int) -> Corner {
  if 0 < count <= differences.size {
    differences[count - 1].last(origin)
  } else {
    Corner { row: 0, column: 0 }
  }
}

pub spec fn agree(base: [WordId], witness: [WordId], start: Corner, end: Corner) -> Bool {
  0 <= start.row <= end.row <= base.size
    and 0 <= start.column
    and end.column <= witness.size
    and end.row - start.row == end.column - start.column
    and every row in start.row..end.row { base[row] == witness[row - start.row + start.column] }
}

// Aligns two texts that both start with the words of `lead`, which `base` and `witness` leave out.
// Places are counted from the end of the lead, so a gap that's best put inside it is negative.
//
// No sweep keeps more than `max_checkpoints` rows. It doesn't affect the result.
pub fn align(
  base: [WordId],
  witness: [WordId],
  lead: [WordId] = [],
  max_checkpoints: Int = 32,
) -> Alignment {
  require max_checkpoints >= 2
  claim result.distance == levenshtein.distance(base, witness)
  claim is_alignment(lead + base, lead + witness, lead.size, result.differences)

  var (distance, path) = if min(base.size, witness.size) == 0 {
    size = base.size + witness.size
    (size, Trail { cell: Cell { row: base.size, column: witness.size, cost: size } })
  } else if max(base.size, witness.size) <= block_rows {
    trace_block(base, witness)
  } else if witness.size <= thin.max_columns {
    trace_thin(base, witness)
  } else {
    trace_band(base, witness, max_checkpoints)
  }

  if min(path.cell.row, path.cell.column) != 0 { panic("the path stops short of the table's edge") }

  path.finish(base, witness, lead)
  if path.cell.cost != 0 { panic("the path's edits don't add up to the distance") }

  path.differences.reverse()
  Alignment { distance, differences: take path.differences }
}

// Returns the distance, and a path as far back as the table's edge. Here the whole table is
// narrower than the first band, and each column is one block.
simd fn trace_block(base: [WordId], witness: [WordId]) -> (Int, Trail) {
  require base.size <= block_rows
  claim result.0 == levenshtein.distance(base, witness)
  claim result.1.is_true(unled(base, witness))

  var rows = [lexicon.not_in_base; block_rows], blocks = List<Block>()
  rows[..base.size].copy_from(base)
  blocks.reserve_exact(witness.size)

  // Any rows below the base's have no effect on those above them.
  var vertical = Deltas { plus: ~u64(0), minus: 0 }
  spec costs = grid.whole(base, witness)
  for done, word in witness {
    invariant costs.has_steps(vertical, 0, done)

    matches = masks.bitmask_x64(k => rows[k] == word)
    block = myers.advance(vertical, matches, Deltas { plus: 1, minus: 0 })
    proof grid.advances(costs, 0, done, vertical, matches, Deltas { plus: 1, minus: 0 }, block)
    vertical = block.vertical
    blocks.push(block)
  }

  in_base = if base.is_empty() { 0 } else { ~u64(0) >> (block_rows - base.size) }
  prove in_base == bits.low_bits(base.size)
  proof grid.adds_up(costs, vertical, 0, witness.size, base.size)
  proof grid.whole_is_the_table(base, witness, base.size, witness.size)
  rise = (vertical.plus & in_base).count_ones() - (vertical.minus & in_base).count_ones()
  var path = Trail {
    cell: Cell { row: base.size, column: witness.size, cost: witness.size + rise },
  }

  while path.cell.row > 0 and path.cell.column > 0 {
    (row, column) = (path.cell.row - 1, path.cell.column - 1)
    path.go_back(choose_move(blocks[column], row, base[row] == witness[column], path.last_move))
  }

  (witness.size + rise, path)
}

// The same, for a short copy of a base of any size.
fn trace_thin(base: [WordId], witness: [WordId]) -> (Int, Trail) {
  claim result.1.is_true(unled(base, witness))
  claim result.0 == levenshtein.distance(base, witness)

  table = Thin(base, witness)
  distance = table.distance()
  var path = Trail { cell: Cell { row: base.size, column: witness.size, cost: distance } }
  while path.cell.row > 0 and path.cell.column > 0 {
    Cell { row, column, .. } = path.cell
    if path.last_move is :deletion and table.last_change(row) < row {
      path.go_back(:deletion, row - table.last_change(row))
    } else {
      is_match = base[row - 1] == witness[column - 1]
      bit = (column - 1) % block_rows
      path.go_back(choose_move(table.block(row, column), bit, is_match, path.last_move))
    }
  }

  (distance, path)
}

// The same, for a table of any size.
fn trace_band(base: [WordId], witness: [WordId], max_checkpoints: Int) -> (Int, Trail) {
  claim result.1.is_true(unled(base, witness))
  claim result.0 == levenshtein.distance(base, witness)

  var table = Table(base, witness)
  best = widen(edit table, max_checkpoints)
  var path = Trail { cell: Cell { row: base.size, column: witness.size, cost: best.end.cost } }
  trace(edit table, best.checkpoints, max_checkpoints, edit path)
  (best.end.cost, path)
}

// `end` is the goal's cell at its true cost. The first checkpoint is where the sweep began.
data Sweep { end: Cell, checkpoints: List<Row> }

// Returns none if the goal's cell costs more than the goal allows.
fn sweep(edit table: Table, start: Row, goal: Cell, max_checkpoints: Int) -> Sweep? {
  claim table.base == old table.base and table.witness == old table.witness
  claim if result is some(found)
      and band.is_corner(goal, table.base, table.witness)
      and start.is_true(table.base, table.witness, goal.cost) {
    found.end.cost == levenshtein.distance(table.base, table.witness)
  }

  spec is_whole = band.is_corner(goal, table.base, table.witness)
    and start.is_true(table.base, table.witness, goal.cost)
  spacing = (goal.row - start.index).ceil_div(strip_rows * max_checkpoints)
  var row = copy start, checkpoints = List<Row>(), strips_done = 0
  loop {
    // The row has every cell that a path within the limit could pass, at its true cost.
    invariant if is_whole { row.is_true(table.base, table.witness, goal.cost) }

    spec wide = row
    if not row.narrow(goal) { return none }
    proof if is_whole {
      band.narrowing_loses_nothing(wide, row, table.base, table.witness, goal)
    }

    if row.index == goal.row { return Sweep { end: row.last_cell(), checkpoints } }
    if strips_done % spacing == 0 { checkpoints.push(row) }
    table.descend(edit row, goal, _ => {})
    strips_done += 1
  }
}

// Widens the band until a path fits its limit. A cheaper path would fit too, so it's the best.
fn widen(edit table: Table, max_checkpoints: Int) -> Sweep {
  claim table.base == old table.base and table.witness == old table.witness
  claim result.end.cost == levenshtein.distance(table.base, table.witness)

  var slack = first_slack
  loop {
    limit = (table.base.size - table.witness.size).abs() + slack
    goal = Cell { row: table.base.size, column: table.witness.size, cost: limit }
    if sweep(edit table, table.top_row(), goal, max_checkpoints) is some(best) { return best }
    slack *= 2
  }
}

table Move     | rows: Int | columns: Int | cost: Int {
  agreement    | 1         | 1            | 0
  substitution | 1         | 1            | 1
  deletion     | 1         | 0            | 1
  insertion    | 0         | 1            | 1
}

// A cheapest path, from the table's last cell back as far as `cell`.
type Trail { cell: Cell, last_move: Move = :agreement, differences: List<Difference> = [] }

fn Trail.go_back(edit self, move: Move, count: Int = 1) {
  claim @cell.row == old @cell.row - count * move.rows
    and @cell.column == old @cell.column - count * move.columns
  claim every texts: Texts {
    if (old self).is_true(texts) and (old self).allows(texts, move, count) { @is_true(texts) }
  }

  here = @cell
  @cell = Cell {
    row: here.row - count * move.rows,
    column: here.column - count * move.columns,
    cost: here.cost - count * move.cost,
  }

  if move is not :agreement {
    if @last_move is :agreement {
      base = Span { start: here.row, end: here.row }
      @differences.push(Difference { base, witness: Span { start: here.column, end: here.column } })
    }

    edit difference = @differences[@differences.size - 1]
    difference.base.start = @cell.row
    difference.witness.start = @cell.column
  }

  @last_move = move
}

// From the table's top row or first column, all that's left is one gap. Unless the path is in that
// gap already, it first pairs off as many equal words as it can, which moves the gap into the lead.
fn Trail.finish(edit self, base: [WordId], witness: [WordId], lead: [WordId]) {
  proved require @is_true(led(base, witness, lead)) and min(@cell.row, @cell.column) == 0
  claim @is_true(led(base, witness, lead)) and @cell.row == @cell.column <= 0

  gap: Move = if @cell.row > 0 { :deletion } else { :insertion }
  while @cell.row != @cell.column {
    invariant if gap is :deletion {
      @cell.column <= min(@cell.row, 0)
    } else {
      @cell.row <= min(@cell.column, 0)
    }

    can_agree = @last_move != gap
      and min(@cell.row, @cell.column) > -lead.size
      and word_at(lead, base, @cell.row - 1) == word_at(lead, witness, @cell.column - 1)
    if can_agree { @go_back(:agreement) } else { @go_back(gap, (@cell.row - @cell.column).abs()) }
  }
}

pub inline fn word_at(lead: [WordId], text: [WordId], place: Int) -> WordId {
  claim (lead + text).get(lead.size + place) == result

  if place < 0 { lead[lead.size + place] } else { text[place] }
}

// Takes the path back up to the first of these checkpoints, or to the table's first column.
fn trace(edit table: Table, checkpoints: [Row], max_checkpoints: Int, edit path: Trail) {
  proved require path.is_true(unled(table.base, table.witness))
  claim table.base == old table.base and table.witness == old table.witness
  claim path.is_true(unled(table.base, table.witness))

  for checkpoint in reverse checkpoints {
    if path.cell.column == 0 { return }
    if path.cell.row - checkpoint.index <= strip_rows {
      trace_strip(edit table, checkpoint, edit path)
    } else {
      stretch = sweep(edit table, checkpoint, path.cell, max_checkpoints)
        else panic("a cheapest path crosses every checkpoint")
      trace(edit table, stretch.checkpoints, max_checkpoints, edit path)
    }
  }
}

// Takes the path from the bottom of a strip to the row above it, or to the first column.
fn trace_strip(edit table: Table, top: Row, edit path: Trail) {
  proved require path.is_true(unled(table.base, table.witness))
  claim table.base == old table.base and table.witness == old table.witness
  claim path.is_true(unled(table.base, table.witness))

  bottom = path.cell.row
  var row = copy top, blocks = List<Block>()
  if not row.narrow(path.cell) { panic("a cheapest path crosses every checkpoint") }
  table.descend(edit row, path.cell, block => blocks.push(block))

  while path.cell.row > top.index and path.cell.column > 0 {
    column = path.cell.column - row.first_column
    if column == 0 {
      path.go_back(:deletion)
      continue
    }

    position = strip_rows - 1 - (bottom - path.cell.row)
    block = blocks[(column - 1) * strip_blocks + position / block_rows]
    is_match = table.base[path.cell.row - 1] == table.witness[path.cell.column - 1]
    path.go_back(choose_move(block, position % block_rows, is_match, path.last_move))
  }
}

// Breaks ties between the cheapest ways into a cell. A gap goes on for as long as it can, or the
// words before a skipped passage would pair off with chance matches inside it.
fn choose_move(block: Block, row: Int, is_match: Bool, last_move: Move) -> Move {
  claim result is not :agreement or is_match

  bit = u64(1) << row
  can_delete = block.vertical.plus & bit != 0
  can_insert = block.horizontal.plus & bit != 0
  if last_move is :deletion and can_delete { return :deletion }
  if last_move is :insertion and can_insert { return :insertion }
  if block.diagonal & bit != 0 {
    return if is_match { :agreement } else { :substitution }
  }

  if can_delete { :deletion } else { :insertion }
}
