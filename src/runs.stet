// Finds the longest runs of words that a base and a copy both have, wherever they are.
//
// Runs of one size get names, which are equal just if their words are. Two that touch or overlap
// make a longer run, which is named for that pair of names. So the size can double in each pass
// over the texts, however much they repeat themselves.
import ./align { Difference, Span }
import ./lexicon { WordId }

type Name = u32

// The name of each of the base's runs that the copy lacks.
const unshared: Name = 0

// The name of the run of `size` words that starts at each place of each text.
type Naming { size: Int, base: List<Name>, witness: List<Name> }

// Names the runs that are `step` words longer. Returns none if the texts share none of those.
fn Naming.lengthened(self, step: Int) -> Naming? {
  require 0 < step <= @size

  var names = Map<(Name, Name), Name>(), base = List<Name>(), witness = List<Name>()
  for column in 0..@witness.size - step {
    next = u32(names.size + 1)
    witness.push(names.get_or_insert((@witness[column], @witness[column + step]), next))
  }

  for row in 0..@base.size - step {
    base.push(names.get((@base[row], @base[row + step])) else unshared)
  }

  if base.all(name => name == unshared) { return none }
  Naming { size: @size + step, base, witness }
}

// All the shared runs of one size.
pub type Runs {
  size: Int,
  names: List<Name>,         // of the run that starts at each place of the base
  columns: List<List<Int>>,  // for each name, the places where the copy has it, in rising order
}

// Returns none if the longest have fewer than `min_size` words.
pub fn longest(base: [WordId], witness: [WordId], min_size: Int) -> Runs? {
  require min_size >= 2

  if min(base.size, witness.size) < min_size { return none }

  var naming = Naming { size: 1, base: copy base, witness: copy witness }
  while naming.lengthened(naming.size) is some(longer) { naming = longer }

  var step = naming.size
  while step > 1 {
    step = step.ceil_div(2)
    if naming.lengthened(step) is some(longer) { naming = longer }
  }

  if naming.size < min_size { return none }

  var columns = List.filled(naming.witness.size + 1, List<Int>())
  for column, name in naming.witness { columns[name].push(column) }
  Runs { size: naming.size, names: take naming.base, columns }
}

// Chooses one of the runs that lie within a part of the texts, and returns what's on each side of
// it. It's the one that leaves the smallest gap on either side, and then the first in the base, and
// then the first in the copy.
pub fn Runs.sides(self, part: Difference) -> (Difference, Difference)? {
  Difference { base, witness } = part
  (first, last) = (witness.start, witness.end - @size)
  var best: (Int, Int, Int)? = none
  for row in base.start..=base.end - @size {
    columns = @columns[@names[row]]
    if columns.is_empty() { continue }

    // These would leave no gap before the run, or none after it. Only the nearest to each can win.
    for level in [witness.start + (row - base.start), witness.end - (base.end - row)] {
      next = columns.partition_point(column => column < min(max(level, first), last))
      for column in columns[max(next - 1, 0)..].first_items(2) {
        choice = ((column - level).abs(), row, column)
        if first <= column <= last and choice <= (best else choice) { best = choice }
      }
    }
  }

  (_, row, column) = try best
  (
    Difference { base: Span { ..base, end: row }, witness: Span { ..witness, end: column } },
    Difference {
      base: Span { ..base, start: row + @size },
      witness: Span { ..witness, start: column + @size },
    },
  )
}
