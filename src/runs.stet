// Finds the longest runs of words that a base and a copy both have, wherever they are.
//
// Runs of one size get names, which are equal just if their words are. Two that touch or overlap
// make a longer run, which is named for that pair of names. So the size can double in each pass
// over the texts, however much they repeat themselves.
import ./align { Corner, Difference, Span, agree }
import ./lexicon { WordId }

type Name = u32

// The name of each of the base's runs that the copy lacks.
const unshared: Name = 0

// Whether the texts have the same `size` words from these places on.
pub spec fn is_run(base: [WordId], witness: [WordId], row: Int, column: Int, size: Int) -> Bool {
  agree(base, witness, Corner { row, column }, Corner { row: row + size, column: column + size })
}

pub spec fn have_no_run(base: [WordId], witness: [WordId], size: Int) -> Bool {
  every row: Int, column: Int { not is_run(base, witness, row, column, size) }
}

// The name of the run of `size` words that starts at each place of each text.
type Naming { size: Int, base: List<Name>, witness: List<Name> }

spec fn Naming.is_of(self, base: [WordId], witness: [WordId]) -> Bool {
  @size > 0
    and @base.size == max(base.size - @size + 1, 0)
    and @witness.size == max(witness.size - @size + 1, 0)
    and every row in 0..@base.size {
      every column in 0..@witness.size {
        (@base[row] == @witness[column]) == is_run(base, witness, row, column, @size)
      }
    }
}

// Names the runs that are `step` words longer. Returns none if the texts share none of those.
fn Naming.lengthened(self, step: Int) -> Naming? {
  require 0 < step <= @size
  claim if result is some(longer) { longer.size == @size + step }
  claim every base: List<WordId>, witness: List<WordId> {
    if @is_of(base, witness) {
      if result is some(longer) {
        longer.is_of(base, witness)
      } else {
        have_no_run(base, witness, @size + step)
      }
    }
  }

  (base_names, witness_names) = name_pairs(@base, @witness, step)
  if base_names.all(name => name == unshared) { return none }

  Naming { size: @size + step, base: base_names, witness: witness_names }
}

// Gives a new name to each name together with the one that's `step` places after it.
fn name_pairs(base: [Name], witness: [Name], step: Int) -> (List<Name>, List<Name>) {
  require step > 0
  claim result.0.size == max(base.size - step, 0) and result.1.size == max(witness.size - step, 0)
  claim every name in result.1 { name != unshared }
  claim every row in 0..result.0.size {
    every column in 0..result.1.size {
      (result.0[row] == result.1[column])
        == (base[row] == witness[column] and base[row + step] == witness[column + step])
    }
  }

  var names = Map<(Name, Name), Name>(), base_names = List<Name>(), witness_names = List<Name>()
  for column in 0..witness.size - step {
    invariant every _, name in names { unshared < name <= names.size }
    invariant every pair, name in names {
      every other, other_name in names {
        if name == other_name { pair == other }
      }
    }

    invariant witness_names.size == column and every done in 0..column {
      names.get((witness[done], witness[done + step])) == witness_names[done]
    }

    next = u32(names.size + 1)
    witness_names.push(names.get_or_insert((witness[column], witness[column + step]), next))
  }

  for row in 0..base.size - step {
    base_names.push(names.get((base[row], base[row + step])) else unshared)
  }

  (base_names, witness_names)
}

// All the shared runs of one size.
pub type Runs {
  size: Int,
  names: List<Name>,         // of the run that starts at each place of the base
  columns: List<List<Int>>,  // for each name, the places where the copy has it, in rising order
}

pub spec fn Runs.are_of(self, base: [WordId], witness: [WordId]) -> Bool {
  @size > 0 and every row in 0..@names.size {
    if @names[row] < @columns.size {
      every column in @columns[@names[row]] { is_run(base, witness, row, column, @size) }
    }
  }
}

// Returns none if the longest have fewer than `min_size` words.
pub fn longest(base: [WordId], witness: [WordId], min_size: Int) -> Runs? {
  require min_size >= 2
  claim if result is some(found) {
    found.are_of(base, witness)
  } else {
    have_no_run(base, witness, min_size)
  }

  if min(base.size, witness.size) < min_size { return none }

  var naming = Naming { size: 1, base: copy base, witness: copy witness }
  while naming.lengthened(naming.size) is some(longer) {
    invariant naming.is_of(base, witness)

    naming = longer
  }

  var step = naming.size
  while step > 1 {
    invariant naming.is_of(base, witness) and 0 < step <= naming.size
    invariant have_no_run(base, witness, naming.size + step)

    step = step.ceil_div(2)
    if naming.lengthened(step) is some(longer) { naming = longer }
  }

  if naming.size < min_size { return none }

  var columns = List.filled(naming.witness.size + 1, List<Int>())
  for column, name in naming.witness { columns[name].push(column) }

  Runs { size: naming.size, names: take naming.base, columns }
}

// Chooses one of the runs that lie within a part of the texts, and returns what's on each side of
// it. It's the one that leaves the smallest gap on either side, and then the first in the base, and
// then the first in the copy.
pub fn Runs.sides(self, part: Difference) -> (Difference, Difference)? {
  claim if result is some((before, after)) {
    before.is_forward()
      and after.is_forward()
      and before.first(0) == part.first(0)
      and after.last(0) == part.last(0)
  }

  claim every texts: align.Texts {
    if @are_of(texts.base, texts.witness) and result is some((before, after)) {
      agree(texts.base, texts.witness, before.last(0), after.first(0))
    }
  }

  Difference { base, witness } = part
  (first, last) = (witness.start, witness.end - @size)
  var best: (Int, Int, Int)? = none
  for row in base.start..base.end - @size + 1 {
    invariant if best is some(chosen) { @has_within(part, chosen.1, chosen.2) }

    columns = @columns[@names[row]]
    if columns.is_empty() { continue }

    // These would leave no gap before the run, or none after it. Only the nearest to each can win.
    for level in [witness.start + (row - base.start), witness.end - (base.end - row)] {
      next = columns.partition_point(column => column < min(max(level, first), last))
      for column in columns[max(next - 1, 0)..].first_items(2) {
        choice = ((column - level).abs(), row, column)
        if first <= column <= last and choice <= (best else choice) { best = choice }
      }
    }
  }

  (_, row, column) = try best
  (
    Difference { base: Span { ..base, end: row }, witness: Span { ..witness, end: column } },
    Difference {
      base: Span { ..base, start: row + @size },
      witness: Span { ..witness, start: column + @size },
    },
  )
}

spec fn Runs.has_within(self, part: Difference, row: Int, column: Int) -> Bool {
  part.base.start <= row <= part.base.end - @size
    and part.witness.start <= column <= part.witness.end - @size
    and @names.get(row) is some(name)
    and @columns.get(name) is some(columns)
    and columns.has(column)
}
