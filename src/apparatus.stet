// Gathers the variants of all the copies, so that each is listed once with the copies that share
// it.
import ./collation { Collation, Variant }

// `witnesses` are positions in the list of copies, in rising order.
pub data Reading { variant: Variant, witnesses: List<Int> }

// The readings are in the order of the base. Those of one place go by the first copy that has them.
pub fn gather(copies: [Collation]) -> List<Reading> {
  // Every copy that's named for a reading has it.
  tested claim every reading in result {
    every index in reading.witnesses { has_variant(copies, index, reading.variant) }
  }

  // Every variant of every copy is listed, with that copy's name.
  tested claim every index in 0..copies.size {
    every variant in copies[index].variants {
      any reading in result { reading.variant == variant and reading.witnesses.has(index) }
    }
  }

  // No variant is listed twice.
  tested claim every i in 0..result.size {
    every j in 0..i { result[i].variant != result[j].variant }
  }

  var readings = find_witnesses(copies).map((variant, witnesses) => Reading { variant, witnesses })
  readings.sort_by(reading => (reading.variant.start, reading.variant.end))
  readings
}

fn find_witnesses(copies: [Collation]) -> Map<Variant, List<Int>> {
  // A copy is named for a variant if it has that variant, and only then.
  tested claim every variant: Variant, index: Int {
    is_named(result, variant, index) == has_variant(copies, index, variant)
  }

  var witnesses = Map<Variant, List<Int>>()
  for index, collation in copies { add_witness(edit witnesses, collation.variants, index) }

  witnesses
}

fn add_witness(edit witnesses: Map<Variant, List<Int>>, variants: [Variant], index: Int) {
  for at, variant in variants {
    invariant every other: Variant, named: Int {
      is_named(witnesses, other, named)
        == (is_named(old witnesses, other, named) or (named == index and variants[..at].has(other)))
    }

    witnesses.get_or_insert(variant, []).push(index)
  }
}

spec fn is_named(witnesses: Map<Variant, List<Int>>, variant: Variant, index: Int) -> Bool {
  witnesses.get(variant) is some(named) and named.has(index)
}

spec fn has_variant(copies: [Collation], index: Int, variant: Variant) -> Bool {
  0 <= index < copies.size and copies[index].variants.has(variant)
}
