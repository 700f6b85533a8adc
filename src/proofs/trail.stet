// Why the texts agree outside a trail's differences, whichever moves are chosen.
part of align

// A trail's places are counted from `origin`.
pub spec data Texts { base: List<WordId>, witness: List<WordId>, origin: Int }

spec fn unled(base: [WordId], witness: [WordId]) -> Texts { Texts { base, witness, origin: 0 } }

pub spec fn led(base: [WordId], witness: [WordId], lead: [WordId]) -> Texts {
  Texts { base: lead + base, witness: lead + witness, origin: lead.size }
}

// Where the trail's first `count` differences start. They're in reverse order.
spec fn Trail.reached(self, texts: Texts, count: Int) -> Corner {
  if 0 < count <= @differences.size {
    @differences[count - 1].first(texts.origin)
  } else {
    Corner { row: texts.base.size, column: texts.witness.size }
  }
}

spec fn Trail.is_true(self, texts: Texts) -> Bool {
  here = Corner { row: texts.origin + @cell.row, column: texts.origin + @cell.column }
  agree(texts.base, texts.witness, here, @reached(texts, @differences.size))
    and (@last_move is :agreement
      or @differences.size > 0 and @reached(texts, @differences.size) == here)
    and every k in 0..@differences.size {
      @differences[k].is_forward()
        and agree(texts.base, texts.witness, @differences[k].last(texts.origin), @reached(texts, k))
    }
}

// Whether the move stays in the table, and only passes equal words as agreeing.
spec fn Trail.allows(self, texts: Texts, move: Move, count: Int) -> Bool {
  (row, column) = (texts.origin + @cell.row, texts.origin + @cell.column)
  count > 0 and match move {
    :agreement =>
      count == 1 and texts.base.get(row - 1) is some(word) and texts.witness.get(column - 1) == word
    :substitution => count <= min(row, column)
    :deletion => count <= row
    :insertion => count <= column
  }
}
