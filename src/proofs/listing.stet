// Why a window's variants carry on from those before them, and swallow no run.
part of listing

pub proof fn drops_last_space(text: [u8], start: Int, end: Int, reading: [u8]) {
  require is_tidy(text, start, end), reading == text[start..max(end - 1, start)]
  claim is_neat(reading) and words_in(reading) == words_in(text[start..end])

  if start < end { words.skips_spaces(text, start, end - 1, end) }
}

// Whether the variants reproduce the copy as far as this corner of the window's table. The earlier
// ones were there before the window, and the copy has the base's words from their end to its start.
spec fn has_crossed(
  base: Manuscript,
  window: Window,
  earlier: [Change],
  changes: [Change],
  here: Corner,
) -> Bool {
  resumed = earlier.last()?.end else 0
  0 <= resumed <= here.column <= window.led_words(base).size
    and resumed <= window.start
    and applied(base.words, earlier, resumed) is some(before)
    and applied(base.words, changes, here.row)
      == before + window.led_words(base)[resumed..here.column]
}

proof fn enters_window(
  base: Manuscript,
  window: Window,
  text: [u8],
  earlier: [Change],
  here: Corner,
) {
  require window.is_loaded(base, text), applied(base.words, earlier, window.start) is not none
  require here.row == here.column == (earlier.last()?.end else 0)
  claim has_crossed(base, window, earlier, earlier, here)
}

proof fn runs_have_no_strangers(
  base: Manuscript,
  window: Window,
  text: [u8],
  start: Corner,
  end: Corner,
) {
  require window.is_loaded(base, text),
    agree(base.ids[..window.end], window.led_ids(base), start, end)
  claim window.strangers_before(end.column - window.start)
    == window.strangers_before(start.column - window.start)

  prove every k in start.column - window.start..end.column - window.start {
    window.ids.get(k) != not_in_base
  }
}

proof fn crosses_run(
  base: Manuscript,
  window: Window,
  text: [u8],
  earlier: [Change],
  changes: [Change],
  start: Corner,
  end: Corner,
) {
  require window.is_loaded(base, text), has_crossed(base, window, earlier, changes, start)
  require agree(base.ids[..window.end], window.led_ids(base), start, end)
  claim has_crossed(base, window, earlier, changes, end)
}

// Equal words have equal ids, so a run of words would be a run of ids.
proof fn swallows_no_words(
  base: Manuscript,
  window: Window,
  text: [u8],
  first: Corner,
  last: Corner,
) {
  require window.is_loaded(base, text)
  require long_gaps.has_no_run_to_split(base.ids[..window.end], window.led_ids(base), first, last)

  (lemma, reading) =
    (base.words[first.row..last.row], window.led_words(base)[first.column..last.column])
  claim not swallows_run(lemma, reading)

  (lemma_ids, reading_ids) =
    (base.ids[..window.end][first.row..last.row], window.led_ids(base)[first.column..last.column])

  prove every row in 0..lemma.size - 7 {
    every column in 0..reading.size - 7 {
      if lemma[row..row + 8] == reading[column..column + 8] {
        runs.is_run(lemma_ids, reading_ids, row, column, 8)
      }
    }
  }
}

proof fn leaves_window(base: Manuscript, window: Window, earlier: [Change], changes: [Change]) {
  require 0 <= window.start <= base.words.size
  require has_crossed(base, window, earlier, changes, Corner {
    row: window.end,
    column: window.start + window.words.size,
  })

  claim applied(base.words, earlier, window.start) is some(before)
    and applied(base.words, changes, window.end) == before + window.words
}
