// What it means for a window to hold a stretch of the copy, and to spell some of it.
part of windows

// A gap may be put before its window, where the copy has the base's words.
pub spec fn Window.led_ids(self, base: Manuscript) -> [WordId] {
  base.ids[..@start.clamp(0, base.ids.size)] + @ids
}

pub spec fn Window.led_words(self, base: Manuscript) -> [List<u8>] {
  base.words[..@start.clamp(0, base.ids.size)] + @words
}

spec fn count_strangers(ids: [WordId], end: Int) -> Int {
  claim result >= 0

  if end <= 0 {
    0
  } else {
    count_strangers(ids, end - 1) + Int(ids.get(end - 1) == not_in_base)
  }
}

pub spec fn Window.strangers_before(self, place: Int) -> Int { count_strangers(@ids, place) }

spec fn spans_word(text: [u8], span: Span, word: [u8]) -> Bool {
  is_word_at(text, span.start, span.end - span.start) and text[span.start..span.end] == word
}

// Whether it has each word's id, and where the text has each stranger.
pub spec fn Window.is_loaded(self, base: Manuscript, text: [u8]) -> Bool {
  0 <= @start <= @end <= base.ids.size
    and @ids.size == @words.size
    and @strangers.size == @strangers_before(@ids.size)
    and every k in 0..@ids.size {
      @ids[k] == base.lexicon.id_of(@words[k])
        and (@ids[k] != not_in_base
          or @strangers.get(@strangers_before(k)) is some(span)
            and spans_word(text, span, @words[k]))
    }
}

pub spec fn Window.is_like(self, other: Window) -> Bool {
  @start == other.start
    and @end == other.end
    and @ids == other.ids
    and @strangers == other.strangers
    and @words == other.words
}

// Whether the pen has the words between these places, with a space after each.
pub spec fn Window.is_spelled(self, base: Manuscript, reading: Pen, start: Int, end: Int) -> Bool {
  0 <= @start + start <= @start + end <= @led_words(base).size
    and reading.written() is some(text)
    and is_tidy(text, 0, text.size)
    and words_in(text) == @led_words(base)[@start + start..@start + end]
}

proof fn spells_word(
  base: Manuscript,
  window: Window,
  before: Pen,
  after: Pen,
  start: Int,
  place: Int,
) {
  require window.is_spelled(base, before, start, place),
    window.start + place < window.led_words(base).size

  (word, text) = (window.led_words(base)[window.start + place], before.written() else [])

  require words.is_word(word), after.written() == text + (word + [' '])

  claim window.is_spelled(base, after, start, place + 1)

  more = text + (word + [' '])
  words.writes_word(text, more, 0, text.size, word)
}
