// Puts a stretch of a copy together again from its draft: as ids to align, and as words to quote.
part proofs/windows

import ./align { Span }
import ./draft { Draft }
import ./letters
import ./lexicon { WordId, not_in_base }
import ./manuscript { Manuscript }
import ./pen { Pen }
import ./proofs/words { is_tidy, is_word_at, words_in }

// The copy's words for the base's from `start` up to but not including `end`.
pub type Window {
  pub readonly start: Int = 0,
  pub readonly end: Int = 0,
  pub readonly ids: List<WordId> = [],
  strangers: List<Span> = [],  // where the draft has each word that the base lacks
  pub readonly strangers_spelled: Int = 0,
  pub readonly reading: Pen = Pen(0),  // with a space after each word
  pub readonly words: ProofOnly<List<List<u8>>> = proof_only([]),
}

pub fn Window.new() -> Window { Window {} }

pub simd fn of_whole_copy(base: Manuscript, rough: Draft) -> Window {
  proved require rough.base_words == base.words
  claim result.is_loaded(base, rough.text) and result.strangers_spelled == 0
  claim result.start == 0 and result.end == base.words.size and result.words == rough.words

  var window = Window()
  window.add_slips(base, rough, 1, rough.slips.size)
  window
}

// Covers the draft's slips from `first` up to but not including `last`, and the runs between them.
pub simd fn Window.load(edit self, base: Manuscript, rough: Draft, first: Int, last: Int) {
  proved require rough.base_words == base.words and 0 < first < last <= rough.slips.size
  claim @is_loaded(base, rough.text) and @strangers_spelled == 0
  claim @start == rough.slips[first].start and @end == rough.slips[last - 1].end
  claim rough.slips[first].column() <= rough.slips[last - 1].column_end()
    and @words == rough.words[rough.slips[first].column()..rough.slips[last - 1].column_end()]

  @words = proof_only([])
  @ids.clear()
  @strangers.clear()
  @strangers_spelled = 0
  @start = rough.slips[first].start
  @end = @start
  @add_slips(base, rough, first, last)
}

// Fills an empty window, which starts anywhere in the run before slip `first`.
inline fn Window.add_slips(edit self, base: Manuscript, rough: Draft, first: Int, last: Int) {
  proved require rough.base_words == base.words and 0 < first < last <= rough.slips.size
  proved require @is_loaded(base, rough.text) and @words.is_empty()
  proved require rough.slips[first - 1].end <= @start <= rough.slips[first].start and @end == @start
  spec column = rough.slips[first].column() - (rough.slips[first].start - old @start)
  claim @is_loaded(base, rough.text) and @strangers_spelled == old @strangers_spelled
  claim @start == old @start and @end == rough.slips[last - 1].end
  claim 0 <= column <= rough.slips[last - 1].column_end()
    and @words == rough.words[column..rough.slips[last - 1].column_end()]

  var at = rough.slips[first - 1].text_end
  for index in first..last {
    invariant at == rough.slips[index - 1].text_end and @is_loaded(base, rough.text)
    invariant @end == if index == first { @start } else { rough.slips[index - 1].end }
    invariant column + @words.size
      == if index == first { column } else { rough.slips[index - 1].column_end() }
    invariant column + @words.size <= rough.words.size
      and @words == rough.words[column..column + @words.size]

    slip = rough.slips[index]
    prove draft.is_slip(base.words, rough.words, rough.text, at, slip)
    @add_run(base, rough.text, slip.start)
    @add_words(base, rough.text, at, slip.text_end)
    @end = slip.end
    at = slip.text_end
  }
}

// Adds the base's words from `@end` up to this one.
inline fn Window.add_run(edit self, base: Manuscript, text: [u8], end: Int) {
  proved require @is_loaded(base, text) and @end <= end <= base.words.size
  claim @is_loaded(base, text) and @words == old @words + base.words[@end..end]
  claim @start == old @start and @end == old @end and @strangers_spelled == old @strangers_spelled

  @ids.extend(base.ids[@end..end])
  @words = proof_only(@words + base.words[@end..end])
}

// Adds the words in this part of a draft's text.
inline fn Window.add_words(edit self, base: Manuscript, text: [u8], start: Int, end: Int) {
  proved require @is_loaded(base, text) and is_tidy(text, start, end)
  claim @is_loaded(base, text) and @words == old @words + words_in(text[start..end])
  claim @start == old @start and @end == old @end and @strangers_spelled == old @strangers_spelled

  var at = start
  while at < end {
    invariant start <= at <= end and (at == start or text[at - 1] == ' ')

    size = letters.word_size(text, at)
    id = base.lexicon.find(text, at, size)
    if id == not_in_base { @strangers.push(Span { start: at, end: at + size }) }
    @ids.push(id)
    @words = proof_only(@words + [text[at..at + size]])
    proof words.passes_word(text, start, at, at + size)
    proof words.skips_spaces(text, start, at + size, at + size + 1)
    at += size + 1
  }
}

// Sets `reading`. Call this on each difference in turn. Between them they have every stranger,
// since none can agree.
pub inline fn Window.spell(edit self, base: Manuscript, text: [u8], places: Span) {
  proved require @is_loaded(base, text) and @strangers_spelled == @strangers_before(places.start)
  proved require -@start <= places.start <= places.end <= @ids.size
  claim @is_like(old self) and @strangers_spelled == @strangers_before(places.end)
  claim (old self).is_spelled(base, @reading, places.start, places.end)

  @reading.clear()
  for place in places.start..places.end {
    invariant @is_like(old self) and @strangers_spelled == (old self).strangers_before(place)

    // The pen has the copy's own words so far, whether the lexicon or the draft spelled them.
    invariant (old self).is_spelled(base, @reading, places.start, place)

    spec before = @reading
    id = align.word_at(base.ids[..@start], @ids, place)
    if id == not_in_base {
      stranger = @strangers[@strangers_spelled]
      @reading.add_start(text[stranger.start..], stranger.size() + 1)
      @strangers_spelled += 1
    } else {
      spelling = base.lexicon.text_from(id)
      size = letters.word_size(spelling, 0)
      @reading.add_start(spelling, size + 1)
    }

    proof spells_word(base, old self, before, @reading, places.start, place)
  }
}
