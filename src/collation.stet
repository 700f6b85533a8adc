// Turns the draft of a copy into its variants.
import ./align { Difference, Span }
import ./draft { Draft }
import ./letters
import ./lexicon { WordId, not_in_base }
import ./manuscript { Manuscript }

// The copy has `reading` for the base's words from `start` up to but not including `end`.
pub data Variant { start: Int, end: Int, reading: Text }

// The variants are in the order of the base.
pub data Collation { word_count: Int, distance: Int, variants: List<Variant> }

pub fn of_text(base: Manuscript, text: Str) -> Collation {
  collate(base, draft.of_bytes(base, text) else panic("a Str is UTF-8"))
}

pub fn collate(base: Manuscript, rough: Draft) -> Collation {
  var window = Window {}
  window.load(base, rough, 1, rough.slips.size - 1)
  alignment = align.align(base.ids[window.start..window.end], window.ids, base.ids[..window.start])
  variants = join_long_gaps(alignment.differences).map(difference => {
    window.spell(base, rough, difference.witness)
    Variant {
      start: window.start + difference.base.start,
      end: window.start + difference.base.end,
      reading: window.reading.utf8_lossy(),
    }
  })

  word_count = base.ids.size - (window.end - window.start) + window.ids.size
  Collation { word_count, distance: alignment.distance, variants }
}

// The copy's words for the base's from `start` up to but not including `end`.
type Window {
  start: Int = 0,
  end: Int = 0,
  ids: List<WordId> = [],
  strangers: List<Span> = [],  // where the draft has each word that the base lacks
  strangers_spelled: Int = 0,
  reading: List<u8> = [],
}

// Covers the draft's slips from `first` up to but not including `last`, and the runs between them.
simd fn Window.load(edit self, base: Manuscript, rough: Draft, first: Int, last: Int) {
  @ids.clear()
  @strangers.clear()
  @strangers_spelled = 0
  @start = rough.slips[first].start
  @end = @start

  var at = rough.slips[first - 1].text_end
  for slip in rough.slips[first..last] {
    @ids.extend(base.ids[@end..slip.start])
    @end = slip.end
    while at < slip.text_end {
      size = letters.word_size(rough.text, at)
      id = base.lexicon.find(rough.text, at, size)
      if id == not_in_base { @strangers.push(Span { start: at, end: at + size }) }
      @ids.push(id)
      at += size + 1
    }
  }
}

// Sets `reading`. Call this on each difference in turn. Between them they have every stranger,
// since none can agree.
fn Window.spell(edit self, base: Manuscript, rough: Draft, words: Span) {
  @reading.clear()
  for place in words.start..words.end {
    if place > words.start { @reading.push(' ') }
    id = align.word_at(base.ids[..@start], @ids, place)
    if id == not_in_base {
      stranger = @strangers[@strangers_spelled]
      @reading.extend(rough.text[stranger.start..stranger.end])
      @strangers_spelled += 1
    } else {
      @reading.extend(base.lexicon.spelling(id))
    }
  }
}

// A gap is long if the base and the copy differ in length there by this many words.
const long_gap = 20

// If a scribe slipped just beside a passage that he skipped, it's often cheapest to pair the words
// around the slip with chance matches inside that passage. That breaks one gap into several, and
// has the copy vouch for lines that it lacks. So long gaps with few words between them are joined.
fn join_long_gaps(differences: [Difference]) -> List<Difference> {
  var joined = List<Difference>(), last_long: Int? = none
  for difference in differences {
    if (difference.base.size() - difference.witness.size()).abs() < long_gap {
      joined.push(difference)
    } else if last_long is some(at) and words_between(joined[at], difference) < long_gap {
      joined.truncate(at + 1)
      joined[at].base.end = difference.base.end
      joined[at].witness.end = difference.witness.end
    } else {
      last_long = joined.size
      joined.push(difference)
    }
  }

  joined
}

// In whichever text has fewer.
fn words_between(first: Difference, second: Difference) -> Int {
  min(second.base.start - first.base.end, second.witness.start - first.witness.end)
}
