// Turns the draft of a copy into its variants, by aligning each window between two anchors.
import ./align { Alignment, Difference, Span }
import ./anchors
import ./draft { Draft }
import ./letters
import ./lexicon { WordId, not_in_base }
import ./manuscript { Manuscript }
import ./pen { Pen }
import ./variants { Change, Variants }

pub type Collation {
  pub readonly word_count: Int,
  pub readonly distance: Int = 0,
  pub readonly variants: Variants,
  last_end: Int = -1,  // where the last variant ends
}
  // The variants are in the order of the base, with at least one word between each and the next.
  // That's checked as each is added.
  claim are_apart(@variants.changes)
  claim every change in @variants.changes { change.start <= change.end <= @last_end }

pub spec fn are_apart(changes: [Change]) -> Bool {
  every j in 0..changes.size {
    every i in 0..j { changes[i].end < changes[j].start }
  }
}

pub fn of_text(base: Manuscript, text: Str) -> Collation {
  collate(base, draft.of_bytes(base, text) else panic("a Str is UTF-8"))
}

pub fn collate(base: Manuscript, rough: Draft) -> Collation {
  var is_anchor = anchors.find(base, rough.slips)
  prefetch_windows(base, rough, is_anchor)

  // The alignment doesn't depend on the anchors, so a second try always succeeds.
  align_between_anchors(base, rough, edit is_anchor)
    else align_between_anchors(base, rough, edit is_anchor)
    else panic("the gaps to be joined have no anchor between them")
}

// Reading the copy has pushed most of the lexicon out of the cache. So this loads what the windows
// will need all at once, which is much quicker than waiting for each word in turn.
simd fn prefetch_windows(base: Manuscript, rough: Draft, is_anchor: [Bool]) {
  var unsettled = List.filled(is_anchor.size, 0), count = 0, slots = List<Int>()
  for run in 1..is_anchor.size {
    unsettled[count] = run
    count += Int(not (is_anchor[run - 1] & is_anchor[run] & rough.slips[run].is_settled))
  }

  // A slip's first two words are nearly always all that it has.
  for index in unsettled[..count] {
    base.ids.prefetch(rough.slips[index].start)
    at = rough.slips[index - 1].text_end
    size = letters.spaces(rough.text, at).trailing_zeros()
    next_size = letters.spaces(rough.text, at + size + 1).trailing_zeros()
    slots.push(base.lexicon.prefetch_slot(rough.text, at, max(size, 1)))
    slots.push(base.lexicon.prefetch_slot(rough.text, at + size + 1, max(next_size, 1)))
  }

  for slot in slots { base.lexicon.prefetch_spelling(slot) }
}

// Gaps can only be joined inside one window. If some have anchors between them, this drops those
// and returns none.
simd fn align_between_anchors(
  base: Manuscript,
  rough: Draft,
  edit is_anchor: [Bool],
) -> Collation? {
  capacity = rough.text.size + variants.min_record_size * rough.slips.size
  var found = Collation { word_count: base.ids.size, variants: Variants(capacity) }
  var window = Window {}, first = 1, last_long: (Difference, Int)? = none, is_joined = true
  for run in 1..is_anchor.size {
    if not is_anchor[run] { continue }

    if (run == first) & rough.slips[run].is_settled {
      found.add_settled(rough, run)
    } else {
      window.load(base, rough, first, run + 1)
      found.add_window(base, rough, edit window, gap => {
        if last_long is some((earlier, anchor)) and anchor < first and are_close(earlier, gap) {
          is_anchor[anchor..first].fill(false)
          is_joined = false
        }

        last_long = (gap, run)
      })
    }

    first = run + 1
  }

  found.variants.trim()
  if is_joined { found } else { none }
}

// The reading is the first `size` bytes of `text`.
inline fn Collation.add(edit self, start: Int, end: Int, text: [u8], size: Int) {
  if start <= @last_end {
    panic("two variants meet, so an anchor between them is false")
  }

  @variants.push(start, end, text, size)
  @last_end = end
}

inline fn Collation.add_settled(edit self, rough: Draft, index: Int) {
  (slip, at) = (rough.slips[index], rough.slips[index - 1].text_end)
  @add(slip.start, slip.end, rough.text[at..], max(slip.text_end - at - 1, 0))
  @distance += slip.cost()
  @word_count -= slip.shortfall()
}

// Passes `note_long` each long gap, with its place in the whole base and copy.
inline fn Collation.add_window(
  edit self,
  base: Manuscript,
  rough: Draft,
  edit window: Window,
  note_long: fn(Difference),
) {
  (start, end) = (window.start, window.end)
  var Alignment { distance, differences } =
    align.align(base.ids[start..end], window.ids, base.ids[..start])
  if distance >= long_gap {
    for difference in differences {
      if is_long(difference) {
        note_long(difference.shifted(start, start + @word_count - base.ids.size))
      }
    }

    differences = join_long_gaps(differences)
  }

  for difference in differences {
    window.spell(base, rough, difference.witness)
    Span { start: from, end: to } = difference.base
    @add(start + from, start + to, window.reading.padded(), max(window.reading.size - 1, 0))
  }

  @distance += distance
  @word_count += window.ids.size - (end - start)
}

// The copy's words for the base's from `start` up to but not including `end`.
type Window {
  start: Int = 0,
  end: Int = 0,
  ids: List<WordId> = [],
  strangers: List<Span> = [],  // where the draft has each word that the base lacks
  strangers_spelled: Int = 0,
  reading: Pen = Pen(0),  // with a space after each word
}

// Covers the draft's slips from `first` up to but not including `last`, and the runs between them.
simd fn Window.load(edit self, base: Manuscript, rough: Draft, first: Int, last: Int) {
  @ids.clear()
  @strangers.clear()
  @strangers_spelled = 0
  @start = rough.slips[first].start
  @end = @start

  var at = rough.slips[first - 1].text_end
  for slip in rough.slips[first..last] {
    @ids.extend(base.ids[@end..slip.start])
    @end = slip.end
    while at < slip.text_end {
      size = letters.word_size(rough.text, at)
      id = base.lexicon.find(rough.text, at, size)
      if id == not_in_base { @strangers.push(Span { start: at, end: at + size }) }
      @ids.push(id)
      at += size + 1
    }
  }
}

// Sets `reading`. Call this on each difference in turn. Between them they have every stranger,
// since none can agree.
inline fn Window.spell(edit self, base: Manuscript, rough: Draft, words: Span) {
  @reading.clear()
  for place in words.start..words.end {
    id = align.word_at(base.ids[..@start], @ids, place)
    if id == not_in_base {
      stranger = @strangers[@strangers_spelled]
      @reading.add_start(rough.text[stranger.start..], stranger.size() + 1)
      @strangers_spelled += 1
    } else {
      text = base.lexicon.text_from(id)
      @reading.add_start(text, letters.word_size(text, 0) + 1)
    }
  }
}

// A gap is long if the base and the copy differ in length there by this many words.
const long_gap = 20

// If a scribe slipped just beside a passage that he skipped, it's often cheapest to pair the words
// around the slip with chance matches inside that passage. That breaks one gap into several, and
// has the copy vouch for lines that it lacks. So long gaps with few words between them are joined.
fn join_long_gaps(differences: [Difference]) -> List<Difference> {
  var joined = List<Difference>(), last_long: Int? = none
  for difference in differences {
    if not is_long(difference) {
      joined.push(difference)
    } else if last_long is some(at) and are_close(joined[at], difference) {
      joined.truncate(at + 1)
      joined[at].base.end = difference.base.end
      joined[at].witness.end = difference.witness.end
    } else {
      last_long = joined.size
      joined.push(difference)
    }
  }

  joined
}

fn is_long(difference: Difference) -> Bool {
  (difference.base.size() - difference.witness.size()).abs() >= long_gap
}

// The words between them are counted in whichever text has fewer.
fn are_close(first: Difference, second: Difference) -> Bool {
  min(second.base.start - first.base.end, second.witness.start - first.witness.end) < long_gap
}
