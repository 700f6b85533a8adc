// Lists a copy's variants as they're found, each with its reading in the copy's own words.
part proofs/listing

import ./align { Corner, Difference, Span, agree, resumes }
import ./lexicon { not_in_base }
import ./long_gaps { is_revised }
import ./manuscript { Manuscript }
import ./runs
import ./variants { Change, Variants }
import ./windows { Window }
import ./proofs/applying { applied, swallow_nothing, swallows_run }
import ./proofs/words { is_tidy, words_in }

pub type Listing {
  pub readonly variants: Variants,
  last_end: Int = -1,  // where the last variant ends
}
  // That the variants are apart is checked as each is added.
  claim are_apart(@variants.changes)
  claim every change in @variants.changes { change.start <= change.end <= @last_end }
  claim every change in @variants.changes { is_neat(change.reading) }
  claim @last_end == (@variants.changes.last()?.end else -1)

// Whether they're in the order of the base, with at least one word between each and the next.
pub spec fn are_apart(changes: [Change]) -> Bool {
  every j in 0..changes.size {
    every i in 0..j { changes[i].end < changes[j].start }
  }
}

// Whether a reading has just one space between its words, so that equal words give equal bytes.
pub spec fn is_neat(reading: [u8]) -> Bool {
  reading.is_empty() or is_tidy(reading + [' '], 0, reading.size + 1)
}

// `capacity` is in bytes.
pub fn Listing.new(capacity: Size) -> Listing {
  claim result.variants.changes.is_empty()

  Listing { variants: Variants(capacity) }
}

// The reading is the first `size` bytes of `text`.
pub inline fn Listing.add(edit self, start: Int, end: Int, text: [u8], size: Int) {
  proved require 0 <= size <= text.size and is_neat(text[..size])
  claim @variants.changes == old @variants.changes + [Change { start, end, reading: text[..size] }]
  claim old @last_end < start <= end == @last_end and start >= 0

  if start <= @last_end {
    panic("two variants meet, so an anchor between them is false")
  }

  @variants.push(start, end, text, size)
  @last_end = end
}

// Adds a variant for each of a window's differences.
pub inline fn Listing.add_differences(
  edit self,
  base: Manuscript,
  text: [u8],
  edit window: Window,
  differences: [Difference],
) {
  proved require window.is_loaded(base, text) and window.strangers_spelled == 0
  proved require is_revised(base.ids[..window.end], window.led_ids(base), window.start, differences)
  proved require applied(base.words, @variants.changes, window.start) is not none
  claim applied(base.words, old @variants.changes, old window.start) is some(before)
    and applied(base.words, @variants.changes, old window.end) == before + old window.words
  claim window.is_like(old window)
  proved require swallow_nothing(base.words, @variants.changes)
  claim swallow_nothing(base.words, @variants.changes)

  spec earlier = @variants.changes
  spec entry = Corner { row: max(@last_end, 0), column: max(@last_end, 0) }
  spec var here = entry
  proof enters_window(base, window, text, earlier, here)
  for done, difference in differences {
    invariant here == if done == 0 { entry } else { resumes(window.start, differences, done) }
    invariant here.row == max(@last_end, 0)
      and window.strangers_spelled == window.strangers_before(here.column - window.start)
    invariant has_crossed(base, old window, earlier, @variants.changes, here)

    spec (first, last) = (difference.first(window.start), difference.last(window.start))
    spec changes = @variants.changes
    proof runs_have_no_strangers(
      base,
      old window,
      text,
      resumes(window.start, differences, done),
      first,
    )
    window.spell(base, text, difference.witness)
    Span { start: from, end: to } = difference.base
    reading = window.reading.padded()
    size = max(window.reading.size - 1, 0)
    proof drops_last_space(reading[..window.reading.size], 0, window.reading.size, reading[..size])
    @add(window.start + from, window.start + to, reading, size)
    proof crosses_run(base, old window, text, earlier, changes, here, first)
    proof swallows_no_words(base, old window, text, first, last)
    spec here = last
  }

  spec corner = Corner { row: window.end, column: window.start + window.ids.size }
  proof crosses_run(base, old window, text, earlier, @variants.changes, here, corner)
  proof leaves_window(base, old window, earlier, @variants.changes)
}

pub fn Listing.finish(take self) -> Variants {
  claim result.changes == @variants.changes

  var all = take @variants
  all.trim()
  all
}
