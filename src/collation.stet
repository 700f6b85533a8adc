// Turns the draft of a copy into its variants, by aligning each window between two anchors.
part proofs/collation

import ./align { Alignment, Corner, Difference, Span, agree, are_in_step, is_alignment, resumes }
import ./anchors
import ./draft { Draft }
import ./edges
import ./letters
import ./lexicon { WordId, not_in_base }
import ./listing { Listing, are_apart, is_neat }
import ./long_gaps { are_close, is_long, is_revised }
import ./manuscript { Manuscript }
import ./placing
import ./runs
import ./variants { Change, Variants }
import ./windows { Window }
import ./proofs/applying { applied, swallow_nothing, swallows_run }
import ./proofs/levenshtein
import ./proofs/routes { Route }
import ./proofs/words { is_tidy, is_word_at, words_in }

pub type Collation {
  pub readonly word_count: Int,
  pub readonly distance: Int,
  pub readonly variants: Variants,
}
  claim are_apart(@variants.changes)
  claim every change in @variants.changes { change.start <= change.end }
  claim every change in @variants.changes { is_neat(change.reading) }

pub fn of_text(base: Manuscript, text: Str) -> Collation {
  claim result.is_of(base.words, words.words_of(text.bytes))

  collate(base, draft.of_bytes(base, text) else panic("a Str is UTF-8"))
}

// Whether its distance is the slow, full table's, and its variants reproduce the copy and swallow
// no run of the base.
pub spec fn Collation.is_of(self, base: [List<u8>], witness: [List<u8>]) -> Bool {
  @distance == levenshtein.distance(base, witness)
    and applying.reproduces(base, @variants.changes, witness)
    and @word_count == witness.size
    and swallow_nothing(base, @variants.changes)
}

// A copy that differs from the base never passes for one that agrees with it.
pub proof fn no_difference_is_hidden(found: Collation, base: [List<u8>], witness: [List<u8>]) {
  require found.is_of(base, witness), witness != base
  claim found.distance > 0 and found.variants.count > 0

  levenshtein.only_equal_texts_are_free(base, witness, base.size, witness.size)
}

pub fn collate(base: Manuscript, rough: Draft) -> Collation {
  require not base.text.is_empty()
  proved require rough.base_words == base.words
  claim result.is_of(base.words, rough.words)

  route: ProofOnly<Route> = proof_only(routes.cheapest(base.ids, ids_of(base, rough.words)))
  proof route_spans_draft(base, rough, route)
  var is_anchor = anchors.find(base, rough.slips, route)
  prefetch_windows(base, rough, is_anchor)

  // The alignment doesn't depend on the anchors, so a second try always succeeds.
  found = align_between_anchors(base, rough, edit is_anchor, route)
    else align_between_anchors(base, rough, edit is_anchor, route)
    else panic("the gaps to be joined have no anchor between them")

  var Walk { word_count, distance, listed, gaps } = take found
  if edges.may_move(gaps, listed.variants.count, base.ids.size, word_count) {
    listed = edges.relist(base, rough, listed.variants)
  }

  Collation { word_count, distance, variants: listed.finish() }
}

// What's been found of a copy so far.
data Walk { word_count: Int, distance: Int = 0, listed: Listing, gaps: List<edges.Gap> = [] }

// Reading the copy has pushed most of the lexicon out of the cache. So this loads what the windows
// will need all at once, which is much quicker than waiting for each word in turn.
simd fn prefetch_windows(base: Manuscript, rough: Draft, is_anchor: [Bool]) {
  var unsettled = List.filled(is_anchor.size, 0), count = 0, slots = List<Int>()
  for run in 1..is_anchor.size {
    unsettled[count] = run
    count += Int(not (is_anchor[run - 1] & is_anchor[run] & rough.slips[run].is_settled))
  }

  // A slip's first two words are nearly always all that it has.
  for index in unsettled[..count] {
    base.ids.prefetch(rough.slips[index].start)
    at = rough.slips[index - 1].text_end
    size = letters.spaces(rough.text, at).trailing_zeros()
    next_size = letters.spaces(rough.text, at + size + 1).trailing_zeros()
    slots.push(base.lexicon.prefetch_slot(rough.text, at, max(size, 1)))
    slots.push(base.lexicon.prefetch_slot(rough.text, at + size + 1, max(next_size, 1)))
  }

  for slot in slots { base.lexicon.prefetch_spelling(slot) }
}

// Gaps can only be joined inside one window. If some have anchors between them, this drops those
// and returns none.
simd fn align_between_anchors(
  base: Manuscript,
  rough: Draft,
  edit is_anchor: [Bool],
  route: ProofOnly<Route>,
) -> Walk? {
  proved require is_route_of(base, rough, route) and anchors.are_met(route, rough.slips, is_anchor)
  claim anchors.are_met(route, rough.slips, is_anchor)
  claim if result is some(found) {
    found.distance == route.cost(base.words.size, rough.words.size)
  }

  proved require rough.base_words == base.words
  claim if result is some(found) {
    applying.reproduces(base.words, found.listed.variants.changes, rough.words)
      and found.word_count == rough.words.size
      and swallow_nothing(base.words, found.listed.variants.changes)
  }

  capacity = rough.text.size + variants.min_record_size * rough.slips.size
  var found = Walk { word_count: base.ids.size, listed: Listing(capacity) }
  var window = Window(), first = 1, last_long: (Difference, Int)? = none, is_joined = true
  for run in 1..is_anchor.size {
    invariant found.has_passed(rough, first - 1)
      and swallow_nothing(base.words, found.listed.variants.changes)
    invariant anchors.are_met(route, rough.slips, is_anchor) and route.meets(rough.slips, first - 1)
    invariant found.distance == route.cost_after(rough.slips[first - 1])

    if not is_anchor[run] { continue }

    proof routes.window_is_exact(route, rough.slips, first - 1, run)
    if (run == first) & rough.slips[run].is_settled {
      proof settled_slip_is_cheapest(base, rough, route, run)
      found.add_settled(rough, run)
    } else {
      proof passes_run(found, rough, first)
      window.load(base, rough, first, run + 1)
      prove window.ids == route.witness[rough.slips[first].column()..rough.slips[run].column_end()]
      found.add_window(base, rough, edit window, gap => {
        if last_long is some((earlier, anchor)) and anchor < first and are_close(earlier, gap) {
          is_anchor[anchor..first].fill(false)
          is_joined = false
        }

        last_long = (gap, run)
      })
    }

    first = run + 1
  }

  if first != rough.slips.size - 1 { panic("the last run is an anchor") }

  proof passes_run(found, rough, first)
  proof routes.in_run(route, rough.slips[first - 1], rough.slips[first], rough.words.size)
  if is_joined { found } else { none }
}

inline fn Walk.add_settled(edit self, rough: Draft, index: Int) {
  proved require 0 < index < rough.slips.size and @has_passed(rough, index - 1)
  claim @has_passed(rough, index)
    and @distance == old @distance + routes.cost_of(rough.slips[index])
  proved require rough.slips[index].is_settled
    and swallow_nothing(rough.base_words, @listed.variants.changes)
  claim swallow_nothing(rough.base_words, @listed.variants.changes)

  (slip, at) = (rough.slips[index], rough.slips[index - 1].text_end)
  size = max(slip.text_end - at - 1, 0)
  proof listing.drops_last_space(rough.text, at, slip.text_end, rough.text[at..][..size])
  @listed.add(slip.start, slip.end, rough.text[at..], size)
  @distance += slip.cost()
  @word_count -= slip.shortfall()
}

// Passes `note_long` each long gap, with its place in the whole base and copy.
inline fn Walk.add_window(
  edit self,
  base: Manuscript,
  rough: Draft,
  edit window: Window,
  note_long: fn(Difference),
) {
  proved require window.is_loaded(base, rough.text) and window.strangers_spelled == 0
  proved require applied(base.words, @listed.variants.changes, window.start) is not none
  claim applied(base.words, old @listed.variants.changes, old window.start) is some(before)
    and applied(base.words, @listed.variants.changes, old window.end) == before + old window.words
  claim @word_count
    == old @word_count + (old window.words).size - (old window.end - old window.start)
  claim @distance
    == old @distance
      + levenshtein.distance(base.ids[old window.start..old window.end], old window.ids)
  proved require swallow_nothing(base.words, @listed.variants.changes)
  claim swallow_nothing(base.words, @listed.variants.changes)

  (start, end) = (window.start, window.end)
  var Alignment { distance, differences } =
    align.align(base.ids[start..end], window.ids, base.ids[..start])
  if differences.any(difference => is_long(difference)) {
    column = start + @word_count - base.ids.size
    for difference in differences {
      if is_long(difference) { note_long(difference.shifted(start, column)) }
    }

    differences = long_gaps.revise(base.ids[start..end], window.ids, base.ids[..start], differences)
    for at, difference in differences {
      if not is_long(difference) { continue }

      reading = long_gaps.words(base.ids[..start], window.ids, difference.witness)
      place = difference.shifted(start, column)
      @gaps.push(edges.Gap(base.ids, place, reading, @listed.variants.count + at))
    }
  }

  @listed.add_differences(base, rough.text, edit window, differences)
  @distance += distance
  @word_count += window.ids.size - (end - start)
}
