// Walks along the draft of a copy from anchor to anchor, and aligns each window between two.
part proofs/walks

import ./align { Alignment, Difference }
import ./anchors
import ./draft { Draft }
import ./edges
import ./letters
import ./lexicon { WordId }
import ./listing { Listing }
import ./long_gaps
import ./manuscript { Manuscript }
import ./variants
import ./windows { Window }
import ./proofs/applying { applied, reproduces, swallow_nothing }
import ./proofs/levenshtein
import ./proofs/routes { Route }

// What a walk has found of the copy.
pub type Walk {
  pub readonly word_count: Int,
  pub readonly distance: Int = 0,
  pub listed: Listing,
  gaps: List<WindowGaps> = [],  // for each window that has a long gap
}

// A window's long gaps, with their places in the whole base and copy.
data WindowGaps {
  between: Anchors,
  // The first and last as they were aligned, which is what joining goes by.
  first: Difference,
  last: Difference,
  revised: List<edges.Gap>,  // all of them, once they've been joined and split
}

// The runs on each side of a window.
data Anchors { before: Int, after: Int }

pub fn Walk.revised_gaps(self) -> List<edges.Gap> { @gaps.flat_map(window => window.revised) }

pub fn through(base: Manuscript, rough: Draft) -> Walk {
  proved require not base.text.is_empty() and rough.base_words == base.words
  claim result.distance == levenshtein.distance(base.words, rough.words)
  claim result.has_listed(rough)

  route: ProofOnly<Route> = proof_only(routes.cheapest(base.ids, ids_of(base, rough.words)))
  proof route_spans_draft(base, rough, route)
  var is_anchor = anchors.find(base, rough.slips, route)
  prefetch_windows(base, rough, is_anchor)

  // Gaps can only be joined inside one window, so if anchors lie between some that are close, the
  // copy is walked again without those. The alignment doesn't depend on the anchors, so the second
  // walk meets the same gaps, and has none to drop.
  for _ in 0..2 {
    walk = align_between_anchors(base, rough, is_anchor, route)
    if not drop_anchors_between(walk.gaps, edit is_anchor) { return walk }
  }

  panic("the gaps to be joined have no anchor between them")
}

// Drops the anchors between gaps that have to be joined, and returns whether there were any.
fn drop_anchors_between(gaps: [WindowGaps], edit is_anchor: [Bool]) -> Bool {
  claim is_anchor.size == (old is_anchor).size
  claim every run in 0..is_anchor.size { not is_anchor[run] or (old is_anchor)[run] }

  var has_dropped = false
  for at in 1..gaps.size {
    (earlier, later) = (gaps[at - 1], gaps[at])
    if long_gaps.are_close(earlier.last, later.first) {
      is_anchor[earlier.between.after..=later.between.before].fill(false)
      has_dropped = true
    }
  }

  has_dropped
}

// Reading the copy has pushed most of the lexicon out of the cache. So this loads what the windows
// will need all at once, which is much quicker than waiting for each word in turn.
simd fn prefetch_windows(base: Manuscript, rough: Draft, is_anchor: [Bool]) {
  var unsettled = List.filled(is_anchor.size, 0), count = 0, slots = List<Int>()
  for run in 1..is_anchor.size {
    unsettled[count] = run
    count += Int(not (is_anchor[run - 1] & is_anchor[run] & rough.slips[run].is_settled))
  }

  // A slip's first two words are nearly always all that it has.
  for index in unsettled[..count] {
    base.ids.prefetch(rough.slips[index].start)
    at = rough.slips[index - 1].text_end
    size = letters.spaces(rough.text, at).trailing_zeros()
    next_size = letters.spaces(rough.text, at + size + 1).trailing_zeros()
    slots.push(base.lexicon.prefetch_slot(rough.text, at, max(size, 1)))
    slots.push(base.lexicon.prefetch_slot(rough.text, at + size + 1, max(next_size, 1)))
  }

  for slot in slots { base.lexicon.prefetch_spelling(slot) }
}

simd fn align_between_anchors(
  base: Manuscript,
  rough: Draft,
  is_anchor: [Bool],
  route: ProofOnly<Route>,
) -> Walk {
  proved require is_route_of(base, rough, route) and anchors.are_met(route, rough.slips, is_anchor)
  proved require rough.base_words == base.words
  claim result.distance == route.cost(base.words.size, rough.words.size)
  claim result.has_listed(rough)

  capacity = rough.text.size + variants.min_record_size * rough.slips.size
  var walk = Walk { word_count: base.ids.size, listed: Listing(capacity) }
  var window = Window(), first = 1
  for run in 1..is_anchor.size {
    invariant walk.has_passed(rough, first - 1)
      and swallow_nothing(base.words, walk.listed.variants.changes)

    // A cheapest path meets the last anchor, so the windows' distances add up to its cost.
    invariant route.meets(rough.slips, first - 1)
    invariant walk.distance == route.cost_after(rough.slips[first - 1])

    if not is_anchor[run] { continue }

    proof routes.window_is_exact(route, rough.slips, first - 1, run)
    if (run == first) & rough.slips[run].is_settled {
      proof settled_slip_is_cheapest(base, rough, route, run)
      walk.add_settled(rough, run)
    } else {
      proof passes_run(walk, rough, first)
      window.load(base, rough, first, run + 1)
      prove window.ids == route.witness[rough.slips[first].column()..rough.slips[run].column_end()]
      walk.add_window(base, rough, edit window, Anchors { before: first - 1, after: run })
    }

    first = run + 1
  }

  if first != rough.slips.size - 1 { panic("the last run is an anchor") }

  proof routes.in_run(route, rough.slips[first - 1], rough.slips[first], rough.words.size)
  walk
}

inline fn Walk.add_settled(edit self, rough: Draft, index: Int) {
  proved require 0 < index < rough.slips.size and @has_passed(rough, index - 1)
  claim @has_passed(rough, index)
    and @distance == old @distance + routes.cost_of(rough.slips[index])
  proved require rough.slips[index].is_settled
    and swallow_nothing(rough.base_words, @listed.variants.changes)
  claim swallow_nothing(rough.base_words, @listed.variants.changes)

  (slip, at) = (rough.slips[index], rough.slips[index - 1].text_end)
  size = max(slip.text_end - at - 1, 0)
  proof listing.drops_last_space(rough.text, at, slip.text_end, rough.text[at..][..size])
  @listed.add(slip.start, slip.end, rough.text[at..], size)
  @distance += slip.cost()
  @word_count -= slip.shortfall()
}

inline fn Walk.add_window(
  edit self,
  base: Manuscript,
  rough: Draft,
  edit window: Window,
  between: Anchors,
) {
  proved require window.is_loaded(base, rough.text) and window.strangers_spelled == 0
  proved require applied(base.words, @listed.variants.changes, window.start) is not none
  claim applied(base.words, old @listed.variants.changes, old window.start) is some(before)
    and applied(base.words, @listed.variants.changes, old window.end) == before + old window.words
  claim @word_count
    == old @word_count + (old window.words).size - (old window.end - old window.start)
  claim @distance
    == old @distance
      + levenshtein.distance(base.ids[old window.start..old window.end], old window.ids)
  proved require swallow_nothing(base.words, @listed.variants.changes)
  claim swallow_nothing(base.words, @listed.variants.changes)

  (start, end) = (window.start, window.end)
  var Alignment { distance, differences } =
    align.align(base.ids[start..end], window.ids, base.ids[..start])
  if long_gaps.outermost(differences) is some((first, last)) {
    differences = long_gaps.revise(base.ids[start..end], window.ids, base.ids[..start], differences)
    column = start + @word_count - base.ids.size
    @gaps.push(WindowGaps {
      between,
      first: first.shifted(start, column),
      last: last.shifted(start, column),
      revised: edges.gaps_in(base, window, differences, column, @listed.variants.count),
    })
  }

  @listed.add_differences(base, rough.text, edit window, differences)
  @distance += distance
  @word_count += window.ids.size - (end - start)
}
