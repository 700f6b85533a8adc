// Has the first and last long gaps reach the edges of the texts, if they stop a few words short. A
// cheapest alignment often pairs a leaf's first word with the same word in the base's opening.
part proofs/edges

import ./align { Corner, Difference, agree, resumes }
import ./draft { Draft }
import ./lexicon { WordId }
import ./listing { Listing }
import ./long_gaps { is_long, is_revised }
import ./manuscript { Manuscript }
import ./placing
import ./runs
import ./variants { Change, Variants }
import ./windows { Window }
import ./proofs/applying { reproduces, swallow_nothing, swallows_run }

// A gap stops short of an edge if either text has fewer than this many words in between.
const margin = 8

// Lists a copy's variants again, with its gaps taken to the edges. A gap may reach past anchors, so
// the whole copy is one window here.
pub simd fn relist(base: Manuscript, rough: Draft, found: Variants) -> Listing {
  proved require rough.base_words == base.words
  proved require reproduces(base.words, found.changes, rough.words)
    and swallow_nothing(base.words, found.changes)
  claim reproduces(base.words, result.variants.changes, rough.words)
    and swallow_nothing(base.words, result.variants.changes)

  var window = windows.of_whole_copy(base, rough), listed = Listing(0)
  placed = placing.differences_of(found)
  proof variants_align(base, rough.words, window.ids, found.changes, placed)
  differences = reach(base.ids, window.ids, placed)
  listed.add_differences(base, rough.text, edit window, differences)
  listed
}

// Takes the differences of the whole texts, once their long gaps have been joined and split.
fn reach(base: [WordId], witness: [WordId], differences: [Difference]) -> List<Difference> {
  proved require is_revised(base, witness, 0, differences)
  claim is_revised(base, witness, 0, result)

  reach_end(base, witness, reach_start(base, witness, differences))
}

// What `may_move` needs to know of a long gap.
pub type Gap {
  place: Difference,
  index: Int,      // among all of the copy's variants
  is_tight: Bool,  // whether the texts differ just after its start, and just before its end
}

// The long gaps among a window's revised differences. The window starts at `column` in the copy,
// after `earlier` variants.
pub fn gaps_in(
  base: Manuscript,
  window: Window,
  differences: [Difference],
  column: Int,
  earlier: Int,
) -> List<Gap> {
  proved require 0 <= window.start <= window.end <= base.ids.size
  proved require is_revised(base.ids[..window.end], window.led_ids(base), window.start, differences)

  var gaps = List<Gap>()
  for at, difference in differences {
    if not is_long(difference) { continue }

    reading = long_gaps.ids_in(base.ids[..window.start], window.ids, difference.witness)
    gaps.push(Gap(base.ids, difference.shifted(window.start, column), reading, earlier + at))
  }

  gaps
}

fn Gap.new(base: [WordId], place: Difference, reading: [WordId], index: Int) -> Gap {
  // If there's no reading, the copy has the base's words from each side of the gap.
  first = reading.first() else base.get(place.base.end)
  last = reading.last() else base.get(place.base.start - 1)
  is_tight = first != base.get(place.base.start) and last != base.get(place.base.end - 1)
  Gap { place, index, is_tight }
}

// Returns false only if `reach` would change nothing, which spares most copies a second pass. A
// tight gap with no variant between it and an edge would just be trimmed back to where it is.
pub fn may_move(gaps: [Gap], variant_count: Int, rows: Int, columns: Int) -> Bool {
  [first, ..] = gaps else return false
  last = gaps[gaps.size - 1]
  first_stays = (first.is_tight and first.index == 0)
    or not is_near(first.place.base.start, first.place.witness.start)
  last_stays = (last.is_tight and last.index == variant_count - 1)
    or not is_near(rows - last.place.base.end, columns - last.place.witness.end)
  not (first_stays and last_stays)
}

// Takes each text's number of words between a gap and an edge.
fn is_near(rows: Int, columns: Int) -> Bool { min(rows, columns) < margin }

fn reach_start(base: [WordId], witness: [WordId], differences: [Difference]) -> List<Difference> {
  proved require is_revised(base, witness, 0, differences)
  claim is_revised(base, witness, 0, result)

  at = differences.find_where(difference => is_long(difference)) else return differences
  var gap = differences[at]
  if not is_near(gap.base.start, gap.witness.start) { return differences }

  (gap.base.start, gap.witness.start) = (0, 0)
  trim_end(base, witness, edit gap)
  trim_start(base, witness, edit gap)
  spliced(base, witness, differences, 0, at + 1, gap)
}

fn reach_end(base: [WordId], witness: [WordId], differences: [Difference]) -> List<Difference> {
  proved require is_revised(base, witness, 0, differences)
  claim is_revised(base, witness, 0, result)

  at = differences.find_last_where(difference => is_long(difference)) else return differences
  var gap = differences[at]
  if not is_near(base.size - gap.base.end, witness.size - gap.witness.end) { return differences }

  (gap.base.end, gap.witness.end) = (base.size, witness.size)
  trim_start(base, witness, edit gap)
  trim_end(base, witness, edit gap)
  spliced(base, witness, differences, at, differences.size, gap)
}

spec fn is_within(base: [WordId], witness: [WordId], gap: Difference) -> Bool {
  0 <= gap.base.start <= gap.base.end <= base.size
    and 0 <= gap.witness.start <= gap.witness.end <= witness.size
}

fn trim_start(base: [WordId], witness: [WordId], edit gap: Difference) {
  proved require is_within(base, witness, gap)
  claim is_within(base, witness, gap) and gap.last(0) == (old gap).last(0)
  claim agree(base, witness, (old gap).first(0), gap.first(0))

  while has_both(gap) and base[gap.base.start] == witness[gap.witness.start] {
    gap.base.start += 1
    gap.witness.start += 1
  }
}

fn trim_end(base: [WordId], witness: [WordId], edit gap: Difference) {
  proved require is_within(base, witness, gap)
  claim is_within(base, witness, gap) and gap.first(0) == (old gap).first(0)
  claim agree(base, witness, gap.last(0), (old gap).last(0))

  while has_both(gap) and base[gap.base.end - 1] == witness[gap.witness.end - 1] {
    gap.base.end -= 1
    gap.witness.end -= 1
  }
}

fn has_both(gap: Difference) -> Bool { min(gap.base.size(), gap.witness.size()) > 0 }

// Puts the gap, or its parts, in place of the differences from `start` up to but not including
// `end`.
fn spliced(
  base: [WordId],
  witness: [WordId],
  differences: [Difference],
  start: Int,
  end: Int,
  gap: Difference,
) -> List<Difference> {
  proved require is_revised(base, witness, 0, differences) and 0 <= start < end <= differences.size
  proved require is_within(base, witness, gap)
    and agree(base, witness, resumes(0, differences, start), gap.first(0))
    and agree(base, witness, gap.last(0), differences.get(end)?.first(0)
      else Corner { row: base.size, column: witness.size })
  claim is_revised(base, witness, 0, result)

  // A gap that hasn't moved needn't be searched for runs again.
  if differences[start..end] == [gap] { return differences }

  var revised = copy differences[..start]
  if max(gap.base.size(), gap.witness.size()) > 0 {
    long_gaps.add_split(edit revised, base, witness, [], gap)
  }

  revised + differences[end..]
}
