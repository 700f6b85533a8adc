// Works out how far a detour from a draft can reach, if it goes around a wide gap in the copy.
//
// Seeds are too few to outweigh such a gap nearby. But a detour has to leave out as many words as
// the draft does, so the two can be compared at prices that make a deletion free: 0 for that, 1 for
// a substitution and 2 for an insertion. Now the detour pays for each word of the copy that it
// doesn't match. It can match a rare word only at one of its other places in the base, and only
// those of a series whose places are in order, which are few.
part proofs/wide_gaps

import ./draft { Slip, is_run }
import ./manuscript { Manuscript }
import ./proofs/routes { Route, costs_of, row_after }

// Returns the first run that a cheapest path could miss on its way around slip `gap`, and the one
// after the last. The first and last runs of these slips have to be anchors.
pub fn reach(base: Manuscript, slips: [Slip], gap: Int, route: ProofOnly<Route>) -> (Int, Int) {
  proved require routes.is_surveyed(base, route) and route.spans(slips) and 0 < gap < slips.size - 1
  claim result.0 <= route.last_met(slips, gap - 1) + 1 and route.next_met(slips, gap) <= result.1

  var before = Side {
    step: -1,
    run: gap - 1,
    unspent: total_price(slips, 1, gap),
    gap: proof_only(gap),
  }

  var after = Side {
    step: 1,
    run: gap,
    unspent: total_price(slips, gap + 1, slips.size - 1),
    gap: proof_only(gap),
  }

  proof detour_saves(route, slips, before, after)
  before.explore(base, slips, 0, route)
  after.explore(base, slips, 0, route)

  // What a detour saves on one side, it can afford to lose on the other.
  floor_before = -price(slips[gap]) - (after.savings.max() else 0)
  floor_after = -price(slips[gap]) - (before.savings.max() else 0)
  before.explore(base, slips, floor_before, route)
  after.explore(base, slips, floor_after, route)
  (gap - before.most_runs(floor_before), gap + after.most_runs(floor_after))
}

fn price(slip: Slip) -> Int { slip.cost() - slip.shortfall() }

fn total_price(slips: [Slip], start: Int, end: Int) -> Int {
  claim result == prices_of(slips, end) - prices_of(slips, start)

  var total = 0
  for slip in slips[start..end] { total += price(slip) }

  total
}

// The runs on one side of the gap, going away from it.
type Side {
  step: Int,                 // 1 or -1
  run: Int,                  // the next to be looked at
  unspent: Int,              // the price of the slips from there on
  savings: List<Int> = [0],  // the most that a detour can save by missing each number of runs
  // For each length, the nearest place at which a series of that many matches can end. They're
  // multiplied by `step`, so that they rise.
  series_ends: List<Int> = [],
  gap: ProofOnly<Int>,
}

fn Side.most_runs(self, floor: Int) -> Int {
  claim every count, saved in @savings { saved < floor or count <= result }

  @savings.find_last_where(saved => saved >= floor) else panic("missing no runs loses nothing")
}

// Goes on until no longer detour could save as much as `floor`.
simd fn Side.explore(
  edit self,
  base: Manuscript,
  slips: [Slip],
  floor: Int,
  route: ProofOnly<Route>,
) {
  proved require routes.is_surveyed(base, route) and @is_true(route, slips, @series_ends)
  claim @step == old @step and @gap == old @gap and @is_true(route, slips, @series_ends)
  claim @has_counted_detour(route, slips)
    or @true_saving(route, slips, @met_run(route, slips)) < floor

  (top, bottom) = (slips[0].end, slips[slips.size - 1].start)
  var saved = @savings[@savings.size - 1], words = List<(Int, [Int])>(), ends = @series_ends.take()
  while 0 < @run < slips.size - 2 and saved + @unspent >= floor {
    invariant @is_true(route, slips, ends) and saved == @savings[@savings.size - 1]

    list_rare_words(base, slips[@run].end, slips[@run + 1].start, @step, edit words)
    longest = ends.size

    // If the route misses this run, each rare word either costs it 1 or makes its series longer.
    spec is_missed = @runs_done() < @runs_missed(route, slips)
    spec var column = @edge(slips, @run)
    spec need = longest - saved + @true_saving(route, slips, @run) + @paid(route, column)
    for done, (row, places) in words {
      invariant is_rising(ends) and ends.size >= longest
      invariant column
        == if done == 0 { @edge(slips, @run) } else { @column_past(slips, words[done - 1].0) }
      invariant not is_missed
        or has_series(ends, need + done - @paid(route, column), @frontier(route, column))

      spec shorter = ends
      add_matches(edit ends, places, row, top, bottom, @step)
      proof if is_missed {
        passes_rare_word(route, slips, self, shorter, ends, need + done, column, row, places)
      }

      spec column = @column_past(slips, row)
    }

    proof if is_missed {
      passes_words(route, self, ends, need + words.size, column, @edge(slips, @run + @step))
    }

    passed = price(slips[max(@run, @run + @step)])
    saved += passed - words.size + (ends.size - longest)
    @savings.push(saved)
    @unspent -= passed
    @run += @step
  }

  proof rest_saves_little(route, slips, self, ends)
  @series_ends = ends
}

// Lists the rare words of a run, each with its places, in the order that a side meets them. The
// lookups miss the cache, so they're all started before any is used.
inline fn list_rare_words(
  base: Manuscript,
  start: Int,
  end: Int,
  step: Int,
  edit words: List<(Int, [Int])>,
) {
  from base
  proved require base.survey.ids == base.ids and 0 <= start <= end <= base.ids.size
  claim every (row, places) in words { start <= row < end and has_twins(base.ids, row, places) }
  claim every k in 1..words.size {
    if step < 0 { words[k - 1].0 > words[k].0 } else { words[k - 1].0 < words[k].0 }
  }

  rare = base.survey.rare_words
  words.clear()
  rare.each_between(start, end, row => {
    invariant every (listed, places) in words {
      start <= listed < row and listed < end and has_twins(base.ids, listed, places)
    }

    invariant every k in 1..words.size { words[k - 1].0 < words[k].0 }

    places = rare.places_of(base.ids[row])
    places.prefetch(0)
    words.push((row, places))
  })

  if step < 0 { words.reverse() }
}

// The furthest place goes first, so that no series has one word twice.
inline fn add_matches(
  edit ends: List<Int>,
  places: [Int],
  row: Int,
  top: Int,
  bottom: Int,
  step: Int,
) {
  proved require is_rising(ends)
  claim is_rising(ends) and is_no_worse(ends, old ends)
  claim every place in places {
    if place != row and top <= place < bottom { has_match(ends, old ends, place * step) }
  }

  for k in 0..places.size {
    invariant is_rising(ends) and is_no_worse(ends, old ends)
    invariant every at, place in places {
      if (if step > 0 { at < k } else { at >= places.size - k })
          and place != row
          and top <= place < bottom {
        has_match(ends, old ends, place * step)
      }
    }

    place = places[if step > 0 { k } else { places.size - 1 - k }]
    if (place != row) & (top <= place) & (place < bottom) { add_match(edit ends, place * step) }
  }
}

inline fn add_match(edit ends: List<Int>, place: Int) {
  proved require is_rising(ends)
  claim is_rising(ends) and is_no_worse(ends, old ends) and has_match(ends, old ends, place)

  length = ends.partition_point(end => end < place)
  if length == ends.size { ends.push(place) } else { ends[length] = place }
}
