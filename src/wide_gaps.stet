// Works out how far a detour from a draft can reach, if it goes around a wide gap in the copy.
//
// Seeds are too few to outweigh such a gap nearby. But a detour has to leave out as many words as
// the draft does, so the two can be compared at prices that make a deletion free: 0 for that, 1 for
// a substitution and 2 for an insertion. Now the detour pays for each word of the copy that it
// doesn't match. It can match a rare word only at one of its other places in the base, and only
// those of a series whose places are in order, which are few.
import ./draft { Slip }
import ./manuscript { Manuscript }

// Returns the first run that a cheapest path could miss on its way around slip `gap`, and the one
// after the last. The first and last runs of these slips have to be anchors.
pub fn reach(base: Manuscript, slips: [Slip], gap: Int) -> (Int, Int) {
  var before = Side { step: -1, run: gap - 1, unspent: slips[1..gap].sum(slip => price(slip)) }
  var after = Side {
    step: 1,
    run: gap,
    unspent: slips[gap + 1..slips.size - 1].sum(slip => price(slip)),
  }

  before.explore(base, slips, 0)
  after.explore(base, slips, 0)

  // What a detour saves on one side, it can afford to lose on the other.
  floor_before = -price(slips[gap]) - (after.savings.max() else 0)
  floor_after = -price(slips[gap]) - (before.savings.max() else 0)
  before.explore(base, slips, floor_before)
  after.explore(base, slips, floor_after)
  (gap - before.most_runs(floor_before), gap + after.most_runs(floor_after))
}

fn price(slip: Slip) -> Int { slip.cost() - slip.shortfall() }

// The runs on one side of the gap, going away from it.
type Side {
  step: Int,                 // 1 or -1
  run: Int,                  // the next to be looked at
  unspent: Int,              // the price of the slips from there on
  savings: List<Int> = [0],  // the most that a detour can save by missing each number of runs
  // For each length, the nearest place at which a series of that many matches can end. They're
  // multiplied by `step`, so that they rise.
  series_ends: List<Int> = [],
}

fn Side.most_runs(self, floor: Int) -> Int {
  @savings.find_last_where(saved => saved >= floor) else panic("missing no runs loses nothing")
}

// Goes on until no longer detour could save as much as `floor`.
simd fn Side.explore(edit self, base: Manuscript, slips: [Slip], floor: Int) {
  rare = base.survey.rare_words
  (top, bottom) = (slips[0].end, slips[slips.size - 1].start)
  var saved = @savings[@savings.size - 1], words = List<(Int, [Int])>(), ends = @series_ends.take()
  while 0 < @run < slips.size - 2 and saved + @unspent >= floor {
    // The lookups miss the cache, so they're all started before any is used.
    words.clear()
    rare.each_between(slips[@run].end, slips[@run + 1].start, row => {
      places = rare.places_of(base.ids[row])
      places.prefetch(0)
      words.push((row, places))
    })

    if @step < 0 { words.reverse() }
    longest = ends.size
    for (row, places) in words {
      // The furthest place goes first, so that no series has one word twice.
      for k in 0..places.size {
        place = places[if @step > 0 { k } else { places.size - 1 - k }]
        if (place != row) & (top <= place) & (place < bottom) {
          add_match(edit ends, place * @step)
        }
      }
    }

    passed = price(slips[max(@run, @run + @step)])
    saved += passed - words.size + (ends.size - longest)
    @savings.push(saved)
    @unspent -= passed
    @run += @step
  }

  @series_ends = ends
}

inline fn add_match(edit ends: List<Int>, place: Int) {
  length = ends.partition_point(end => end < place)
  if length == ends.size { ends.push(place) } else { ends[length] = place }
}
