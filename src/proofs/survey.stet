// Why each seed comes only once in the base, and no loner has a twin near it.
part of survey

spec fn PlaceSet.has(self, at: Int) -> Bool {
  0 <= at < 64 * @groups.size and has_bit(@groups[at / 64].bits, at % 64)
}

spec fn PlaceSet.before(self, at: Int) -> Int {
  if 0 <= at < 64 * @groups.size {
    @groups[at / 64].total_before + ones_below(@groups[at / 64].bits, at % 64)
  } else {
    0
  }
}

spec fn PlaceSet.covers(self, ids: [WordId]) -> Bool { ids.size < 64 * @groups.size }

spec fn are_seeds(ids: [WordId], size: Int, seeds: PlaceSet) -> Bool {
  every last in 0..64 * seeds.groups.size {
    not seeds.has(last)
      or is_unique(ids, size, last)
        and every earlier in 0..last { not seeds.has(earlier) or earlier + size <= last }
  }
}

spec fn are_loners(ids: [WordId], loners: PlaceSet) -> Bool {
  every at in 0..64 * loners.groups.size { not loners.has(at) or is_alone(ids, at) }
}

// How many seeds end before this word.
pub spec fn Survey.seeds_before(self, at: Int) -> Int {
  opaque

  @seeds.before(at)
}

pub spec fn Survey.loners_before(self, at: Int) -> Int {
  opaque

  @loners.before(at)
}

proof fn counts_places(places: PlaceSet, at: Int) {
  require 0 <= at, at + 1 < 64 * places.groups.size
  claim places.before(at + 1) == places.before(at) + Int(places.has(at))
}

// A word that adds to the count of seeds ends a phrase that's unique, and that overlaps no other
// seed.
pub proof fn counts_seeds(survey: Survey, last: Int) {
  require 0 <= last < survey.ids.size

  (count, size) = (survey.seeds_before(last), survey.seed_size)
  claim survey.seeds_before(last + 1) == count
    or survey.seeds_before(last + 1) == count + 1
      and is_unique(survey.ids, size, last)
      and every at in last + 1 - size..=last { survey.seeds_before(at) == count }

  counts_places(survey.seeds, last)
  if survey.seeds.has(last) {
    prove every at in last + 1 - size..=last {
      survey.seeds.before(at) == survey.seeds.before(last)
    }
  }
}

pub proof fn counts_loners(survey: Survey, at: Int) {
  require 0 <= at < survey.ids.size

  count = survey.loners_before(at)
  claim survey.loners_before(at + 1) == count
    or survey.loners_before(at + 1) == count + 1 and is_alone(survey.ids, at)
}

spec fn hash_of(ids: [WordId], size: Int, count: Int) -> u64 {
  if count <= 0 or not (2 <= size <= 64) {
    0
  } else {
    roll(hash_of(ids, size, count - 1), ids.get(count - 1) else 0, size)
  }
}

proof fn shift_hides_bits(first: u64, second: u64, added: u64, known: Int, shift: Int) {
  require 0 <= known <= 64, 1 <= shift <= 32, (first ^ second) & low_bits(known) == 0
  claim (((first <<% shift) +% added) ^ ((second <<% shift) +% added)) & low_bits(known + shift)
      == 0 by {
    cases shift
  }
}

// Each word that two phrases share makes more of their hashes' bits agree.
proof fn hashes_agree(ids: [WordId], size: Int, first: Int, second: Int, count: Int) {
  require 2 <= size <= 64,
    0 <= count,
    0 <= first <= ids.size - count,
    0 <= second <= ids.size - count
  require every k in 0..count { ids[first + k] == ids[second + k] }

  shift = 64.ceil_div(size)
  claim (hash_of(ids, size, first + count) ^ hash_of(ids, size, second + count))
      & low_bits(min(count * shift, 64))
    == 0

  if count > 0 {
    hashes_agree(ids, size, first, second, count - 1)
    (a, b, known) = (
      hash_of(ids, size, first + count - 1),
      hash_of(ids, size, second + count - 1),
      min((count - 1) * shift, 64),
    )
    prove ids[first + count - 1] == ids[second + count - 1]
    shift_hides_bits(a, b, scramble(u64(ids[first + count - 1])), known, shift)
    prove low_bits(known + shift) == low_bits(min(count * shift, 64))
  }
}

// With `half` at 0 the hash has been seen, and at 32 it's been seen again.
spec fn is_seen(seen: [u64], hash: u64, half: Int) -> Bool {
  seen.size <= 1 << 48
    and seen.get(spot(hash, seen.size).0) is some(entry)
    and has_bit(entry, spot(hash, seen.size).1 + half)
}

spec fn has_noted(before: [u64], after: [u64], hash: u64) -> Bool {
  after.size == before.size
    and is_seen(after, hash, 0)
    and (not is_seen(before, hash, 0) or is_seen(after, hash, 32))
    and every entry in 0..after.size {
      every k in 0..64 { not has_bit(before[entry], k) or has_bit(after[entry], k) }
    }
}

spec fn are_counted(ids: [WordId], size: Int, seen: [u64], count: Int) -> Bool {
  every j in 1..=count {
    is_seen(seen, hash_of(ids, size, j), 0) and every i in 1..j {
      hash_of(ids, size, i) != hash_of(ids, size, j) or is_seen(seen, hash_of(ids, size, j), 32)
    }
  }
}

proof fn one_hash_is_one_phrase(ids: [WordId], size: Int, seen: [u64], last: Int) {
  require 2 <= size <= 64, size - 1 <= last < ids.size, are_counted(ids, size, seen, ids.size)
  require not is_seen(seen, hash_of(ids, size, last + 1), 32)
  claim is_unique(ids, size, last)

  prove size * 64.ceil_div(size) >= 64
  prove every other in size - 1..ids.size {
    other == last or ids[other + 1 - size..other + 1] != ids[last + 1 - size..last + 1]
  } by {
    hashes_agree(ids, size, other + 1 - size, last + 1 - size, size)
    prove hash_of(ids, size, other + 1) == hash_of(ids, size, last + 1)
  }
}

// Whether the mask has each word from `start` on whose twin is before `start` and within reach, or
// would be before the base.
spec fn has_twins_before(ids: [WordId], mask: u64, start: Int, reach: Int) -> Bool {
  every at in start..start + loner_reach {
    has_bit(mask, at - start)
      or every other in at - reach..start { 0 <= other and at < ids.size and ids[other] != ids[at] }
  }
}

// The same, for twins from `start` on.
spec fn has_twins_within(ids: [WordId], mask: u64, start: Int, reach: Int) -> Bool {
  0 <= start <= ids.size - 64 - reach and every at in start..start + 64 {
    has_bit(mask, at - start)
      or every other in max(at - reach, start)..=at + reach { other == at or ids[other] != ids[at] }
  }
}

proof fn others_are_alone(ids: [WordId], repeated: u64, start: Int) {
  require has_twins_before(ids, repeated, start, loner_reach),
    has_twins_within(ids, repeated, start, loner_reach)
  claim every at in start..start + 64 { not has_bit(~repeated, at - start) or is_alone(ids, at) }
}
