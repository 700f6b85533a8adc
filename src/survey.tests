import random
import /test/load { Vocabulary }

fn any_words(seed: u32) -> List<WordId> {
  var rng = random.new(seed)
  vocabulary = Vocabulary([1, 2, 4, 30, 3000][rng.below(5)])
  List.filled_by(rng.below(400), _ => u32(vocabulary.pick(edit rng) + 1))
}

test "a seed comes only once, and overlaps no other" (seed: u32) {
  ids = any_words(seed)
  survey = Survey(ids, 3001)
  size = survey.seed_size
  var phrases = Map<List<WordId>, Int>(), last_end = 0
  for end in size..=ids.size { phrases.increment(ids[end - size..end]) }
  for end in 1..=ids.size {
    if survey.seeds.count(end - 1, end) == 0 { continue }
    expect end - size >= last_end and phrases[ids[end - size..end]] == 1
    expect survey.seed_count(end - size, end) == 1
    expect survey.seed_count(end - size + 1, end) + survey.seed_count(end - size, end - 1) == 0
    last_end = end
  }
}

test "a loner has no twin near it, and away from the ends every such word is one" (seed: u32) {
  ids = any_words(seed)
  survey = Survey(ids, 3001)
  for at, word in ids {
    near = ids[max(at - loner_reach, 0)..min(at + loner_reach + 1, ids.size)]
    is_alone = near.count(other => other == word) == 1
    is_loner = survey.loner_count(at, at + 1) == 1
    expect is_loner == is_alone or (is_alone and not (loner_reach <= at < ids.size - 80))
  }
}

test "a varied text is full of short seeds, and a monotonous one gets longer ones" {
  var rng = random.new(1)
  varied = Survey(List.filled_by(3000, _ => u32(rng.between(1, 1000))), 1001)
  expect varied.seed_size == 3 and varied.seed_count(0, 3000) > 800
  monotonous = Survey(List.filled_by(3000, _ => u32(rng.between(1, 3))), 4)
  expect monotonous.seed_size == 12 and monotonous.seed_count(0, 3000) > 200
}
