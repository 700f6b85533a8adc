import random
import /test/load { Vocabulary }

test "a rare word is listed with all of its places" (seed: u32) {
  var rng = random.new(seed), found = List<Int>()
  vocabulary = Vocabulary([1, 10, 300][rng.below(3)])
  ids = List.filled_by(rng.below(300), _ => u32(vocabulary.pick(edit rng)))
  rare = RareWords(ids, 300)
  start = rng.between(0, ids.size)
  end = rng.between(start, ids.size)
  rare.each_between(start, end, place => found.push(place))

  places = List.filled_by(ids.size, place => place)
  expect found == places[start..end].filter(place => not rare.places_of(ids[place]).is_empty())
  for place in found {
    expect rare.places_of(ids[place]) == places.filter(other => ids[other] == ids[place]).reversed()
  }
}
