import random

test "variants read back as they were written, at the edges of each field" (seed: u32) {
  var rng = random.new(seed), packed = Variants(0), model = List<Variant>(), start = 0
  for _ in 0..rng.below(40) {
    start += [0, 1, 1023, 1024, 5000][rng.below(5)]
    end = start + [0, 1, 14, 15, 16, 1 << 40][rng.below(6)]
    size = [0, 1, 32, 33, 1023, 1024][rng.below(6)]
    text = "{rng.below(10)}".repeat(size + rng.below(2) * 40)
    packed.push(start, end, text, size)
    model.push(Variant { start, end, reading: text[..size] })
  }

  packed.trim()
  expect packed.list() == model and packed.count == model.size
}
