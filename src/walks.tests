import sim
import tasks
import ./collation { variants_of }
import ./samples { numbers }

test "gaps are joined even if every cheapest path has the words between them" {
  (base, witness) = (numbers(0, 900), "{numbers(0, 100)} {numbers(400, 419)} {numbers(800, 900)}")
  parsed = manuscript.parse(base)
  rough = draft.of_bytes(parsed, witness) else panic("it's UTF-8")
  expect anchors.find(parsed, rough.slips, samples.any_route()).all(is_anchor => is_anchor)
    and rough.slips.size == 4

  // They're only split again after the anchor between them has been dropped.
  expect trusting_count(base, witness) is none
  expect variants_of(base, witness) == [(100, 400, ""), (419, 800, "")]
}

// Takes every run of the draft for an anchor. Returns how many variants that gives, or none if an
// anchor has to be dropped.
fn trusting_count(base: Str, witness: Str) -> Int? {
  parsed = manuscript.parse(base)
  rough = draft.of_bytes(parsed, witness) else panic("it's UTF-8")
  var is_anchor = List.filled(rough.slips.size - 1, true)
  walk = align_between_anchors(parsed, rough, is_anchor, samples.any_route())
  if drop_anchors_between(walk.gaps, edit is_anchor) { none } else { walk.listed.variants.count }
}

test "a false anchor that lets two variants meet stops the program" {
  sim.allow_panics(1)
  expect trusting_count("a g h a b c d e f", "x g h b c d e f") == 2
  expect tasks.isolated(
    () => trusting_count("a a a a b c d e f", "x a a b c d e f")
  ) fails tasks.StopReport { .. }
  expect variants_of("a a a a b c d e f", "x a a b c d e f") == [(0, 2, "x")]
}
