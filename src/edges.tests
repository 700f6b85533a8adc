import ./align { Span }

fn at(start: Int, end: Int, first: Int, last: Int) -> Difference {
  Difference { base: Span { start, end }, witness: Span { start: first, end: last } }
}

// Generated texts hardly ever have short additions that cancel a long omission.
test "a gap whose words all agree leaves no variant" {
  text = List.filled(60, WordId(1))
  expect reach(text, text, [at(0, 0, 0, 15), at(1, 1, 16, 31), at(2, 32, 32, 32)]).is_empty()
  expect reach(text, text, [at(28, 58, 28, 28), at(59, 59, 29, 44), at(60, 60, 45, 60)]).is_empty()
}
