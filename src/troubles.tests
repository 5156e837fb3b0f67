// Returns what's said of each of so many lines, at a time in milliseconds.
fn Tallies.burst(edit self, start: MonotonicTime, at: Int, lines: Size) -> List<Size?> {
  var said = List<Size?>()
  for _ in 0..lines {
    said.push(@count(1, :malformed, start + Duration.from_ms(at)))
  }

  said
}

test "a minute runs from its first line, and is over after exactly 60 seconds" {
  var tallies = Tallies()
  start = Clock.monotonic()
  expect tallies.burst(start, 5_000, 1) == [0]
  expect tallies.burst(start, 64_999, 11) == [0, 0, 0, 0, 0, 0, 0, 0, 0, none, none]
  expect tallies.burst(start, 65_000, 2) == [2, 0]
}

test "a minute begins with the first line after the last one, however long that takes" {
  var tallies = Tallies()
  start = Clock.monotonic()
  expect tallies.burst(start, 0, 13).count(it => it is none) == 3
  expect tallies.burst(start, 3_630_000, 10)[0] == 3
  expect tallies.burst(start, 3_689_999, 1) == [none]
  expect tallies.burst(start, 3_690_000, 1) == [1]
}
