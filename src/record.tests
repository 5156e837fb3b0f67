import ./samples { flood_level, summary, upload }

// Pages 0 to 9 are gone, of which 2 is saved and 3 is partly saved. Pages 10 to 13 are held, of
// which 11 is saved and 13 is partly saved. Another gauge has a page 5.
fn sample() -> State {
  var state = State()
  now = Moment.epoch()
  for name in ["weir", "weir-2"] {
    state.take_summary(name, summary(136, [1, 2, 3, 4]), flood_level, now)
  }

  for (page, count) in [(2, 10), (3, 4), (11, 10), (13, 2)] {
    expect state.take_upload("weir", upload(page, count, page * 10 + count), now) == :filed
  }

  expect state.take_upload("weir-2", upload(5, 10, 60), now) == :filed
  state
}

fn listed(first: Count, end: Count, max_spans: Size = 100) -> Text {
  state = sample()
  gauge = state.gauges.get("weir") else panic("the sample has it")
  listing(state, "weir", gauge, :readings, first, last: end - 1, max_spans).spans
    .map(span => "{span.first}..{span.end} {span.status.name}")
    .join(", ")
}

test "a record covers every reading in order" {
  expect listed(0, 136)
    == "0..20 lost, 20..30 saved, 30..34 saved, 34..100 lost, 100..110 retrievable, "
      + "110..120 saved, 120..130 retrievable, 130..132 saved, 132..136 retrievable"
}

test "a record can begin and end inside a page" {
  expect listed(25, 37) == "25..30 saved, 30..34 saved, 34..37 lost"
  expect listed(99, 101) == "99..100 lost, 100..101 retrievable"
}

test "a record stops at its limit" {
  expect listed(0, 136, max_spans: 2) == "0..20 lost, 20..30 saved"
}
