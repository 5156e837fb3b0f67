import ./gauges { Reading, Upload }
import ./samples { file, hear, heard, upload }

// The gauge has 4 slots of 10 readings, and a flood level of 2,000.

// Saves a page's first readings, which the gauge sent as soon as it had them.
fn State.save(edit self, page: Int, levels: [Level]) {
  readings = levels.map(level => Reading { time: 0, level })
  sent = Upload { ..upload(page, 0, recorded: page * 10 + levels.size), readings }
  expect file(edit self, sent) == :filed
}

fn State.listed(
  self,
  first: Count = 0,
  last: Count = ring.max_count,
  max_lines: Size = 99,
) -> Text {
  gauge = @gauges.get("weir") else panic("it has called")
  found = listing(self, "weir", gauge, first, last, max_lines)
  lines = found.lines.map(line => match line.crest {
    some(crest) => "{line.first}..{line.end} {crest.level} {crest.status.name} at {crest.number}"
    none => "{line.first}..{line.end} unknown"
  })

  lines.join(", ") + if found.more_from is some(next) { ", more from {next}" } else { "" }
}

test "rises in neighboring pages are one flood, and a low page ends it" {
  expect heard(35, [2_000, 3_000, 1_999, 2_500]).listed()
    == "0..20 3000 retrievable at 10, 30..35 2500 retrievable at 30"
  expect heard(0, []).listed() == ""
}

test "among equal heights, a saved one comes first, then a retrievable one, and then the earliest" {
  var state = heard(40, [3_000, 3_000, 3_000, 3_000])
  hear(edit state, 55, [3_000, 3_000])
  expect state.listed() == "0..55 3000 retrievable at 20"
  state.save(4, [1, 3_000, 3_000])
  expect state.listed() == "0..55 3000 saved at 41"
  state.save(1, [3_000])
  expect state.listed() == "0..55 3000 saved at 10"
}

test "a peak counts only while it covers a reading that isn't saved" {
  var state = heard(3, [3_000])
  state.save(0, [1, 2_500])
  expect state.listed() == "0..3 3000 retrievable at 2"
  state.save(0, [1, 2_500, 3])
  expect state.listed() == "0..3 2500 saved at 1"
}

test "a saved level counts even if it's above the page's peak" {
  var state = heard(3, [500])
  state.save(0, [2_500])
  expect state.listed() == "0..3 2500 saved at 0"
}

// Page 0 is gone, and its peak covers just half of it. The gauge then recorded a great deal.
fn after_outage() -> State {
  var state = heard(5, [2_100])
  hear(edit state, 4_000_000_000, [2_200, 1, 2_300, 1])
  state
}

test "unknown readings end a flood, and make one run however many they are" {
  expect after_outage().listed()
    == "0..5 2100 lost at 0, 5..3999999960 unknown, "
      + "3999999960..3999999970 2200 retrievable at 3999999960, "
      + "3999999980..3999999990 2300 retrievable at 3999999980"
}

test "what overlaps a range is given whole" {
  number = each(5, 9, 10, 2_000_000_000, 3_999_999_959)
  expect after_outage().listed(number, number) == "5..3999999960 unknown"
  expect heard(35, [3_000, 2_000, 2_000, 2_000]).listed(25, 25) == "0..35 3000 retrievable at 0"
}

test "a listing stops at its limit only if there's another line in its range" {
  state = heard(35, [2_000, 1, 2_500, 1])
  expect state.listed(max_lines: 1) == "0..10 2000 retrievable at 0, more from 20"
  expect state.listed(0, 19, max_lines: 1) == "0..10 2000 retrievable at 0"
  expect state.listed(20, max_lines: 1) == "20..30 2500 retrievable at 20"
}
