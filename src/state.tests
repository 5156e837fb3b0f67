import ./ring { Memory }
import ./samples { file, flood_level, hear, heard, readings, small_memory, summary, upload }

// The gauge holds pages 0 to 3, and the last has five readings.
fn sample() -> State { heard(35, [1, 2, 3, 4]) }

fn State.saved(self, page: PageNumber) -> List<Reading>? { @pages.get(("weir", page))?.readings }

test "a page that replaced the one that was asked for is filed as itself" {
  var state = sample()
  expect file(edit state, upload(4, 2, recorded: 42)) == :filed
  expect state.saved(0) is none and state.saved(4) == readings(40, 2)
}

test "a page whose slot was reused while it was read isn't filed, but its count is kept" {
  var state = sample()
  torn = Upload { ..upload(0, 10, recorded: 41), readings: readings(40, 1) + readings(1, 9) }
  expect file(edit state, torn) == :refused(:not_held)
  expect state.pages.size() == 0 and state.gauges.get("weir")?.recorded == 41
}

test "a page that was read in time is filed, even if news of its overwriting came first" {
  var state = sample()
  hear(edit state, 41, [4, 5])
  expect file(edit state, upload(0, 10, recorded: 40)) == :filed
  expect state.saved(0) == readings(0, 10) and state.gauges.get("weir")?.recorded == 41
}

test "a page that's still being written grows, and a late copy doesn't shrink it" {
  var state = sample()
  for count in [5, 8, 8, 5] {
    expect file(edit state, upload(3, count, recorded: 30 + count)) == :filed
  }

  expect state.saved(3) == readings(30, 8)
}

test "a page that differs from what's saved adds only the readings beyond it" {
  var state = sample()
  expect file(edit state, upload(3, 5, recorded: 35)) == :filed
  (sent, added) = each((3, 0), (5, 0), (8, 3))
  different = Upload { ..upload(3, 0, recorded: 38), readings: readings(70, sent) }
  expect file(edit state, different) == :disagreed
  expect state.saved(3) == readings(30, 5) + readings(75, added)
}

test "a page that can't be in the gauge's memory is refused" {
  var state = sample()
  expect file(edit state, upload(0, 0, recorded: 35)) == :refused(:wrong_size)
  expect file(edit state, upload(0, 11, recorded: 35)) == :refused(:wrong_size)
  expect file(edit state, upload(3, 6, recorded: 35)) == :refused(:wrong_size)
  expect file(edit state, upload(4, 1, recorded: 35)) == :refused(:not_held)

  wiped = Upload { ..upload(0, 10, recorded: 36), memory: Memory { ..small_memory, id: 8 } }
  expect file(edit state, wiped) == :refused(:other_memory)
  expect state.take_upload("ford", upload(0, 10, recorded: 35), Moment.epoch())
    == :refused(:no_summary)
  expect state.pages.size() == 0 and state.gauges.get("weir")?.recorded == 35
}

// Each page's peak, and the first reading that it doesn't cover.
fn State.first_peaks(self, pages: Size) -> Text {
  gauge = @gauges.get("weir") else panic("the sample has it")
  List
    .filled_by(pages, page => match @peak("weir", gauge, page) {
      some(peak) => "{peak.level} to {peak.end}"
      none => "none"
    })
    .join(", ")
}

test "a page keeps its latest peak when it's overwritten, and its slot's next page has its own" {
  var state = sample()
  hear(edit state, 35, [12, 13, 14], serial: 2)
  hear(edit state, 52, [24, 25, 26])
  expect state.first_peaks(7) == "1 to 10, 12 to 20, 13 to 30, 24 to 40, 25 to 50, 26 to 52, none"
}

test "after a long outage, a peak covers just what it did, and unreported pages have none" {
  var state = sample()
  hear(edit state, 81, [6, 7, 8, 9])
  expect state.first_peaks(6) == "1 to 10, 2 to 20, 3 to 30, 4 to 35, none, 6 to 60"
}

test "neither a page's count nor a refused summary changes a peak" {
  var state = sample()
  expect file(edit state, upload(7, 10, recorded: 81)) == :filed
  expect hear(edit state, 90, [9]) fails :wrong_peaks
  expect state.first_peaks(5) == "1 to 10, 2 to 20, 3 to 30, 4 to 35, none"
}

// Returns whether the store's rules allow an edit, once half of page 3 is saved and page 0 is gone.
fn is_allowed(make_edit: fn(edit State)) -> Bool {
  var before = sample()
  expect file(edit before, upload(3, 5, recorded: 35)) == :filed
  hear(edit before, 41, [4, 5])

  var after = copy before, tx = saved_state.fake_tx("", Moment.epoch())
  make_edit(edit after)
  saved_state.run_rules(before, after, edit tx)
  tx.broken_rule is none
}

test "the store refuses to change or drop a saved reading" {
  expect is_allowed(state => state.pages.put(("weir", 3), Page { readings: readings(30, 6) }))
  expect not is_allowed(state => state.pages.put(("weir", 3), Page { readings: readings(30, 4) }))
  expect not is_allowed(state => state.pages.put(("weir", 3), Page { readings: readings(70, 6) }))
  expect not is_allowed(state => state.pages.remove(("weir", 3)))
}

test "the store refuses to turn a gauge's count back" {
  earlier = Gauge(summary(5, [1]), flood_level, Moment.epoch())
  expect not is_allowed(state => state.gauges.put("weir", earlier))
  expect not is_allowed(state => state.gauges.remove("weir"))
}

test "the store refuses to give a record to another id" {
  later = summary(45, [2, 3, 4, 5])
  other = Summary { ..later, gauge_id: later.gauge_id + 1 }
  expect is_allowed(state => state.gauges.put("weir", Gauge(later, flood_level, Moment.epoch())))
  expect not is_allowed(
    state => state.gauges.put("weir", Gauge(other, flood_level, Moment.epoch()))
  )
}

test "the store refuses to change or drop an overwritten page's peak" {
  peak = Peak { level: 9, end: 10 }
  expect is_allowed(state => state.old_peaks.put(("weir", 1), Peak { ..peak, end: 20 }))
  expect not is_allowed(state => state.old_peaks.put(("weir", 0), peak))
  expect not is_allowed(state => state.old_peaks.remove(("weir", 0)))
}
