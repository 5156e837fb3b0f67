import ./gauges { Level, Reading, Summary, Upload }
import ./ring { Memory }
import ./samples { flood_level, summary, upload }

// Every gauge is on the list.
fn reply(state: State, line: Str, max_lines: LineLimit = max_reply_lines) -> List<Text> {
  listed = Set.of(state.gauges.all().map(row => row.key()))
  var text = ""
  answer(
    state,
    listed,
    queries.parse(line) else panic("it's a query"),
    max_lines,
    it => text.add(it),
  )
  text.lines().map(it => "{it}")
}

test "gauges are listed by name" {
  var state = State()
  state.take_summary("weir", summary(5, [1]), flood_level, Moment.epoch())
  state.take_summary("weir", summary(15, [1, 2]), flood_level, Moment.from_ms(1_500))
  state.take_summary("ford", summary(0, []), flood_level, Moment.epoch())
  expect reply(state, "GAUGES") == [
    "ford recorded 0 every 60s heard 1970-01-01T00:00:00Z",
    "weir recorded 15 every 60s heard 1970-01-01T00:00:01Z",
    "END",
  ]
}

// Pages 0 to 2 are gone, but 1 and 2 were saved. Of pages 3 to 6, only a part of 6 is saved.
fn sample() -> State {
  var state = State()
  state.take_summary("weir", summary(65, [1, 2_500, 3, 4]), flood_level: 162, now: Moment.epoch())
  for (page, count) in [(1, 10), (2, 10), (6, 3)] {
    expect state.take_upload("weir", upload(page, count, page * 10 + count), Moment.epoch())
      == :filed
  }

  state
}

test "coverage has a line for each run of one status" {
  expect reply(sample(), "COVERAGE weir") == [
    "0-9 lost",
    "10-29 saved",
    "30-59 retrievable until 1970-01-01T00:05:00Z",
    "60-62 saved",
    "63-64 retrievable until 1970-01-01T00:35:00Z",
    "END",
  ]
}

test "a record has each saved reading, and each retrievable page's peak" {
  expect reply(sample(), "RECORD weir 28") == [
    "28 saved 1970-01-01T00:28:00Z 128",
    "29 saved 1970-01-01T00:29:00Z 129",
    "30-39 retrievable until 1970-01-01T00:05:00Z peak 1",
    "40-49 retrievable until 1970-01-01T00:15:00Z peak 2500 flood",
    "50-59 retrievable until 1970-01-01T00:25:00Z peak 3",
    "60 saved 1970-01-01T01:00:00Z 160",
    "61 saved 1970-01-01T01:01:00Z 161",
    "62 saved 1970-01-01T01:02:00Z 162 flood",
    "63-64 retrievable until 1970-01-01T00:35:00Z peak 4",
    "END",
  ]
  expect reply(sample(), "RECORD weir 9 10")
    == ["9-9 lost", "10 saved 1970-01-01T00:10:00Z 110", "END"]
}

test "a page that no summary has covered has no peak" {
  var state = sample()
  expect state.take_upload("weir", upload(5, 10, recorded: 72), Moment.epoch()) == :filed
  expect reply(state, "RECORD weir 70") == ["70-71 retrievable until 1970-01-01T00:38:00Z", "END"]
}

// Pages 3 to 6 have now been overwritten too, and 7 and 8 came and went between two summaries.
fn after_outage() -> State {
  var state = sample()
  state.take_summary("weir", summary(125, [1, 2, 3, 4]), flood_level: 162, now: Moment.epoch())
  state
}

test "a record has a line for each lost page's peak, for just the readings that it covers" {
  expect reply(after_outage(), "RECORD weir 30 89") == [
    "30-39 lost peak 1",
    "40-49 lost peak 2500 flood",
    "50-59 lost peak 3",
    "60 saved 1970-01-01T01:00:00Z 160",
    "61 saved 1970-01-01T01:01:00Z 161",
    "62 saved 1970-01-01T01:02:00Z 162 flood",
    "63-64 lost peak 4",
    "65-89 lost",
    "END",
  ]
}

test "a crest or an unknown run is dated by the nearest saved readings, even in its own page" {
  expect reply(after_outage(), "FLOODS weir") == [
    "0-9 unknown before 1970-01-01T00:10:00Z",
    "40-49 crest 2500 lost after 1970-01-01T00:29:00Z before 1970-01-01T01:00:00Z",
    "60-64 crest 162 saved 62 1970-01-01T01:02:00Z",
    "65-89 unknown after 1970-01-01T01:02:00Z",
    "END",
  ]
}

test "gauges to visit are in the order of their crests' times, to the second, and then by name" {
  var state = State()
  state.take_summary("ash", summary(40, [1, 2_000, 1, 3_000]), flood_level, Moment.from_ms(900))
  state.take_summary("ash-2", summary(40, [1, 2_100, 1, 1]), flood_level, Moment.from_ms(100))
  state.take_summary("calm", summary(40, [1, 1, 1, 1]), flood_level, Moment.epoch())
  state.take_summary("ford", summary(40, [2_000, 2_000, 2_200, 1]), flood_level, Moment.epoch())
  state.take_summary("weir", summary(40, [2_300, 1, 1, 1]), flood_level, Moment.epoch())
  expect reply(state, "FLOODS") == [
    "weir 0-9 crest 2300 retrievable until 1970-01-01T00:00:00Z",
    "ash 10-19 crest 2000 retrievable until 1970-01-01T00:10:00Z",
    "ash-2 10-19 crest 2100 retrievable until 1970-01-01T00:10:00Z",
    "ford 0-29 crest 2200 retrievable until 1970-01-01T00:20:00Z",
    "END",
  ]
}

test "a flood is worth a visit only if its crest is retrievable, wherever it began" {
  (first_peak, line) = each(
    (Level(2_500), "weir 0-19 crest 2500 retrievable until 1970-01-01T00:05:00Z"),
    (Level(2_501), "weir 30-39 crest 2000 retrievable until 1970-01-01T00:25:00Z"),
  )
  var state = State()
  state.take_summary(
    "weir",
    summary(40, [first_peak, 2_500, 1, 2_000]),
    flood_level,
    Moment.epoch(),
  )
  state.take_summary("weir", summary(45, [1]), flood_level, Moment.epoch())
  expect reply(state, "FLOODS") == [line, "END"]
}

test "lost pages' peaks don't divide coverage, even into parts" {
  expect reply(after_outage(), "COVERAGE weir 30 89", max_lines: 3)
    == ["30-59 lost", "60-62 saved", "63-89 lost", "END"]
}

// A page has one reading. The even ones are floods, and are saved.
fn checkered(pages: Int) -> State {
  memory = Memory { id: 1, slots: ring.max_slots, page_size: 1 }
  peaks = List.filled_by(pages, page => Level(if page % 2 == 0 { 3_000 } else { 500 }))
  var state = State()
  state.take_summary(
    "weir",
    Summary { ..summary(pages, peaks), memory },
    flood_level,
    Moment.epoch(),
  )
  for page in 0..pages by 2 {
    readings: List<Reading> = [Reading { time: 0, level: 3_000 }]
    sent = Upload { ..upload(0, 0, pages), memory, slot: u16(page), readings }
    expect state.take_upload("weir", sent, Moment.epoch()) == :filed
  }

  state
}

test "a reply's pieces leave no trace in its lines, or in where it ends" {
  (verb, step) = each(("RECORD", 1), ("COVERAGE", 1), ("FLOODS", 2))
  state = checkered(600 * step)
  lines = List.filled_by(600, i => reply(state, "{verb} weir {i * step} {i * step}")[0])
  for count in [255, 256, 257, 512, 599] {
    expect reply(state, "{verb} weir", max_lines: count) == lines[..count] + ["MORE {count * step}"]
    expect reply(state, "{verb} weir 0 {count * step - 1}", max_lines: count)
      == lines[..count] + ["END"]
  }
}

test "readings that haven't been reported aren't listed, and nor is an unknown gauge" {
  expect reply(sample(), "RECORD weir 65") == ["END"]
  expect reply(sample(), "RECORD weir 4294967295 4294967295") == ["END"]
  expect reply(sample(), each("RECORD ford", "COVERAGE Weir", "FLOODS Weir"))
    == ["ERR unknown gauge"]
}

test "the largest memory is one run, and its times are still dates" {
  memory = Memory { id: 1, slots: ring.max_slots, page_size: ring.max_page_size }
  peaks = List.filled(ring.max_slots, Level(65_535))
  var state = State()
  largest = Summary {
    gauge_id: 1,
    memory,
    recorded: ring.max_count,
    serial: 1,
    interval: 86_400,
    peaks,
  }

  state.take_summary("weir", largest, flood_level, Moment.epoch())

  expect reply(state, "COVERAGE weir")
    == ["0-4292870143 lost", "4292870144-4294967294 retrievable until 1970-01-02T00:00:00Z", "END"]
  expect reply(state, "RECORD weir 4294967040")
    == ["4294967040-4294967294 retrievable until 7711-02-10T00:00:00Z peak 65535 flood", "END"]
  expect reply(state, "FLOODS weir") == [
    "0-4292870143 unknown",
    "4292870144-4294967294 crest 65535 retrievable until 1970-01-02T00:00:00Z",
    "END",
  ]
}
