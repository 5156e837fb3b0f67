import ./samples { flood_level, small_memory, summary }

// It holds pages 1 to 4, and the last has five readings.
fn sample() -> Gauge {
  Gauge(summary(45, [11, 12, 13, 14], serial: 5), flood_level, Moment.epoch())
}

fn Gauge.hear(edit self, next: Summary) { @take_summary(next, @flood_level, @heard_at + 1m) }

fn Gauge.first_peaks(self) -> List<Level?> { List.filled_by(7, page => @peak_level(page)) }

test "a page's time depends on its age and on the current rate" {
  var gauge = sample()
  expect gauge.safe_for(1) == 5m and gauge.safe_for(4) == 35m

  gauge.hear(Summary { ..summary(50, [14]), interval: 5 })
  expect gauge.safe_for(1) == 0s and gauge.safe_for(2) == 50s
}

test "a later summary needs only the peaks that may have changed" {
  var gauge = sample()
  expect gauge.first_peaks() == [none, 11, 12, 13, 14, none, none]

  gauge.hear(summary(60, [24, 25]))
  expect gauge.first_peaks() == [none, none, 12, 13, 24, 25, none]

  gauge.hear(summary(60, [], serial: 2))
  expect gauge.first_peaks() == [none, none, 12, 13, 24, 25, none]
}

test "a summary that leaves a gap in the peaks, or has too many, is refused" {
  var gauge = sample()
  expect gauge.hear(summary(60, [25])) fails :wrong_peaks
  expect gauge.hear(summary(60, [21, 22, 23, 24, 25])) fails :wrong_peaks
  expect gauge.hear(summary(500, [1, 2, 3])) fails :wrong_peaks
  expect Gauge(summary(45, [12, 13, 14]), flood_level, Moment.epoch()) fails :wrong_peaks
  expect gauge == sample()
}

test "a late or repeated summary is refused" {
  var gauge = sample()
  expect gauge.hear(summary(44, [14], serial: 6)) fails :went_back
  expect gauge.hear(summary(45, [14], serial: each(4, 5))) fails :repeated
  expect gauge == sample()
}

test "a summary of another memory is refused" {
  var gauge = sample()
  memory = each(
    Memory { ..small_memory, id: 8 },
    Memory { ..small_memory, slots: 5 },
    Memory { ..small_memory, page_size: 11 },
  )
  expect gauge.hear(Summary { ..summary(46, [14]), memory }) fails :other_memory
}

test "a flood begins at the flood level" {
  expect sample().is_flood(2_000) and not sample().is_flood(1_999)
}
