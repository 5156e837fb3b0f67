import ./samples { flood_level, summary }

test "gauges are listed by name" {
  var state = State()
  state.take_summary("weir", summary(5, [1]), flood_level, Moment.epoch())
  state.take_summary("weir", summary(15, [1, 2]), flood_level, Moment.from_ms(1_500))
  state.take_summary("ford", summary(0, []), flood_level, Moment.epoch())
  expect answer(state, :gauges).lines() == [
    "ford recorded 0 every 60s heard 1970-01-01T00:00:00Z",
    "weir recorded 15 every 60s heard 1970-01-01T00:00:01Z",
    "END",
  ]
}
