import ./gauges { Gauge }
import ./ring { Memory }

test "gauges are listed by name" {
  var state = State {}
  memory = Memory { id: 1, slots: 4, page_size: 10 }
  state.gauges.put("weir", Gauge(memory, 45, Moment.from_ms(1_500)))
  state.gauges.put("ford", Gauge(memory, 0, Moment.epoch()))
  expect answer(state, :gauges).lines() == [
    "ford recorded 0 heard 1970-01-01T00:00:00Z",
    "weir recorded 45 heard 1970-01-01T00:00:01Z",
    "END",
  ]
}
