// Datagrams and queries that arrive at the same time.
import tasks
import server/scenarios
import /demo/radio
import /demo/simulated { Gauge }
import /src/main { key_of, with_server }
import ./actors {
  add, ask, asked_for, call, coverage, flooded_gauge, new_gauge, reading_at, transmit,
}

with scenarios

test "gauges that call at once keep their own records, while a hydrologist reads" {
  with_server(() => {
    (asked, _) = simulate(
      only: [],
      () => tasks.all(
        () => tasks.map([u32(1), 2], id => {
          var gauge = flooded_gauge(id)
          call(edit gauge, id + 1, "radio-{id}")
        }),
        () => for query in ["GAUGES", "FLOODS", "GAUGES", "FLOODS", "GAUGES"] {
          expect ask(query).last() == "END"
        },
      ),
    )
    expect asked[0] == [7, 6] and asked[1] == [7, 6, 2]
    expect coverage("weir") == "0-7 lost, 8-23 retrievable, 24-31 saved, 32-37 retrievable, END"
    expect coverage("ford").starts_with("0-7 lost, 8-11 saved, 12-23 retrievable, 24-31 saved")
  })
}

test "one slot's datagrams from two trips, arriving at once, are each filed as their own" {
  with_server(() => {
    var gauge = new_gauge(), datagrams = List<List<u8>>()
    add(edit gauge, 32)
    expect asked_for(edit gauge, 1) == [0]
    datagrams.push(gauge.page(0))
    for _ in 0..2 {
      add(edit gauge, 2)
      datagrams.push(gauge.page(0))
    }

    datagrams.push(gauge.summary(0, 1_000))
    _ = simulate(only: [], () => tasks.map_index(4, i => transmit(datagrams[i], "radio-{i}")))
    expect coverage() == "0-3 saved, 4-31 retrievable, 32-35 saved, END"
    expect ask("RECORD weir 0 0") == ["0 saved 2026-03-01T00:00:00Z 500", "END"]
  })
}

test "of two versions of a page that arrive at once, one is saved first and the other adds to it" {
  with_server(() => {
    var gauge = new_gauge()
    add(edit gauge, 1)
    expect asked_for(edit gauge, 1) == [0]
    shorter = gauge.page(0)
    gauge.correct(0, reading_at(0, 600))
    add(edit gauge, 1, level: 700)
    datagrams = [shorter, gauge.page(0)]
    _ = simulate(only: [], () => tasks.map_index(2, i => transmit(datagrams[i], "radio-{i}")))
    [first, second, _] = ask("RECORD weir") else panic("the page has two readings")
    expect first.ends_with(" 500") or first.ends_with(" 600")
    expect second == "1 saved 2026-03-01T01:00:00Z 700"
    expect asked_for(edit gauge, 1) == []
  })
}

// The store may save overlapping changes in either order, and this tries many of those orders.
test "a page that arrives just ahead of a summary isn't asked for again" {
  with_server(() => {
    var gauge = Gauge(1, key_of(1), slots: 18, page_size: 256)
    add(edit gauge, 18 * 256)
    :ok(socket) = Udp.connect("127.0.0.1", 8091) else panic("there's no socket")
    asked = simulate(only: [], () => radio.call(edit gauge, socket, pages: 100))
    expect asked.map(it => Int(it.slot)) == List.filled_by(18, page => page)
  })
}
