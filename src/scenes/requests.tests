// Which pages a gauge is asked for, without a wanted stretch and then with one.
import server/scenarios { checkpoint, wait }
import /src/main { entry, entry_wanting, key_of, restart_wanting, restart_with, with_server }
import ./actors {
  add, ask, asked_for, asked_for_within, call, date, flooded_gauge, gauge_with, new_gauge, report,
  send_page, signed, transmit, until,
}

with scenarios

test "short calls fetch the floods, then the oldest pages, and nothing twice" {
  with_server(() => {
    var gauge = flooded_gauge()
    expect call(edit gauge, 3) == [7, 6, 2]
    expect call(edit gauge, 0) == []
    expect call(edit gauge, 100) == [3, 4, 5, 8, 9]
    expect call(edit gauge, 100) == []

    add(edit gauge, 1)
    expect call(edit gauge, 100) == [9]
  })
}

test "a faster rate puts a flood in danger, and so ahead of a higher one" {
  with_server(() => {
    // Page 6 has 18 readings to go, and page 7 has 22.
    var gauge = flooded_gauge()
    gauge.interval = 10_000
    expect asked_for(edit gauge, 1) == [7]
    gauge.interval = 9_000
    expect asked_for(edit gauge, 1) == [6]
  })
}

test "on a slow link, a lower flood isn't fetched while the highest is overwritten" {
  with_server(() => {
    // Page 0 may vanish at once, and page 1 in 20 s. A page takes 30 s to send.
    var gauge = new_gauge()
    gauge.interval = 5
    add(edit gauge, 4, level: 2_100)
    add(edit gauge, 4, level: 3_900)
    add(edit gauge, 24)
    reply = transmit(gauge.summary(120_000, 30_000))
    some(:request(asked)) = gauge.read_answer(reply) else panic("there's no request")
    for page in asked {
      send_page(gauge, page.slot)
      add(edit gauge, 6)
    }

    expect ask("RECORD weir 4 4") == ["4 saved 2026-03-01T04:00:00Z 3900 flood", "END"]
  })
}

test "a flood that's about to vanish passes a higher one only if the request has room for both" {
  with_server(() => {
    var gauge = gauge_with(32, [(1, 2_100), (9, 5_000)], interval: 3_600)
    expect asked_for_within(edit gauge, 2_200ms) == [2]
    expect asked_for_within(edit gauge, 4_000ms) == [0, 2]
  })
}

test "a call whose answers take time fetches the highest floods, and leaves the lowest" {
  with_server(() => {
    peaks =
      List.filled_by(8, page => (page * 4, if page == 0 { 2_100 } else { u16(4_000 + page * 100) }))
    var gauge = gauge_with(32, peaks, interval: 3_600), requests = List<List<Int>>()
    for time_left in [8_500ms, 4_200ms, 1_900ms, 600ms] {
      pages = asked_for_within(edit gauge, time_left)
      for page in pages { send_page(gauge, page) }
      requests.push(pages)
    }

    expect requests == [[7, 6, 5, 4], [3, 2], [1], []]
  })
}

test "the operator's horizon decides which pages are endangered" {
  // Page 6 has 18 minutes to go, and page 7 has 22.
  (horizon, first_page) = each(("17m", 7), ("18m", 6), ("22m", 7))
  with_server(flags: "--horizon {horizon}", () => {
    var gauge = flooded_gauge()
    expect asked_for(edit gauge, 1) == [first_page]
  })
}

test "a flood page that's lost on the way is asked for again in the same call" {
  with_server(() => {
    var gauge = flooded_gauge()
    expect asked_for(edit gauge, 6) == [7, 6, 2]
    for page in [6, 2] { send_page(gauge, page) }
    expect asked_for(edit gauge, 3) == [7, 3]
  })
}

test "a first summary that leaves out a peak begins no record, and a complete one then does" {
  with_server([entry(1, "w", key_of(1))], () => {
    var gauge = gauge_with(32, [])
    whole = gauge.summary(16_000, 1_000)
    without_oldest = signed(concat([whole[..37], whole[39..whole.size - 32]]), 1)
    expect gauge.read_answer(transmit(without_oldest)) == :refusal(3)
    expect ask("COVERAGE w") == ["ERR unknown gauge"]
    expect asked_for(edit gauge, 16) == [0, 1, 2, 3, 4, 5, 6, 7]
  })
}

test "a page that never arrives keeps its place in each request, and isn't logged" {
  with_server([entry(1, "w", key_of(1))], () => {
    var gauge = gauge_with(32, [(9, 3_000)])
    wait(1s)  // Startup has lines of its own.
    since = checkpoint()
    for _ in 0..3 { expect asked_for(edit gauge, 1) == [2] }
    expect since.log_lines() == []
  })
}

test "a partly saved page goes by its peak, even if the peak's own reading is saved" {
  with_server([entry(1, "w", key_of(1))], () => {
    var gauge = gauge_with(7, [(5, 5_000)])
    expect call(edit gauge, 16) == [1, 0]
    add(edit gauge, 29, except: [(13, 3_000)])
    expect asked_for(edit gauge, 16) == [1, 3, 2, 4, 5, 6, 7, 8]
    [line, "END"] = ask("FLOODS") else panic("one gauge has a crest")
    expect line.starts_with("w 12-15 crest 3000 retrievable")
  })
}

test "a stretch's retrievable pages come first, until it's changed or removed" {
  with_server(() => {
    var gauge = gauge_with(32, [(21, 3_000)])
    restart_with([entry(1, "w", key_of(1))])
    expect asked_for(edit gauge, 16) == [5, 0, 1, 2, 3, 4, 6, 7]
    restart_wanting("w", 14, 17)
    expect asked_for(edit gauge, 16) == [3, 4, 5, 0, 1, 2, 6, 7]
    restart_wanting("w", 8, 20)
    expect asked_for(edit gauge, 16) == [5, 2, 3, 4, 0, 1, 6, 7]

    restart_wanting("w", 14, 17)
    expect asked_for(edit gauge, 3) == [3, 4]
    for page in [3, 4] { send_page(gauge, page) }
    expect call(edit gauge, 1) == [5]
    expect ask("COVERAGE w 12 23") == ["12-23 saved", "END"]
    scenarios.close("desk")

    add(edit gauge, 2)
    restart_wanting("w", 32, 4_294_967_295)
    expect asked_for(edit gauge, 16) == [8, 1, 2, 6, 7]
    send_page(gauge, 8)
    expect asked_for(edit gauge, 16) == [1, 2, 6, 7]

    add(edit gauge, 1)
    restart_wanting("w", 32, 33)
    expect asked_for(edit gauge, 16) == [1, 2, 6, 7, 8]
    restart_wanting("w", 34, 34)
    expect asked_for(edit gauge, 16) == [8, 1, 2, 6, 7]

    for (first, last) in [(0, 3), (100, 200)] {
      restart_wanting("w", first, last)
      expect asked_for(edit gauge, 16) == [1, 2, 6, 7, 8]
    }

    restart_with([entry(1, "w", key_of(1))])
    expect asked_for(edit gauge, 16) == [1, 2, 6, 7, 8]

    add(edit gauge, 1, level: 4_000)
    heard_at = report(edit gauge)
    flood = "32-35 crest 4000 retrievable {until(heard_at, 168)} after 2026-03-02T09:00:00Z"
    expect ask("FLOODS") == ["w {flood}", "END"]
    restart_with([])
    scenarios.close("desk")
    expect ask("FLOODS") == ["END"]
    expect ask("FLOODS w 32") == [flood, "END"]
    expect ask("GAUGES") == ["w recorded 36 every 21600s heard {date(heard_at)}", "END"]
  })
}

test "a wanted stretch of low water doesn't cost a flood that's about to be overwritten" {
  with_server(() => {
    var gauge = new_gauge()
    gauge.interval = 21_600
    add(edit gauge, 4, level: 3_000)
    add(edit gauge, 28)
    restart_wanting("weir", 14, 17)
    expect call(edit gauge, 2) == [0, 3]
    add(edit gauge, 4)
    expect call(edit gauge, 2) == [4, 1]
    expect ask("FLOODS weir") == ["0-3 crest 3000 saved 0 2026-03-01T00:00:00Z", "END"]
  })
}

test "a wanted flood that can wait doesn't cost one that's about to be overwritten" {
  with_server(() => {
    var gauge = gauge_with(32, [(1, 5_000), (29, 2_100)])
    restart_wanting("w", 28, 31)
    expect asked_for(edit gauge, 1) == [0]
    expect asked_for(edit gauge, 16) == [0, 7, 1, 2, 3, 4, 5, 6]
  })
}

test "among endangered floods, a wanted one leads" {
  with_server(() => {
    var gauge = gauge_with(32, [(1, 5_000), (5, 2_100), (29, 2_100)])
    restart_wanting("w", 4, 31)
    expect asked_for(edit gauge, 16) == [1, 0, 7, 2, 3, 4, 5, 6]
  })
}

test "a stretch is for its own gauge alone, and null is no stretch" {
  with_server(() => {
    (wanted, first_pages) = each((`{"first": 32, "last": 32}`, [7, 6, 8]), ("null", [7, 6, 2]))
    restart_with([entry_wanting("weir", wanted), entry(2, "ford", key_of(2))])
    var weir = flooded_gauge(1), ford = flooded_gauge(2)
    expect call(edit weir, 3) == first_pages and call(edit ford, 3) == [7, 6, 2]
  })
}

test "-0 in a stretch is reading 0" {
  with_server([entry_wanting("w", `{"first": -0, "last": 0}`)], () => {
    var gauge = gauge_with(32, [(21, 3_000)])
    expect asked_for(edit gauge, 16) == [0, 5, 1, 2, 3, 4, 6, 7]
  })
}
