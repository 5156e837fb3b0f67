// How pages and peaks are filed, and what a hydrologist is then told.
import server/scenarios { checkpoint, send_sigterm, start }
import /demo/simulated { Gauge }
import /src/main { entry, key_of, restart_with, with_server }
import ./actors {
  add, ask, asked_for, call, coverage, flooded_gauge, gauge_with, new_gauge, next_second,
  reading_at, report, send_page, signed, summarize, transmit, until,
}

with scenarios

test "a page that's overwritten during the call is lost, and its replacement is saved" {
  with_server(() => {
    var gauge = new_gauge()
    add(edit gauge, 32)
    expect asked_for(edit gauge, 1) == [0]
    add(edit gauge, 2)
    send_page(gauge, 0)
    expect coverage() == "0-3 lost, 4-31 retrievable, 32-33 saved, END"
    expect ask("RECORD weir 32 32") == ["32 saved 2026-03-02T08:00:00Z 500", "END"]
  })
}

test "a page's false count is believed, so readings are lost and true summaries are refused" {
  with_server([entry(1, "w", key_of(1))], () => {
    var gauge = gauge_with(32, [])
    expect asked_for(edit gauge, 16).size == 8
    page = gauge.page(0)
    false_count = concat([page[..17], u32(1_000).be_bytes()[..], page[21..page.size - 32]])
    expect transmit(signed(false_count, 1)).is_empty()
    add(edit gauge, 1)
    expect summarize(edit gauge, 16) == :refusal(2)
    expect coverage("w") == "0-967 lost, 968-999 retrievable, END"
  })
}

test "a flood that came after the latest summary isn't listed with that summary's low peak" {
  with_server(() => {
    var gauge = new_gauge()
    add(edit gauge, 29)
    expect asked_for(edit gauge, 1) == [0]
    add(edit gauge, 2, level: 3_500)
    send_page(gauge, 0)
    expect not ask("RECORD weir 29 30")[0].contains("peak 500")
    [summarized, later, _] = ask("RECORD weir 28") else panic("the page has two lines")
    expect summarized.starts_with("28-28 retrievable") and summarized.ends_with("peak 500")
    expect later.starts_with("29-30 retrievable") and not later.contains("peak")
  })
}

// The gauge corrects its clock in the middle of a flood's page.
test "a crest is saved from a page whose earlier times were corrected, and other pages follow" {
  with_server([entry(1, "g", key_of(1))], () => {
    var gauge = Gauge(1, key_of(1), slots: 8, page_size: 4)
    add(edit gauge, 30, except: [(28, 2_500), (29, 2_800)])
    expect call(edit gauge, 1) == [7]

    gauge.correct(28, reading_at(28, 2_500, ahead: 60))
    gauge.correct(29, reading_at(29, 2_800, ahead: 60))
    gauge.record(reading_at(30, 3_400, ahead: 60))
    gauge.record(reading_at(31, 3_100, ahead: 60))
    since = checkpoint()
    expect call(edit gauge, 1) == [7]
    flood: List<Text> = [
      "28 saved 2026-03-02T04:00:00Z 2500 flood",
      "29 saved 2026-03-02T05:00:00Z 2800 flood",
      "30 saved 2026-03-02T06:01:00Z 3400 flood",
      "31 saved 2026-03-02T07:01:00Z 3100 flood",
      "END",
    ]
    expect ask("RECORD g 28") == flood
    expect since.log_lines() == [`"g": slot 7 of trip 0 disagreed with its saved readings`]

    expect call(edit gauge, 10) == [0, 1, 2, 3, 4, 5, 6]
    expect ask("COVERAGE g") == ["0-31 saved", "END"]

    // This time it has nothing new.
    gauge.correct(28, reading_at(28, 2_501, ahead: 60))
    send_page(gauge, 7)
    expect ask("RECORD g 28") == flood
    send_sigterm()
    start([])
    scenarios.close("desk")
    expect ask("RECORD g 28") == flood

    // Slot 0 is reused while it's being read, so this page is refused whole.
    add(edit gauge, 2)
    expect call(edit gauge, 1) == [8]
    add(edit gauge, 31)
    var torn = copy gauge.page(0)[..23]
    torn.put_be32(1)
    for number in 32..36 {
      torn.put_be32(reading_at(number, 900).time)
      torn.put_be16(900)
    }

    expect transmit(signed(torn, 1)).is_empty()
    expect since.was_logged("slot 0 of trip 1 was refused: not_held")
    expect ask("COVERAGE g 0 35") == ["0-33 saved", "34-35 lost", "END"]
  })
}

test "a season's floods are listed with their crests, as pages are saved, overwritten and late" {
  with_server([entry(1, "g", key_of(1)), entry(2, "ford", key_of(2))], () => {
    var gauge = new_gauge()
    gauge.interval = 3_600
    add(edit gauge, 38, except: [(9, 1_500), (14, 2_600), (17, 3_400), (25, 2_000), (37, 2_400)])
    var heard_at = report(edit gauge)
    expect ask("FLOODS") == ["g 12-19 crest 3400 retrievable {until(heard_at, 10)}", "END"]
    expect ask("FLOODS g") == [
      "0-7 unknown",
      "12-19 crest 3400 retrievable {until(heard_at, 10)}",
      "24-27 crest 2000 retrievable {until(heard_at, 18)}",
      "36-37 crest 2400 retrievable {until(heard_at, 30)}",
      "END",
    ]

    late_page = gauge.page(6)
    heard_at = next_second()
    expect asked_for(edit gauge, 1) == [4]
    send_page(gauge, 4)
    expect ask("FLOODS g 19 24") == [
      "12-19 crest 3400 saved 17 2026-03-01T17:00:00Z",
      "24-27 crest 2000 retrievable {until(heard_at, 18)} after 2026-03-01T19:00:00Z",
      "END",
    ]

    add(edit gauge, 36, except: [(38, 5_000), (61, 3_000), (65, 3_000)])
    _ = report(edit gauge)
    for page in [11, 16] { send_page(gauge, page) }
    restart_with([entry(1, "g", key_of(1))])
    scenarios.close("desk")
    expect ask("FLOODS") == ["END"]
    expect ask("FLOODS g") == [
      "0-7 unknown before 2026-03-01T16:00:00Z",
      "12-19 crest 3400 saved 17 2026-03-01T17:00:00Z",
      "24-27 crest 2000 lost after 2026-03-01T19:00:00Z before 2026-03-02T20:00:00Z",
      "36-37 crest 2400 lost after 2026-03-01T19:00:00Z before 2026-03-02T20:00:00Z",
      "38-43 unknown after 2026-03-01T19:00:00Z before 2026-03-02T20:00:00Z",
      "60-67 crest 3000 saved 65 2026-03-03T17:00:00Z",
      "END",
    ]

    expect ask("RECORD g 4 15")
      == ["4-7 lost", "8-11 lost peak 1500", "12-15 lost peak 2600 flood", "END"]
    expect ask("RECORD g 36 43") == ["36-37 lost peak 2400 flood", "38-43 lost", "END"]
    expect ask("COVERAGE g 0 15") == ["0-15 lost", "END"]

    expect transmit(late_page).is_empty()
    expect ask("FLOODS g 24 24") == ["24-27 crest 2000 saved 25 2026-03-02T01:00:00Z", "END"]

    restart_with([entry(1, "g", key_of(1), 1_500)])
    scenarios.close("desk")
    expect ask("FLOODS g 8 8") == ["END"]
    _ = report(edit gauge)
    expect ask("FLOODS g 8 8") == ["8-19 crest 3400 saved 17 2026-03-01T17:00:00Z", "END"]

    add(edit gauge, 1, level: 4_000)
    send_page(gauge, 12)
    expect ask("FLOODS g 68") == ["74-74 unknown after 2026-03-03T19:00:00Z", "END"]
    send_page(gauge, 18)
    expect ask("FLOODS g 68") == ["72-74 crest 4000 saved 74 2026-03-04T02:00:00Z", "END"]

    add(edit gauge, 1, level: 4_200)
    heard_at = report(edit gauge)
    expect ask("FLOODS g 68")
      == ["72-75 crest 4200 retrievable {until(heard_at, 28)} after 2026-03-04T02:00:00Z", "END"]
    expect ask("FLOODS g 76") == ["END"]
    expect ask("FLOODS nope") == ["ERR unknown gauge"]
    expect ask("FLOODS g 5 4") == ["ERR bad query"]
  })
}

test "each gauge has its own flood level, and a new one applies from its next summary" {
  with_server(() => {
    var weir = flooded_gauge(1), ford = flooded_gauge(2)
    expect call(edit weir, 2) == [7, 6]
    restart_with([entry(1, "weir", key_of(1), 2_101), entry(2, "ford", key_of(2), 2_901)])
    expect ask("RECORD weir 24 24") == ["24 saved 2026-03-02T00:00:00Z 2100 flood", "END"]

    expect call(edit weir, 0) == [] and call(edit ford, 1) == [2]
    expect ask("RECORD weir 27 28")
      == ["27 saved 2026-03-02T03:00:00Z 2100", "28 saved 2026-03-02T04:00:00Z 2900 flood", "END"]
  })
}

test "a record of the largest pages comes in parts of 32 pages" {
  with_server(() => {
    var gauge = Gauge(1, key_of(1), slots: 33, page_size: 256)
    add(edit gauge, 32 * 256 + 1)
    expect call(edit gauge, 0) == []
    expect ask("RECORD weir").last() == "MORE 8192" and ask("RECORD weir 256").last() == "END"
  })
}
