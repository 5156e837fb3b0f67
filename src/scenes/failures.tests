// Crashes, power failures and a failing disk.
import server/scenarios { power_loss, set_disk_fault, start }
import /src/main { with_server }
import ./actors {
  add, ask, asked_for, call, coverage, flooded_gauge, send_page, summarize, transmit,
}

with scenarios

test "a call carries on after a power failure" {
  with_server(() => {
    var gauge = flooded_gauge()
    expect call(edit gauge, 3) == [7, 6, 2]
    power_loss()
    start([])
    expect coverage()
      == "0-7 lost, 8-11 saved, 12-23 retrievable, 24-31 saved, 32-37 retrievable, END"
    expect call(edit gauge, 100) == [3, 4, 5, 8, 9]
  })
}

test "while the disk is full, a gauge is told so, and nothing unsaved is shown as saved" {
  with_server(() => {
    var gauge = flooded_gauge()
    expect asked_for(edit gauge, 1) == [7]
    set_disk_fault(:full)
    send_page(gauge, 7)
    expect summarize(edit gauge, 1) == :refusal(4)
    expect coverage() == "0-7 lost, 8-37 retrievable, END"

    set_disk_fault(:ok)
    expect call(edit gauge, 1) == [7]
  })
}

// This runs many times, with a crash, a power loss or a failing disk at each write in turn.
test "whatever fails, a page that's no longer asked for is saved, and a later call gets the rest" {
  with_server(() => {
    var gauge = flooded_gauge()
    expect call(edit gauge, 1) == [7]
    answer = simulate(() => {
      _ = transmit(gauge.page(6))
      summarize(edit gauge, 1)
    })

    power_loss()
    start([])
    was_confirmed = answer is some(:request([next])) and next.slot != 6
    is_saved = coverage().contains(" 24-31 saved")
    expect is_saved or (coverage().contains(" 28-31 saved") and not was_confirmed)

    _ = call(edit gauge, 100)
    expect coverage() == "0-7 lost, 8-37 saved, END"
  })
}

test "whatever fails, a peak outlasts its page, and so do those of a summary that got a request" {
  with_server(() => {
    var gauge = flooded_gauge()
    expect call(edit gauge, 0) == []
    add(edit gauge, 2, level: 3_300)
    add(edit gauge, 28)
    answer = simulate(() => summarize(edit gauge, 0))

    power_loss()
    start([])
    add(edit gauge, 100)
    expect call(edit gauge, 0) == []
    expect ask("FLOODS weir 24 24") == ["24-31 crest 2900 lost", "END"]
    kept = ask("RECORD weir 36 39")
    expect kept == ["36-39 lost peak 3300 flood", "END"]
      or (answer is not some(:request(_)) and kept == ["36-37 lost peak 500", "38-39 lost", "END"])
  })
}
