// Gauges that are taken off the list, wiped or replaced.
import server/scenarios { checkpoint, power_loss, start, wait }
import /demo/simulated { Gauge }
import /src/main { entry, key_of, restart_with, with_server }
import ./actors {
  add, ask, asked_for, Burst, call, coverage, flooded_gauge, gauge_with, new_gauge, report,
  send_page, Slot, summarize, transmit,
}

with scenarios

test "a gauge that's off the list can't call, but its record can be read" {
  with_server(() => {
    var gauge = flooded_gauge()
    expect call(edit gauge, 1) == [7]
    restart_with([entry(2, "ford", key_of(2))])
    add(edit gauge, 40)
    send_page(gauge, 6)
    expect summarize(edit gauge, 9) is none
    expect coverage() == "0-7 lost, 8-27 retrievable, 28-31 saved, 32-37 retrievable, END"
  })
}

test "FLOODS alone leaves out a name that's off the list, until it's back on" {
  with_server(() => {
    var weir = flooded_gauge(1), ford = flooded_gauge(2)
    expect call(edit weir, 0) == []
    wait(1m)
    expect call(edit ford, 0) == []
    [of_weir, of_ford, _] = ask("FLOODS") else panic("both have a crest")
    others = ["GAUGES", "FLOODS weir", "COVERAGE weir", "RECORD weir"]
    replies = others.map(query => ask(query))

    // It's retired, or else wiped and given a new name.
    successor = each(entry(3, "mill", key_of(3)), entry(1, "weir-2", key_of(1)))
    restart_with([successor, entry(2, "ford", key_of(2))])
    scenarios.close("desk")
    expect ask("FLOODS") == [of_ford, "END"]
    expect others.map(query => ask(query)) == replies

    restart_with([entry(4, "weir", key_of(4)), entry(2, "ford", key_of(2))])
    scenarios.close("desk")
    expect ask("FLOODS") == [of_weir, of_ford, "END"]
  })
}

test "a wiped gauge gets a new record under a new name, and its old one stays" {
  with_server(() => {
    var gauge = flooded_gauge(), wiped = new_gauge()
    _ = call(edit gauge, 100)
    wiped.memory_id = 2
    add(edit wiped, 50)
    send_page(wiped, 9)
    expect summarize(edit wiped, 9) == :refusal(1)

    restart_with([entry(1, "weir-2", key_of(1))])
    _ = call(edit wiped, 100)
    expect coverage("weir") == "0-7 lost, 8-37 saved, END"
    expect coverage("weir-2") == "0-19 lost, 20-49 saved, END"
  })
}

test "with a new key, a copy of a wiped memory's summary can't begin the new record" {
  with_server(() => {
    var gauge = flooded_gauge(), wiped = Gauge(1, "the key that came after", 8, 4)
    wiped.memory_id = 2
    add(edit wiped, 5)
    overheard_summary = gauge.summary(9_000, 1_000)
    expect not transmit(overheard_summary).is_empty()

    restart_with([entry(1, "weir-2", "the key that came after")])
    expect transmit(overheard_summary).is_empty()
    expect call(edit wiped, 9) == [0, 1] and coverage("weir-2") == "0-4 saved, END"
  })
}

// Gauge 1 calls as w, and its 20 readings are saved.
fn save_first_logger() {
  restart_with([entry(1, "w", key_of(1))])
  var gauge = gauge_with(20, [])
  expect call(edit gauge, 16) == [0, 1, 2, 3, 4]
}

// It has the same memory id and shape as the first, and 30 readings, of which one is a flood.
fn later_logger(id: u32, key: Str) -> Gauge {
  var gauge = Gauge(id, key, slots: 8, page_size: 4)
  gauge.interval = 21_600
  add(edit gauge, 30, except: [(1, 5_000)])
  gauge
}

test "a replacement logger is refused under the old name, and begins a record under a new one" {
  with_server(() => {
    save_first_logger()
    restart_with([entry(2, "w", key_of(2))])
    var replacement = later_logger(2, key_of(2))
    since = checkpoint()
    send_page(replacement, 6)
    expect summarize(edit replacement, 16) == :refusal(1)
    expect since.was_logged(`"w": slot 6 of trip 0 was refused: other_memory`)
    expect since.was_logged(`"w": a summary was refused: other_memory`)
    expect ask("COVERAGE w") == ["0-19 saved", "END"]

    restart_with([entry(2, "w2", key_of(2))])
    expect asked_for(edit replacement, 16) == [0, 1, 2, 3, 4, 5, 6, 7]
  })
}

test "a replacement that keeps the id, memory id and shape is merged once its count is higher" {
  with_server(() => {
    save_first_logger()
    var replacement = gauge_with(8, [(1, 5_000)])
    expect summarize(edit replacement, 16) == :refusal(2)
    add(edit replacement, 22)
    expect asked_for(edit replacement, 16) == [5, 6, 7]
    expect ask("FLOODS w") == ["END"]
  })
}

test "a new key alone changes nothing" {
  with_server(() => {
    save_first_logger()
    restart_with([entry(1, "w", key_of(2))])
    var gauge = later_logger(1, key_of(2))
    expect asked_for(edit gauge, 16) == [5, 6, 7]
  })
}

// A build that kept no ids wrote this. It has the record that `save_first_logger` leaves.
const data_before_ids: [(Str, [u8])] = embed "../../test/before-ids/"

test "a record from before ids were kept belongs to the id of the next summary that it accepts" {
  with_server([entry(3, "w", key_of(3))], autostart: false, () => {
    for (file, bytes) in data_before_ids { scenarios.write_file("data/{file}", bytes) }
    start([])

    // Neither a refused summary nor a page makes it this logger's.
    var stray = new_gauge(3)
    add(edit stray, 8)
    expect summarize(edit stray, 16) == :refusal(2)
    send_page(stray, 0)

    (owner, other) = each((u32(1), u32(2)), (u32(2), u32(1)))
    restart_with([entry(owner, "w", key_of(4))])
    var gauge = later_logger(owner, key_of(4))
    expect asked_for(edit gauge, 16) == [5, 6, 7]

    restart_with([entry(other, "w", key_of(4))])
    var replacement = later_logger(other, key_of(4))
    add(edit replacement, 1)
    send_page(replacement, 6)
    expect summarize(edit replacement, 16) == :refusal(1)
    expect coverage("w") == "0-19 saved, 20-29 retrievable, END"
  })
}

// Each name has a logger, and the operator may swap them, or the power may fail.
type Turn = swap_names | lose_power | report(is_first: Bool, Burst) | send(is_first: Bool, Slot)
type Turns = List<Turn> where it.size <= 12

fn all_about(name: Str) -> List<Text> {
  heard = ask("GAUGES").filter(line => line.starts_with(name))
  lines = heard + ask("RECORD {name}") + ask("FLOODS {name}")
  scenarios.close("desk")
  lines
}

// The two loggers' memories are alike, and either may have the higher count or serial number.
test "only the id that began a record changes it, whichever name each logger has" (turns: Turns) {
  with_server(() => {
    var loggers = [new_gauge(1), new_gauge(2)], names = ["weir", "ford"]
    var owners = Map<Text, Int>()
    for edit logger in loggers { add(edit logger, 32, level: 3_000) }
    for turn in turns {
      match turn {
        :swap_names => {
          names.swap(0, 1)
          restart_with([entry(1, names[0], key_of(1)), entry(2, names[1], key_of(2))])
        }
        :lose_power => {
          power_loss()
          start([])
        }
        :report(is_first, count) => {
          at = if is_first { 0 } else { 1 }
          before = all_about(names[at])
          add(edit loggers[at], count - 1)

          // A copy hears the answer, so the logger always sends all of its peaks, as it has to
          // for a record that's new to it.
          var caller = copy loggers[at]
          answer = summarize(edit caller, 1)
          loggers[at].serial = caller.serial
          if owners.get_or_insert(names[at], at) == at {
            expect answer is some(:request(_))
          } else {
            expect answer == :refusal(1) and all_about(names[at]) == before
          }
        }
        :send(is_first, slot) => {
          at = if is_first { 0 } else { 1 }
          before = all_about(names[at])
          add(edit loggers[at], 1)
          send_page(loggers[at], slot)
          expect (all_about(names[at]) != before) == (owners.get(names[at]) == at)
        }
      }
    }
  })
}
