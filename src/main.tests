// These tests run the real main on a simulated network, disk and clock.
import tasks
import server/scenarios { checkpoint, power_loss, send_sigterm, set_disk_fault, start, wait }
import /demo/radio
import /demo/simulated { Gauge }
import ./scenes/actors {
  add, ask, asked_for, Burst, call, coverage, flooded_gauge, gauge_with, new_gauge, reading_at,
  report, send_page, Slot, summarize, transmit,
}

with scenarios

const arguments = "--calls 127.0.0.1:8091 --queries 127.0.0.1:8090 --gauges gauges.json --data data"

pub fn key_of(id: Int) -> Text { "the secret key of gauge {id}" }

pub fn entry(id: Int, name: Str, key: Str, flood_level: Int = 2_000) -> Text {
  "\{\"id\": {id}, \"name\": \"{name}\", \"key\": \"{key}\", \"flood_level\": {flood_level}}"
}

// The entry of gauge 1, with `wanted` as the JSON of its stretch.
pub fn entry_wanting(name: Str, wanted: Str) -> Text {
  "{entry(1, name, key_of(1)).trim_suffix("}")}, \"wanted\": {wanted}}"
}

fn weir_and_ford() -> List<Text> { [entry(1, "weir", key_of(1)), entry(2, "ford", key_of(2))] }

fn main_with_limit(max_lines: LineLimit) -> u8 {
  run(max_lines) catch _ { return 1 }
  0
}

// Runs a scene against a fresh server, whose list of gauges has these entries. A limit on a reply's
// lines gets parts from a small memory.
pub fn with_server(
  entries: [Text] = weir_and_ford(),
  flags: Str = "",
  max_lines: LineLimit? = none,
  autostart: Bool = true,
  scene: fn(),
) {
  command = "{arguments} {flags}"
  list = "[{entries.join(", ")}]"
  settings = command.words().list()
  files: [(Str, [u8]); 1] = [("gauges.json", list)]
  match max_lines {
    none => scenarios.run(main, autostart, settings, files, scene)
    some(limit) => scenarios.run(() => main_with_limit(limit), autostart, settings, files, scene)
  }
}

pub fn restart_with(entries: [Text]) {
  send_sigterm()
  scenarios.write_file("gauges.json", "[{entries.join(", ")}]")
  start([])
}

pub fn restart_wanting(name: Str, first: Int, last: Int) {
  restart_with([entry_wanting(name, "\{\"first\": {first}, \"last\": {last}}")])
}

test "a call carries on after a power failure" {
  with_server(() => {
    var gauge = flooded_gauge()
    expect call(edit gauge, 3) == [7, 6, 2]
    power_loss()
    start([])
    expect coverage()
      == "0-7 lost, 8-11 saved, 12-23 retrievable, 24-31 saved, 32-37 retrievable, END"
    expect call(edit gauge, 100) == [3, 4, 5, 8, 9]
  })
}

test "while the disk is full, a gauge is told so, and nothing unsaved is shown as saved" {
  with_server(() => {
    var gauge = flooded_gauge()
    expect asked_for(edit gauge, 1) == [7]
    set_disk_fault(:full)
    send_page(gauge, 7)
    expect summarize(edit gauge, 1) == :refusal(4)
    expect coverage() == "0-7 lost, 8-37 retrievable, END"

    set_disk_fault(:ok)
    expect call(edit gauge, 1) == [7]
  })
}

test "a gauge that's off the list can't call, but its record can be read" {
  with_server(() => {
    var gauge = flooded_gauge()
    expect call(edit gauge, 1) == [7]
    restart_with([entry(2, "ford", key_of(2))])
    add(edit gauge, 40)
    send_page(gauge, 6)
    expect summarize(edit gauge, 9) is none
    expect coverage() == "0-7 lost, 8-27 retrievable, 28-31 saved, 32-37 retrievable, END"
  })
}

test "FLOODS alone leaves out a name that's off the list, until it's back on" {
  with_server(() => {
    var weir = flooded_gauge(1), ford = flooded_gauge(2)
    expect call(edit weir, 0) == []
    wait(1m)
    expect call(edit ford, 0) == []
    [of_weir, of_ford, _] = ask("FLOODS") else panic("both have a crest")
    others = ["GAUGES", "FLOODS weir", "COVERAGE weir", "RECORD weir"]
    replies = others.map(query => ask(query))

    // It's retired, or else wiped and given a new name.
    successor = each(entry(3, "mill", key_of(3)), entry(1, "weir-2", key_of(1)))
    restart_with([successor, entry(2, "ford", key_of(2))])
    scenarios.close("desk")
    expect ask("FLOODS") == [of_ford, "END"]
    expect others.map(query => ask(query)) == replies

    restart_with([entry(4, "weir", key_of(4)), entry(2, "ford", key_of(2))])
    scenarios.close("desk")
    expect ask("FLOODS") == [of_weir, of_ford, "END"]
  })
}

test "with a new key, a copy of a wiped memory's summary can't begin the new record" {
  with_server(() => {
    var gauge = flooded_gauge(), wiped = Gauge(1, "the key that came after", 8, 4)
    wiped.memory_id = 2
    add(edit wiped, 5)
    overheard_summary = gauge.summary(9_000, 1_000)
    expect not transmit(overheard_summary).is_empty()

    restart_with([entry(1, "weir-2", "the key that came after")])
    expect transmit(overheard_summary).is_empty()
    expect call(edit wiped, 9) == [0, 1] and coverage("weir-2") == "0-4 saved, END"
  })
}

test "a wiped gauge gets a new record under a new name, and its old one stays" {
  with_server(() => {
    var gauge = flooded_gauge(), wiped = new_gauge()
    _ = call(edit gauge, 100)
    wiped.memory_id = 2
    add(edit wiped, 50)
    send_page(wiped, 9)
    expect summarize(edit wiped, 9) == :refusal(1)

    restart_with([entry(1, "weir-2", key_of(1))])
    _ = call(edit wiped, 100)
    expect coverage("weir") == "0-7 lost, 8-37 saved, END"
    expect coverage("weir-2") == "0-19 lost, 20-49 saved, END"
  })
}

// Gauge 1 calls as w, and its 20 readings are saved.
fn save_first_logger() {
  restart_with([entry(1, "w", key_of(1))])
  var gauge = gauge_with(20, [])
  expect call(edit gauge, 16) == [0, 1, 2, 3, 4]
}

// It has the same memory id and shape as the first, and 30 readings, of which one is a flood.
fn later_logger(id: u32, key: Str) -> Gauge {
  var gauge = Gauge(id, key, slots: 8, page_size: 4)
  gauge.interval = 21_600
  add(edit gauge, 30, except: [(1, 5_000)])
  gauge
}

test "a replacement logger is refused under the old name, and begins a record under a new one" {
  with_server(() => {
    save_first_logger()
    restart_with([entry(2, "w", key_of(2))])
    var replacement = later_logger(2, key_of(2))
    since = checkpoint()
    send_page(replacement, 6)
    expect summarize(edit replacement, 16) == :refusal(1)
    expect since.was_logged(`"w": slot 6 of trip 0 was refused: other_memory`)
    expect since.was_logged(`"w": a summary was refused: other_memory`)
    expect ask("COVERAGE w") == ["0-19 saved", "END"]

    restart_with([entry(2, "w2", key_of(2))])
    expect asked_for(edit replacement, 16) == [0, 1, 2, 3, 4, 5, 6, 7]
  })
}

test "a new key alone changes nothing" {
  with_server(() => {
    save_first_logger()
    restart_with([entry(1, "w", key_of(2))])
    var gauge = later_logger(1, key_of(2))
    expect asked_for(edit gauge, 16) == [5, 6, 7]
  })
}

// A build that kept no ids wrote this. It has the record that `save_first_logger` leaves.
const data_before_ids: [(Str, [u8])] = embed "../test/before-ids/"

test "a record from before ids were kept belongs to the id of the next summary that it accepts" {
  with_server([entry(3, "w", key_of(3))], autostart: false, () => {
    for (file, bytes) in data_before_ids { scenarios.write_file("data/{file}", bytes) }
    start([])

    // Neither a refused summary nor a page makes it this logger's.
    var stray = new_gauge(3)
    add(edit stray, 8)
    expect summarize(edit stray, 16) == :refusal(2)
    send_page(stray, 0)

    (owner, other) = each((u32(1), u32(2)), (u32(2), u32(1)))
    restart_with([entry(owner, "w", key_of(4))])
    var gauge = later_logger(owner, key_of(4))
    expect asked_for(edit gauge, 16) == [5, 6, 7]

    restart_with([entry(other, "w", key_of(4))])
    var replacement = later_logger(other, key_of(4))
    add(edit replacement, 1)
    send_page(replacement, 6)
    expect summarize(edit replacement, 16) == :refusal(1)
    expect coverage("w") == "0-19 saved, 20-29 retrievable, END"
  })
}

// Each name has a logger, and the operator may swap them, or the power may fail.
type Turn = swap_names | lose_power | report(is_first: Bool, Burst) | send(is_first: Bool, Slot)
type Turns = List<Turn> where it.size <= 12

fn all_about(name: Str) -> List<Text> {
  heard = ask("GAUGES").filter(line => line.starts_with(name))
  lines = heard + ask("RECORD {name}") + ask("FLOODS {name}")
  scenarios.close("desk")
  lines
}

// The two loggers' memories are alike, and either may have the higher count or serial number.
test "only the id that began a record changes it, whichever name each logger has" (turns: Turns) {
  with_server(() => {
    var loggers = [new_gauge(1), new_gauge(2)], names = ["weir", "ford"]
    var owners = Map<Text, Int>()
    for edit logger in loggers { add(edit logger, 32, level: 3_000) }
    for turn in turns {
      match turn {
        :swap_names => {
          names.swap(0, 1)
          restart_with([entry(1, names[0], key_of(1)), entry(2, names[1], key_of(2))])
        }
        :lose_power => {
          power_loss()
          start([])
        }
        :report(is_first, count) => {
          at = if is_first { 0 } else { 1 }
          before = all_about(names[at])
          add(edit loggers[at], count - 1)

          // A copy hears the answer, so the logger always sends all of its peaks, as it has to
          // for a record that's new to it.
          var caller = copy loggers[at]
          answer = summarize(edit caller, 1)
          loggers[at].serial = caller.serial
          if owners.get_or_insert(names[at], at) == at {
            expect answer is some(:request(_))
          } else {
            expect answer == :refusal(1) and all_about(names[at]) == before
          }
        }
        :send(is_first, slot) => {
          at = if is_first { 0 } else { 1 }
          before = all_about(names[at])
          add(edit loggers[at], 1)
          send_page(loggers[at], slot)
          expect (all_about(names[at]) != before) == (owners.get(names[at]) == at)
        }
      }
    }
  })
}

test "gauges that call at once keep their own records, while a hydrologist reads" {
  with_server(() => {
    (asked, _) = simulate(
      only: [],
      () => tasks.all(
        () => tasks.map([u32(1), 2], id => {
          var gauge = flooded_gauge(id)
          call(edit gauge, id + 1, "radio-{id}")
        }),
        () => for query in ["GAUGES", "FLOODS", "GAUGES", "FLOODS", "GAUGES"] {
          expect ask(query).last() == "END"
        },
      ),
    )
    expect asked[0] == [7, 6] and asked[1] == [7, 6, 2]
    expect coverage("weir") == "0-7 lost, 8-23 retrievable, 24-31 saved, 32-37 retrievable, END"
    expect coverage("ford").starts_with("0-7 lost, 8-11 saved, 12-23 retrievable, 24-31 saved")
  })
}

test "one slot's datagrams from two trips, arriving at once, are each filed as their own" {
  with_server(() => {
    var gauge = new_gauge(), datagrams = List<List<u8>>()
    add(edit gauge, 32)
    expect asked_for(edit gauge, 1) == [0]
    datagrams.push(gauge.page(0))
    for _ in 0..2 {
      add(edit gauge, 2)
      datagrams.push(gauge.page(0))
    }

    datagrams.push(gauge.summary(0, 1_000))
    _ = simulate(only: [], () => tasks.map_index(4, i => transmit(datagrams[i], "radio-{i}")))
    expect coverage() == "0-3 saved, 4-31 retrievable, 32-35 saved, END"
    expect ask("RECORD weir 0 0") == ["0 saved 2026-03-01T00:00:00Z 500", "END"]
  })
}

test "of two versions of a page that arrive at once, one is saved first and the other adds to it" {
  with_server(() => {
    var gauge = new_gauge()
    add(edit gauge, 1)
    expect asked_for(edit gauge, 1) == [0]
    shorter = gauge.page(0)
    gauge.correct(0, reading_at(0, 600))
    add(edit gauge, 1, level: 700)
    datagrams = [shorter, gauge.page(0)]
    _ = simulate(only: [], () => tasks.map_index(2, i => transmit(datagrams[i], "radio-{i}")))
    [first, second, _] = ask("RECORD weir") else panic("the page has two readings")
    expect first.ends_with(" 500") or first.ends_with(" 600")
    expect second == "1 saved 2026-03-01T01:00:00Z 700"
    expect asked_for(edit gauge, 1) == []
  })
}

// The store may save overlapping changes in either order, and this tries many of those orders.
test "a page that arrives just ahead of a summary isn't asked for again" {
  with_server(() => {
    var gauge = Gauge(1, key_of(1), slots: 18, page_size: 256)
    add(edit gauge, 18 * 256)
    :ok(socket) = Udp.connect("127.0.0.1", 8091) else panic("there's no socket")
    asked = simulate(only: [], () => radio.call(edit gauge, socket, pages: 100))
    expect asked.map(it => Int(it.slot)) == List.filled_by(18, page => page)
  })
}

// This runs many times, with a crash, a power loss or a failing disk at each write in turn.
test "whatever fails, a page that's no longer asked for is saved, and a later call gets the rest" {
  with_server(() => {
    var gauge = flooded_gauge()
    expect call(edit gauge, 1) == [7]
    answer = simulate(() => {
      _ = transmit(gauge.page(6))
      summarize(edit gauge, 1)
    })

    power_loss()
    start([])
    was_confirmed = answer is some(:request([next])) and next.slot != 6
    is_saved = coverage().contains(" 24-31 saved")
    expect is_saved or (coverage().contains(" 28-31 saved") and not was_confirmed)

    _ = call(edit gauge, 100)
    expect coverage() == "0-7 lost, 8-37 saved, END"
  })
}

test "whatever fails, a peak outlasts its page, and so do those of a summary that got a request" {
  with_server(() => {
    var gauge = flooded_gauge()
    expect call(edit gauge, 0) == []
    add(edit gauge, 2, level: 3_300)
    add(edit gauge, 28)
    answer = simulate(() => summarize(edit gauge, 0))

    power_loss()
    start([])
    add(edit gauge, 100)
    expect call(edit gauge, 0) == []
    expect ask("FLOODS weir 24 24") == ["24-31 crest 2900 lost", "END"]
    kept = ask("RECORD weir 36 39")
    expect kept == ["36-39 lost peak 3300 flood", "END"]
      or (answer is not some(:request(_)) and kept == ["36-37 lost peak 500", "38-39 lost", "END"])
  })
}

test "a shutdown doesn't wait for an idle hydrologist" {
  with_server(() => {
    expect ask("GAUGES") == ["END"]
    since = checkpoint()
    send_sigterm()
    expect since.exit_codes() == [0] and checkpoint().at - since.at < 1000
  })
}

test "the server doesn't start with a bad list of gauges" {
  (second, complaint) = each(
    (entry(1, "ford", key_of(2)), "two gauges have the id 1"),
    (entry(2, "weir", key_of(2)), "two gauges have the name"),
    (entry(2, "ford", key_of(1)), "has the same key as another gauge"),
    (entry(2, "ford", "short"), "is under 16 bytes"),
    (entry(2, "Old Ford", key_of(2)), "lower-case letters, digits or dashes"),
  )
  with_server([entry(1, "weir", key_of(1)), second], autostart: false, () => {
    ran = scenarios.run_command(arguments)
    expect ran.exit_code == 2 and ran.stderr.contains(complaint)
    expect not ran.stderr.contains("secret key") and not ran.stderr.contains("short")
  })
}

test "the server doesn't start with a bad stretch" {
  (wanted, complaint) = each(
    (`{"first": 5, "last": 4}`, "first can't be above its last"),
    (`{"first": 5}`, "last is needed"),
    (`{"last": 5}`, "first is needed"),
    (`{"first": -1, "last": 4}`, "first must be 0 to 4294967295"),
    (`{"first": 0, "last": 4294967296}`, "last must be 0 to 4294967295"),
    (`{"first": 1.5, "last": 4}`, "first must be a whole number"),
    (`{"first": "1", "last": 4}`, "first must be a whole number"),
  )
  with_server([entry_wanting("weir", wanted)], autostart: false, () => {
    ran = scenarios.run_command(arguments)
    expect ran.exit_code == 2 and ran.stderr.contains(complaint)
    expect not ran.stderr.contains("secret key")
  })
}
