// Checks the built server, for what a simulation can't show: real sockets, the largest memory, many
// gauges at once, a real kill and a full memory. It's run in an empty folder, with PROGRAM and a
// free PORT set.
import exec
import io
import net
import settings
import tasks
import server/listener
import /demo/radio
import /demo/simulated { Answer, Gauge, Reading, Wanted }

const largest_slots = 8_192
const largest_page_size = 256
const small_gauges = 100
const marked_gauge = small_gauges + 1  // Only this one has a wanted stretch.

const longest_named = 2  // A long name makes its rows take more memory.

fn name_of(id: Int) -> Text {
  if id == longest_named { "g".repeat(64) } else { "g{id}" }
}

fn key_of(id: Int) -> Text { "the secret key of gauge {id}" }

fn write_gauges() {
  entries = List.filled_by(marked_gauge + 1, id => {
    wanted = if id == marked_gauge {
      `, "wanted": {"first": 2000000, "last": 4294967295}`
    } else {
      ""
    }

    "\{\"id\": {id}, \"name\": \"{name_of(id)}\", \"key\": \"{key_of(id)}\", \"flood_level\": 2000{wanted}}"
  })

  io.save("gauges.json", "[{entries.join(", ")}]")
}

// Returns the server once it's ready or has exited, and whether it's ready. Calls use the same port
// number as queries, but by UDP.
fn try_to_start(port: net.Port, folder: Str, memory: Setting) -> (exec.Child, Bool) {
  program = Env.get("PROGRAM") else panic("PROGRAM isn't set")
  address = "127.0.0.1:{port}"
  command = exec.any_program(program, [
    "--calls",
    address,
    "--queries",
    address,
    "--gauges",
    "gauges.json",
    "--data",
    folder,
  ])
  limit = exec.EnvVar { name: "STET_MEMORY", value: memory }
  :started(server) = exec.start(command, exec.Start {
    output: :pipe,
    error: :inherit,
    settings: [limit],
  }) else panic("the server didn't start")

  is_ready = Exec.stream(server, :output)?.next() is not none
  (server, is_ready)
}

fn start_server(port: net.Port, folder: Str = "data", memory: Setting = "2G") -> exec.Child {
  (server, is_ready) = try_to_start(port, folder, memory)
  if not is_ready { panic("the server didn't start") }
  server
}

// The water is low, apart from a flood in one reading.
fn level_of(number: Int) -> u16 {
  if number == 1_000_000 { 3_000 } else { u16(number % 1_999) }
}

fn record(edit gauge: Gauge, count: Int) {
  for _ in 0..count {
    gauge.record(Reading { time: gauge.recorded, level: level_of(gauge.recorded) })
  }
}

fn call(edit gauge: Gauge, port: net.Port, pages: u16) -> List<Wanted> {
  :ok(socket) = Udp.connect("127.0.0.1", port) else panic("there's no socket")
  radio.call(edit gauge, socket, pages)
}

fn summarize(edit gauge: Gauge, port: net.Port, pages: u16) -> Answer {
  :ok(socket) = Udp.connect("127.0.0.1", port) else panic("there's no socket")
  radio.summarize(edit gauge, socket, u32(pages) * 1_000)
}

// Records one and a quarter trips around the memory, and then calls until everything is fetched.
// Returns the pages that were asked for.
fn record_and_call(port: net.Port, id: Int, slots: u16, page_size: u16) -> List<Wanted> {
  var gauge = Gauge(u32(id), key_of(id), slots, page_size)
  record(edit gauge, Int(slots) * page_size * 5 / 4)
  call(edit gauge, port, pages: 65_535)
}

fn ask(edit connection: listener.Connection, query: Str) -> List<Text> {
  connection.send("{query}\n")
  read_reply(edit connection)
}

fn ask_alone(port: net.Port, query: Str) -> List<Text> {
  socket = net.connect("127.0.0.1", port)
  var connection = listener.wrap_outgoing(socket.id(), 20s)
  ask(edit connection, query) catch _ { panic("a query got no reply") }
}

// Returns a reply's lines, including its last.
fn read_reply(edit connection: listener.Connection) -> List<Text> {
  var lines = List<Text>()
  loop {
    line = connection.read_line(256).utf8_lossy()
    lines.push(line)
    if line.bytes[0] is 'A'..='Z' { return lines }
  }
}

fn check_largest_record(edit connection: listener.Connection) {
  var next = 524_288
  loop {
    lines = ask(edit connection, "RECORD g0 {next}")
    for line in lines[..lines.size - 1] {
      words = line.words().list()
      if words[0] != "{next}" or words[1] != "saved" or words[3] != "{level_of(next)}" {
        panic("a reading is wrong or out of order")
      }

      next += 1
    }

    if lines.last() != "MORE {next}" { break }
  }

  if next != 2_621_440 { panic("the largest record is incomplete") }
}

// The stretch's pages come first, then the flood, which can wait, and then the oldest pages.
fn check_largest_stretch(port: net.Port) {
  asked = record_and_call(port, marked_gauge, largest_slots, largest_page_size)
  held = List.filled_by(largest_slots, i => largest_slots / 4 + i)
  expected = held.sorted_by(
    page => (page < 2_000_000 / largest_page_size, page != 1_000_000 / largest_page_size)
  )
  if asked.map(it => Int(it.trip) * largest_slots + it.slot) != expected {
    panic("a stretch of the largest memory is fetched in the wrong order")
  }
}

// One flood of over two million pages is read while another gauge calls. If the query held up the
// call, the two would end together.
fn check_longest_flood(port: net.Port) {
  server = start_server(port, "flooded")
  var flooded = Gauge(0, key_of(0), largest_slots, page_size: 1)
  for _ in 0..256 {
    for _ in 0..largest_slots { flooded.record(Reading { time: 0, level: 3_000 }) }
    _ = call(edit flooded, port, pages: 0)
  }

  socket = net.connect("127.0.0.1", port)
  var connection = listener.wrap_outgoing(socket.id(), 60s), other = Gauge(1, key_of(1), 8, 4)
  for (query, name) in [("FLOODS g0 1000000 1000000", ""), ("FLOODS", "g0 ")] {
    asked_at = Clock.monotonic()
    connection.send("{query}\n")
    connection.flush()
    _ = tasks.sleep(20ms)
    _ = call(edit other, port, pages: 0)
    call_ended = Clock.monotonic() - asked_at
    lines = read_reply(edit connection)
    if call_ended * 2 > Clock.monotonic() - asked_at { panic("a query held up a gauge's call") }
    if lines.size != 2 or not lines[0].starts_with("{name}0-2097151 crest 3000 retrievable") {
      panic("the flood isn't given whole")
    }
  }

  stop(server)
}

// The run has more pages than a reply has lines.
fn check_long_run(port: net.Port) {
  server = start_server(port, "long-run")
  var gauge = Gauge(0, key_of(0), largest_slots, page_size: 4)
  for count in [32_768, 4_096] {
    record(edit gauge, count)
    _ = call(edit gauge, port, pages: 65_535)
  }

  if ask_alone(port, "COVERAGE g0") != ["0-36863 saved", "END"]
      or ask_alone(port, "COVERAGE g0 5 36000") != ["5-36000 saved", "END"] {
    panic("a run isn't given whole")
  }

  stop(server)
}

// One run of 100,000 pages is read while another gauge calls. If the query held up the call, the
// two would end together every time. It's brief, so a busy machine may take a few tries to show
// that.
fn check_longest_run(port: net.Port) {
  server = start_server(port, "longest-run")
  var gauge = Gauge(0, key_of(0), slots: 16, page_size: 64), other = Gauge(1, key_of(1), 8, 4)
  for _ in 0..6_250 {
    record(edit gauge, 16 * 64)
    _ = call(edit gauge, port, pages: 65_535)
  }

  // These summaries have gone back, so their answers don't wait for the disk.
  var earlier = copy other
  record(edit other, 1)
  _ = call(edit other, port, pages: 0)

  socket = net.connect("127.0.0.1", port)
  var connection = listener.wrap_outgoing(socket.id(), 60s)
  for _ in 0..20 {
    asked_at = Clock.monotonic()
    connection.send("COVERAGE g0\n")
    connection.flush()
    _ = tasks.sleep(3ms)
    _ = summarize(edit earlier, port, pages: 0)
    call_ended = Clock.monotonic() - asked_at
    if read_reply(edit connection) != ["0-6399999 saved", "END"] {
      panic("a run isn't given whole")
    }

    if call_ended * 2 < Clock.monotonic() - asked_at { return stop(server) }
  }

  panic("a query held up a gauge's call")
}

// A call fails if it's refused, so this shows that peaks are still saved once pages no longer are.
fn fill_memory(edit gauge: Gauge, port: net.Port) {
  var trips_refused = 0
  for _ in 0..2_000 {
    record(edit gauge, 32 * largest_page_size)

    // A page that's discarded is asked for again.
    if call(edit gauge, port, pages: 33).size == 33 { trips_refused += 1 }
    if trips_refused == 10 { return }
  }

  panic("the memory never filled up")
}

fn record_low_water(edit gauge: Gauge, count: Int) {
  for _ in 0..count { gauge.record(Reading { time: 0, level: 500 }) }
}

fn check_least_memory(port: net.Port) {
  limits: List<Setting> = ["32M", "48M", "64M", "95M"]
  for memory in limits {
    (server, is_ready) = try_to_start(port, "too-little", memory)
    if is_ready or exec.wait_for_end(server) is not :exited(2) {
      panic("too little memory didn't stop the server")
    }
  }
}

fn check_full_memory(port: net.Port) {
  server = start_server(port, "full", memory: "96M")
  var large = Gauge(1, key_of(1), largest_slots, page_size: 4)
  var filler = Gauge(0, key_of(0), slots: 32, page_size: largest_page_size)
  record_low_water(edit large, 32_768)
  _ = call(edit large, port, pages: 0)
  fill_memory(edit filler, port)

  if ask_alone(port, "GAUGES").map(line => "{line.cut_text(" every").0}")
        != ["g0 recorded {filler.recorded}", "g1 recorded 32768", "END"]
      or ask_alone(port, "RECORD g0 0 0") != ["0 saved 1970-01-01T00:00:00Z 0", "END"] {
    panic("a reply is wrong with the memory full")
  }

  record_low_water(edit large, 4)
  if summarize(edit large, port, pages: 4)
      != :request([Wanted { slot: 1, trip: 0 }, Wanted { slot: 2, trip: 0 }]) {
    panic("a request is wrong with the memory full")
  }

  record_low_water(edit large, 8_000)
  check_answered(edit large, port)
  stop(server)
}

// Every other page is a flood. They're fetched on the first and last of four trips, and are lost on
// the others, so that each kind of reply is as long as it can be.
fn record_many_floods(edit gauge: Gauge, port: net.Port) {
  for pages in [largest_slots / 2, 0, 0, largest_slots / 2, 0] {
    for slot in 0..largest_slots {
      gauge.record(Reading {
        time: gauge.recorded,
        level: if slot % 2 == 0 { 65_535 } else { 500 },
      })
    }

    _ = call(edit gauge, port, u16(pages))
  }
}

// Summaries go on adding peaks once pages are discarded, until the store's reserve is gone too.
fn use_up_reserve(edit gauge: Gauge, port: net.Port) {
  for _ in 0..20_000 {
    record(edit gauge, 32 * largest_page_size)
    if summarize(edit gauge, port, pages: 0) == :refusal(4) { return }
  }

  panic("the reserve never ran out")
}

// The memory is as full as it gets, and the replies and summaries are the largest that there are.
fn check_fullest_memory(port: net.Port) {
  var server = start_server(port, "fullest", memory: "96M")
  var flooded = Gauge(1, key_of(1), largest_slots, page_size: 1)
  var large = Gauge(longest_named, key_of(longest_named), largest_slots, page_size: 4)
  var filler = Gauge(0, key_of(0), slots: 32, page_size: largest_page_size)
  record_many_floods(edit flooded, port)
  record_low_water(edit large, 32_768)
  _ = call(edit large, port, pages: 0)

  queries = ["FLOODS g1 8192", "RECORD g1 8192", "RECORD g1 32768", "COVERAGE g1", "FLOODS"]
  replies = queries.map(query => ask_alone(port, query))
  if replies.map(lines => lines.size - 1) != [8_192, 8_192, 8_192, 8_192, 1] {
    panic("a reply isn't of the longest")
  }

  fill_memory(edit filler, port)
  use_up_reserve(edit filler, port)
  for is_restarted in [false, true] {
    if is_restarted {
      stop(server)
      server = start_server(port, "fullest", memory: "96M")
    }

    if queries.map(query => ask_alone(port, query)) != replies
        or ask_alone(port, "GAUGES").size != 4 {
      panic("a full memory changed a reply")
    }

    for overwritten in [0, 1, 100, 2_000, largest_slots] {
      record_low_water(edit large, overwritten * 4)
      check_answered(edit large, port)
    }
  }

  stop(server)
}

fn check_answered(edit gauge: Gauge, port: net.Port) {
  if summarize(edit gauge, port, pages: 4) is :refusal(code) and code != 4 {
    panic("a good summary got neither a request nor code 4")
  }
}

fn stop(take server: exec.Child) {
  if exec.stop(server, :term, 10s) is not :exited(0) { panic("the server didn't stop cleanly") }
}

fn main() {
  port = settings.port("PORT") else panic("PORT isn't set")
  write_gauges()
  first_server = start_server(port)

  asked = record_and_call(port, 0, largest_slots, largest_page_size)
  if asked[0].slot != 1_000_000 / largest_page_size { panic("the flood wasn't asked for first") }

  // One gauge's batch fits in the socket's buffer, so nothing was lost on the way.
  if asked.size != largest_slots { panic("a page was asked for twice") }
  _ = tasks.map_index(small_gauges, i => record_and_call(port, i + 1, 64, 32))

  _ = exec.stop(first_server, :kill, 10s)
  server = start_server(port)
  socket = net.connect("127.0.0.1", port)
  var connection = listener.wrap_outgoing(socket.id(), 30s)
  check_largest_record(edit connection)
  flood = "999936-1000191 crest 3000 saved 1000000 1970-01-12T13:46:40Z"
  if ask(edit connection, "FLOODS g0")
      != ["0-524287 unknown before 1970-01-07T01:38:08Z", flood, "END"] {
    panic("the largest record's flood is wrong")
  }

  for id in 1..=small_gauges {
    if ask(edit connection, "COVERAGE {name_of(id)}") != ["0-511 lost", "512-2559 saved", "END"] {
      panic("a small gauge's record is incomplete")
    }
  }

  check_largest_stretch(port)
  stop(server)
  check_longest_flood(port)
  check_long_run(port)
  check_longest_run(port)
  check_least_memory(port)
  check_full_memory(port)
  check_fullest_memory(port)
}
