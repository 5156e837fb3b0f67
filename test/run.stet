// Checks the built server, for what a simulation can't show: real sockets, the largest memory, many
// gauges at once and a real kill. It's run in an empty folder, with PROGRAM and a free PORT set.
import exec
import net
import settings
import tasks
import server/listener
import /demo/simulated { Answer, Gauge, Reading, PageAddress }
import ./support/built {
  ask, ask_alone, call, entry, key_of, largest_page_size, largest_slots, level_of, longest_name,
  numbered, read_reply, record, start_server, stop, summarize, write_gauges,
}

const small_gauges = 100

// Records one and a quarter trips around the memory, and then calls until everything is fetched.
// Returns the pages that were asked for.
fn record_and_call(port: net.Port, id: Int, slots: u16, page_size: u16) -> List<PageAddress> {
  var gauge = Gauge(u32(id), key_of(id), slots, page_size)
  record(edit gauge, Int(slots) * page_size * 5 / 4)
  call(edit gauge, port, pages: 65_535)
}

fn check_largest_call(port: net.Port) {
  asked = record_and_call(port, 0, largest_slots, largest_page_size)
  if asked[0].slot != 1_000_000 / largest_page_size { panic("the flood wasn't asked for first") }

  // One gauge's batch fits in the socket's buffer, so nothing was lost on the way.
  if asked.size != largest_slots { panic("a page was asked for twice") }
}

fn check_largest_record(edit connection: listener.Connection) {
  var next = 524_288
  loop {
    lines = ask(edit connection, "RECORD g0 {next}")
    for line in lines[..lines.size - 1] {
      words = line.words().list()
      if words[0] != "{next}" or words[1] != "saved" or words[3] != "{level_of(next)}" {
        panic("a reading is wrong or out of order")
      }

      next += 1
    }

    if lines.last() != "MORE {next}" { break }
  }

  if next != 2_621_440 { panic("the largest record is incomplete") }
}

fn check_largest_floods(edit connection: listener.Connection) {
  flood = "999936-1000191 crest 3000 saved 1000000 1970-01-12T13:46:40Z"
  if ask(edit connection, "FLOODS g0")
      != ["0-524287 unknown before 1970-01-07T01:38:08Z", flood, "END"] {
    panic("the largest record's flood is wrong")
  }
}

fn check_small_record(edit connection: listener.Connection, name: Str) {
  if ask(edit connection, "COVERAGE {name}") != ["0-511 lost", "512-2559 saved", "END"] {
    panic("a small gauge's record is incomplete")
  }
}

// Gauge 0 has the largest memory. The small ones call all at once, and the last has the longest
// name.
fn check_records_outlast_a_kill(port: net.Port) {
  write_gauges(numbered(small_gauges) + [entry(small_gauges, longest_name)])
  killed = start_server(port, "killed")
  check_largest_call(port)
  _ = tasks.map_index(small_gauges, i => record_and_call(port, i + 1, 64, 32))
  _ = exec.stop(killed, :kill, 10s)

  server = start_server(port, "killed")
  socket = net.connect("127.0.0.1", port)
  var connection = listener.wrap_outgoing(socket.id(), 30s)
  check_largest_record(edit connection)
  check_largest_floods(edit connection)
  for id in 1..small_gauges { check_small_record(edit connection, "g{id}") }
  check_small_record(edit connection, longest_name)
  stop(server)
}

// The stretch's pages come first, then the flood, which can wait, and then the oldest pages.
fn check_largest_stretch(port: net.Port) {
  write_gauges([entry(0, "g0", wanted: `{"first": 2000000, "last": 4294967295}`)])
  server = start_server(port, "marked")
  asked = record_and_call(port, 0, largest_slots, largest_page_size)
  held = List.filled_by(largest_slots, i => largest_slots / 4 + i)
  expected = held.sorted_by(
    page => (page < 2_000_000 / largest_page_size, page != 1_000_000 / largest_page_size)
  )
  if asked.map(it => Int(it.trip) * largest_slots + it.slot) != expected {
    panic("a stretch of the largest memory is fetched in the wrong order")
  }

  stop(server)
}

// The run has more pages than a reply has lines.
fn check_run_is_one_line(port: net.Port) {
  write_gauges(numbered(1))
  server = start_server(port, "one-line")
  var gauge = Gauge(0, key_of(0), largest_slots, page_size: 4)
  for count in [32_768, 4_096] {
    record(edit gauge, count)
    _ = call(edit gauge, port, pages: 65_535)
  }

  if ask_alone(port, "COVERAGE g0") != ["0-36863 saved", "END"]
      or ask_alone(port, "COVERAGE g0 5 36000") != ["5-36000 saved", "END"] {
    panic("a run isn't given whole")
  }

  stop(server)
}

// What came of a query and a summary that were under way together.
data Overlap { reply: List<Text>, answer: Answer, was_held_up: Bool }

// Sends a query, and a gauge's summary `head_start` after it. If the query held up the summary, the
// two would end together.
fn overlap(
  edit connection: listener.Connection,
  query: Str,
  head_start: Duration,
  edit gauge: Gauge,
  port: net.Port,
) -> Overlap {
  asked_at = Clock.monotonic()
  connection.send("{query}\n")
  connection.flush()
  _ = tasks.sleep(head_start)
  answer = summarize(edit gauge, port, pages: 0)
  answered_after = Clock.monotonic() - asked_at
  reply = read_reply(edit connection)
  Overlap { reply, answer, was_held_up: answered_after * 2 >= Clock.monotonic() - asked_at }
}

// One flood of over two million pages is read while another gauge calls.
fn check_call_beside_floods(port: net.Port) {
  write_gauges(numbered(2))
  server = start_server(port, "flooded")
  var flooded = Gauge(0, key_of(0), largest_slots, page_size: 1)
  for _ in 0..256 {
    for _ in 0..largest_slots { flooded.record(Reading { time: 0, level: 3_000 }) }
    _ = call(edit flooded, port, pages: 0)
  }

  socket = net.connect("127.0.0.1", port)
  var connection = listener.wrap_outgoing(socket.id(), 60s), other = Gauge(1, key_of(1), 8, 4)
  for (query, name) in [("FLOODS g0 1000000 1000000", ""), ("FLOODS", "g0 ")] {
    Overlap { reply, answer, was_held_up } = overlap(edit connection, query, 20ms, edit other, port)
    if was_held_up or answer != :request([]) { panic("a query held up a gauge's call") }
    if reply.size != 2 or not reply[0].starts_with("{name}0-2097151 crest 3000 retrievable") {
      panic("the flood isn't given whole")
    }
  }

  stop(server)
}

// One run of 100,000 pages is read while another gauge calls. That's brief, so a busy machine may
// take a few tries to show that the call wasn't held up.
fn check_call_beside_coverage(port: net.Port) {
  write_gauges(numbered(2))
  server = start_server(port, "longest-run")
  var gauge = Gauge(0, key_of(0), slots: 16, page_size: 64), other = Gauge(1, key_of(1), 8, 4)
  for _ in 0..6_250 {
    record(edit gauge, 16 * 64)
    _ = call(edit gauge, port, pages: 65_535)
  }

  // These summaries have gone back, so their answers don't wait for the disk.
  var earlier = copy other
  record(edit other, 1)
  _ = call(edit other, port, pages: 0)

  socket = net.connect("127.0.0.1", port)
  var connection = listener.wrap_outgoing(socket.id(), 60s)
  for _ in 0..20 {
    Overlap { reply, was_held_up, .. } =
      overlap(edit connection, "COVERAGE g0", 3ms, edit earlier, port)
    if reply != ["0-6399999 saved", "END"] { panic("a run isn't given whole") }
    if not was_held_up { return stop(server) }
  }

  panic("a query held up a gauge's call")
}

fn main() {
  port = settings.port("PORT") else panic("PORT isn't set")
  check_records_outlast_a_kill(port)
  check_largest_stretch(port)
  check_run_is_one_line(port)
  check_call_beside_floods(port)
  check_call_beside_coverage(port)
}
