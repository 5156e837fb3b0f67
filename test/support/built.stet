// What the scripts use to start the built server, call it and query it.
import exec
import io
import net
import server/listener
import /demo/radio
import /demo/simulated { Answer, Gauge, Reading, PageAddress }

pub const largest_slots = 8_192
pub const largest_page_size = 256
pub const longest_name: Text = "g".repeat(64)

pub fn key_of(id: Int) -> Text { "the secret key of gauge {id}" }

// A gauge's entry in the list, with `wanted` as the JSON of its stretch.
pub fn entry(id: Int, name: Str, wanted: Str = "null") -> Text {
  "\{\"id\": {id}, \"name\": \"{name}\", \"key\": \"{key_of(id)}\", \"flood_level\": 2000, \"wanted\": {wanted}}"
}

// The entries of so many gauges, whose ids count from 0, and whose names are g0, g1 and so on.
pub fn numbered(count: Size) -> List<Text> { List.filled_by(count, id => entry(id, "g{id}")) }

pub fn write_gauges(entries: [Text]) { io.save("gauges.json", "[{entries.join(", ")}]") }

// Returns the server once it's ready or has exited, and whether it's ready. Calls use the same port
// number as queries, but by UDP.
pub fn try_to_start(port: net.Port, folder: Str, memory: Setting) -> (exec.Child, Bool) {
  program = Env.get("PROGRAM") else panic("PROGRAM isn't set")
  address = "127.0.0.1:{port}"
  command = exec.any_program(program, [
    "--calls",
    address,
    "--queries",
    address,
    "--gauges",
    "gauges.json",
    "--data",
    folder,
  ])
  limit = exec.EnvVar { name: "STET_MEMORY", value: memory }
  :started(server) = exec.start(command, exec.Start {
    output: :pipe,
    error: :inherit,
    settings: [limit],
  }) else panic("the server didn't start")

  is_ready = Exec.stream(server, :output)?.next() is not none
  (server, is_ready)
}

pub fn start_server(port: net.Port, folder: Str, memory: Setting = "2G") -> exec.Child {
  (server, is_ready) = try_to_start(port, folder, memory)
  if not is_ready { panic("the server didn't start") }
  server
}

// The water is low, apart from a flood in one reading.
pub fn level_of(number: Int) -> u16 {
  if number == 1_000_000 { 3_000 } else { u16(number % 1_999) }
}

pub fn record(edit gauge: Gauge, count: Int) {
  for _ in 0..count {
    gauge.record(Reading { time: gauge.recorded, level: level_of(gauge.recorded) })
  }
}

pub fn call(edit gauge: Gauge, port: net.Port, pages: u16) -> List<PageAddress> {
  :ok(socket) = Udp.connect("127.0.0.1", port) else panic("there's no socket")
  radio.call(edit gauge, socket, pages)
}

pub fn summarize(edit gauge: Gauge, port: net.Port, pages: u16) -> Answer {
  :ok(socket) = Udp.connect("127.0.0.1", port) else panic("there's no socket")
  radio.summarize(edit gauge, socket, u32(pages) * 1_000)
}

pub fn ask(edit connection: listener.Connection, query: Str) -> List<Text> {
  connection.send("{query}\n")
  read_reply(edit connection)
}

pub fn ask_alone(port: net.Port, query: Str) -> List<Text> {
  socket = net.connect("127.0.0.1", port)
  var connection = listener.wrap_outgoing(socket.id(), 20s)
  ask(edit connection, query) catch _ { panic("a query got no reply") }
}

// Returns a reply's lines, including its last.
pub fn read_reply(edit connection: listener.Connection) -> List<Text> {
  var lines = List<Text>()
  loop {
    line = connection.read_line(256).utf8_lossy()
    lines.push(line)
    if line.bytes[0] is 'A'..='Z' { return lines }
  }
}

pub fn stop(take server: exec.Child) {
  if exec.stop(server, :term, 10s) is not :exited(0) { panic("the server didn't stop cleanly") }
}
