// These tests run the real main on a simulated network, disk and clock.
import server/scenarios { checkpoint, send_sigterm, write_bytes }

with scenarios

const arguments: List<Str> = [
  "--queries", "127.0.0.1:8090", "--gauges", "gauges.json", "--data", "data",
]

fn entry(id: Int, name: Str, key: Str) -> Text {
  `{"flood_level": 2000, ` + "\"id\": {id}, \"name\": \"{name}\", \"key\": \"{key}\"" + `}`
}

fn key_of(id: Int) -> Text { "the secret key of gauge {id}" }

fn with_server(scenario: fn()) {
  gauges = "[{entry(1, "weir", key_of(1))}, {entry(2, "ford", key_of(2))}]"
  scenarios.run(main, settings: arguments, files: [("gauges.json", gauges)], scenario)
}

// Sends a hydrologist's query on the named connection, and returns the lines of the reply.
fn ask(query: Str, connection: Str = "desk") -> List<Text> {
  write_bytes(connection, "{query}\n", 1s).bytes().utf8_lossy().lines().map(line => "{line}")
}

test "a line that isn't a query closes the connection" {
  with_server(() => {
    reply = write_bytes("stranger", "HELLO\nGAUGES\n", 1s)
    expect reply.bytes() == "ERR bad query\n"
    expect reply.is_closed()
  })
}

test "a shutdown doesn't wait for an idle hydrologist" {
  with_server(() => {
    expect ask("GAUGES") == ["END"]
    since = checkpoint()
    send_sigterm()
    expect since.exit_codes() == [0] and checkpoint().at - since.at < 1000
  })
}

test "the server doesn't start with a bad list of gauges" {
  (second, complaint) = each(
    (entry(1, "ford", key_of(2)), "two gauges have the id 1"),
    (entry(2, "weir", key_of(2)), "two gauges have the name"),
    (entry(2, "ford", key_of(1)), "has the same key as another gauge"),
    (entry(2, "ford", "short"), "is under 16 bytes"),
    (entry(2, "Old Ford", key_of(2)), "lower-case letters, digits or dashes"),
  )
  gauges = "[{entry(1, "weir", key_of(1))}, {second}]"
  scenarios.run(main, autostart: false, files: [("gauges.json", gauges)], () => {
    ran = scenarios.run_command(arguments.join(" "))
    expect ran.exit_code == 2 and ran.stderr.contains(complaint)
  })
}
