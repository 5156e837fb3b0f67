// These tests run the real main on a simulated network, disk and clock.
import server/scenarios { checkpoint, send_sigterm, write_bytes }

with scenarios

fn with_server(scenario: fn()) {
  scenarios.run(main, settings: ["--queries", "127.0.0.1:8090", "--data", "data"], scenario)
}

// Sends a hydrologist's query on the named connection, and returns the lines of the reply.
fn ask(query: Str, connection: Str = "desk") -> List<Text> {
  write_bytes(connection, "{query}\n", 1s).bytes().utf8_lossy().lines().map(line => "{line}")
}

test "a line that isn't a query closes the connection" {
  with_server(() => {
    reply = write_bytes("stranger", "HELLO\nGAUGES\n", 1s)
    expect reply.bytes() == "ERR bad query\n"
    expect reply.is_closed()
  })
}

test "a shutdown doesn't wait for an idle hydrologist" {
  with_server(() => {
    expect ask("GAUGES") == ["END"]
    since = checkpoint()
    send_sigterm()
    expect since.exit_codes() == [0] and checkpoint().at - since.at < 1000
  })
}
