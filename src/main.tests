// A scene runs the real main on a simulated network, disk and clock. This file launches each scene,
// and tests how the server starts and stops. The other scenes are in scenes/.
import server/scenarios { checkpoint, send_sigterm, start }
import ./scenes/actors { ask }

with scenarios

const arguments = "--calls 127.0.0.1:8091 --queries 127.0.0.1:8090 --gauges gauges.json --data data"

pub fn key_of(id: Int) -> Text { "the secret key of gauge {id}" }

pub fn entry(id: Int, name: Str, key: Str, flood_level: Int = 2_000) -> Text {
  "\{\"id\": {id}, \"name\": \"{name}\", \"key\": \"{key}\", \"flood_level\": {flood_level}}"
}

// The entry of gauge 1, with `wanted` as the JSON of its stretch.
pub fn entry_wanting(name: Str, wanted: Str) -> Text {
  "{entry(1, name, key_of(1)).trim_suffix("}")}, \"wanted\": {wanted}}"
}

fn weir_and_ford() -> List<Text> { [entry(1, "weir", key_of(1)), entry(2, "ford", key_of(2))] }

fn main_with_limit(max_lines: LineLimit) -> u8 {
  run(max_lines) catch _ { return 1 }
  0
}

// Runs a scene against a fresh server, whose list of gauges has these entries. A limit on a reply's
// lines gets parts from a small memory.
pub fn with_server(
  entries: [Text] = weir_and_ford(),
  flags: Str = "",
  max_lines: LineLimit? = none,
  autostart: Bool = true,
  scene: fn(),
) {
  command = "{arguments} {flags}"
  list = "[{entries.join(", ")}]"
  settings = command.words().list()
  files: [(Str, [u8]); 1] = [("gauges.json", list)]
  match max_lines {
    none => scenarios.run(main, autostart, settings, files, scene)
    some(limit) => scenarios.run(() => main_with_limit(limit), autostart, settings, files, scene)
  }
}

pub fn restart_with(entries: [Text]) {
  send_sigterm()
  scenarios.write_file("gauges.json", "[{entries.join(", ")}]")
  start([])
}

pub fn restart_wanting(name: Str, first: Int, last: Int) {
  restart_with([entry_wanting(name, "\{\"first\": {first}, \"last\": {last}}")])
}

test "a shutdown doesn't wait for an idle hydrologist" {
  with_server(() => {
    expect ask("GAUGES") == ["END"]
    since = checkpoint()
    send_sigterm()
    expect since.exit_codes() == [0] and checkpoint().at - since.at < 1000
  })
}

test "a second server on the same data exits with code 3, and the first carries on" {
  with_server(() => {
    on_other_ports = arguments.replace(":809", ":909")
    expect scenarios.run_command(on_other_ports).exit_code == 3
    expect ask("GAUGES") == ["END"]
  })
}

test "the server doesn't start with a bad list of gauges" {
  (second, complaint) = each(
    (entry(1, "ford", key_of(2)), "two gauges have the id 1"),
    (entry(2, "weir", key_of(2)), "two gauges have the name"),
    (entry(2, "ford", key_of(1)), "has the same key as another gauge"),
    (entry(2, "ford", "short"), "is under 16 bytes"),
    (entry(2, "Old Ford", key_of(2)), "lower-case letters, digits or dashes"),
  )
  with_server([entry(1, "weir", key_of(1)), second], autostart: false, () => {
    ran = scenarios.run_command(arguments)
    expect ran.exit_code == 2 and ran.stderr.contains(complaint)
    expect not ran.stderr.contains("secret key") and not ran.stderr.contains("short")
  })
}

test "the server doesn't start with a bad stretch" {
  (wanted, complaint) = each(
    (`{"first": 5, "last": 4}`, "first can't be above its last"),
    (`{"first": 5}`, "last is needed"),
    (`{"last": 5}`, "first is needed"),
    (`{"first": -1, "last": 4}`, "first must be 0 to 4294967295"),
    (`{"first": 0, "last": 4294967296}`, "last must be 0 to 4294967295"),
    (`{"first": 1.5, "last": 4}`, "first must be a whole number"),
    (`{"first": "1", "last": 4}`, "first must be a whole number"),
  )
  with_server([entry_wanting("weir", wanted)], autostart: false, () => {
    ran = scenarios.run_command(arguments)
    expect ran.exit_code == 2 and ran.stderr.contains(complaint)
    expect not ran.stderr.contains("secret key")
  })
}
