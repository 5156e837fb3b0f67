// These tests run the real main on a simulated network, disk and clock.
import server/scenarios { checkpoint, send_sigterm, udp_connect_to, write_bytes }
import /demo/simulated { Answer, Gauge, Reading }

with scenarios

const arguments = "--calls 127.0.0.1:8091 --queries 127.0.0.1:8090 --gauges gauges.json --data data"

fn entry(id: Int, name: Str, key: Str) -> Text {
  `{"flood_level": 2000, ` + "\"id\": {id}, \"name\": \"{name}\", \"key\": \"{key}\"" + `}`
}

fn key_of(id: Int) -> Text { "the secret key of gauge {id}" }

fn with_server(scenario: fn()) {
  gauges = "[{entry(1, "weir", key_of(1))}, {entry(2, "ford", key_of(2))}]"
  scenarios.run(
    main,
    settings: arguments.words().list(),
    files: [("gauges.json", gauges)],
    scenario,
  )
}

// Sends a hydrologist's query on the named connection, and returns the lines of the reply.
fn ask(query: Str, connection: Str = "desk") -> List<Text> {
  write_bytes(connection, "{query}\n", 1s).bytes().utf8_lossy().lines().map(line => "{line}")
}

// It has 8 slots of 4 readings, and takes one a minute.
fn new_gauge(id: u32 = 1) -> Gauge {
  var gauge = Gauge(id, key_of(id), slots: 8, page_size: 4)
  gauge.interval = 60
  gauge
}

// A reading's time is its number in minutes, so one that's misfiled is noticed.
fn Gauge.add(edit self, count: Int, level: u16 = 500) {
  for _ in 0..count { @record(Reading { time: @recorded * 60, level }) }
}

// Sends a datagram on the named link, and returns the reply, which is empty if there isn't one.
fn transmit(datagram: [u8], link: Str = "radio") -> List<u8> {
  udp_connect_to(link, 8091)
  write_bytes(link, datagram, 200ms).bytes()
}

// Sends a summary that has time for so many pages.
fn Gauge.summarize(edit self, pages: Int, link: Str = "radio") -> Answer? {
  reply = transmit(@summary(u32(pages * 1_000), 1_000), link)
  @read_answer(reply)
}

// Returns the numbers of the pages that a summary is answered with.
fn Gauge.wanted(edit self, pages: Int, link: Str = "radio") -> List<Int> {
  some(:request(wanted)) = @summarize(pages, link) else panic("there's no request")
  wanted.map(it => Int(it.trip) * 8 + it.slot)
}

fn Gauge.send_page(self, page: Int, link: Str = "radio") {
  expect transmit(@page(u16(page % 8)), link).is_empty()
}

// Makes a call that has time for so many pages, and returns those that it was asked for.
fn Gauge.call(edit self, pages: Int, link: Str = "radio") -> List<Int> {
  var asked = List<Int>()
  loop {
    batch = @wanted(pages - asked.size, link)
    if batch.is_empty() { return asked }
    for page in batch { @send_page(page, link) }
    asked.extend(batch)
  }
}

// It holds pages 2 to 9, of which 6 and 7 are floods, and 7 is the higher.
fn flooded_gauge(id: u32 = 1) -> Gauge {
  var gauge = new_gauge(id)
  gauge.add(24)
  gauge.add(4, level: 2_100)
  gauge.add(4, level: 2_900)
  gauge.add(6)
  gauge
}

test "short calls fetch the floods, then the oldest pages, and nothing twice" {
  with_server(() => {
    var gauge = flooded_gauge()
    expect gauge.call(3) == [7, 6, 2]
    expect gauge.call(0) == []
    expect gauge.call(100) == [3, 4, 5, 8, 9]
    expect gauge.call(100) == []

    gauge.add(1)
    expect gauge.call(100) == [9]
  })
}

test "a faster rate puts a flood in danger, and so ahead of a higher one" {
  with_server(() => {
    // Page 6 has 18 readings to go, and page 7 has 22.
    var gauge = flooded_gauge()
    gauge.interval = 10_000
    expect gauge.wanted(1) == [7]
    gauge.interval = 9_000
    expect gauge.wanted(1) == [6]
  })
}

test "a flood page that's lost on the way is asked for again in the same call" {
  with_server(() => {
    var gauge = flooded_gauge()
    expect gauge.wanted(6) == [7, 6, 2]
    for page in [6, 2] { gauge.send_page(page) }
    expect gauge.wanted(3) == [7, 3]
  })
}

test "a stranger gets no reply, and changes nothing" {
  with_server(() => {
    var forger = each(Gauge(1, key_of(2), 8, 4), Gauge(3, key_of(3), 8, 4))
    forger.add(100)
    expect transmit(forger.summary(9_000, 1_000)).is_empty()
    expect transmit(forger.page(0)).is_empty() and transmit("GMR1").is_empty()
    expect ask("GAUGES") == ["END"]
  })
}

test "a copy of a summary is ignored, and a late one or another memory's is refused" {
  with_server(() => {
    var gauge = flooded_gauge()
    summary = gauge.summary(9_000, 1_000)
    expect not transmit(summary).is_empty()
    expect transmit(summary).is_empty()

    var earlier = new_gauge()
    earlier.add(5)
    expect earlier.summarize(9) == :refusal(2)

    gauge.memory_id = 2
    expect gauge.summarize(9) == :refusal(1)
  })
}

test "a line that isn't a query closes the connection" {
  with_server(() => {
    reply = write_bytes("stranger", "HELLO\nGAUGES\n", 1s)
    expect reply.bytes() == "ERR bad query\n"
    expect reply.is_closed()
  })
}

test "a shutdown doesn't wait for an idle hydrologist" {
  with_server(() => {
    expect ask("GAUGES") == ["END"]
    since = checkpoint()
    send_sigterm()
    expect since.exit_codes() == [0] and checkpoint().at - since.at < 1000
  })
}

test "the server doesn't start with a bad list of gauges" {
  (second, complaint) = each(
    (entry(1, "ford", key_of(2)), "two gauges have the id 1"),
    (entry(2, "weir", key_of(2)), "two gauges have the name"),
    (entry(2, "ford", key_of(1)), "has the same key as another gauge"),
    (entry(2, "ford", "short"), "is under 16 bytes"),
    (entry(2, "Old Ford", key_of(2)), "lower-case letters, digits or dashes"),
  )
  gauges = "[{entry(1, "weir", key_of(1))}, {second}]"
  scenarios.run(main, autostart: false, files: [("gauges.json", gauges)], () => {
    ran = scenarios.run_command(arguments)
    expect ran.exit_code == 2 and ran.stderr.contains(complaint)
  })
}
