// What the gauges and the hydrologists do in a scene.
import sha256
import tasks
import time
import server/scenarios { udp_connect_to, write_bytes }
import /demo/simulated { Answer, Gauge, Reading }
import /src/main { key_of }

// A reading's time is its number in hours from 2026-03-01T00:00:00Z, whatever rate its gauge
// reports, so one that's misfiled is noticed. The gauge's clock may be so many seconds ahead.
pub fn reading_at(number: Int, level: u16, ahead: Int = 0) -> Reading {
  Reading { time: u32(1_772_323_200 + number * 3_600 + ahead), level }
}

// Records so many readings at one level, apart from those that are given by their numbers.
pub fn add(edit gauge: Gauge, count: Int, level: u16 = 500, except: [(Int, u16)] = []) {
  for number in Int(gauge.recorded)..gauge.recorded + count {
    gauge.record(reading_at(number, except.first_where(it => it.0 == number)?.1 else level))
  }
}

// It has 8 slots of 4 readings, and takes one a minute.
pub fn new_gauge(id: u32 = 1) -> Gauge {
  var gauge = Gauge(id, key_of(id), slots: 8, page_size: 4)
  gauge.interval = 60
  gauge
}

// Its readings are 500, apart from those that are given by their numbers.
pub fn gauge_with(count: Int, levels: [(Int, u16)], interval: u32 = 21_600) -> Gauge {
  var gauge = new_gauge()
  gauge.interval = interval
  add(edit gauge, count, except: levels)
  gauge
}

// It holds pages 2 to 9, of which 6 and 7 are floods, and 7 is the higher.
pub fn flooded_gauge(id: u32 = 1) -> Gauge {
  var gauge = new_gauge(id)
  add(edit gauge, 24)
  add(edit gauge, 4, level: 2_100)
  add(edit gauge, 4, level: 2_900)
  add(edit gauge, 6)
  gauge
}

pub fn signed(bytes: [u8], id: Int) -> List<u8> {
  concat([bytes, sha256.hmac(key_of(id), bytes).to_send()[..]])
}

// Sends a datagram on the named link, and returns the reply, which is empty if there isn't one.
pub fn transmit(datagram: [u8], link: Str = "radio") -> List<u8> {
  udp_connect_to(link, 8091)
  write_bytes(link, datagram, 200ms).bytes()
}

// Sends copies of a datagram, all at once.
pub fn send_burst(datagram: [u8], copies: Int = 500) {
  :ok(socket) = Udp.connect("127.0.0.1", 8091) else panic("there's no socket")
  for _ in 0..copies { expect Udp.write(socket, datagram) is :sent }
}

// A page takes a second to send.
fn summarize_within(edit gauge: Gauge, time_left: Duration, link: Str = "radio") -> Answer? {
  var reply = transmit(gauge.summary(u32(time_left.ms()), 1_000), link)
  while not reply.is_empty() {
    if gauge.read_answer(reply) is some(answer) { return answer }
    reply = transmit([], link)  // That was a late answer to an earlier summary.
  }

  none
}

// Sends a summary that has time for so many pages.
pub fn summarize(edit gauge: Gauge, pages: Int, link: Str = "radio") -> Answer? {
  summarize_within(edit gauge, 1s * pages, link)
}

pub fn asked_for_within(edit gauge: Gauge, time_left: Duration, link: Str = "radio") -> List<Int> {
  some(:request(asked)) =
    summarize_within(edit gauge, time_left, link) else panic("there's no request")
  asked.map(it => Int(it.trip) * 8 + it.slot)
}

// Returns the numbers of the pages that a summary is answered with.
pub fn asked_for(edit gauge: Gauge, pages: Int, link: Str = "radio") -> List<Int> {
  asked_for_within(edit gauge, 1s * pages, link)
}

pub fn send_page(gauge: Gauge, page: Int, link: Str = "radio") {
  expect transmit(gauge.page(u16(page % 8)), link).is_empty()
}

// Makes a call that has time for so many pages, and returns those that it was asked for.
pub fn call(edit gauge: Gauge, pages: Int, link: Str = "radio") -> List<Int> {
  var asked = List<Int>()
  loop {
    batch = asked_for(edit gauge, pages - asked.size, link)
    if batch.is_empty() { return asked }
    for page in batch { send_page(gauge, page, link) }
    asked.extend(batch)
  }
}

// Waits for a new second to begin, so that a datagram that's sent at once arrives within it.
pub fn next_second() -> Int {
  _ = tasks.sleep(1s - Duration.from_ms(Clock.now().ms() % 1_000))
  Clock.now().seconds()
}

// Sends a summary with no time for pages, and returns the second in which it arrived.
pub fn report(edit gauge: Gauge) -> Int {
  heard_at = next_second()
  expect asked_for(edit gauge, 0) == []
  heard_at
}

// Sends a hydrologist's query on the named connection, and returns the lines of the reply.
pub fn ask(query: Str, connection: Str = "desk") -> List<Text> {
  write_bytes(connection, "{query}\n", 1s).bytes().utf8_lossy().lines().map(line => "{line}")
}

// Returns a gauge's coverage, without the predicted times.
pub fn coverage(name: Str = "weir", connection: Str = "desk") -> Text {
  ask("COVERAGE {name}", connection).map(line => line.cut_text(" until").0).join(", ")
}

pub fn date(seconds: Int) -> Text {
  time.Timestamp.of(Moment.from_seconds(seconds)).format_fixed(0)
}

pub fn until(heard_at: Int, hours: Int) -> Text { "until {date(heard_at + hours * 3_600)}" }

// So many readings, and one of the slots of a `new_gauge`, for tests that generate them.
pub type Burst = Int where 1 <= it <= 40
pub type Slot = Int where 0 <= it < 8
