// The hydrologists' side: a query is one line, and its reply is some lines and then a last one
// that begins with END, MORE or ERR. No query changes anything.
import net
import time
import server/listener
import ./gauges { Gauge, Level, Name, Reading }
import ./record { Detail, Span }
import ./ring { Count }
import ./state { database, State }

const max_line_size = 256

// A longer record is sent in parts. Each but the last ends with MORE and the next reading's number.
// Tests pass a lower limit, to get parts from a small memory.
pub const max_record_lines = 8_192
pub type LineLimit = Int where 1 <= it <= max_record_lines

const max_record_bytes = 100 * max_record_lines

pub const options: listener.Options = listener.Options { idle_timeout: 5m, shutdown_timeout: 4s }

// Both ends are included.
data Range { first: Count = 0, last: Count = ring.max_count } where first <= last

type Query = gauges | record(Detail, name: Text, Range)

pub fn handle_connection(edit connection: listener.Connection, max_lines: LineLimit) {
  loop {
    connection.mark_idle()  // A shutdown doesn't wait for a connection that is between queries.
    line = connection.read_line(max_line_size)

    // A bad line closes the connection, since the client may be speaking some other protocol.
    query = parse(line) else return connection.send("ERR bad query\n")
    connection.reserve_memory(max_record_bytes)
    reply = answer(database.state(), query, max_lines)
    connection.send(reply)
  }
}

// The protocol has no message for the end of a connection.
pub fn send_goodbye(_socket: net.Conn, _reason: listener.EndReason) {}

fn parse(line: [u8]) -> Query? {
  words = (try line.utf8()).words().list()
  match words {
    ["GAUGES"] => :gauges
    ["COVERAGE", name, ..] => :record(:coverage, name, try parse_range(words[2..]))
    ["RECORD", name, ..] => :record(:readings, name, try parse_range(words[2..]))
    else => none
  }
}

fn parse_range(words: [Str]) -> Range? {
  match words {
    [] => Range {}
    [first] => Range { first: try parse_count(first) }
    [first_word, last_word] => {
      first = try parse_count(first_word)
      last = try parse_count(last_word)
      if first <= last { Range { first, last } } else { none }
    }
    else => none
  }
}

fn parse_count(word: Str) -> Count? { Count.of(try word.parse_digits(10)) }

fn answer(state: State, query: Query, max_lines: LineLimit = max_record_lines) -> Text {
  match query {
    :gauges => list_gauges(state)
    :record(detail, word, range) => {
      name = Name.of(word) else return "ERR unknown gauge\n"
      gauge = state.gauges.get(name) else return "ERR unknown gauge\n"
      list_record(state, name, gauge, detail, range, max_lines)
    }
  }
}

fn list_gauges(state: State) -> Text {
  var reply = ""
  for row in state.gauges.all() {
    gauge = row.value()
    reply.add("{row.key()} recorded {gauge.recorded} every {gauge.interval}s")
    reply.add(" heard {to_the_second(gauge.heard_at)}\n")
  }

  reply + "END\n"
}

fn list_record(
  state: State,
  name: Name,
  gauge: Gauge,
  detail: Detail,
  range: Range,
  max_lines: LineLimit,
) -> Text {
  lines_per_span = match detail {
    :coverage => 1
    :readings => gauge.memory.page_size
  }

  max_spans = max(max_lines / lines_per_span, 1)
  listing = record.listing(state, name, gauge, detail, range.first, range.last, max_spans)
  lines = listing.spans.map(span => match detail {
    :coverage => "{describe(gauge, span)}\n"
    :readings => describe_in_full(state, name, gauge, span)
  })

  lines.join("") + if listing.more_from is some(next) { "MORE {next}\n" } else { "END\n" }
}

// A retrievable span's time is that of its oldest page.
fn describe(gauge: Gauge, span: Span) -> Text {
  line = "{span.first}-{span.end - 1} {span.status.name}"
  if span.status is not :retrievable { return line }

  page = span.first / gauge.memory.page_size
  "{line} until {to_the_second(gauge.heard_at + gauge.safe_for(page))}"
}

// Returns a line for each reading of a saved span, and one line for any other span.
fn describe_in_full(state: State, name: Name, gauge: Gauge, span: Span) -> Text {
  match span.status {
    :lost | :retrievable => {
      peak = span.peak else return "{describe(gauge, span)}\n"
      "{describe(gauge, span)} peak {peak}{flood_mark(gauge, peak)}\n"
    }
    :saved => {
      page = span.first / gauge.memory.page_size
      saved = state.pages.get((name, page)) else panic("a saved span has a page")
      var lines = ""
      for number in span.first..span.end {
        Reading { time: seconds, level } = saved.readings[number % gauge.memory.page_size]
        taken_at = to_the_second(Moment.from_seconds(seconds))
        lines.add("{number} saved {taken_at} {level}{flood_mark(gauge, level)}\n")
      }

      lines
    }
  }
}

fn flood_mark(gauge: Gauge, level: Level) -> Str {
  if gauge.is_flood(level) { " flood" } else { "" }
}

fn to_the_second(moment: Moment) -> Text { time.Timestamp.of(moment).format_fixed(0) }
