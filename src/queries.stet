// The hydrologists' side: a query is one line, and its reply is some lines and then a last one
// that begins with END, MORE or ERR. No query changes anything.
import cores
import net
import tasks
import time
import server/listener { EndReason }
import ./floods { Line }
import ./gauges { Gauge, Level, Name, Reading }
import ./nearest
import ./record { Span }
import ./ring { Count, PageNumber }
import ./state { database, State }

const max_line_size = 256

// A longer reply is sent in parts. Each but the last ends with MORE and the next reading's number.
// Tests pass a lower limit, to get parts from a small memory.
pub const max_reply_lines = 8_192
pub type LineLimit = Int where 1 <= it <= max_reply_lines

// A reply is worked out and sent a piece at a time, so that it can be given when the memory is
// full. A piece has so many lines, which is room for the readings of the largest page.
const piece_lines = ring.max_page_size
const send_size = 16 << 10

pub const options: listener.Options = listener.Options {
  idle_timeout: 5m,
  shutdown_timeout: 4s,
  memory_per_connection: 64 << 10,
}

// Both ends are included.
data Range { first: Count = 0, last: Count = ring.max_count } where first <= last

// What a query about one gauge asks for.
type Verb = coverage | record | floods

type Query = gauges | floods_alone | about(Verb, name: Text, Range)

// `listed` has the names in the list of gauges.
pub fn handle_connection(
  edit connection: listener.Connection,
  listed: Set<Name>,
  max_lines: LineLimit,
) {
  loop {
    connection.mark_idle()  // A shutdown doesn't wait for a connection that is between queries.
    line = connection.read_line(max_line_size)

    // A bad line closes the connection, since the client may be speaking some other protocol.
    query = parse(line) else return connection.send("ERR bad query\n")
    var unsent = ""
    answer(database.state(), listed, query, max_lines, text => {
      unsent.add(text)
      if unsent.size >= send_size { connection.send(replace(edit unsent, "")) }
    })

    connection.send(unsent)
  }
}

// The protocol has no message for the end of a connection.
pub fn send_goodbye(_socket: net.Conn, _reason: EndReason) {}

fn parse(line: [u8]) -> Query? {
  words = (try line.utf8()).words().list()
  match words {
    ["GAUGES"] => :gauges
    ["COVERAGE", name, ..] => :about(:coverage, name, try parse_range(words[2..]))
    ["RECORD", name, ..] => :about(:record, name, try parse_range(words[2..]))
    ["FLOODS"] => :floods_alone
    ["FLOODS", name, ..] => :about(:floods, name, try parse_range(words[2..]))
    else => none
  }
}

fn parse_range(words: [Str]) -> Range? {
  match words {
    [] => Range {}
    [first] => Range { first: try parse_count(first) }
    [first_word, last_word] => {
      first = try parse_count(first_word)
      last = try parse_count(last_word)
      if first <= last { Range { first, last } } else { none }
    }
    else => none
  }
}

fn parse_count(word: Str) -> Count? { Count.of(try word.parse_digits(10)) }

// Passes the reply's lines to `write`. All of its pieces come from the one state.
fn answer(
  state: State,
  listed: Set<Name>,
  query: Query,
  max_lines: LineLimit,
  write: fn(Str) fails EndReason,
) {
  match query {
    :gauges => list_gauges(state, write)
    :floods_alone => {
      for (_, line) in in_turns(() => retrievable_crests(state, listed)) { write(line) }
      write("END\n")
    }
    :about(verb, word, range) => {
      (name, gauge) = find_gauge(state, word) else return write("ERR unknown gauge\n")
      more_from = match verb {
        :coverage => list_coverage(state, name, gauge, range, max_lines, write)
        :record => list_record(state, name, gauge, range, max_lines, write)
        :floods => list_floods(state, name, gauge, range, max_lines, write)
      }

      write(if more_from is some(next) { "MORE {next}\n" } else { "END\n" })
    }
  }
}

// Does work that no limit on lines can limit, in turns with the gauges' calls.
inline fn in_turns<R: Copy + Owned>(work: pure fn() -> R allowing tasks.Pauses) -> R {
  cores.compute(work) else fail EndReason.aborted
}

// Lists up to `max_items` from reading `first` on, and returns the reading to go on from, if any.
// `list_piece` does the same for a few of them.
fn in_pieces(
  first: Count,
  max_items: Size,
  piece_size: Size,
  list_piece: fn(Count, Size) -> Count? fails EndReason,
) -> Count? {
  var next = first
  for done in 0..max_items by piece_size {
    next = try list_piece(next, min(piece_size, max_items - done))
  }

  next
}

fn find_gauge(state: State, word: Str) -> (Name, Gauge)? {
  name = try Name.of(word)
  gauge = try state.gauges.get(name)
  (name, gauge)
}

fn list_gauges(state: State, write: fn(Str) fails EndReason) {
  for row in state.gauges.all() {
    gauge = row.value()
    heard_at = to_the_second(gauge.heard_at)
    write("{row.key()} recorded {gauge.recorded} every {gauge.interval}s heard {heard_at}\n")
  }

  write("END\n")
}

// Returns a time and a line for each gauge that still holds a crest, with the one that will lose it
// soonest first. One that's off the list can't call, so it's left out, or it would come first for
// good. The sort needs every line at once, and frozen ones don't count toward a task's own memory.
fn retrievable_crests(state: State, listed: Set<Name>) -> List<(Int, Frozen<Text>)> {
  var found = List<(Int, Frozen<Text>)>()
  for row in state.gauges.all() {
    (name, gauge) = (row.key(), row.value())
    if not listed.has(name) { continue }
    flood = floods.first_retrievable(state, name, gauge) else continue
    crest = flood.crest else panic("a flood has a crest")
    line = "{name} {describe_flood_or_unknown(state, name, gauge, flood)}\n"
    found.push((until(gauge, crest.number).seconds(), Frozen.of(line)))
  }

  // The sort is stable, so those whose times are printed alike stay in the order of their names.
  found.sort_by(((seconds, _)) => seconds)
  found
}

fn list_floods(
  state: State,
  name: Name,
  gauge: Gauge,
  range: Range,
  max_lines: LineLimit,
  write: fn(Str) fails EndReason,
) -> Count? {
  in_pieces(range.first, max_lines, piece_lines, (first, limit) => {
    listing = in_turns(() => floods.listing(state, name, gauge, first, range.last, limit))
    for line in listing.lines {
      write("{describe_flood_or_unknown(state, name, gauge, line)}\n")
    }

    listing.more_from
  })
}

fn list_coverage(
  state: State,
  name: Name,
  gauge: Gauge,
  range: Range,
  max_lines: LineLimit,
  write: fn(Str) fails EndReason,
) -> Count? {
  in_pieces(range.first, max_lines, piece_lines, (first, limit) => {
    listing =
      in_turns(() => record.listing(state, name, gauge, :coverage, first, range.last, limit))
    for span in listing.spans { write("{describe(gauge, span)}\n") }
    listing.more_from
  })
}

// A saved span has a line for each reading, so each span counts as a page's worth of lines.
fn list_record(
  state: State,
  name: Name,
  gauge: Gauge,
  range: Range,
  max_lines: LineLimit,
  write: fn(Str) fails EndReason,
) -> Count? {
  size = gauge.memory.page_size
  in_pieces(range.first, max(max_lines / size, 1), piece_lines / size, (first, limit) => {
    listing = record.listing(state, name, gauge, :readings, first, range.last, limit)
    for span in listing.spans { write(describe_in_full(state, name, gauge, span)) }
    listing.more_from
  })
}

// A retrievable span's time is that of its oldest page.
fn describe(gauge: Gauge, span: Span) -> Text {
  line = "{span.first}-{span.end - 1} {span.status.name}"
  if span.status is not :retrievable { return line }

  "{line} until {to_the_second(until(gauge, span.first))}"
}

// The earliest that a retrievable reading will be overwritten.
fn until(gauge: Gauge, number: Count) -> Moment {
  gauge.heard_at + gauge.safe_for(number / gauge.memory.page_size)
}

// Returns a line for each reading of a saved span, and one line for any other span.
fn describe_in_full(state: State, name: Name, gauge: Gauge, span: Span) -> Text {
  match span.status {
    :lost | :retrievable => {
      peak = span.peak else return "{describe(gauge, span)}\n"
      "{describe(gauge, span)} peak {peak}{flood_mark(gauge, peak)}\n"
    }
    :saved => {
      saved = state.readings_of(name, span.first / gauge.memory.page_size)
      var lines = ""
      for number in span.first..span.end {
        reading = saved[number % gauge.memory.page_size]
        lines.add(
          "{number} saved {taken_at(reading)} {reading.level}{flood_mark(gauge, reading.level)}\n"
        )
      }

      lines
    }
  }
}

fn describe_flood_or_unknown(state: State, name: Name, gauge: Gauge, line: Line) -> Text {
  size = gauge.memory.page_size
  numbers = "{line.first}-{line.end - 1}"
  crest = line.crest else return "{numbers} unknown{dates(state, name, line.first / size)}"

  page = crest.number / size
  "{numbers} crest {crest.level} {crest.status.name}" + match crest.status {
    :saved => " {crest.number} {taken_at(state.readings_of(name, page)[crest.number % size])}"
    :retrievable => " until {to_the_second(until(gauge, crest.number))}{dates(state, name, page)}"
    :lost => dates(state, name, page)
  }
}

// Dates a run of unsaved readings that begins in `page`.
fn dates(state: State, name: Name, page: PageNumber) -> Text {
  (earlier, later) = nearest.saved_around(state, name, page)
  var text = ""
  if earlier is some(reading) { text.add(" after {taken_at(reading)}") }
  if later is some(reading) { text.add(" before {taken_at(reading)}") }
  text
}

fn taken_at(reading: Reading) -> Text { to_the_second(Moment.from_seconds(reading.time)) }

fn flood_mark(gauge: Gauge, level: Level) -> Str {
  if gauge.is_flood(level) { " flood" } else { "" }
}

fn to_the_second(moment: Moment) -> Text { time.Timestamp.of(moment).format_fixed(0) }
