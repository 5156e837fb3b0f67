// Works out the reply to a query, a piece at a time. A reply is some lines, and then a last one
// that begins with END, MORE or ERR.
import cores
import tasks
import server/listener { EndReason }
import ./floods
import ./gauges { Gauge, Name }
import ./queries { Query, Range }
import ./record
import ./ring { Count }
import ./state { State }
import ./wording

// A longer reply is sent in parts. Each but the last ends with MORE and the next reading's number.
// Tests pass a lower limit, to get parts from a small memory.
pub const max_reply_lines = 8_192
pub type LineLimit = Int where 1 <= it <= max_reply_lines

// A reply is worked out and sent a piece at a time, so that it can be given when the memory is
// full. A piece has so many lines, which is room for the readings of the largest page.
const piece_lines = ring.max_page_size

// Passes the reply's lines to `write`. All of its pieces come from the one state.
pub fn answer(
  state: State,
  listed: Set<Name>,
  query: Query,
  max_lines: LineLimit,
  write: fn(Str) fails EndReason,
) {
  match query {
    :gauges => list_gauges(state, write)
    :floods_alone => {
      for (_, line) in in_turns(() => retrievable_crests(state, listed)) { write(line) }
      write("END\n")
    }
    :about(verb, word, range) => {
      (name, gauge) = find_gauge(state, word) else return write("ERR unknown gauge\n")
      more_from = match verb {
        :coverage => list_coverage(state, name, gauge, range, max_lines, write)
        :record => list_record(state, name, gauge, range, max_lines, write)
        :floods => list_floods(state, name, gauge, range, max_lines, write)
      }

      write(if more_from is some(next) { "MORE {next}\n" } else { "END\n" })
    }
  }
}

fn find_gauge(state: State, word: Str) -> (Name, Gauge)? {
  name = try Name.of(word)
  gauge = try state.gauges.get(name)
  (name, gauge)
}

fn list_gauges(state: State, write: fn(Str) fails EndReason) {
  for row in state.gauges.all() { write(wording.gauge_line(row.key(), row.value())) }
  write("END\n")
}

// Returns a time and a line for each gauge that still holds a crest, with the one that will lose it
// soonest first. One that's off the list can't call, so it's left out, or it would come first for
// good. The sort needs every line at once, and frozen ones don't count toward a task's own memory.
fn retrievable_crests(state: State, listed: Set<Name>) -> List<(Int, Frozen<Text>)> {
  var found = List<(Int, Frozen<Text>)>()
  for row in state.gauges.all() {
    (name, gauge) = (row.key(), row.value())
    if not listed.has(name) { continue }
    flood = floods.first_retrievable(state, name, gauge) else continue
    crest = flood.crest else panic("a flood has a crest")
    line = "{name} {wording.floods_line(state, name, gauge, flood)}"
    found.push((wording.until(gauge, crest.number).seconds(), Frozen.of(line)))
  }

  // The sort is stable, so those whose times are printed alike stay in the order of their names.
  found.sort_by(((seconds, _)) => seconds)
  found
}

fn list_coverage(
  state: State,
  name: Name,
  gauge: Gauge,
  range: Range,
  max_lines: LineLimit,
  write: fn(Str) fails EndReason,
) -> Count? {
  in_pieces(range.first, max_lines, piece_lines, (first, limit) => {
    listing =
      in_turns(() => record.listing(state, name, gauge, :coverage, first, range.last, limit))
    for span in listing.spans { write(wording.coverage_line(gauge, span)) }
    listing.more_from
  })
}

// A saved span has a line for each reading, so each span counts as a page's worth of lines.
fn list_record(
  state: State,
  name: Name,
  gauge: Gauge,
  range: Range,
  max_lines: LineLimit,
  write: fn(Str) fails EndReason,
) -> Count? {
  size = gauge.memory.page_size
  in_pieces(range.first, max(max_lines / size, 1), piece_lines / size, (first, limit) => {
    listing = record.listing(state, name, gauge, :readings, first, range.last, limit)
    for span in listing.spans { write(wording.record_lines(state, name, gauge, span)) }
    listing.more_from
  })
}

fn list_floods(
  state: State,
  name: Name,
  gauge: Gauge,
  range: Range,
  max_lines: LineLimit,
  write: fn(Str) fails EndReason,
) -> Count? {
  in_pieces(range.first, max_lines, piece_lines, (first, limit) => {
    listing = in_turns(() => floods.listing(state, name, gauge, first, range.last, limit))
    for line in listing.lines { write(wording.floods_line(state, name, gauge, line)) }
    listing.more_from
  })
}

// Lists up to `max_items` from reading `first` on, and returns the reading to go on from, if any.
// `list_piece` does the same for a few of them.
fn in_pieces(
  first: Count,
  max_items: Size,
  piece_size: Size,
  list_piece: fn(Count, Size) -> Count? fails EndReason,
) -> Count? {
  var next = first
  for done in 0..max_items by piece_size {
    next = try list_piece(next, min(piece_size, max_items - done))
  }

  next
}

// Does work that no limit on lines can limit, in turns with the gauges' calls.
inline fn in_turns<R: Copy + Owned>(work: pure fn() -> R allowing tasks.Pauses) -> R {
  cores.compute(work) else fail EndReason.aborted
}
