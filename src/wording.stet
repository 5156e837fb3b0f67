// Words the lines that list gauges, readings and floods. Each ends with a newline.
import time
import ./floods { Line }
import ./gauges { Gauge, Level, Name, Reading }
import ./nearest
import ./record { Span }
import ./ring { Count, PageNumber }
import ./state { State }

// A line of GAUGES.
pub fn gauge_line(name: Name, gauge: Gauge) -> Text {
  heard_at = to_the_second(gauge.heard_at)
  "{name} recorded {gauge.recorded} every {gauge.interval}s heard {heard_at}\n"
}

// A line of COVERAGE.
pub fn coverage_line(gauge: Gauge, span: Span) -> Text { "{describe(gauge, span)}\n" }

// RECORD has a line for each reading of a saved span, and one line for any other span.
pub fn record_lines(state: State, name: Name, gauge: Gauge, span: Span) -> Text {
  match span.status {
    :lost | :retrievable => {
      peak = span.peak else return coverage_line(gauge, span)
      "{describe(gauge, span)} peak {peak}{flood_mark(gauge, peak)}\n"
    }
    :saved => {
      saved = state.readings_of(name, span.first / gauge.memory.page_size)
      var lines = ""
      for number in span.first..span.end {
        reading = saved[number % gauge.memory.page_size]
        lines.add(
          "{number} saved {taken_at(reading)} {reading.level}{flood_mark(gauge, reading.level)}\n"
        )
      }

      lines
    }
  }
}

// A line of FLOODS, which is for a flood or a run of unknown readings.
pub fn floods_line(state: State, name: Name, gauge: Gauge, line: Line) -> Text {
  size = gauge.memory.page_size
  numbers = "{line.first}-{line.end - 1}"
  crest = line.crest else return "{numbers} unknown{dates(state, name, line.first / size)}\n"

  page = crest.number / size
  when = match crest.status {
    :saved => " {crest.number} {taken_at(state.readings_of(name, page)[crest.number % size])}"
    :retrievable => " until {to_the_second(until(gauge, crest.number))}{dates(state, name, page)}"
    :lost => dates(state, name, page)
  }

  "{numbers} crest {crest.level} {crest.status.name}{when}\n"
}

// The earliest that a retrievable reading will be overwritten.
pub fn until(gauge: Gauge, number: Count) -> Moment {
  gauge.heard_at + gauge.safe_for(number / gauge.memory.page_size)
}

// A retrievable span's time is that of its oldest page.
fn describe(gauge: Gauge, span: Span) -> Text {
  line = "{span.first}-{span.end - 1} {span.status.name}"
  if span.status is not :retrievable { return line }

  "{line} until {to_the_second(until(gauge, span.first))}"
}

// Dates a run of unsaved readings that begins in `page`.
fn dates(state: State, name: Name, page: PageNumber) -> Text {
  (earlier, later) = nearest.saved_around(state, name, page)
  var text = ""
  if earlier is some(reading) { text.add(" after {taken_at(reading)}") }
  if later is some(reading) { text.add(" before {taken_at(reading)}") }
  text
}

fn taken_at(reading: Reading) -> Text { to_the_second(Moment.from_seconds(reading.time)) }

fn flood_mark(gauge: Gauge, level: Level) -> Str {
  if gauge.is_flood(level) { " flood" } else { "" }
}

fn to_the_second(moment: Moment) -> Text { time.Timestamp.of(moment).format_fixed(0) }
