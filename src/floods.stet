// Finds a gauge's floods, and the runs of readings in which one may have passed unseen. Like a
// status, a flood is never stored, so it follows late pages and a new flood level.
import ./gauges { Gauge, Level, Name }
import ./record { Status }
import ./ring { Count, PageNumber }
import ./state { State }

// A reading is unknown unless it's saved or a peak covers it. Otherwise it goes by its page's
// height.
type Kind = unknown | low | flood

// The readings from `first` up to `end`, which isn't included.
data Run { first: Count, end: Count, kind: Kind } where first < end

// If it isn't saved, `number` is the first of the unsaved readings in which it lies.
pub data Crest { level: Level, status: Status, number: Count }

// A flood, or if it has no crest, a run of unknown readings.
pub data Line { first: Count, end: Count, crest: Crest? } where first < end

// What one reply lists, and the reading to ask from again if that isn't all of its range.
pub data Listing { lines: List<Line>, more_from: Count? }

// Returns the floods and unknown runs that overlap the readings from `first` to `last`, which is
// included. Each is whole, so the work can be as long as the record.
pub fn listing(
  state: State,
  name: Name,
  gauge: Gauge,
  first: Count,
  last: Count,
  max_lines: Size,
) -> Listing {
  require max_lines >= 1

  end = min(last + 1, gauge.recorded)
  var lines = List<Line>(), next = first
  while next < end {
    part = part_at(state, name, gauge, next)
    if part.kind is :low {
      next = part.end
      continue
    }

    if lines.size == max_lines { return Listing { lines, more_from: next } }

    line = line_around(state, name, gauge, part)
    lines.push(line)
    next = line.end
  }

  Listing { lines, more_from: none }
}

// Returns a gauge's first flood whose crest can still be fetched.
pub fn first_retrievable(state: State, name: Name, gauge: Gauge) -> Line? {
  // Such a flood overlaps the gauge's memory, though it may begin long before.
  oldest_held = gauge.memory.held_pages(gauge.recorded).first * gauge.memory.page_size
  held = listing(state, name, gauge, oldest_held, ring.max_count, max_lines: ring.max_count)
  held.lines.first_where(line => line.crest?.status == :retrievable)
}

fn line_around(state: State, name: Name, gauge: Gauge, part: Run) -> Line {
  var first = part.first, end = part.end
  while first > 0 {
    before = part_at(state, name, gauge, first - 1)
    if before.kind != part.kind { break }
    first = before.first
  }

  while end < gauge.recorded {
    after = part_at(state, name, gauge, end)
    if after.kind != part.kind { break }
    end = after.end
  }

  crest: Crest? = if part.kind is :flood { crest_of(state, name, gauge, first, end) } else { none }
  Line { first, end, crest }
}

// Returns some readings around `number` that are of its kind. If it's known, they're the known
// readings of its page. If not, they take in any number of pages of which nothing is known.
fn part_at(state: State, name: Name, gauge: Gauge, number: Count) -> Run {
  require number < gauge.recorded

  size = gauge.memory.page_size
  page = number / size
  known = known_of(state, name, gauge, page)
  if known is some(it) and number < it.end {
    kind: Kind = if gauge.is_flood(it.top.level) { :flood } else { :low }
    return Run { first: page * size, end: it.end, kind }
  }

  first = if known is some(it) {
    it.end
  } else if state.previous_known_page(name, gauge, page) is some(previous) {
    (previous + 1) * size
  } else {
    0
  }

  next = state.next_known_page(name, gauge, page) else ring.max_count
  Run { first, end: min(next * size, gauge.recorded), kind: :unknown }
}

// A page's known readings are its first ones, up to `end`. The level of `top` is its height.
data Known { end: Count, top: Crest }

fn known_of(state: State, name: Name, gauge: Gauge, page: PageNumber) -> Known? {
  size = gauge.memory.page_size
  first = page * size
  limit = min(first + size, gauge.recorded)

  var end = first, top: Crest? = none
  if state.pages.get((name, page)) is some(saved) {
    end += saved.readings.size
    if end > limit {
      panic("a saved page has only its own readings, which have been recorded")
    }

    for at, reading in saved.readings {
      if top is some(best) and best.level >= reading.level { continue }
      top = Crest { level: reading.level, status: :saved, number: first + at }
    }
  }

  // The peak counts only while it covers a reading that isn't saved.
  if state.peak(name, gauge, page) is some(peak) and peak.end > end {
    if peak.end > limit { panic("a peak covers only its own page's recorded readings") }
    is_held = page >= gauge.memory.held_pages(gauge.recorded).first
    unsaved = Crest {
      level: peak.level,
      status: if is_held { :retrievable } else { :lost },
      number: end,
    }

    return Known {
      end: peak.end,
      top: if top is some(best) { better(best, unsaved) } else { unsaved },
    }
  }

  Known { end, top: try top }
}

// Returns the crest of the flood from `first` up to `end`.
fn crest_of(state: State, name: Name, gauge: Gauge, first: Count, end: Count) -> Crest {
  size = gauge.memory.page_size
  var crest = top_of(state, name, gauge, first / size)
  for page in first / size + 1..end.ceil_div(size) {
    crest = better(crest, top_of(state, name, gauge, page))
  }

  crest
}

fn top_of(state: State, name: Name, gauge: Gauge, page: PageNumber) -> Crest {
  known_of(state, name, gauge, page)?.top else panic("each page of a flood has a height")
}

// The higher one wins. A tie goes to the one that's nearer to being saved, and then to the earlier.
fn better(earlier: Crest, later: Crest) -> Crest {
  is_later_better = later.level > earlier.level
    or (later.level == earlier.level and preference(later.status) > preference(earlier.status))
  if is_later_better { later } else { earlier }
}

table preference(status: Status) -> Int {
  :saved       => 2
  :retrievable => 1
  :lost        => 0
}
