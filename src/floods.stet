// Finds a gauge's floods, and the runs of readings in which one may have passed unseen. Like a
// status, a flood is never stored, so it follows late pages and a new flood level.
import ./gauges { Gauge, Level, Name }
import ./nearest
import ./record { Status }
import ./ring { Count, PageNumber }
import ./state { State }

// A reading is unknown unless it's saved or a peak covers it. Otherwise it goes by its page's
// height.
type Kind = unknown | low | flood

// The readings from `first` up to `end`, which isn't included.
data Run { first: Count, end: Count, kind: Kind } where first < end

// If it isn't saved, `number` is the first of the unsaved readings in which it lies.
pub data Crest { level: Level, status: Status, number: Count }

// A flood, or if it has no crest, a run of unknown readings.
pub data Line { first: Count, end: Count, crest: Crest? } where first < end

// What one piece of a reply lists, and the reading to ask from again if that isn't all of its
// range.
pub data Listing { lines: List<Line>, more_from: Count? }

// A reading's saved level, or failing that the peak that covers it.
spec fn level_of(state: State, name: Name, gauge: Gauge, number: Count) -> Level? {
  page = number / gauge.memory.page_size
  state.saved_readings(name, page).get(number - page * gauge.memory.page_size)?.level
    else state.covering_peak(name, gauge, number)
}

// The page's height is at the flood level or above. Its peak counts if it covers an unsaved
// reading.
spec fn is_high(state: State, name: Name, gauge: Gauge, page: PageNumber) -> Bool {
  saved = state.saved_readings(name, page)
  (any reading in saved { reading.level >= gauge.flood_level })
    or (state.peak(name, gauge, page) is some(peak)
      and peak.end > page * gauge.memory.page_size + saved.size
      and peak.level >= gauge.flood_level)
}

spec fn kind_of(state: State, name: Name, gauge: Gauge, number: Count) -> Kind {
  if level_of(state, name, gauge, number) is none { return :unknown }
  if is_high(state, name, gauge, number / gauge.memory.page_size) { :flood } else { :low }
}

spec fn is_longest(
  state: State,
  name: Name,
  gauge: Gauge,
  first: Count,
  end: Count,
  kind: Kind,
) -> Bool {
  is_alike(state, name, gauge, first, end, kind)
    and (first == 0 or kind_of(state, name, gauge, first - 1) != kind)
    and (end == gauge.recorded or kind_of(state, name, gauge, end) != kind)
}

// The line is a longest run of readings that are all in flood, or are all unknown.
spec fn is_whole(state: State, name: Name, gauge: Gauge, line: Line) -> Bool {
  is_longest(
    state,
    name,
    gauge,
    line.first,
    line.end,
    if line.crest is none { :unknown } else { :flood },
  )
}

// A reading is no higher than the crest. If it's as high, the crest is saved if the reading is, is
// lost only if the reading is, and comes no later if they have one status.
spec fn yields_to(state: State, name: Name, gauge: Gauge, number: Count, crest: Crest) -> Bool {
  level = level_of(state, name, gauge, number) else return false
  if level != crest.level { return level < crest.level }
  if record.has_status(state, name, gauge, number, crest.status) { return number >= crest.number }
  crest.status is :saved or record.has_status(state, name, gauge, number, :lost)
}

spec fn is_crest(
  state: State,
  name: Name,
  gauge: Gauge,
  first: Int,
  end: Int,
  crest: Crest,
) -> Bool {
  first <= crest.number < end
    and level_of(state, name, gauge, crest.number) == crest.level
    and record.has_status(state, name, gauge, crest.number, crest.status)
    and every number: Count {
      if first <= number < end { yields_to(state, name, gauge, number, crest) }
    }
}

spec fn has_its_crest(state: State, name: Name, gauge: Gauge, line: Line) -> Bool {
  if line.crest is some(crest) {
    is_crest(state, name, gauge, line.first, line.end, crest)
  } else {
    true
  }
}

// Two lines that share a reading are one line. So each is the same whatever range it's found by.
pub proof fn lines_never_overlap(state: State, name: Name, gauge: Gauge, a: Line, b: Line) {
  claim if is_whole(state, name, gauge, a)
      and is_whole(state, name, gauge, b)
      and has_its_crest(state, name, gauge, a)
      and has_its_crest(state, name, gauge, b)
      and max(a.first, b.first) < min(a.end, b.end) {
    a == b
  }
}

// Returns the floods and unknown runs that overlap the readings from `first` to `last`, which is
// included. Each is whole, so the work can be as long as the record.
pub fn listing(
  state: State,
  name: Name,
  gauge: Gauge,
  first: Count,
  last: Count,
  max_lines: Size,
) -> Listing {
  require max_lines >= 1

  // A piece either ends the range, or is full and says to go on from beyond all of its lines.
  spec range_end = min(last + 1, gauge.recorded)
  spec listed_end = result.more_from else range_end

  claim result.lines.size <= max_lines
  claim if result.more_from is some(more) {
    first + max_lines <= more < range_end
      and result.lines.size == max_lines
      and every line in result.lines { line.end <= more }
  }

  // **Each line is a whole flood or unknown run** that overlaps the range, and none overlap each
  // other.
  claim every line in result.lines {
    is_whole(state, name, gauge, line) and line.first < listed_end and line.end > first
  }

  claim every at, line in result.lines {
    every earlier in 0..at { result.lines[earlier].end <= line.first }
  }

  // **A flood's crest is its greatest height,** at the reading that ties go to, with its status.
  claim every line in result.lines { has_its_crest(state, name, gauge, line) }

  // **None is left out.**
  claim every number in first..listed_end {
    kind_of(state, name, gauge, number) is :low
      or any line in result.lines { line.first <= number < line.end }
  }

  // The harm: a reading that's in no line may have been a flood.
  claim every number in first..listed_end {
    (level_of(state, name, gauge, number) is some(level) and level < gauge.flood_level)
      or any line in result.lines { line.first <= number < line.end }
  }

  end = min(last + 1, gauge.recorded)
  var lines = List<Line>(), next = first
  while next < end {
    invariant every line in lines { has_its_crest(state, name, gauge, line) }
    invariant next >= first + lines.size and lines.size <= max_lines
    invariant every line in lines {
      is_whole(state, name, gauge, line) and line.first < end and first < line.end <= next
    }

    invariant every at, line in lines {
      every earlier in 0..at { lines[earlier].end <= line.first }
    }

    invariant every number in first..next {
      kind_of(state, name, gauge, number) is :low
        or any line in lines { line.first <= number < line.end }
    }

    part = part_at(state, name, gauge, next)
    if part.kind is :low {
      next = part.end
      continue
    }

    if lines.size == max_lines { return Listing { lines, more_from: next } }

    line = line_around(state, name, gauge, part)
    lines.push(line)
    next = line.end
  }

  Listing { lines, more_from: none }
}

spec fn is_retrievable_flood(state: State, name: Name, gauge: Gauge, line: Line) -> Bool {
  is_whole(state, name, gauge, line)
    and has_its_crest(state, name, gauge, line)
    and line.crest?.status == :retrievable
}

// Returns a gauge's first flood whose crest can still be fetched.
pub fn first_retrievable(state: State, name: Name, gauge: Gauge) -> Line? {
  claim if result is some(flood) { is_retrievable_flood(state, name, gauge, flood) }
  claim every other: Line {
    if is_retrievable_flood(state, name, gauge, other) {
      result is some(flood) and flood.first <= other.first
    }
  }

  // Such a flood overlaps the gauge's memory, though it may begin long before.
  oldest_held = gauge.memory.held_pages(gauge.recorded).first * gauge.memory.page_size
  held = listing(state, name, gauge, oldest_held, ring.max_count, max_lines: ring.max_count)

  // Any such flood is among these lines, since its crest is a flood reading that's held.
  prove every other: Line {
    if is_retrievable_flood(state, name, gauge, other) { held.lines.has(other) }
  } by {
    if is_retrievable_flood(state, name, gauge, other) and other.crest is some(crest) {
      prove oldest_held <= crest.number < gauge.recorded
        and kind_of(state, name, gauge, crest.number) is :flood
      prove any line in held.lines { line.first <= crest.number < line.end }
    }
  }

  held.lines.first_where(line => line.crest?.status == :retrievable)
}

spec fn is_alike(
  state: State,
  name: Name,
  gauge: Gauge,
  first: Count,
  end: Count,
  kind: Kind,
) -> Bool {
  end <= gauge.recorded
    and every number in first..end { kind_of(state, name, gauge, number) == kind }
}

fn line_around(state: State, name: Name, gauge: Gauge, part: Run) -> Line {
  proved require part.kind is not :low
    and is_alike(state, name, gauge, part.first, part.end, part.kind)

  claim is_whole(state, name, gauge, result)
    and result.first <= part.first
    and result.end >= part.end

  claim has_its_crest(state, name, gauge, result)

  var first = part.first, end = part.end
  while first > 0 {
    // The prover can find this itself, but it's what both loops keep true.
    invariant first <= part.first and is_alike(state, name, gauge, first, end, part.kind)

    before = part_at(state, name, gauge, first - 1)
    if before.kind != part.kind { break }
    first = before.first
  }

  while end < gauge.recorded {
    invariant end >= part.end and is_alike(state, name, gauge, first, end, part.kind)

    after = part_at(state, name, gauge, end)
    if after.kind != part.kind { break }
    end = after.end
  }

  crest: Crest? = if part.kind is :flood { crest_of(state, name, gauge, first, end) } else { none }
  Line { first, end, crest }
}

// Returns some readings around `number` that are of its kind. If it's known, they're the known
// readings of its page. If not, they take in any number of pages of which nothing is known.
fn part_at(state: State, name: Name, gauge: Gauge, number: Count) -> Run {
  require number < gauge.recorded

  claim result.first <= number < result.end
  claim is_alike(state, name, gauge, result.first, result.end, result.kind)

  size = gauge.memory.page_size
  page = number / size
  known = known_of(state, name, gauge, page)
  if known is some(it) and number < it.end {
    kind: Kind = if gauge.is_flood(it.top.level) { :flood } else { :low }
    return Run { first: page * size, end: it.end, kind }
  }

  first = if known is some(it) {
    it.end
  } else if nearest.previous_known_page(state, name, gauge, page) is some(previous) {
    (previous + 1) * size
  } else {
    0
  }

  next = nearest.next_known_page(state, name, gauge, page) else ring.max_count
  Run { first, end: min(next * size, gauge.recorded), kind: :unknown }
}

// A page's known readings are its first ones, up to `end`. The level of `top` is its height.
data Known { end: Count, top: Crest }

fn known_of(state: State, name: Name, gauge: Gauge, page: PageNumber) -> Known? {
  spec page_start = page * gauge.memory.page_size
  spec saved_end = page_start + state.saved_readings(name, page).size
  spec known_end = max(saved_end, state.peak(name, gauge, page)?.end else 0)

  claim (result is none) == (known_end == page_start)
  claim if result is some(known) {
    known.end == known_end
      and known.end <= min(page_start + gauge.memory.page_size, gauge.recorded)
      and (known.top.level >= gauge.flood_level) == is_high(state, name, gauge, page)
      and is_crest(state, name, gauge, page_start, known.end, known.top)
  }

  size = gauge.memory.page_size
  first = page * size
  limit = min(first + size, gauge.recorded)

  var end = first, top: Crest? = none
  if state.pages.get((name, page)) is some(saved) {
    end += saved.readings.size
    if end > limit {
      panic("a saved page has only its own readings, which have been recorded")
    }

    for at, reading in saved.readings {
      invariant match top {
        none => at == 0
        some(best) => best.status is :saved
          and first <= best.number < first + at
          and saved.readings[best.number - first].level == best.level
          and every earlier in 0..at {
            saved.readings[earlier].level < best.level
              or (saved.readings[earlier].level == best.level and first + earlier >= best.number)
          }
      }

      if top is some(best) and best.level >= reading.level { continue }
      top = Crest { level: reading.level, status: :saved, number: first + at }
    }
  }

  // The peak counts only while it covers a reading that isn't saved.
  if state.peak(name, gauge, page) is some(peak) and peak.end > end {
    if peak.end > limit { panic("a peak covers only its own page's recorded readings") }
    is_held = page >= gauge.memory.held_pages(gauge.recorded).first
    unsaved = Crest {
      level: peak.level,
      status: if is_held { :retrievable } else { :lost },
      number: end,
    }

    return Known {
      end: peak.end,
      top: if top is some(best) { better(best, unsaved) } else { unsaved },
    }
  }

  Known { end, top: try top }
}

// Returns the crest of the flood from `first` up to `end`.
fn crest_of(state: State, name: Name, gauge: Gauge, first: Count, end: Count) -> Crest {
  proved require is_longest(state, name, gauge, first, end, :flood) and first < end

  claim is_crest(state, name, gauge, first, end, result)

  size = gauge.memory.page_size
  var crest = top_of(state, name, gauge, first / size)
  for page in first / size + 1..end.ceil_div(size) {
    invariant is_crest(state, name, gauge, first, min(page * size, end), crest)

    crest = better(crest, top_of(state, name, gauge, page))
  }

  crest
}

fn top_of(state: State, name: Name, gauge: Gauge, page: PageNumber) -> Crest {
  known_of(state, name, gauge, page)?.top else panic("each page of a flood has a height")
}

// The higher one wins. A tie goes to the one that's nearer to being saved, and then to the earlier.
fn better(earlier: Crest, later: Crest) -> Crest {
  is_later_better = later.level > earlier.level
    or (later.level == earlier.level and preference(later.status) > preference(earlier.status))
  if is_later_better { later } else { earlier }
}

table preference(status: Status) -> Int {
  :saved       => 2
  :retrievable => 1
  :lost        => 0
}
