// Finds the nearest page that has saved readings or a peak, so that a reply can step over an
// outage.
import server/store
import ./gauges { Gauge, Name, Reading }
import ./ring { PageNumber }
import ./state { State }

// Returns a gauge's first page after `after` that has a row. This steps over a long outage at once.
fn next_row<V: Copy + Owned>(
  rows: store.Table<(Name, PageNumber), V>,
  name: Name,
  after: PageNumber,
) -> PageNumber? {
  claim if result is some(next) { next > after }
  claim every page: PageNumber {
    if page > after and rows.row((name, page)) is not none { result is some(next) and next <= page }
  }

  var later = rows.all().under(name).after((name, after))
  (try later.next()).key().1
}

fn previous_row<V: Copy + Owned>(
  rows: store.Table<(Name, PageNumber), V>,
  name: Name,
  before: PageNumber,
) -> PageNumber? {
  claim if result is some(previous) { previous < before }
  claim every page: PageNumber {
    if page < before and rows.row((name, page)) is not none {
      result is some(previous) and previous >= page
    }
  }

  var earlier = rows.all().under(name).before((name, before)).reversed()
  (try earlier.next()).key().1
}

pub fn next_saved_page(state: State, name: Name, after: PageNumber) -> PageNumber? {
  next_row(state.pages, name, after)
}

// Returns the saved readings that are nearest to the unsaved ones of a page, on each side.
pub fn saved_around(state: State, name: Name, page: PageNumber) -> (Reading?, Reading?) {
  earlier = previous_row(state.pages, name, page + 1)
  later = next_saved_page(state, name, page)
  (
    if earlier is some(it) { state.readings_of(name, it).last() } else { none },
    if later is some(it) { state.readings_of(name, it).first() } else { none },
  )
}

spec fn is_known(state: State, name: Name, gauge: Gauge, page: PageNumber) -> Bool {
  state.pages.row((name, page)) is not none or state.peak(name, gauge, page) is not none
}

// Returns the first page after `after` that has saved readings or a peak.
pub fn next_known_page(state: State, name: Name, gauge: Gauge, after: PageNumber) -> PageNumber? {
  claim if result is some(found) { found > after }
  claim every page: PageNumber {
    if page > after and is_known(state, name, gauge, page) {
      result is some(found) and found <= page
    }
  }

  summarized = gauge.summarized_pages()
  next = max(after + 1, summarized.first)
  next_summarized: PageNumber? = if next < summarized.end { next } else { none }
  lower(
    lower(next_row(state.pages, name, after), next_row(state.old_peaks, name, after)),
    next_summarized,
  )
}

// Returns the last page before `before` that has saved readings or a peak.
pub fn previous_known_page(
  state: State,
  name: Name,
  gauge: Gauge,
  before: PageNumber,
) -> PageNumber? {
  claim if result is some(found) { found < before }
  claim every page: PageNumber {
    if page < before and is_known(state, name, gauge, page) {
      result is some(found) and found >= page
    }
  }

  summarized = gauge.summarized_pages()
  previous = min(before, summarized.end) - 1
  previous_summarized: PageNumber? = if previous >= summarized.first { previous } else { none }
  stored =
    higher(previous_row(state.pages, name, before), previous_row(state.old_peaks, name, before))
  higher(stored, previous_summarized)
}

fn higher(a: PageNumber?, b: PageNumber?) -> PageNumber? {
  if a is some(x) and b is some(y) { max(x, y) } else { a else b }
}

fn lower(a: PageNumber?, b: PageNumber?) -> PageNumber? {
  if a is some(x) and b is some(y) { min(x, y) } else { a else b }
}
