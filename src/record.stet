// Divides a gauge's reading numbers into those that are saved, retrievable and lost. A status is
// never stored. It's worked out from the saved pages and the gauge's count, so it can't go stale.
import ./gauges { Gauge, Name }
import ./ring { Count, PageNumber }
import ./state { State }

pub type Status = saved | retrievable | lost

// The readings from `first` up to `end`, which isn't included. Only a lost span can have more than
// one page's readings.
pub data Span { first: Count, end: Count, status: Status } where first < end

// What the three words mean, for one reading. Each is defined without the other two's help, apart
// from "not saved", so the claims also show that exactly one of them is true.
spec fn has_status(state: State, name: Name, gauge: Gauge, number: Count, status: Status) -> Bool {
  size = gauge.memory.page_size
  page = number / size
  is_saved = state.pages.row((name, page)) is some(row) and number - page * size < row.readings.size
  is_held = ring.holds(gauge.memory, page, gauge.recorded)
  is_overwritten = (page + gauge.memory.slots) * size < gauge.recorded

  (status is :saved) == is_saved
    and (status is :retrievable) == (is_held and not is_saved)
    and (status is :lost) == (is_overwritten and not is_saved)
}

// Returns the spans from `first` up to `end`, in order. It stops early once it has `max_spans`.
pub fn spans(
  state: State,
  name: Name,
  gauge: Gauge,
  first: Count,
  end: Count,
  max_spans: Size,
) -> List<Span> {
  require first < end <= gauge.recorded, max_spans >= 1

  // **Every reading once.** The spans follow each other with no gap or overlap, and each reading
  // has its span's status.
  claim 1 <= result.size <= max_spans and result[0].first == first
  claim every i in 1..result.size { result[i].first == result[i - 1].end }
  claim result[result.size - 1].end <= end
  claim result[result.size - 1].end == end or result.size == max_spans
  claim every span in result {
    every number in span.first..span.end { has_status(state, name, gauge, number, span.status) }
  }

  var found = List<Span>(), next = first
  while next < end and found.size < max_spans {
    span = span_at(state, name, gauge, next, end)
    found.push(span)
    next = span.end
  }

  found
}

fn span_at(state: State, name: Name, gauge: Gauge, first: Count, end: Count) -> Span {
  require first < end <= gauge.recorded

  claim result.first == first and result.end <= end
  claim every number in first..result.end { has_status(state, name, gauge, number, result.status) }

  size = gauge.memory.page_size
  page = first / size
  saved_count = state.saved_count(name, page)
  if saved_count > size { panic("a saved page is never larger than the gauge's pages") }

  saved_end = page * size + saved_count
  if first < saved_end {
    return Span { first, end: min(saved_end, end), status: :saved }
  }

  oldest_held = gauge.memory.held_pages(gauge.recorded).first
  if page >= oldest_held {
    return Span { first, end: min((page + 1) * size, end), status: :retrievable }
  }

  next_page = min(next_saved_page(state, name, page) else oldest_held, oldest_held)
  Span { first, end: min(next_page * size, end), status: :lost }
}

// This steps over a long outage at once.
fn next_saved_page(state: State, name: Name, after: PageNumber) -> PageNumber? {
  claim if result is some(next) { next > after }
  claim every page: PageNumber {
    if page > after and state.pages.row((name, page)) is not none {
      result is some(next) and next <= page
    }
  }

  var later = state.pages.all().under(name).after((name, after))
  (try later.next()).key().1
}
