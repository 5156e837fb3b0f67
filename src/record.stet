// Divides a gauge's reading numbers into those that are saved, retrievable and lost. A status is
// never stored. It's worked out from the saved pages and the gauge's count, so it can't go stale.
import ./gauges { Gauge, Level, Name }
import ./nearest
import ./ring { Count }
import ./state { State }

pub type Status = saved | retrievable | lost

// The readings from `first` up to `end`, which isn't included, and the peak to show for them.
pub data Span { first: Count, end: Count, status: Status, peak: Level? = none } where first < end

// What the three words mean, for one reading. Each is defined without the other two's help, apart
// from "not saved", so the claims also show that exactly one of them is true.
pub spec fn has_status(
  state: State,
  name: Name,
  gauge: Gauge,
  number: Count,
  status: Status,
) -> Bool {
  size = gauge.memory.page_size
  page = number / size
  is_saved = state.pages.row((name, page)) is some(row) and number - page * size < row.readings.size
  is_held = ring.holds(gauge.memory, page, gauge.recorded)
  is_overwritten = (page + gauge.memory.slots) * size < gauge.recorded

  (status is :saved) == is_saved
    and (status is :retrievable) == (is_held and not is_saved)
    and (status is :lost) == (is_overwritten and not is_saved)
}

// Whether a reply shows just the runs of one status, or each page's readings or peak as well.
pub type Detail = coverage | readings

// What one piece of a reply lists, and the reading to ask from again if that isn't all of its
// range.
pub data Listing { spans: List<Span>, more_from: Count? }

spec fn is_unbroken(spans: [Span]) -> Bool {
  every i in 1..spans.size { spans[i].first == spans[i - 1].end }
}

// The spans go from `first` up to `end` with no gap or overlap, and have their readings' status.
spec fn lists(state: State, name: Name, gauge: Gauge, spans: [Span], first: Int, end: Int) -> Bool {
  spans.size >= 1
    and spans[0].first == first
    and spans[spans.size - 1].end == end
    and is_unbroken(spans)
    and every span in spans {
      every number in span.first..span.end { has_status(state, name, gauge, number, span.status) }
    }
}

// In RECORD, only a lost span can have more than one page's readings.
spec fn is_one_page_or_lost(gauge: Gauge, span: Span) -> Bool {
  size = gauge.memory.page_size
  span.status is :lost or span.end <= (span.first / size + 1) * size
}

// A span's peak covers each of its readings, and RECORD leaves out no peak of an unsaved reading.
spec fn has_its_peak(state: State, name: Name, gauge: Gauge, span: Span) -> Bool {
  if span.status is :saved { return span.peak is none }
  every number in span.first..span.end { span.peak == state.covering_peak(name, gauge, number) }
}

// Returns what to list of the readings from `first` to `last`, which is included. A reading that
// the gauge hasn't reported yet has no number, so it isn't listed. For COVERAGE each span is a
// whole run, so the work can be as long as the record.
pub fn listing(
  state: State,
  name: Name,
  gauge: Gauge,
  detail: Detail,
  first: Count,
  last: Count,
  max_spans: Size,
) -> Listing {
  require max_spans >= 1

  // **Every reading once, over all of a reply's pieces.** Each piece lists at least one reading,
  // and either ends the range or says to go on from just where it stopped.
  spec range_end = min(last + 1, gauge.recorded)

  claim if first >= range_end {
    result.spans.is_empty() and result.more_from is none
  } else if result.more_from is some(next) {
    first < next < range_end and lists(state, name, gauge, result.spans, first, next)
  } else {
    lists(state, name, gauge, result.spans, first, range_end)
  }

  // **A piece that doesn't end the range is full,** and in COVERAGE it stops only where a run does.
  claim if result.more_from is some(next) {
    result.spans.size == max_spans
      and (detail is :readings
        or not has_status(state, name, gauge, next, result.spans[max_spans - 1].status))
  }

  claim result.spans.size <= max_spans
  claim match detail {
    :coverage => every i in 1..result.spans.size {
      result.spans[i].status != result.spans[i - 1].status
    }
    :readings => every span in result.spans {
      is_one_page_or_lost(gauge, span) and has_its_peak(state, name, gauge, span)
    }
  }

  end = min(last + 1, gauge.recorded)
  var spans = List<Span>(), next = first
  while next < end {
    span = span_at(state, name, gauge, detail, next, end)
    if detail is :coverage and spans.last()?.status == span.status {
      spans[spans.size - 1].end = span.end
    } else if spans.size < max_spans {
      spans.push(span)
    } else {
      return Listing { spans, more_from: next }
    }

    next = span.end
  }

  Listing { spans, more_from: none }
}

fn span_at(
  state: State,
  name: Name,
  gauge: Gauge,
  detail: Detail,
  first: Count,
  end: Count,
) -> Span {
  require first < end <= gauge.recorded

  claim result.first == first and result.end <= end and is_one_page_or_lost(gauge, result)
  claim every number in first..result.end { has_status(state, name, gauge, number, result.status) }
  claim if detail is :readings { has_its_peak(state, name, gauge, result) }

  size = gauge.memory.page_size
  page = first / size
  saved_count = state.saved_count(name, page)
  if saved_count > size { panic("a saved page is never larger than the gauge's pages") }

  saved_end = page * size + saved_count
  if first < saved_end {
    return Span { first, end: min(saved_end, end), status: :saved }
  }

  oldest_held = gauge.memory.held_pages(gauge.recorded).first
  status: Status = if page >= oldest_held { :retrievable } else { :lost }
  page_end = min((page + 1) * size, end)

  // COVERAGE has no peaks, so it can step over lost pages at once.
  shows_peaks = detail is :readings

  // A page's peak isn't for the readings that came after its summary, so they go apart.
  if shows_peaks and state.peak(name, gauge, page) is some(peak) and first < peak.end {
    return Span { first, end: min(peak.end, page_end), status, peak: peak.level }
  }

  if status is :retrievable { return Span { first, end: page_end, status } }

  next_page = if shows_peaks {
    nearest.next_known_page(state, name, gauge, page)
  } else {
    nearest.next_saved_page(state, name, page)
  }

  Span { first, end: min(min(next_page else oldest_held, oldest_held) * size, end), status }
}
