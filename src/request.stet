// From a gauge's summary to the pages that it's asked for. The claims here start from what the
// gauge said and what's saved, so they also cover the code that feeds the plan.
import ./gauges { Level, Name, Stretch, Summary }
import ./order
import ./plan { Call, Missing }
import ./record
import ./ring { Count, PageNumber }
import ./state { State }

// A gauge's summary and its entry in the list, and what was saved `before` the summary came.
spec data Report {
  before: State,
  name: Name,
  summary: Summary,
  flood_level: Level,
  wanted: Stretch?,
}

spec fn Report.peak(self, page: PageNumber) -> Level? {
  gauges.reported_peak(@before.gauges.row(@name), @summary, page)
}

// A held page, as the gauge reported it.
spec fn Report.page(self, page: PageNumber) -> Missing {
  peak = @peak(page) else 0
  seconds = gauges.seconds_left(@summary.memory, @summary.recorded, @summary.interval, page)
  saved = @before.saved_readings(@name, page).size
  Missing {
    page,
    peak,
    is_flood: peak >= @flood_level,
    safe_for: Duration.from_seconds(seconds),
    is_wanted: gauges.is_wanted(@wanted, @summary.memory, @summary.recorded, page, saved),
  }
}

spec fn Report.pages(self, numbers: [PageNumber]) -> [Missing] { numbers.map(page => @page(page)) }

// Takes a summary, and returns the pages to ask for, in order.
pub fn for_summary(
  edit state: State,
  name: Name,
  summary: Summary,
  flood_level: Level,
  wanted: Stretch?,
  call: Call,
  horizon: Duration,
  now: Moment,
) -> List<PageNumber> {
  spec before = old state
  spec report = Report { before, name, summary, flood_level, wanted }
  spec danger = Duration.from_ms(call.millis_left) + horizon

  // **What's saved.** A good summary always gets a request, and becomes what's known of the gauge.
  // Its peaks are kept in the change that plans its request, and nothing else is altered.
  claim succeeds == gauges.is_good_summary(before.gauges.row(name), summary)
  claim if succeeds {
    state.gauges.row(name) is some(gauge)
      and gauge.has_taken(before.gauges.row(name), summary, now)
      and state.has_kept_peaks(before, name, summary)
  }

  claim state.gauges.differs_only_at(before.gauges, name)
    and identical(state.pages, before.pages)
    and state.only_adds_old_peaks(before, name)

  // **The rule** in order.stet holds of the pages as the gauge reported them, and so does all that
  // follows from it there.
  claim if succeeds {
    pages = report.pages(result)
    missing = report.pages(missing_numbers(state, name))
    order.Request { pages, missing, call, horizon }.follows_the_rule()
  }

  // **The harms** are stated without the rule. The first is a wasted call: a page is asked for that
  // isn't missing, or twice, or with no time to send it, or none is asked for when one could be.
  claim if succeeds {
    (every at, page in result { state.is_missing(name, page) and not result[..at].has(page) })
      and result.size * call.millis_per_page <= call.millis_left
  }

  claim if succeeds and result.is_empty() and call.millis_per_page <= call.millis_left {
    every page: PageNumber { not state.is_missing(name, page) }
  }

  // Time goes to low water while a flood that the gauge reported is still to be asked for. That's
  // allowed only if the low water is wanted, and the flood can wait and isn't wanted.
  claim if succeeds {
    every at, page in result {
      every flood: PageNumber {
        (asked, other) = (report.page(page), report.page(flood))
        if state.is_missing(name, flood)
            and report.peak(flood) is some(high)
            and report.peak(page) is some(low)
            and low < flood_level <= high {
          result[..at].has(flood)
            or (asked.is_wanted and not other.is_wanted and other.safe_for > danger)
        }
      }
    }
  }

  // Because of a mark, time goes to a page that would outlast the horizon, while a flood that
  // wouldn't is still to be asked for.
  claim if succeeds {
    every at, page in result {
      every flood: PageNumber {
        (asked, other) = (report.page(page), report.page(flood))
        if state.is_missing(name, flood)
            and other.peak >= flood_level
            and other.safe_for <= danger < asked.safe_for {
          result[..at].has(flood)
        }
      }
    }
  }

  // A reading that's wanted, and that RECORD calls retrievable, waits behind a page that's neither
  // wanted nor an endangered flood.
  claim if succeeds and wanted is some(stretch) and state.gauges.row(name) is some(gauge) {
    every at, page in result {
      every number: Count {
        asked = report.page(page)
        if stretch.first <= number <= stretch.last
            and number < gauge.recorded
            and record.has_status(state, name, gauge, number, :retrievable) {
          result[..at].has(number / gauge.memory.page_size)
            or asked.is_wanted
            or (asked.is_flood and asked.safe_for <= danger)
        }
      }
    }
  }

  state.take_summary(name, summary, flood_level, now)
  missing = missing_pages(state, name, wanted)

  // The plan is given just what the gauge reported, which is why its rule holds here.
  prove every it in missing { it == report.page(it.page) }
  prove missing == report.pages(missing_numbers(state, name))

  batch = plan.next_batch(missing, call, horizon)
  pages = batch.map(asked => asked.page)

  // These steps carry the plan's rule over to the pages' numbers, and spare a long search.
  prove every at, page in pages { batch[at] == report.page(page) }
  prove every page: PageNumber {
    reported = report.page(page)
    if state.is_missing(name, page) {
      missing.has(reported)
        and batch.has(reported) == pages.has(page)
        and every sent in 0..pages.size + 1 {
          batch[..sent].has(reported) == pages[..sent].has(page)
        }
    }
  }

  spec request = order.Request { pages: batch, missing, call, horizon }
  proof order.endangered_floods_come_first(request)
  proof order.wanted_pages_come_next(request)
  pages
}

// The numbers of all of a gauge's missing pages, oldest first.
spec fn missing_numbers(state: State, name: Name) -> [PageNumber] {
  gauge = state.gauges.row(name) else return []
  held = gauge.memory.held_pages(gauge.recorded)
  range_list(held.first, held.end).filter(page => state.is_missing(name, page))
}

// Returns the pages in which a gauge holds readings that aren't saved. Call it only in the change
// that takes a summary, since a later count may include pages whose peaks aren't known.
fn missing_pages(state: State, name: Name, wanted: Stretch?) -> List<Missing> {
  claim every page: PageNumber {
    result.any(it => it.page == page) == state.is_missing(name, page)
  }

  claim order.has_no_repeats(result)
  claim result.map(it => Int(it.page)) == missing_numbers(state, name)
  claim every it in result {
    state.gauges.row(name) is some(known) and it.is_flood == (it.peak >= known.flood_level)
  }

  // Each has its own peak, and its time at the gauge's latest rate.
  claim every it in result {
    state.gauges.row(name) is some(known)
      and known.peak_level(it.page) == it.peak
      and it.safe_for.micros()
        == 1_000_000 * gauges.seconds_left(known.memory, known.recorded, known.interval, it.page)
  }

  // It's wanted just while it has a retrievable reading in the stretch.
  claim every it in result {
    saved = state.saved_readings(name, it.page).size
    state.gauges.row(name) is some(known)
      and it.is_wanted == gauges.is_wanted(wanted, known.memory, known.recorded, it.page, saved)
  }

  gauge = state.gauges.get(name) else panic("the summary has been taken")
  held = gauge.memory.held_pages(gauge.recorded)
  var missing = List<Missing>()
  for page in held.first..held.end {
    invariant order.has_no_repeats(missing) and every it in missing { it.page < page }
    invariant missing.map(it => Int(it.page))
      == range_list(held.first, page).filter(it => state.is_missing(name, it))

    // The page's retrievable readings go from `first` up to `end`, which isn't included.
    start = page * gauge.memory.page_size
    first = start + state.saved_count(name, page)
    end = start + gauge.memory.readings_in(page, gauge.recorded)
    if first < end {
      peak = gauge.peak_level(page) else panic("the summary covers every page that's held")
      missing.push(Missing {
        page,
        peak,
        is_flood: gauge.is_flood(peak),
        safe_for: gauge.safe_for(page),
        is_wanted: wanted is some(stretch) and stretch.first < end and first <= stretch.last,
      })
    }
  }

  missing
}
