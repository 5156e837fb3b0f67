// From a gauge's summary to the pages that it's asked for. The claims here start from what the
// gauge said and what's saved, so they also cover the code that feeds the plan.
import ./gauges { Level, Name, Stretch, Summary }
import ./order
import ./plan { Call, Missing }
import ./record
import ./ring { Count, PageNumber }
import ./state { State }

// A held page as the gauge reported it, given what was saved `before` its summary and what's
// wanted.
spec fn as_reported(
  before: State,
  name: Name,
  summary: Summary,
  flood_level: Level,
  wanted: Stretch?,
  page: PageNumber,
) -> Missing {
  peak = gauges.reported_peak(before.gauges.row(name), summary, page) else 0
  seconds = gauges.seconds_left(summary.memory, summary.recorded, summary.interval, page)
  saved = before.saved_readings(name, page).size
  Missing {
    page,
    peak,
    is_flood: peak >= flood_level,
    safe_for: Duration.from_seconds(seconds),
    is_wanted: gauges.is_wanted(wanted, summary.memory, summary.recorded, page, saved),
  }
}

// Takes a summary, and returns the pages to ask for, in order.
pub fn for_summary(
  edit state: State,
  name: Name,
  summary: Summary,
  flood_level: Level,
  wanted: Stretch?,
  call: Call,
  horizon: Duration,
  now: Moment,
) -> List<PageNumber> {
  spec before = old state
  spec time_left = Duration.from_ms(call.millis_left)
  spec danger = time_left + horizon

  // A good summary always gets a request, and becomes what's known of the gauge.
  claim succeeds == gauges.is_good_summary(before.gauges.row(name), summary)
  claim if succeeds {
    state.gauges.row(name) is some(gauge) and gauge.has_taken(before.gauges.row(name), summary, now)
  }

  claim state.gauges.differs_only_at(before.gauges, name) and identical(state.pages, before.pages)

  // Its peaks are kept in the change that plans its request, and no earlier page's peak is lost.
  claim if succeeds { state.has_kept_peaks(before, name, summary) }
  claim state.only_adds_old_peaks(before, name)

  // It names only pages that the gauge holds and we lack, and each of them once.
  claim if succeeds {
    every at, page in result { state.is_missing(name, page) and not result[..at].has(page) }
  }

  // It's as long as it may be, fits in the call, and is empty only if nothing is missing or no page
  // fits.
  claim if succeeds {
    result.size == order.batch_size(state.missing_numbers(name).size, call)
  }

  claim if succeeds { result.size * call.millis_per_page <= call.millis_left }
  claim if succeeds and result.is_empty() and call.millis_per_page <= call.millis_left {
    every page: PageNumber { not state.is_missing(name, page) }
  }

  // **No page takes another's place.** The request has every missing page that outranks one of its
  // own.
  claim if succeeds {
    every page in result {
      every better: PageNumber {
        asked = as_reported(before, name, summary, flood_level, wanted, page)
        other = as_reported(before, name, summary, flood_level, wanted, better)
        if state.is_missing(name, better) and order.outranks(other, asked, danger) {
          result.has(better)
        }
      }
    }
  }

  // **The order.** Ahead of each page is every missing page that outranks it, unless they're
  // equally urgent, and this one may vanish both sooner and during the call.
  claim if succeeds {
    every at, page in result {
      every skipped: PageNumber {
        asked = as_reported(before, name, summary, flood_level, wanted, page)
        other = as_reported(before, name, summary, flood_level, wanted, skipped)
        if state.is_missing(name, skipped) and not result[..at].has(skipped) {
          not order.outranks(other, asked, danger)
            or (order.are_equally_urgent(other, asked, danger)
              and asked.safe_for < min(other.safe_for, time_left))
        }
      }
    }
  }

  // Nor is a page that it passes predicted to be overwritten while the pages ahead of it are sent.
  claim if succeeds {
    every at, page in result {
      every skipped: PageNumber {
        every sent in at + 1..result.size + 1 {
          asked = as_reported(before, name, summary, flood_level, wanted, page)
          other = as_reported(before, name, summary, flood_level, wanted, skipped)
          if state.is_missing(name, skipped)
              and order.outranks(other, asked, danger)
              and not result[..sent].has(skipped) {
            order.outlasts(other, sent, call)
          }
        }
      }
    }
  }

  // The harm: no time goes to low water while a flood that the gauge reported is still to be asked
  // for, unless the low water is wanted, and the flood can wait and isn't wanted.
  claim if succeeds {
    every at, page in result {
      every flood: PageNumber {
        asked = as_reported(before, name, summary, flood_level, wanted, page)
        other = as_reported(before, name, summary, flood_level, wanted, flood)
        if state.is_missing(name, flood)
            and gauges.reported_peak(before.gauges.row(name), summary, flood) is some(high)
            and gauges.reported_peak(before.gauges.row(name), summary, page) is some(low)
            and low < flood_level <= high {
          result[..at].has(flood)
            or (asked.is_wanted and not other.is_wanted and other.safe_for > danger)
        }
      }
    }
  }

  // The harm of a mark: time goes to a page that would outlast the horizon, while a flood that
  // wouldn't is still to be asked for.
  claim if succeeds {
    every at, page in result {
      every flood: PageNumber {
        asked = as_reported(before, name, summary, flood_level, wanted, page)
        other = as_reported(before, name, summary, flood_level, wanted, flood)
        if state.is_missing(name, flood)
            and other.peak >= flood_level
            and other.safe_for <= danger < asked.safe_for {
          result[..at].has(flood)
        }
      }
    }
  }

  // The opposite harm: a reading that's wanted, and that RECORD calls retrievable, waits behind a
  // page that's neither wanted nor an endangered flood.
  claim if succeeds and wanted is some(stretch) and state.gauges.row(name) is some(gauge) {
    every at, page in result {
      every number: Count {
        asked = as_reported(before, name, summary, flood_level, wanted, page)
        if stretch.first <= number <= stretch.last
            and number < gauge.recorded
            and record.has_status(state, name, gauge, number, :retrievable) {
          result[..at].has(number / gauge.memory.page_size)
            or asked.is_wanted
            or (asked.is_flood and asked.safe_for <= danger)
        }
      }
    }
  }

  state.take_summary(name, summary, flood_level, now)
  missing = state.missing_pages(name, wanted)

  // The plan is given just what the gauge reported, which is why its claims hold here.
  prove every it in missing {
    it == as_reported(before, name, summary, flood_level, wanted, it.page)
  }

  batch = plan.next_batch(missing, call, horizon)
  pages = batch.map(asked => asked.page)

  // These steps carry the plan's claims over to the pages' numbers, and spare a long search.
  prove every at, page in pages {
    batch[at] == as_reported(before, name, summary, flood_level, wanted, page)
  }

  prove every page: PageNumber {
    reported = as_reported(before, name, summary, flood_level, wanted, page)
    if state.is_missing(name, page) {
      missing.has(reported)
        and batch.has(reported) == pages.has(page)
        and every sent in 0..pages.size + 1 {
          batch[..sent].has(reported) == pages[..sent].has(page)
        }
    }
  }

  pages
}
