// The stored data, and the rules that every change to it has to follow.
import server/saved_state
import server/store
import ./gauges { Filing, Gauge, Level, Name, Peak, Reading, Summary, SummaryRefusal, Upload }
import ./ring { Count, PageNumber }

// A page's first readings. It has fewer than a full page if the gauge was still writing it.
pub data Page { readings: List<Reading> }

pub type State {
  pub readonly gauges: store.Table<Name, Gauge> = store.Table(),
  pub readonly pages: store.Table<(Name, PageNumber), Page> = store.Table(),
  // The peaks of pages that were gone by their gauge's latest summary. The Gauge has the others.
  pub readonly old_peaks: store.Table<(Name, PageNumber), Peak> = store.Table(),
}

pub State is store.Tables

pub const database = saved_state.Database<State>.new()

pub fn State.new() -> State { State {} }

pub State is saved_state.Stored {
  // This runs after every change, and nothing is saved if a rule is broken.
  fn rules(before: State, after: State, edit tx: saved_state.Tx) {
    only_moves_on = after.gauges.all_changes(before.gauges, (_, was, now) => {
      earlier = was else return true
      now is some(later) and later.memory == earlier.memory and later.recorded >= earlier.recorded
    })

    kept_moving_on =
      tx.keeps_rule("a gauge keeps its memory, and its count never goes back", only_moves_on)
    proved require kept_moving_on

    same_owner = after.gauges.all_changes(before.gauges, (_, was, now) => {
      owner = was?.owner else return true
      now?.owner == owner
    })

    kept_owner = tx.keeps_rule("a record that belongs to an id always will", same_owner)
    proved require kept_owner

    only_grows = after.pages.all_changes(before.pages, (_, was, now) => {
      earlier = was else return true
      now is some(later) and later.readings.first_items(earlier.readings.size) == earlier.readings
    })

    kept_readings = tx.keeps_rule("a saved reading is never changed or dropped", only_grows)
    proved require kept_readings

    only_adds = after.old_peaks.all_changes(before.old_peaks, (_, was, _) => was is none)
    kept_peaks = tx.keeps_rule("an overwritten page's peak is never changed or dropped", only_adds)
    proved require kept_peaks
  }
}

// The peak that's on record for a page, wherever it's stored.
pub spec fn State.kept_peak(self, name: Name, page: PageNumber) -> Peak? {
  if @gauges.row(name) is some(gauge) {
    @peak(name, gauge, page)
  } else {
    @old_peaks.row((name, page))
  }
}

// Each page that the gauge holds has the peak that was reported for it, which covers its readings
// as of the summary. Every other page has just the peak that it had before.
pub spec fn State.has_kept_peaks(self, before: State, name: Name, summary: Summary) -> Bool {
  every page: PageNumber {
    if ring.holds(summary.memory, page, summary.recorded) {
      @kept_peak(name, page) is some(peak)
        and peak.level == gauges.reported_peak(before.gauges.row(name), summary, page)
        and peak.end == min((page + 1) * summary.memory.page_size, summary.recorded)
    } else {
      @kept_peak(name, page) == before.kept_peak(name, page)
    }
  }
}

// The old peaks are as they were, apart from new ones for this gauge.
pub spec fn State.only_adds_old_peaks(self, before: State, name: Name) -> Bool {
  every other: Name {
    every page: PageNumber {
      was = before.old_peaks.row((other, page))
      if other != name or was is not none { @old_peaks.row((other, page)) == was }
    }
  }
}

pub fn State.take_summary(
  edit self,
  name: Name,
  summary: Summary,
  flood_level: Level,
  now: Moment,
) {
  spec known = (old @gauges).row(name)

  claim succeeds == gauges.is_good_summary(known, summary)
  claim if succeeds {
    @gauges.row(name) is some(gauge)
      and gauge.has_taken(known, summary, now)
      and gauge.flood_level == flood_level
  }

  claim @gauges.differs_only_at(old @gauges, name) and identical(@pages, old @pages)

  // **Peaks are kept,** each for its own page, however many pages have been overwritten.
  claim if succeeds { @has_kept_peaks(old self, name, summary) }
  claim @only_adds_old_peaks(old self, name)

  // The harm: a logger changes a record that belongs to another.
  claim if known?.owner is some(owner) and owner != summary.gauge_id {
    fails SummaryRefusal.other_memory and identical(self, old self)
  }

  earlier = @gauges.get(name) else return @gauges.insert(name, Gauge(summary, flood_level, now))
  var gauge = copy earlier
  gauge.take_summary(summary, flood_level, now)

  // The gauge has dropped the peaks of the pages that have been overwritten since its last summary.
  had = earlier.summarized_pages()
  for page in had.first..min(had.end, gauge.summarized_pages().first) {
    invariant every other: PageNumber {
      @old_peaks.row((name, other))
        == if had.first <= other < page {
          earlier.summarized_peak(other)
        } else {
          (old @old_peaks).row((name, other))
        }
    }

    peak = earlier.summarized_peak(page) else panic("a summary covers every page that's held")
    @old_peaks.insert((name, page), peak)
  }

  @gauges.put(name, gauge)
}

// Returns the latest peak that was reported for a page, even if the page has been overwritten.
pub fn State.peak(self, name: Name, gauge: Gauge, page: PageNumber) -> Peak? {
  gauge.summarized_peak(page) else @old_peaks.get((name, page))
}

// The level of the peak that covers a reading, if one does.
pub spec fn State.covering_peak(self, name: Name, gauge: Gauge, number: Count) -> Level? {
  peak = @peak(name, gauge, number / gauge.memory.page_size) else return none
  if number < peak.end { peak.level } else { none }
}

// A page is good if it's from the id and memory on record, its slot still held it by its own count,
// and its readings fit in it and had been recorded. What's already saved of it makes no difference.
spec fn State.is_good(self, name: Name, upload: Upload) -> Bool {
  memory = upload.memory
  page = upload.trip * memory.slots + upload.slot
  @gauges.row(name) is some(gauge)
    and gauge.memory == memory
    and not gauge.belongs_to_another(upload.gauge_id)
    and upload.slot < memory.slots
    and ring.holds(memory, page, upload.recorded)
    and 1 <= upload.readings.size <= memory.page_size
    and page * memory.page_size + upload.readings.size <= upload.recorded
}

pub spec fn State.saved_readings(self, name: Name, page: Int) -> [Reading] {
  if @pages.row((name, page)) is some(saved) { saved.readings } else { [] }
}

// Files a page under the trip that the gauge found in the slot, whichever trip it was asked for.
// A refusal is returned and isn't a failure, because the gauge's count is worth saving even then.
pub fn State.take_upload(edit self, name: Name, upload: Upload, now: Moment) -> Filing {
  // **Trips.** Only the page of the upload's own slot and trip can change, and only if the slot
  // still held that page when the gauge had finished reading it.
  spec own_page = upload.trip * upload.memory.slots + upload.slot

  claim every other: Name {
    every page: PageNumber {
      if @pages.row((other, page)) != (old @pages).row((other, page)) {
        other == name
          and page == own_page
          and @gauges.row(name)?.memory == upload.memory
          and ring.holds(upload.memory, page, upload.recorded)
      }
    }
  }

  // **A good page is filed.** Its saved readings stay as they are, and the rest are saved as the
  // gauge gave them. Any other page is refused whole.
  spec was_good = (old self).is_good(name, upload)
  spec had = (old self).saved_readings(name, own_page)

  claim (result is not :refused(_)) == was_good
  claim if was_good {
    has = @saved_readings(name, own_page)
    has.size == max(had.size, upload.readings.size)
      and had.is_prefix_of(has)
      and every at in had.size..has.size { has[at] == upload.readings[at] }
  } else {
    @pages.contents() == (old @pages).contents()
  }

  claim (result is :disagreed)
    == (was_good
      and not had.is_prefix_of(upload.readings)
      and not upload.readings.is_prefix_of(had))

  // The harm: a gauge has sent all that it's known to hold of a page, and is asked for it again.
  claim if was_good and @gauges.row(name) is some(known) and @is_missing(name, own_page) {
    upload.readings.size < known.memory.readings_in(own_page, known.recorded)
  }

  // **A higher count is kept,** even from a refused page, unless that's from another id or memory.
  claim @gauges.differs_only_at(old @gauges, name)
  claim if (old @gauges).row(name) is some(was)
      and was.memory == upload.memory
      and not was.belongs_to_another(upload.gauge_id) {
    @gauges.row(name) == was.with_count(upload.recorded, now)
  } else {
    @gauges.row(name) == (old @gauges).row(name)
  }

  // Nor does a page change any peak, even if its count shows that the peak's own page is gone.
  claim every other: Name {
    every page: PageNumber { @kept_peak(other, page) == (old self).kept_peak(other, page) }
  }

  // The other harm: a logger changes a record that belongs to another.
  claim if (old @gauges).row(name)?.owner is some(owner) and owner != upload.gauge_id {
    result == :refused(:other_memory) and identical(self, old self)
  }

  var gauge = @gauges.get(name) else return :refused(:no_summary)
  if not gauge.is_same_logger(upload.gauge_id, upload.memory) { return :refused(:other_memory) }
  if gauge.take_count(upload.recorded, now) { @gauges.put(name, gauge) }

  page =
    upload.memory.page_in(upload.slot, upload.trip, upload.recorded) else return :refused(:not_held)
  size = upload.readings.size
  if not (1 <= size <= upload.memory.readings_in(page, upload.recorded)) {
    return :refused(:wrong_size)
  }

  saved = @pages.get((name, page)) else Page { readings: [] }
  shared = min(size, saved.readings.size)
  agrees = upload.readings[..shared] == saved.readings[..shared]
  if size > shared {
    @pages.put((name, page), Page { readings: saved.readings[..] + upload.readings[shared..] })
  }

  if agrees { :filed } else { :disagreed }
}

// Returns how many of a page's readings are saved.
pub fn State.saved_count(self, name: Name, page: PageNumber) -> Size {
  @pages.read((name, page), saved => saved.readings.size) else 0
}

pub fn State.readings_of(self, name: Name, page: PageNumber) -> List<Reading> {
  @pages.get((name, page))?.readings else panic("the page is saved")
}

// A page is missing if the gauge holds it, and the first of its readings that isn't saved has been
// recorded.
pub spec fn State.is_missing(self, name: Name, page: PageNumber) -> Bool {
  gauge = @gauges.row(name) else return false
  saved = @pages.row((name, page))?.readings.size else 0
  ring.holds(gauge.memory, page, gauge.recorded)
    and saved < gauge.memory.page_size
    and page * gauge.memory.page_size + saved < gauge.recorded
}
