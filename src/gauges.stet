// What the server knows of one gauge, from its calls.
import json { Json }
import server/store
import ./ring { Count, Memory, PageNumber, Pages }

pub type Name = Text where is_name(it), "has to be 1 to 64 lower-case letters, digits or dashes"

fn is_name(text: Str) -> Bool {
  1 <= text.size <= 64 and text.bytes.all(c => c is 'a'..='z' | '0'..='9' | '-')
}

// The water's height in millimeters, above a zero that's below the river's bed.
pub type Level = u16

// The seconds between one reading and the next.
pub type Interval = Int where 1 <= it <= 86_400

// What a gauge says of its memory, at the start of a call and after each batch of pages.
pub data Summary {
  gauge_id: u32,
  memory: Memory,
  recorded: Count,
  serial: u32,  // Counts the gauge's summaries, from 1.
  interval: Interval,
  // The highest level in each of the newest pages, oldest first. It may leave out the pages that
  // were already full in an earlier summary.
  peaks: List<Level>,
}

pub data Reading {
  time: u32,  // seconds since 1970, by the gauge's clock
  level: Level,
}

// A page's highest level as of some summary. It covers that page's readings up to `end`, which
// isn't included.
pub data Peak { level: Level, end: Count }

// The numbers of some readings that a hydrologist wants soon. Both ends are included.
pub data Stretch is Json { first: Count, last: Count }
  where first <= last, "a stretch's first can't be above its last"

// A held page is wanted if the stretch has one of its readings that's been recorded and isn't among
// the first `saved`.
pub spec fn is_wanted(
  wanted: Stretch?,
  memory: Memory,
  recorded: Int,
  page: Int,
  saved: Int,
) -> Bool {
  stretch = wanted else return false
  start = page * memory.page_size
  any number in start + saved..start + memory.page_size {
    number < recorded and stretch.first <= number <= stretch.last
  }
}

// The contents of one slot, as a gauge sends them.
pub data Upload {
  gauge_id: u32,
  memory: Memory,
  // The gauge takes this count after it has read the slot. So if the slot was reused meanwhile,
  // the count shows that the readings may be a mix of two trips.
  recorded: Count,
  slot: u16,
  trip: u32,
  readings: List<Reading>,
}

// Why a summary changed nothing.
pub type SummaryRefusal =
  | other_memory  // It isn't the id or the memory that the record was begun with.
  | went_back     // The gauge has already reported more readings.
  | repeated      // It's a copy of the latest summary, or of an earlier one with the same count.
  | wrong_peaks   // It leaves out a peak that we lack, or has more than the memory has pages.

// Why a page wasn't filed.
pub type UploadRefusal =
  | no_summary    // It came before the gauge's first summary.
  | other_memory  // It isn't from the id or the memory that the record was begun with.
  | not_held      // By the gauge's own count, the slot doesn't hold that page.
  | wrong_size    // It has no readings, or more than the gauge has recorded in it.

// What became of a page.
pub type Filing =
  | filed
  | disagreed  // It differs from its saved readings, so only those beyond them were filed.
  | refused(UploadRefusal)

pub type Gauge {
  // The id that the record belongs to. One that an older build saved has none till its next
  // summary.
  pub readonly owner: u32? = none,
  pub readonly memory: Memory,
  pub readonly recorded: Count,   // The most readings that the gauge has reported.
  pub readonly heard_at: Moment,  // When it last reported that many.
  pub readonly interval: Interval,
  pub readonly flood_level: Level,
  summarized: Count,   // The latest summary's count of readings.
  serial: u32,         // The latest summary's serial number.
  peaks: List<Level>,  // Each slot's peak, as of the latest summary.
} where summarized <= recorded and peaks.size == memory.slots

pub Gauge is store.Row

pub spec fn Gauge.belongs_to_another(self, gauge_id: u32) -> Bool {
  @owner is not none and @owner != gauge_id
}

// Whether a message is from the id and memory on record. Two loggers can have the same memory id
// and shape, so a memory alone doesn't tell them apart.
pub fn Gauge.is_same_logger(self, gauge_id: u32, memory: Memory) -> Bool {
  claim result == (memory == @memory and not @belongs_to_another(gauge_id))

  (@owner else gauge_id) == gauge_id and memory == @memory
}

// The peak that a summary gives for a page, if any. Its last peak is for its newest reading's page.
pub spec fn Summary.peak_given(self, page: Int) -> Level? {
  newest = (@recorded - 1).floor_div(@memory.page_size)
  @peaks.get(@peaks.size - 1 - (newest - page))
}

// The peak that the gauge has reported for a page, once `summary` follows what was `known` of it.
// One that the summary leaves out is the same page's earlier peak, if that page was already full.
// Pages are numbered across trips, so a slot's peak from another trip doesn't count.
pub spec fn reported_peak(known: Gauge?, summary: Summary, page: PageNumber) -> Level? {
  if summary.peak_given(page) is some(peak) { return peak }
  earlier = known else return none
  if (page + 1) * earlier.memory.page_size <= earlier.summarized {
    earlier.peak_level(page)
  } else {
    none
  }
}

// A summary is good if it's a new one from the same id and memory, leaves no held page's peak
// unknown, and has no peak to spare.
pub spec fn is_good_summary(known: Gauge?, summary: Summary) -> Bool {
  is_new = match known {
    none => summary.recorded > 0 or summary.serial > 0
    some(earlier) => summary.memory == earlier.memory
      and not earlier.belongs_to_another(summary.gauge_id)
      and summary.recorded >= earlier.recorded
      and (summary.recorded > earlier.summarized or summary.serial > earlier.serial)
  }

  held = summary.memory.held_pages(summary.recorded)
  is_new
    and summary.peaks.size <= held.end - held.first
    and every page in held.first..held.end { reported_peak(known, summary, page) is not none }
}

// The gauge has all that `summary` said, and has a peak for just the pages that it holds.
pub spec fn Gauge.has_taken(self, known: Gauge?, summary: Summary, now: Moment) -> Bool {
  @owner == summary.gauge_id
    and @memory == summary.memory
    and @recorded == summary.recorded
    and @summarized == summary.recorded
    and @serial == summary.serial
    and @interval == summary.interval
    and @heard_at == now
    and every page: PageNumber {
      if ring.holds(summary.memory, page, summary.recorded) {
        @peak_level(page) is not none and @peak_level(page) == reported_peak(known, summary, page)
      } else {
        @peak_level(page) is none
      }
    }
}

// Begins a record with a gauge's first summary.
pub fn Gauge.new(summary: Summary, flood_level: Level, now: Moment) -> Gauge {
  claim succeeds == is_good_summary(none, summary)
  claim if succeeds {
    result.has_taken(none, summary, now) and result.flood_level == flood_level
  }

  var gauge = Gauge {
    memory: summary.memory,
    recorded: 0,
    heard_at: now,
    interval: summary.interval,
    flood_level,
    summarized: 0,
    serial: 0,
    peaks: List.filled(summary.memory.slots, Level(0)),
  }

  gauge.take_summary(summary, flood_level, now)
  gauge
}

pub fn Gauge.take_summary(edit self, summary: Summary, flood_level: Level, now: Moment) {
  // A late or repeated datagram can't turn the gauge's memory back.
  claim @memory == old @memory and @recorded >= old @recorded
  claim if succeeds { @memory == summary.memory and @recorded == summary.recorded }

  // **Peaks.** Each held page has the peak that was reported for it, on its own trip.
  claim succeeds == is_good_summary(old self, summary)
  claim if succeeds {
    @has_taken(old self, summary, now) and @flood_level == flood_level
  }

  claim if fails { self == old self }

  // **Copies.** What PROTOCOL.md calls a copy is ignored, whatever pages have come since, and
  // nothing else is.
  spec is_copy = summary.memory == old @memory
    and not (old self).belongs_to_another(summary.gauge_id)
    and summary.recorded == old @summarized
    and summary.serial <= old @serial

  claim (fails SummaryRefusal.repeated) == is_copy

  if not @is_same_logger(summary.gauge_id, summary.memory) { fail SummaryRefusal.other_memory }

  // A copy is looked for first, since a page may have raised the count after the original came. A
  // gauge that forgets its serial number is heard again after its next reading.
  if summary.recorded == @summarized and summary.serial <= @serial { fail SummaryRefusal.repeated }
  if summary.recorded < @recorded { fail SummaryRefusal.went_back }

  held = @memory.held_pages(summary.recorded)
  first_given = held.end - summary.peaks.size
  first_needed = max(held.first, @summarized / @memory.page_size)
  prove if first_needed < first_given { reported_peak(self, summary, first_needed) is none }
  if not (held.first <= first_given <= first_needed) { fail SummaryRefusal.wrong_peaks }

  for index, peak in summary.peaks {
    invariant every page in held.first..first_given {
      @peaks[page % @memory.slots] == (old @peaks)[page % @memory.slots]
    }

    // Each held page has a slot of its own, so this overwrites no other held page's peak.
    proof ring.slots_differ(@memory, held.first, first_given + index)
    @peaks[(first_given + index) % @memory.slots] = peak
  }

  @owner = summary.gauge_id
  @recorded = summary.recorded
  @summarized = summary.recorded
  @serial = summary.serial
  @heard_at = now
  @interval = summary.interval
  @flood_level = flood_level
}

// What a page's count should do. A higher one is kept with its time, and the rest stays as it was.
pub spec fn Gauge.with_count(self, recorded: Count, now: Moment) -> Gauge {
  if recorded > @recorded { Gauge { ..self, recorded, heard_at: now } } else { self }
}

// A page's count can be ahead of the latest summary's, and so show that older pages are gone.
// Returns whether it was, since the gauge needn't be saved again otherwise.
pub fn Gauge.take_count(edit self, recorded: Count, now: Moment) -> Bool {
  claim self == (old self).with_count(recorded, now) and result == (self != old self)

  if recorded <= @recorded { return false }
  @recorded = recorded
  @heard_at = now
  true
}

// Returns the pages that were held at the latest summary.
pub fn Gauge.summarized_pages(self) -> Pages { @memory.held_pages(@summarized) }

// Returns a page's highest level, if the latest summary covers that page.
pub fn Gauge.peak_level(self, page: PageNumber) -> Level? {
  covered = @summarized_pages()
  if covered.first <= page < covered.end { @peaks[page % @memory.slots] } else { none }
}

// The same, with the readings that it covers.
pub fn Gauge.summarized_peak(self, page: PageNumber) -> Peak? {
  level = try @peak_level(page)
  Peak { level, end: min((page + 1) * @memory.page_size, @summarized) }
}

pub fn Gauge.is_flood(self, peak: Level) -> Bool { peak >= @flood_level }

// How long it takes to record all of the readings before the one that erases a page.
pub spec fn seconds_left(memory: Memory, recorded: Int, interval: Int, page: Int) -> Int {
  ((page + memory.slots) * memory.page_size - recorded) * interval
}

// Predicts how long after `heard_at` a held page is safe, if the gauge keeps its current rate. The
// next reading may be due at any moment, so the page may last for up to one interval more.
pub fn Gauge.safe_for(self, page: PageNumber) -> Duration {
  claim if ring.holds(@memory, page, @recorded) {
    result.micros() == 1_000_000 * seconds_left(@memory, @recorded, @interval, page)
  }

  Duration.from_seconds(@interval) * @memory.readings_until_erased(page, @recorded)
}
