// What the server knows of one gauge, from its calls.
import server/store
import ./ring { Count, Memory, PageNumber }

pub type Name = Text where is_name(it), "has to be 1 to 64 lower-case letters, digits or dashes"

fn is_name(text: Str) -> Bool {
  1 <= text.size <= 64 and text.bytes.all(c => c is 'a'..='z' | '0'..='9' | '-')
}

// The water's height in millimeters, above a zero that's below the river's bed.
pub type Level = u16

// The seconds between one reading and the next.
pub type Interval = Int where 1 <= it <= 86_400

// What a gauge says of its memory, at the start of a call and after each batch of pages.
pub data Summary {
  memory: Memory,
  recorded: Count,
  serial: u32,  // Counts the gauge's summaries, from 1.
  interval: Interval,
  // The highest level in each of the newest pages, oldest first. It may leave out the pages that
  // were already full in an earlier summary.
  peaks: List<Level>,
}

pub data Reading {
  time: u32,  // seconds since 1970, by the gauge's clock
  level: Level,
}

// The contents of one slot, as a gauge sends them.
pub data Upload {
  memory: Memory,
  // The gauge takes this count after it has read the slot. So if the slot was reused meanwhile,
  // the count shows that the readings may be a mix of two trips.
  recorded: Count,
  slot: u16,
  trip: u32,
  readings: List<Reading>,
}

// Why a summary changed nothing.
pub type SummaryRefusal =
  | other_memory  // It isn't the memory that the record was begun with.
  | went_back     // The gauge has already reported more readings.
  | repeated      // It's a copy of the latest summary, or of an earlier one.
  | wrong_peaks   // It leaves out a peak that we lack, or has more than the memory has pages.

// Why a page wasn't filed.
pub type UploadRefusal =
  | no_summary    // It came before the gauge's first summary.
  | other_memory  // It isn't from the memory that the record was begun with.
  | not_held      // By the gauge's own count, the slot doesn't hold that page.
  | wrong_size    // It has no readings, or more than the gauge has recorded in it.
  | conflict      // It differs from readings that are already saved.

pub type Gauge {
  pub readonly memory: Memory,
  pub readonly recorded: Count,   // The most readings that the gauge has reported.
  pub readonly heard_at: Moment,  // When it last reported that many.
  pub readonly interval: Interval,
  pub readonly flood_level: Level,
  summarized: Count,   // The latest summary's count of readings.
  serial: u32,         // The latest summary's serial number.
  peaks: List<Level>,  // Each slot's peak, as of the latest summary.
} where summarized <= recorded and peaks.size == memory.slots

pub Gauge is store.Row

// Begins a record with a gauge's first summary.
pub fn Gauge.new(summary: Summary, flood_level: Level, now: Moment) -> Gauge {
  var gauge = Gauge {
    memory: summary.memory,
    recorded: 0,
    heard_at: now,
    interval: summary.interval,
    flood_level,
    summarized: 0,
    serial: 0,
    peaks: List.filled(summary.memory.slots, Level(0)),
  }

  gauge.take_summary(summary, flood_level, now)
  gauge
}

pub fn Gauge.take_summary(edit self, summary: Summary, flood_level: Level, now: Moment) {
  // A late or repeated datagram can't turn the gauge's memory back.
  claim @memory == old @memory and @recorded >= old @recorded
  claim if succeeds { @memory == summary.memory and @recorded == summary.recorded }

  if summary.memory != @memory { fail SummaryRefusal.other_memory }
  if summary.recorded < @recorded { fail SummaryRefusal.went_back }

  // The count is compared first, so a gauge that forgets its serial number is heard again after
  // its next reading.
  if (summary.recorded, summary.serial) <= (@summarized, @serial) { fail SummaryRefusal.repeated }

  held = @memory.held_pages(summary.recorded)
  first_given = held.end - summary.peaks.size
  first_needed = max(held.first, @summarized / @memory.page_size)
  if not (held.first <= first_given <= first_needed) { fail SummaryRefusal.wrong_peaks }

  for index, peak in summary.peaks { @peaks[(first_given + index) % @memory.slots] = peak }
  @recorded = summary.recorded
  @summarized = summary.recorded
  @serial = summary.serial
  @heard_at = now
  @interval = summary.interval
  @flood_level = flood_level
}

// What a page's count should do. A higher one is kept with its time, and the rest stays as it was.
pub spec fn Gauge.with_count(self, recorded: Count, now: Moment) -> Gauge {
  if recorded > @recorded { Gauge { ..self, recorded, heard_at: now } } else { self }
}

// A page's count can be ahead of the latest summary's, and so show that older pages are gone.
pub fn Gauge.take_count(edit self, recorded: Count, now: Moment) {
  claim @memory == old @memory and @recorded == max(old @recorded, recorded)
  claim self == (old self).with_count(recorded, now)

  if recorded > @recorded {
    @recorded = recorded
    @heard_at = now
  }
}

// Returns a page's highest level, if the latest summary covers that page.
pub fn Gauge.peak(self, page: PageNumber) -> Level? {
  covered = @memory.held_pages(@summarized)
  if covered.first <= page < covered.end { @peaks[page % @memory.slots] } else { none }
}

pub fn Gauge.is_flood(self, peak: Level) -> Bool { peak >= @flood_level }

// Predicts how long after `heard_at` a held page is safe, if the gauge keeps its current rate. The
// next reading may be due at any moment, so the page may last for up to one interval more.
pub fn Gauge.safe_for(self, page: PageNumber) -> Duration {
  Duration.from_seconds(@interval) * @memory.readings_until_erased(page, @recorded)
}
