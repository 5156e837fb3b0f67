// Values that several modules' tests start from.
import ./gauges { Filing, Level, Reading, Summary, Upload }
import ./ring { Count, Memory }
import ./state { State }

pub const gauge_id: u32 = 42
pub const small_memory = Memory { id: 7, slots: 4, page_size: 10 }
pub const flood_level: Level = 2_000

// A summary of `small_memory`, which takes a reading each minute.
pub fn summary(recorded: Count, peaks: [Level], serial: u32 = 1) -> Summary {
  Summary { gauge_id, memory: small_memory, recorded, serial, interval: 60, peaks: copy peaks }
}

// Each reading's time and level come from its number, so a misfiled one is noticed.
pub fn readings(first: Int, count: Size) -> List<Reading> {
  List.filled_by(count, i => Reading { time: u32((first + i) * 60), level: u16(100 + first + i) })
}

// The first `count` readings of one of `small_memory`'s pages.
pub fn upload(page: Int, count: Size, recorded: Count) -> Upload {
  Upload {
    gauge_id,
    memory: small_memory,
    recorded,
    slot: u16(page % 4),
    trip: u32(page / 4),
    readings: readings(page * 10, count),
  }
}

// Takes a summary from the gauge that's called weir.
pub fn hear(edit state: State, recorded: Count, peaks: [Level], serial: u32 = 1) {
  state.take_summary("weir", summary(recorded, peaks, serial), flood_level, Moment.epoch())
}

// A state that has had just that gauge's first summary.
pub fn heard(recorded: Count, peaks: [Level]) -> State {
  var state = State()
  hear(edit state, recorded, peaks)
  state
}

// Offers one of that gauge's pages for filing.
pub fn file(edit state: State, sent: Upload) -> Filing {
  state.take_upload("weir", sent, Moment.epoch())
}
