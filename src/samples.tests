// Values that several modules' tests start from.
import ./gauges { Level, Summary }
import ./ring { Count, Memory }

pub const small_memory = Memory { id: 7, slots: 4, page_size: 10 }
pub const flood_level: Level = 2_000

// A summary of `small_memory`, which takes a reading each minute.
pub fn summary(recorded: Count, peaks: [Level], serial: u32 = 1) -> Summary {
  Summary { memory: small_memory, recorded, serial, interval: 60, peaks: copy peaks }
}
