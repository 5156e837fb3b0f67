// What the server knows of one gauge, from its calls.
import server/store
import ./ring { Count, Memory }

pub type Name = Text where is_name(it), "has to be 1 to 64 lower-case letters, digits or dashes"

fn is_name(text: Str) -> Bool {
  1 <= text.size <= 64 and text.bytes.all(c => c is 'a'..='z' | '0'..='9' | '-')
}

pub type Gauge {
  pub readonly memory: Memory,
  pub readonly recorded: Count,   // The most readings that the gauge has reported.
  pub readonly heard_at: Moment,  // When it last reported that many.
}

pub Gauge is store.Row

pub fn Gauge.new(memory: Memory, recorded: Count, now: Moment) -> Gauge {
  Gauge { memory, recorded, heard_at: now }
}
