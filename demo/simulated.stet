// A simulated gauge, for the demo and the tests. It's written from PROTOCOL.md, and shares no code
// with the server, so that a slip in one shows up against the other.
import cursor
import sha256

pub data Reading { time: u32, level: u16 }

data Slot { trip: u32, readings: List<Reading> }

pub type Gauge {
  id: u32,
  key: Text,
  pub memory_id: u32 = 1,
  pub interval: u32 = 900,  // in seconds
  pub readonly page_size: u16,
  pub readonly recorded: u32 = 0,
  slots: List<Slot>,
  newest: Size = 0,  // The slot that's being written.
  trip: u32 = 0,
  pub serial: u32 = 0,
  full_pages_reported: Size = 0,
  full_pages_confirmed: Size = 0,  // The server has these pages' peaks.
}

pub fn Gauge.new(id: u32, key: Str, slots: u16, page_size: u16) -> Gauge {
  Gauge { id, key, page_size, slots: List.filled(slots, Slot { trip: 0, readings: [] }) }
}

pub fn Gauge.record(edit self, reading: Reading) {
  if @slots[@newest].readings.size == @page_size {
    @newest += 1
    if @newest == @slots.size {
      @newest = 0
      @trip += 1
    }

    @slots[@newest] = Slot { trip: @trip, readings: [] }
  }

  @slots[@newest].readings.push(reading)
  @recorded += 1
}

// Changes a reading that's still held, as when the gauge corrects its clock.
pub fn Gauge.correct(edit self, number: Size, reading: Reading) {
  @slots[number / @page_size % @slots.size].readings[number % @page_size] = reading
}

fn Gauge.begin_datagram(self, kind: u8) -> List<u8> {
  var bytes = copy "GMR1".bytes
  bytes.push(kind)
  bytes.put_be32(@id)
  bytes.put_be32(@memory_id)
  bytes.put_be16(u16(@slots.size))
  bytes.put_be16(@page_size)
  bytes.put_be32(@recorded)
  bytes
}

fn Gauge.sign(self, take bytes: List<u8>) -> List<u8> {
  bytes.extend(sha256.hmac(@key, bytes).to_send())
  bytes
}

pub fn Gauge.summary(edit self, millis_left: u32, millis_per_page: u32) -> List<u8> {
  @serial += 1
  @full_pages_reported = Int(@recorded) / @page_size
  var bytes = @begin_datagram(1)
  for number in [@serial, @interval, millis_left, millis_per_page] { bytes.put_be32(number) }
  for step in 1..=@slots.size {
    at = (@newest + step) % @slots.size
    slot = @slots[at]
    peak = slot.readings.map(reading => reading.level).max() else continue
    if Int(slot.trip) * @slots.size + at >= @full_pages_confirmed { bytes.put_be16(peak) }
  }

  @sign(bytes)
}

// Sends whatever is in a slot now, which may not be the page that the server asked for.
pub fn Gauge.page(self, slot: u16) -> List<u8> {
  var bytes = @begin_datagram(2)
  bytes.put_be16(slot)
  bytes.put_be32(@slots[slot].trip)
  for reading in @slots[slot].readings {
    bytes.put_be32(reading.time)
    bytes.put_be16(reading.level)
  }

  @sign(bytes)
}

// How a request names a page.
pub data PageAddress { slot: u16, trip: u32 }

pub type Answer = request(List<PageAddress>) | refusal(u8)

// Returns none unless the datagram is the server's answer to the latest summary.
pub fn Gauge.read_answer(edit self, datagram: [u8]) -> Answer? {
  end = datagram.size - 32
  if end < 13 or not sha256.verify(@key, datagram[..end], datagram[end..]) { return none }
  if not datagram.starts_with("GMR1") or datagram.be32(5) != @id or datagram.be32(9) != @serial {
    return none
  }

  match (datagram[4], datagram[13..end]) {
    (3, body) => {
      addresses = read_request(body) catch cursor.Error(_) { return none }
      @full_pages_confirmed = @full_pages_reported
      :request(addresses)
    }
    (4, [code]) => {
      @full_pages_confirmed = 0
      :refusal(code)
    }
    else => none
  }
}

fn read_request(body: [u8]) -> List<PageAddress> {
  var rest = cursor.new(body), addresses = List<PageAddress>()
  while not rest.is_at_end() {
    slot = rest.be16()
    addresses.push(PageAddress { slot, trip: rest.be32() })
  }

  addresses
}
