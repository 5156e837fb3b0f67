// The datagrams' format, which PROTOCOL.md describes. Each number's range is checked here.
import cursor { Cursor }
import sha256
import ./gauges { Interval, Level, Reading, Summary, Upload }
import ./plan { Call, PageMillis }
import ./ring { Memory, PageNumber, PageSize, SlotCount }

const magic = "GMR1"
const header_size = 9
const signature_size = 32

// The longest datagram is a summary of the largest memory.
pub const max_datagram_size = header_size + 28 + 2 * ring.max_slots + signature_size

table Kind | code: u8 {
  summary  | 1
  page     | 2
  request  | 3
  refusal  | 4
}

pub type Message = summary(Summary, Call) | upload(Upload)

// The datagram has the wrong length, an unknown kind or a number that's out of range.
pub data Malformed {}

// A datagram that's signed with its gauge's key. Nothing else can be decoded.
pub check Signed { kind: u8, gauge_id: u32, body: [u8] }

// Returns the gauge that a datagram says it's from, which only its signature can confirm.
pub fn claimed_gauge(datagram: [u8]) -> u32? {
  if datagram.starts_with(magic) { datagram.be32(5) } else { none }
}

// The datagram has a header, and ends with the HMAC of all the rest.
pub spec fn is_signed(datagram: [u8], key: [u8]) -> Bool {
  end = datagram.size - 32
  end >= 9 and key.size > 0 and sha256.hmac_of(key, datagram[..end]) == datagram[end..]
}

pub fn verify(datagram: [u8], key: [u8]) -> Signed? {
  claim (result is not none) == is_signed(datagram, key)
  claim if result is some(signed) {
    signed.kind == datagram[4]
      and signed.gauge_id == number_at(datagram, 5, 4)
      and signed.body == datagram[9..datagram.size - 32]
  }

  end = datagram.size - signature_size
  if end < header_size or not sha256.verify(key, datagram[..end], datagram[end..]) { return none }
  gauge_id = datagram.be32(5) else panic("it has a whole header")
  Signed { kind: datagram[4], gauge_id, body: datagram[header_size..end] }
}

// The unsigned number in `size` bytes, for claims.
spec fn number_at(bytes: [u8], at: Int, size: Int) -> Int {
  if 0 <= at <= at + size <= bytes.size { big_endian(bytes[at..at + size]) } else { -1 }
}

spec fn begins_with_memory(body: [u8], memory: Memory) -> Bool {
  number_at(body, 0, 4) == memory.id
    and number_at(body, 4, 2) == memory.slots
    and number_at(body, 6, 2) == memory.page_size
}

// The two tables in PROTOCOL.md: each of a message's numbers is the one at its place in the body.
spec fn spells(kind: u8, gauge_id: Int, body: [u8], message: Message) -> Bool {
  match message {
    :summary(summary, call) => kind == 1
      and gauge_id == summary.gauge_id
      and begins_with_memory(body, summary.memory)
      and number_at(body, 8, 4) == summary.recorded
      and number_at(body, 12, 4) == summary.serial
      and number_at(body, 16, 4) == summary.interval
      and number_at(body, 20, 4) == call.millis_left
      and number_at(body, 24, 4) == call.millis_per_page
      and body.size == 28 + 2 * summary.peaks.size
      and every i, peak in summary.peaks { number_at(body, 28 + 2 * i, 2) == peak }
    :upload(upload) => kind == 2
      and gauge_id == upload.gauge_id
      and begins_with_memory(body, upload.memory)
      and number_at(body, 8, 4) == upload.recorded
      and number_at(body, 12, 2) == upload.slot
      and number_at(body, 14, 4) == upload.trip
      and body.size == 18 + 6 * upload.readings.size
      and every i, reading in upload.readings {
        number_at(body, 18 + 6 * i, 4) == reading.time
          and number_at(body, 22 + 6 * i, 2) == reading.level
      }
  }
}

// The holder of `key` has signed this very message.
pub spec fn attests(datagram: [u8], key: [u8], message: Message) -> Bool {
  is_signed(datagram, key)
    and spells(datagram[4], number_at(datagram, 5, 4), datagram[9..datagram.size - 32], message)
}

pub fn decode(signed: Signed) -> Message fails Malformed {
  claim if succeeds { spells(signed.kind, signed.gauge_id, signed.body, result) }

  var body = cursor.new(signed.body)
  read_message(signed.kind, signed.gauge_id, edit body) catch cursor.Error(_) { fail Malformed {} }
}

fn read_message(kind: u8, gauge_id: u32, edit body: Cursor) -> Message {
  if kind == Kind.summary.code { return read_summary(gauge_id, edit body) }
  if kind == Kind.page.code { return :upload(read_upload(gauge_id, edit body)) }
  fail Malformed {}
}

fn read_memory(edit body: Cursor) -> Memory {
  id = body.be32()
  slots = SlotCount.of(body.be16()) else fail Malformed {}
  page_size = PageSize.of(body.be16()) else fail Malformed {}
  Memory { id, slots, page_size }
}

fn read_summary(gauge_id: u32, edit body: Cursor) -> Message {
  memory = read_memory(edit body)
  recorded = body.be32()
  serial = body.be32()
  interval = Interval.of(body.be32()) else fail Malformed {}
  millis_left = body.be32()
  millis_per_page = PageMillis.of(body.be32()) else fail Malformed {}
  var peaks = List<Level>()
  while not body.is_at_end() { peaks.push(body.be16()) }

  :summary(
    Summary { gauge_id, memory, recorded, serial, interval, peaks },
    Call { millis_left, millis_per_page },
  )
}

fn read_upload(gauge_id: u32, edit body: Cursor) -> Upload {
  memory = read_memory(edit body)
  recorded = body.be32()
  slot = body.be16()
  trip = body.be32()
  var readings = List<Reading>()
  while not body.is_at_end() {
    time = body.be32()
    readings.push(Reading { time, level: body.be16() })
  }

  Upload { gauge_id, memory, recorded, slot, trip, readings }
}

pub table Refusal | code: u8 {
  other_memory    | 1
  went_back       | 2
  wrong_peaks     | 3
  cannot_save     | 4
}

// What the server says to a summary.
pub type Answer = request(List<PageNumber>) | refused(Refusal)

// The datagram is a request that answers `summary`, and has each page's slot and trip, in order.
pub spec fn asks_for(datagram: [u8], summary: Summary, pages: [PageNumber]) -> Bool {
  datagram.size >= 32 and is_unsigned_request(datagram[..datagram.size - 32], summary, pages)
}

spec fn is_unsigned_request(bytes: [u8], summary: Summary, pages: [PageNumber]) -> Bool {
  number_at(bytes, 4, 1) == 3
    and number_at(bytes, 9, 4) == summary.serial
    and bytes.size == 13 + 6 * pages.size
    and every i, page in pages {
      slot = number_at(bytes, 13 + 6 * i, 2)
      trip = number_at(bytes, 15 + 6 * i, 4)
      slot < summary.memory.slots and trip * summary.memory.slots + slot == page
    }
}

pub spec fn is_refusal(datagram: [u8]) -> Bool { number_at(datagram, 4, 1) == 4 }

// Returns the signed datagram that answers a summary.
pub fn encode_answer(gauge_id: u32, summary: Summary, answer: Answer, key: [u8]) -> List<u8> {
  claim match answer {
    :request(pages) => asks_for(result, summary, pages)
    :refused(_) => is_refusal(result)
  }

  // The key goes into the signature, and into nothing else.
  claim is_signed(result, key)
  claim result[..result.size - 32] == unsigned_answer(gauge_id, summary, answer)

  var bytes = unsigned_answer(gauge_id, summary, answer)
  bytes.extend(sha256.hmac(key, bytes).to_send())
  bytes
}

pub fn unsigned_answer(gauge_id: u32, summary: Summary, answer: Answer) -> List<u8> {
  claim if answer is :request(pages) { is_unsigned_request(result, summary, pages) }

  var bytes = copy magic.bytes
  bytes.push(if answer is :request(_) { Kind.request.code } else { Kind.refusal.code })
  bytes.put_be32(gauge_id)
  bytes.put_be32(summary.serial)
  match answer {
    :request(pages) => for page in pages {
      bytes.put_be16(u16(page % summary.memory.slots))
      bytes.put_be32(u32(page / summary.memory.slots))
    }
    :refused(refusal) => bytes.push(refusal.code)
  }

  bytes
}
