import codec
import ./samples { summary, upload }

const key = "0123456789abcdef"

fn bytes_of(hex: Str) -> List<u8> {
  codec.from_hex(hex.replace(" ", "")) else panic("it isn't hex")
}

fn sign(take bytes: List<u8>) -> List<u8> {
  concat([bytes[..], sha256.hmac(key, bytes).to_send()[..]])
}

// A datagram from gauge 42.
fn datagram(kind: Str, body: Str) -> List<u8> { sign(bytes_of("474d5231 {kind} 0000002a {body}")) }

fn read(bytes: [u8]) -> Message { decode(verify(bytes, key) else panic("it isn't signed")) }

const summary_body = "00000007 0004 000a 0000000f 00000009 0000003c 00007530 000001f4 0001 0102"
const page_body = "00000007 0004 000a 0000005c 0001 00000002 00001518 00be 00001554 00bf"

test "a summary is read" {
  expect claimed_gauge(datagram("01", summary_body)) == 42
  call = Call { millis_left: 30_000, millis_per_page: 500 }
  expect read(datagram("01", summary_body)) == :summary(summary(15, [1, 258], serial: 9), call)
}

test "a page is read" {
  expect read(datagram("02", page_body)) == :upload(upload(9, 2, recorded: 92))
}

test "a request names each page by its slot and trip" {
  // The signature comes from another implementation of HMAC.
  expect encode_answer(42, summary(95, [], serial: 9), :request([9, 3]), key)
    == bytes_of("474d5231 03 0000002a 00000009 0001 00000002 0003 00000000")
      + bytes_of("ddd74474bfffe13a81b44b0239d2d17d77f6d5651c3ce00137d588ead43ed7b0")
}

test "a refusal has its code" {
  expect encode_answer(42, summary(95, [], serial: 9), :refused(:went_back), key)
    == datagram("04", "00000009 02")
}

test "a datagram that's changed, cut short or signed with another key isn't accepted" {
  whole = datagram("02", page_body)
  expect verify(whole, "fedcba9876543210") is none
  for at in 0..whole.size {
    var changed = copy whole
    changed[at] ^= 1
    expect verify(changed, key) is none and verify(whole[..at], key) is none
  }
}

test "a number that's out of range is malformed" {
  body = each(
    "00000007 0000 000a 0000000f 00000009 0000003c 00007530 000001f4",  // no slots
    "00000007 2001 000a 0000000f 00000009 0000003c 00007530 000001f4",  // too many slots
    "00000007 0004 0000 0000000f 00000009 0000003c 00007530 000001f4",  // empty pages
    "00000007 0004 0101 0000000f 00000009 0000003c 00007530 000001f4",  // oversized pages
    "00000007 0004 000a 0000000f 00000009 00000000 00007530 000001f4",  // no interval
    "00000007 0004 000a 0000000f 00000009 00015181 00007530 000001f4",  // over a day's interval
    "00000007 0004 000a 0000000f 00000009 0000003c 00007530 00000000",  // pages take no time
  )
  expect read(datagram("01", body)) fails Malformed {}
}

test "a stray byte is malformed, and so is the server's own kind of datagram" {
  expect read(datagram("01", summary_body + "00")) fails Malformed {}
  expect read(datagram("02", page_body + "00")) fails Malformed {}
  expect read(datagram(each("00", "03", "04"), summary_body)) fails Malformed {}
}

test "no signed datagram causes a panic" (is_page: Bool, body: List<u8>) {
  _ = read(datagram(if is_page { "02" } else { "01" }, codec.hex(body))) catch _ {}
}
