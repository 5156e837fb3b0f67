// What someone without a key can do and see: forged datagrams, copies and bursts.
import sha256
import time
import server/scenarios { checkpoint }
import /demo/simulated { Gauge, Reading }
import /src/main { entry, key_of, with_server }
import ./actors {
  add, ask, asked_for, Burst, call, flooded_gauge, new_gauge, send_burst, send_page, signed, Slot,
  summarize, transmit,
}

with scenarios

test "a stranger gets no reply, and changes nothing" {
  with_server(() => {
    var forger = each(Gauge(1, key_of(2), 8, 4), Gauge(3, key_of(3), 8, 4))
    add(edit forger, 100)
    expect transmit(forger.summary(9_000, 1_000)).is_empty()
    expect transmit(forger.page(0)).is_empty() and transmit("GMR1").is_empty()
    expect ask("GAUGES") == ["END"]
  })
}

test "a stranger's noise doesn't keep a gauge from being answered" {
  with_server(() => {
    var gauge = flooded_gauge()
    send_burst("x")
    expect asked_for(edit gauge, 1) == [7]
  })
}

// The datagrams that someone without a key can send: a stranger's, or a gauge's own that they
// overheard. One that's logged has the reason that's in its line.
pub table Noise   | reason: Str? {
  too_long        | none
  unlisted_gauge  | none
  wrong_key       | none
  latest_summary  | none
  saved_page      | none
  cut_summary     | "malformed"
  cut_page        | "malformed"
  servers_answer  | "malformed"
  earlier_summary | "went_back"
  spare_peak      | "wrong_peaks"
  wiped_summary   | "other_memory"
  wiped_page      | "other_memory"
  reused_slot     | "not_held"
  unknown_slot    | "not_held"
  empty_page      | "wrong_size"
  corrected_page  | "disagreed"
}

// Has gauge 1 or 2 call, so that there's something to overhear, and returns each kind of datagram.
pub fn noise_from(id: u32) -> Map<Noise, List<u8>> {
  var gauge = flooded_gauge(id), wiped = copy gauge
  wiped.memory_id = 2
  earlier = gauge.summary(0, 1_000)
  add(edit gauge, 1)
  latest = gauge.summary(1_000, 1_000)
  reply = transmit(latest, "overheard")
  saved = gauge.page(7)
  send_page(gauge, 7, "overheard")
  gauge.correct(28, Reading { time: 0, level: 0 })
  next = gauge.summary(0, 1_000)
  page = gauge.page(7)

  var datagrams = Map<Noise, List<u8>>()
  for noise in Noise.all {
    datagrams[noise] = match noise {
      :too_long => List.filled(20_000, u8(0))
      :unlisted_gauge => new_gauge(3).page(0)
      :wrong_key => Gauge(id, key_of(3 - id), 8, 4).page(0)
      :latest_summary => latest
      :saved_page => saved
      :cut_summary => signed(latest[..20], id)
      :cut_page => signed(page[..20], id)
      :servers_answer => reply
      :earlier_summary => earlier
      :spare_peak => signed(concat([next[..next.size - 32], [0, 0]]), id)
      :wiped_summary => wiped.summary(0, 1_000)
      :wiped_page => wiped.page(7)
      :reused_slot => signed(concat([page[..21], [0, 0], page[23..page.size - 32]]), id)
      :unknown_slot => signed(concat([page[..21], [0, 8], page[23..page.size - 32]]), id)
      :empty_page => signed(page[..27], id)
      :corrected_page => page
    }
  }

  datagrams
}

// Work takes no time here, so this looks for a wait. A gauge gives its answer 200 ms to come.
test "no burst that can be sent without a key holds up another gauge's call" {
  with_server(() => {
    var gauge = flooded_gauge(1)
    send_burst(noise_from(2)[each(Noise.all)])
    expect call(edit gauge, 1) == [7]
  })
}

test "no burst of a stranger's own bytes holds up a gauge's call" (bytes: List<u8>) {
  with_server(() => {
    var gauge = flooded_gauge(1)
    send_burst(bytes)
    expect call(edit gauge, 1) == [7]
  })
}

test "a copy of a summary is ignored, and a late one or another memory's is refused" {
  with_server(() => {
    var gauge = flooded_gauge()
    summary = gauge.summary(9_000, 1_000)
    expect not transmit(summary).is_empty()
    expect transmit(summary).is_empty()

    var earlier = new_gauge()
    add(edit earlier, 5)
    expect summarize(edit earlier, 9) == :refusal(2)

    gauge.memory_id = 2
    expect summarize(edit gauge, 9) == :refusal(1)
  })
}

test "a copy of a summary is ignored, even after a page has raised the count" {
  with_server(() => {
    var gauge = flooded_gauge()
    summary = gauge.summary(9_000, 1_000)
    expect gauge.read_answer(transmit(summary)) is some(:request(_))
    add(edit gauge, 1)
    send_page(gauge, 7)
    expect gauge.read_answer(transmit(summary)) == none
  })
}

// What a gauge does between a request and its next summary, or the network does to it.
type Event = take_readings(Burst) | send_page(Slot) | summarize | repeat_all
type Events = List<Event> where it.size <= 12

test "no copy of a gauge's own datagrams gets an answer that it would act on" (events: Events) {
  with_server(() => {
    var gauge = flooded_gauge(), sent = List<List<u8>>()
    for event in [Event.summarize][..] + events[..] + [Event.repeat_all][..] {
      match event {
        :take_readings(count) => add(edit gauge, count)
        :send_page(slot) => {
          sent.push(gauge.page(u16(slot)))
          send_page(gauge, slot)
        }
        :summarize => {
          summary = gauge.summary(9_000, 1_000)
          expect gauge.read_answer(transmit(summary)) is some(:request(_))
          sent.push(summary)
        }
        :repeat_all => for datagram in sent { expect gauge.read_answer(transmit(datagram)) == none }
      }
    }
  })
}

// Returns what others can see of a call, of each way to be turned away, and of the queries. It
// leaves out the signatures, and the times, since two runs may differ by a moment.
fn overheard(key: Str) -> List<List<u8>> {
  var heard = List<List<u8>>()
  with_server([entry(1, "weir", key)], () => {
    since = checkpoint()
    var gauge = Gauge(1, key, 8, 4), earlier = copy gauge, forger = Gauge(1, key_of(2), 8, 4)
    add(edit gauge, 38)
    var wiped = copy gauge
    wiped.memory_id = 2
    summary = gauge.summary(9_000, 1_000)
    malformed = concat([summary[..20], sha256.hmac(key, summary[..20]).to_send()[..]])
    turned_away = [
      summary,
      malformed,
      wiped.page(3),
      wiped.summary(9_000, 1_000),
      earlier.summary(9_000, 1_000),
      forger.summary(9_000, 1_000),
    ]
    for datagram in [summary, gauge.page(2)][..] + turned_away[..] {
      reply = transmit(datagram)
      heard.push(copy reply[..max(reply.size - 32, 0)])
    }

    for line in ask("GAUGES") + ask("COVERAGE weir") + ask("RECORD weir") + since.log_lines() {
      heard.push(concat([line.words().filter(word => time.parse(word) is none).join(" ")]))
    }

    expect since.was_logged("malformed") and scenarios.count_writes_containing(key) == 0
  })

  heard
}

test "no reply or log line depends on a gauge's key, apart from its signature" {
  expect overheard("one key, for one run") == overheard("a longer and quite different secret")
}
