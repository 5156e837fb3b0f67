// Checks the built server with its memory full, since a simulation has no memory limit. It's run in
// an empty folder, with PROGRAM and a free PORT set.
import exec
import net
import settings
import /demo/simulated { Gauge, Reading, PageAddress }
import ./support/built {
  ask_alone, call, entry, key_of, largest_page_size, largest_slots, longest_name, numbered, record,
  start_server, stop, summarize, try_to_start, write_gauges,
}

// A call fails if it's refused, so this shows that peaks are still saved once pages no longer are.
fn fill_memory(edit gauge: Gauge, port: net.Port) {
  var trips_refused = 0
  for _ in 0..2_000 {
    record(edit gauge, 32 * largest_page_size)

    // A page that's discarded is asked for again.
    if call(edit gauge, port, pages: 33).size == 33 { trips_refused += 1 }
    if trips_refused == 10 { return }
  }

  panic("the memory never filled up")
}

fn record_low_water(edit gauge: Gauge, count: Int) {
  for _ in 0..count { gauge.record(Reading { time: 0, level: 500 }) }
}

fn check_too_little(port: net.Port, folder: Str, memory: Setting) {
  (server, is_ready) = try_to_start(port, folder, memory)
  if is_ready or exec.wait_for_end(server) is not :exited(2) {
    panic("too little memory didn't stop the server")
  }
}

fn check_least_memory(port: net.Port) {
  write_gauges(numbered(1))
  limits: List<Setting> = ["32M", "48M", "64M", "95M"]
  for memory in limits { check_too_little(port, "too-little", memory) }
}

// Records that filled one limit leave no room for answers under a lower one.
fn check_lowered_limit(port: net.Port) {
  write_gauges(numbered(1))
  server = start_server(port, "lowered", memory: "112M")
  var filler = Gauge(0, key_of(0), slots: 32, page_size: largest_page_size)
  fill_memory(edit filler, port)
  stop(server)
  check_too_little(port, "lowered", "96M")
  stop(start_server(port, "lowered", memory: "112M"))
}

// These two replies have a line for each gauge, and are never sent in parts.
fn check_many_gauges(port: net.Port) {
  count = 10_000
  write_gauges(numbered(count) + [entry(count, longest_name)])
  server = start_server(port, "many", memory: "96M")
  for id in 1..=count {
    var gauge = Gauge(u32(id), key_of(id), slots: 1, page_size: 1)
    gauge.record(Reading { time: 0, level: 3_000 })
    _ = summarize(edit gauge, port, pages: 0)
  }

  crests = ask_alone(port, "FLOODS")
  var filler = Gauge(0, key_of(0), slots: 32, page_size: largest_page_size)
  fill_memory(edit filler, port)
  if crests.size != count + 1
      or ask_alone(port, "GAUGES").size != count + 2
      or ask_alone(port, "FLOODS").filter(line => not line.starts_with("g0 ")) != crests {
    panic("a full memory changed a list of gauges")
  }

  stop(server)
}

fn check_full_memory(port: net.Port) {
  write_gauges(numbered(2))
  server = start_server(port, "full", memory: "96M")
  var large = Gauge(1, key_of(1), largest_slots, page_size: 4)
  var filler = Gauge(0, key_of(0), slots: 32, page_size: largest_page_size)
  record_low_water(edit large, 32_768)
  _ = call(edit large, port, pages: 0)
  fill_memory(edit filler, port)

  if ask_alone(port, "GAUGES").map(line => "{line.cut_text(" every").0}")
        != ["g0 recorded {filler.recorded}", "g1 recorded 32768", "END"]
      or ask_alone(port, "RECORD g0 0 0") != ["0 saved 1970-01-01T00:00:00Z 0", "END"] {
    panic("a reply is wrong with the memory full")
  }

  record_low_water(edit large, 4)
  if summarize(edit large, port, pages: 4)
      != :request([PageAddress { slot: 1, trip: 0 }, PageAddress { slot: 2, trip: 0 }]) {
    panic("a request is wrong with the memory full")
  }

  record_low_water(edit large, 8_000)
  check_answered(edit large, port)
  stop(server)
}

// Every other page is a flood. They're fetched on the first and last of four trips, and are lost on
// the others, so that each kind of reply is as long as it can be.
fn record_many_floods(edit gauge: Gauge, port: net.Port) {
  for pages in [largest_slots / 2, 0, 0, largest_slots / 2, 0] {
    for slot in 0..largest_slots {
      gauge.record(Reading {
        time: gauge.recorded,
        level: if slot % 2 == 0 { 65_535 } else { 500 },
      })
    }

    _ = call(edit gauge, port, u16(pages))
  }
}

// Summaries go on adding peaks once pages are discarded, until the store's reserve is gone too.
fn use_up_reserve(edit gauge: Gauge, port: net.Port) {
  for _ in 0..20_000 {
    record(edit gauge, 32 * largest_page_size)
    if summarize(edit gauge, port, pages: 0) == :refusal(4) { return }
  }

  panic("the reserve never ran out")
}

// The memory is as full as it gets, and the replies and summaries are the largest that there are.
fn check_fullest_memory(port: net.Port) {
  write_gauges(numbered(2) + [entry(2, longest_name)])  // Its rows take more memory.
  var server = start_server(port, "fullest", memory: "96M")
  var flooded = Gauge(1, key_of(1), largest_slots, page_size: 1)
  var large = Gauge(2, key_of(2), largest_slots, page_size: 4)
  var filler = Gauge(0, key_of(0), slots: 32, page_size: largest_page_size)
  record_many_floods(edit flooded, port)
  record_low_water(edit large, 32_768)
  _ = call(edit large, port, pages: 0)

  queries = ["FLOODS g1 8192", "RECORD g1 8192", "RECORD g1 32768", "COVERAGE g1", "FLOODS"]
  replies = queries.map(query => ask_alone(port, query))
  if replies.map(lines => lines.size - 1) != [8_192, 8_192, 8_192, 8_192, 1] {
    panic("a reply isn't of the longest")
  }

  fill_memory(edit filler, port)
  use_up_reserve(edit filler, port)
  for is_restarted in [false, true] {
    if is_restarted {
      stop(server)
      server = start_server(port, "fullest", memory: "96M")
    }

    if queries.map(query => ask_alone(port, query)) != replies
        or ask_alone(port, "GAUGES").size != 4 {
      panic("a full memory changed a reply")
    }

    for overwritten in [0, 1, 100, 2_000, largest_slots] {
      record_low_water(edit large, overwritten * 4)
      check_answered(edit large, port)
    }
  }

  stop(server)
}

fn check_answered(edit gauge: Gauge, port: net.Port) {
  if summarize(edit gauge, port, pages: 4) is :refusal(code) and code != 4 {
    panic("a good summary got neither a request nor code 4")
  }
}

fn main() {
  port = settings.port("PORT") else panic("PORT isn't set")
  check_least_memory(port)
  check_full_memory(port)
  check_fullest_memory(port)
  check_lowered_limit(port)
  check_many_gauges(port)
}
