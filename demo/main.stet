// A gauge on a made-up river, which floods on its 9th and 17th days.
import cli
import error
import settings
import ./radio
import ./simulated { Gauge, Reading }

// These match gauges.json.
const gauge_id = 1
const key = "for the demo only, not a secret"

const slots = 64
const page_size = 32
const first_day = 1_796_083_200  // 2026-12-01, in seconds
const day = 86_400

type Days = Int where 0 <= it <= 3_650

// Plays a stream gauge that makes one call, after an outage.
data Options is cli.Cli {
  server: settings.Peer,  // where the server takes calls
  days: Days = 20,        // how long the gauge has been recording
  pages: u16 = 20,        // how many pages the call has time for
}

// A flood rises to its height and falls again, over two days.
fn flood(seconds: Int, peak_day: Int, height: Int) -> Int {
  max(day - (seconds - peak_day * day).abs(), 0) * height / day
}

fn level_at(seconds: Int) -> u16 {
  u16(600 + flood(seconds, 8, 2_800) + flood(seconds, 16, 1_900))
}

fn record(edit gauge: Gauge, days: Days) {
  var seconds = 0
  while seconds < days * day {
    level = level_at(seconds)
    gauge.record(Reading { time: u32(first_day + seconds), level })
    gauge.interval = if level > 1_500 { 300 } else { 900 }
    seconds += gauge.interval
  }
}

fn main() {
  options = cli.read<Options>("demo-gauge")
  var gauge = Gauge(gauge_id, key, slots, page_size)
  record(edit gauge, options.days)
  gauge.serial = u32(Clock.now().seconds())  // It has to be higher than in an earlier run.

  :ok(socket) = Udp.connect(options.server.host, options.server.port)
    else fail error.other("the server can't be reached")
  asked = radio.call(edit gauge, socket, options.pages)
  pages = asked.map(page => "{Int(page.trip) * slots + page.slot}")
  Console.print("recorded {gauge.recorded} readings, and was asked for pages: {pages.join(" ")}")
}
