// A plain model of the server, for one `new_gauge` that's called weir. It's written from README.md
// and QUERIES.md, and shares no code with the server. against_model.tests compares the two.
import /demo/simulated { Gauge, Reading }
import /src/main { restart_wanting }
import /src/replies
import ./actors { add, ask, asked_for, date, next_second, reading_at, transmit }

// The flood level is 2,000.
pub type Water = low | nearly_flood | just_flood | rising_flood | falling_flood

fn Water.level(self, number: Int) -> u16 {
  match self {
    :low => u16(number)
    :nearly_flood => 1_999
    :just_flood => 2_000
    :rising_flood => u16(2_000 + number)
    :falling_flood => u16(4_000 - number)
  }
}

pub type Place = Int where 0 <= it < 4

// What a gauge adds to the times and levels of a page's readings, from one of them on.
pub data Correction { from: Place = 0, seconds: u8 = 0, millimeters: u8 = 0 }

// A page on its way: its readings by their numbers, and the gauge's count at the time.
pub data Sent { bytes: List<u8>, readings: Map<Int, Reading>, recorded: Int }

// What the server should know, a reading at a time.
pub data Model {
  levels: List<u16> = [],
  saved: Map<Int, Reading> = Map(),
  // The peak that covers each reading, if one does.
  peaks: Map<Int, u16> = Map(),
  reported: Int = 0,    // The highest count in any datagram.
  summarized: Int = 0,  // The count in the latest summary.
  interval: Int = 60,   // The rate in the latest summary.
  heard_at: Int = 0,    // The second of the latest summary, or of a page that raised the count.
  max_lines: Int = replies.max_reply_lines,
  stretch: (Int, Int)? = none,  // The first and last readings that are wanted.
}

// Reading n is overwritten when the page that's eight after its own begins.
fn Model.status(self, number: Int) -> Str {
  if @saved.has(number) { return "saved" }
  if @reported > number - number % 4 + 32 { "lost" } else { "retrievable" }
}

// A page's highest level as of the latest summary, if it had been begun by then.
fn Model.peak(self, page: Int) -> u16? {
  if page * 4 >= @summarized { return none }
  @levels[page * 4..@summarized].first_items(4).max()
}

fn Model.is_flood(self, page: Int) -> Bool { @peak(page) is some(peak) and peak >= 2_000 }

fn Model.seconds_left(self, page: Int) -> Int { (page * 4 + 32 - @reported) * @interval }

// The order of a request.

// How urgent a page is, from 1 to 4, leaving aside what's wanted. A page takes a second to send.
fn Model.urgency(self, page: Int, pages_left: Int) -> Int {
  is_endangered = @seconds_left(page) <= pages_left + 48 * 3_600
  (if @is_flood(page) { 1 } else { 3 }) + if is_endangered { 0 } else { 1 }
}

fn Model.is_wanted(self, page: Int) -> Bool {
  (first, last) = @stretch else return false
  List
    .filled_by(4, i => page * 4 + i)
    .any(
      number => first <= number <= last and number < @reported and @status(number) == "retrievable"
    )
}

// Takes pages in their order without a stretch. The wanted ones and the others each keep theirs,
// and the next wanted one is taken unless only the next other is an endangered flood.
fn Model.move_wanted_up(self, pages: [Int], pages_left: Int) -> List<Int> {
  var wanted = pages.filter(page => @is_wanted(page))
  var others = pages.filter(page => not @is_wanted(page))
  var moved = List<Int>()
  while not wanted.is_empty() and not others.is_empty() {
    must_wait = @urgency(wanted[0], pages_left) > 1 and @urgency(others[0], pages_left) == 1
    moved.push(if must_wait { others.remove(0) } else { wanted.remove(0) })
  }

  moved + wanted + others
}

// Each page joins the line behind the last one that it may not pass. Behind wanted pages, a higher
// flood may have no time left to give.
fn Model.line_up(self, pages: [Int], pages_left: Int) -> List<Int> {
  var line = List<Int>()
  for page in pages {
    blocker = List.filled_by(line.size, at => at).last_where(at => {
      ahead = line[at]
      @is_wanted(ahead) != @is_wanted(page)
        or @urgency(ahead, pages_left) != @urgency(page, pages_left)
        or @seconds_left(page) >= min(@seconds_left(ahead), pages_left)
        or @seconds_left(ahead) <= at
    })

    line.insert((blocker else -1) + 1, page)
  }

  line
}

fn Model.check_request(self, asked: [Int], pages_left: Int) {
  var missing = List<Int>()
  for number in 0..@reported {
    if @status(number) == "retrievable" { missing.push_unique(number / 4) }
  }

  expect asked.size == min(missing.size, (pages_left + 1) / 2) and Set.of(asked).size == asked.size
  for at, page in asked {
    expect missing.has(page)
    for other in missing.filter(it => @is_flood(it) and not @is_flood(page)) {
      can_wait = @urgency(other, pages_left) == 2
      expect asked[..at].has(other) or (can_wait and @is_wanted(page) and not @is_wanted(other))
    }
  }

  // The sorts are stable, so the oldest comes first where nothing else decides.
  by_worth = missing.sorted_by(page => {
    height = if @is_flood(page) { Int(@peak(page) else 0) } else { 0 }
    (@urgency(page, pages_left), -height)
  })

  if missing.any(page => @is_wanted(page)) {
    chosen = @move_wanted_up(by_worth, pages_left)
    expect asked == @line_up(chosen.first_items(asked.size), pages_left)
    return
  }

  by_deadline = by_worth.first_items(asked.size)
    .sorted_by(page => (@urgency(page, pages_left), min(@seconds_left(page), pages_left)))
  expect asked == by_deadline
}

// What the gauge and the operator do.

pub fn Model.record(edit self, edit gauge: Gauge, count: Int, water: Water) {
  for _ in 0..count {
    level = water.level(@levels.size)
    add(edit gauge, 1, level)
    @levels.push(level)
  }
}

pub fn Model.summarize(edit self, edit gauge: Gauge, pages_left: Int) {
  @reported = @levels.size
  @summarized = @levels.size
  @interval = gauge.interval
  for number in 0..@reported {
    if @reported <= number - number % 4 + 32 {
      @peaks[number] = @peak(number / 4) else panic("it's been begun")
    }
  }

  @heard_at = next_second()
  @check_request(asked_for(edit gauge, pages_left), pages_left)
}

// A correction shows in just this datagram, so one page can be sent in many versions.
pub fn Model.read_slot(
  self,
  take gauge: Gauge,
  slot: Int,
  correction: Correction = Correction {},
) -> Sent? {
  first = try List.filled_by(@levels.size, n => n).last_where(n => n % 32 == slot * 4)
  var readings = Map<Int, Reading>()
  for number in first..min(first + 4, @levels.size) {
    var reading = reading_at(number, @levels[number])
    if number - first >= correction.from {
      reading.time += correction.seconds
      reading.level += correction.millimeters
      gauge.correct(number, reading)
    }

    readings[number] = reading
  }

  Sent { bytes: gauge.page(u16(slot)), readings, recorded: @levels.size }
}

pub fn Model.deliver(edit self, sent: Sent) {
  now = next_second()
  expect transmit(sent.bytes).is_empty()
  if sent.recorded > @reported { @heard_at = now }
  @reported = max(@reported, sent.recorded)
  for number, reading in sent.readings {
    if not @saved.has(number) { @saved[number] = reading }
  }
}

pub fn Model.want(edit self, first: Int, last: Int) {
  @stretch = (first, last)
  restart_wanting("weir", first, last)
}

// The lines of COVERAGE and RECORD.

fn with_mark(level: u16) -> Text {
  if level >= 2_000 { "{level} flood" } else { "{level}" }
}

fn Model.until(self, number: Int) -> Text { "until {date(@heard_at + @seconds_left(number / 4))}" }

// The line for some readings that have one status.
fn Model.line(self, verb: Str, numbers: [Int]) -> Text {
  first = numbers[0]
  run = "{first}-{numbers[numbers.size - 1]} {@status(first)}"
  match (verb, @status(first), @peaks.get(first)) {
    ("RECORD", "saved", _) =>
      "{first} saved {date(@saved[first].time)} {with_mark(@saved[first].level)}"
    ("RECORD", "retrievable", some(peak)) => "{run} {@until(first)} peak {with_mark(peak)}"
    ("RECORD", "lost", some(peak)) => "{run} peak {with_mark(peak)}"
    (_, "retrievable", _) => "{run} {@until(first)}"
    else => run
  }
}

// The lines for the readings from `first` up to `end`. Neighbors that are alike share a line.
fn Model.lines(self, verb: Str, first: Int, end: Int) -> List<Text> {
  numbers = List.filled_by(max(end - first, 0), i => first + i)
  numbers
    .chunks_by(number => match (verb, @status(number)) {
      ("RECORD", "saved") => "reading {number}"
      ("RECORD", "retrievable") => "page {number / 4}, summarized: {number < @summarized}"
      ("RECORD", "lost") if @peaks.has(number) => "lost page {number / 4}"
      (_, status) => "{status}"
    })
    .map(alike => @line(verb, alike))
}

// The lines of FLOODS.

// A reading is known if it's saved or a peak covers it.
fn Model.is_known(self, number: Int) -> Bool { @saved.has(number) or @peaks.has(number) }

// The highest of a page's saved levels and its peak, if that covers a reading that isn't saved.
fn Model.height(self, page: Int) -> u16? {
  numbers = List.filled_by(4, i => page * 4 + i)
  levels = numbers.filter_map(number => @saved.get(number)?.level)
  peaks = numbers.filter(number => not @saved.has(number)).filter_map(number => @peaks.get(number))
  (levels + peaks).max()
}

fn Model.is_high(self, page: Int) -> Bool { @height(page) is some(height) and height >= 2_000 }

// The times of the nearest saved readings on each side of some numbers.
fn Model.dates(self, numbers: [Int]) -> Text {
  var text = ""
  if @saved.keys().filter(it => it < numbers[0]).max() is some(earlier) {
    text.add(" after {date(@saved[earlier].time)}")
  }

  if @saved.keys().filter(it => it > numbers[numbers.size - 1]).min() is some(later) {
    text.add(" before {date(@saved[later].time)}")
  }

  text
}

// What a line says of a flood or an unknown run, after its numbers.
fn Model.describe_run(self, numbers: [Int]) -> Text {
  if not @is_known(numbers[0]) { return "unknown{@dates(numbers)}" }

  crest = numbers.filter_map(number => @height(number / 4)).max() else panic("it's known")
  if numbers.first_where(number => @saved.get(number)?.level == crest) is some(at) {
    return "crest {crest} saved {at} {date(@saved[at].time)}"
  }

  covered = numbers.filter(number => not @saved.has(number) and @peaks.get(number) == crest)
  first = covered.first_where(number => @status(number) == "retrievable") else covered[0]
  status = if @status(first) == "lost" { "lost" } else { "retrievable {@until(first)}" }
  "crest {crest} {status}{@dates(covered.filter(number => number / 4 == first / 4))}"
}

// The lines of the whole record that overlap the readings from `first` up to `end`.
fn Model.flood_lines(self, first: Int, end: Int) -> List<Text> {
  List
    .filled_by(@reported, number => number)
    .chunks_by(number => (@is_known(number), @is_known(number) and @is_high(number / 4)))
    .filter(run => not @is_known(run[0]) or @is_high(run[0] / 4))
    .filter(run => run.any(number => first <= number < end))
    .map(run => "{run[0]}-{run[run.size - 1]} {@describe_run(run)}")
}

// Comparing the server's replies with those lines.

// Returns the first and last readings of a line.
fn numbers_of(line: Str) -> (Int, Int) {
  (first, last) = line.cut(' ').0.cut('-')
  (some(from), some(to)) = (first.to_int(), last?.to_int()) else panic("the line is garbled")
  (from, to)
}

fn range_words(first: Int, last: Int?) -> Text {
  if last is some(number) { return "{first} {number}" }
  if first > 0 { "{first}" } else { "" }
}

// The harm: a line's peak hides a higher reading. This goes by the river, and not by the summaries.
fn Model.check_peak(self, line: Str) {
  peak = line.cut_text(" peak ").1?.cut(' ').0 else return
  (from, to) = numbers_of(line)
  listed = peak.to_int() else panic("the line is garbled")
  expect @levels[from..to + 1].all(level => level <= listed)
}

// The harm: the river was in flood at a reading that's in no line. This goes by the river, and not
// by the summaries. A correction only raises a level, so it can't hide one.
fn Model.check_nothing_hidden(self, lines: [Text]) {
  runs = lines.map(line => numbers_of(line))
  for number in 0..@reported {
    listings = runs.count(((from, to)) => from <= number <= to)
    expect listings == 1 or (listings == 0 and @levels[number] < 2_000)
  }
}

pub fn Model.check_floods(self, first: Int, last: Int?) {
  var lines = List<Text>(), from = first
  loop {
    var part = ask("FLOODS weir {range_words(from, last)}")
    ending = part.pop() else panic("there's no reply")
    lines.extend(part)
    expect part.size <= @max_lines
    if ending == "END" { break }

    more = ending.strip_prefix("MORE ")?.to_int() else panic("the reply has no ending")
    expect part.size == @max_lines and more > from
    from = more
  }

  expect lines == @flood_lines(first, (last else @reported) + 1)
  if first > 0 or last is not none { return }

  @check_nothing_hidden(lines)
  visits = lines.filter(line => line.contains("retrievable")).map(line => "weir {line}")
  expect ask("FLOODS") == visits.first_items(1) + ["END"]
}

// Asks each kind of query about a range, follows each MORE, and compares every line.
pub fn Model.check_replies(self, first: Int = 0, last: Int? = none) {
  end = if last is some(number) { min(number + 1, @reported) } else { @reported }
  @check_floods(first, last)
  for verb in ["RECORD", "COVERAGE"] {
    var from = first
    loop {
      var lines = ask("{verb} weir {range_words(from, last)}")
      ending = lines.pop() else panic("there's no reply")
      for line in lines { @check_peak(line) }
      next = ending.strip_prefix("MORE ")?.to_int()
      if verb == "COVERAGE" {
        expect lines == @lines(verb, from, end).first_items(@max_lines)
      }

      expect lines == @lines(verb, from, next else end) and lines.size <= @max_lines
      if next is not some(more) {
        expect ending == "END"
        break
      }

      // The model's records are far too short to need parts at the real limit.
      expect from < more < end and @max_lines < replies.max_reply_lines
      from = more
    }
  }
}
