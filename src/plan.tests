const horizon = 48h

fn routine(page: PageNumber, safe_for: Duration) -> Missing {
  Missing { page, peak: 500 + u16(page), is_flood: false, safe_for }
}

fn flood(page: PageNumber, safe_for: Duration, peak: Level) -> Missing {
  Missing { page, peak, is_flood: true, safe_for }
}

fn wanted(page: Missing) -> Missing { Missing { ..page, is_wanted: true } }

// A page takes a second to send.
fn call_of(seconds: Int) -> Call {
  Call { millis_left: u32(seconds * 1_000), millis_per_page: 1_000 }
}

fn batch(missing: [Missing], seconds: Int) -> List<PageNumber> {
  next_batch(missing, call_of(seconds), horizon).map(asked => asked.page)
}

// Returns the pages that a whole call fetches, if none is lost on the way.
fn whole_call(missing: [Missing], seconds: Int) -> List<PageNumber> {
  var fetched = List<PageNumber>()
  loop {
    pages = batch(missing.filter(it => not fetched.has(it.page)), seconds - fetched.size)
    if pages.is_empty() { return fetched }
    fetched.extend(pages)
  }
}

test "endangered floods come first, then other floods, endangered pages and the rest" {
  missing = [
    routine(1, 1h),
    flood(2, 2h, 2_100),
    flood(3, 3h, 2_900),
    routine(4, 4h),
    routine(5, 50h),
    flood(6, 60h, 2_200),
    flood(7, 70h, 3_500),
    routine(8, 80h),
  ]
  best_first: List<PageNumber> = [3, 2, 7, 6, 1, 4, 5, 8]
  seconds = each(0..20)
  expect whole_call(missing, seconds) == best_first.first_items(seconds)
  expect whole_call(missing.reversed(), seconds) == best_first.first_items(seconds)
}

test "endangered floods come first, with the wanted ones leading, and then other wanted pages" {
  missing = [
    routine(1, 1h),
    wanted(routine(2, 2h)),
    wanted(flood(3, 3h, 2_100)),
    wanted(flood(4, 4h, 2_200)),
    flood(5, 5h, 2_900),
    routine(6, 50h),
    flood(7, 60h, 3_500),
    wanted(routine(8, 70h)),
    wanted(flood(9, 80h, 2_300)),
    wanted(routine(10, 90h)),
  ]
  best_first: List<PageNumber> = [4, 3, 5, 9, 2, 8, 10, 7, 1, 6]
  seconds = each(0..22)
  expect whole_call(missing, seconds) == best_first.first_items(seconds)
  expect whole_call(missing.reversed(), seconds) == best_first.first_items(seconds)
}

test "a flood that's about to vanish passes higher ones, but not a wanted one unless it's wanted" {
  (vanishing, highest, other) = (flood(1, 2s, 2_100), flood(2, 1h, 2_900), flood(3, 2h, 2_500))
  expect whole_call([wanted(vanishing), wanted(highest), other], 9) == [1, 2, 3]
  expect whole_call([vanishing, highest, wanted(other)], 9) == [3, 1, 2]

  // The wanted page's time leaves room for only the higher of the others.
  expect whole_call([vanishing, highest, wanted(other)], 2) == [3, 2]
}

test "a flood that's about to vanish goes ahead of a higher one, if one request has both" {
  missing = [flood(1, 0s, 2_100), flood(2, 1h, 2_900), flood(3, 2h, 2_500)]
  expect whole_call(missing, 5) == [1, 2, 3]
  expect whole_call(missing, 4) == [2, 3, 1]
  expect whole_call(missing, 3) == [2, 3, 1]
  expect whole_call(missing, 2) == [2, 3]
}

test "of two equal peaks, the older comes first" {
  expect whole_call([flood(2, 2h, 2_500), flood(1, 1h, 2_500)], 1) == [1]
}

test "the horizon counts from the end of the call" {
  expect batch([flood(1, 48h + 1s, 2_100), flood(2, 49h, 2_900)], 1) == [1]
  expect batch([flood(1, 48h + 2s, 2_100), flood(2, 49h, 2_900)], 1) == [2]
}

test "a batch takes half of the time that's left, up to its limit" {
  missing = List.filled_by(100, page => routine(page, 1h))
  expect [0, 1, 2, 9, 32, 1_000].map(seconds => batch(missing, seconds).size)
    == [0, 1, 1, 5, 16, 16]
}

test "a call fetches as many pages as fit, each once, and no endangered flood beats a higher one" (
  peaks: List<u8>,
  seconds: u8,
) {
  missing = List.filled_by(peaks.size, page => flood(page, 1s * page, peaks[page]))
  fetched = whole_call(missing, seconds)
  expect Set.of(fetched).size == min(peaks.size, seconds) and fetched.size == Set.of(fetched).size

  highest = peaks.sorted().last_items(fetched.size)
  expect fetched.map(page => peaks[page]).sorted() == highest
}

type Delay = Int where 0 <= it <= 3_000

// Each delay is the milliseconds that an answer takes, and the call ends when they run out.
test "however long its answers take, a call fetches no flood while it leaves a higher one" (
  peaks: List<u8>,
  seconds: CallSeconds,
  delays: List<Delay>,
) {
  var left = List.filled_by(peaks.size, page => flood(page, 1s * page, peaks[page]))
  var millis_left = seconds * 1_000
  for delay in delays {
    asked =
      next_batch(left, Call { millis_left: u32(millis_left), millis_per_page: 1_000 }, horizon)
    left.retain(it => not asked.has(it))
    expect asked.all(fetched => left.all(it => it.peak <= fetched.peak))
    millis_left = max(millis_left - delay - asked.size * 1_000, 0)
  }
}

// Returns the pages that a whole call saves, if each is overwritten as early as predicted.
fn saved_in_time(missing: [Missing], seconds: Int) -> List<PageNumber> {
  var saved = List<PageNumber>(), spent = 0
  loop {
    still_held = missing
      .filter(it => not saved.has(it.page) and it.safe_for >= 1s * spent)
      .map(it => Missing { ..it, safe_for: it.safe_for - 1s * spent })
    pages = batch(still_held, seconds - spent)
    if pages.is_empty() { return saved }
    for page in pages {
      if missing[page].safe_for >= 1s * spent { saved.push(page) }
      spent += 1
    }
  }
}

type Tenths = Int where 0 <= it <= 30
type CallSeconds = Int where 0 <= it <= 40

// A page takes ten tenths of a second to send, and `fill` is how long the gauge takes to fill one.
test "however slow the link, a call saves the highest floods that can be sent in order" (
  peaks: List<u8>,
  first_lasts: Tenths,
  fill: Tenths,
  seconds: CallSeconds,
) {
  missing = List.filled_by(peaks.size, page => {
    flood(page, 100ms * (first_lasts + page * fill), peaks[page])
  })

  saved = saved_in_time(missing, seconds)
  for turn, it in missing.sorted_by(it => -Int(it.peak)).first_items(seconds) {
    // A link that keeps up with the gauge saves all of the first request, if the oldest go first.
    is_hurried = fill >= 10 and turn < min((seconds + 1) / 2, 16)
    if is_hurried or it.safe_for >= 1s * turn { expect saved.has(it.page) }
  }
}
