// Decides which pages to ask a gauge for, and in what order.
import ./gauges { Level }
import ./ring { PageNumber }

// A gauge sends a summary again after each batch, so this limits the size of a burst, and not how
// much a call can fetch.
pub const max_batch_size = 16

// A page that has readings which the gauge holds and we lack.
pub data Missing {
  page: PageNumber,
  peak: Level,
  is_flood: Bool,
  safe_for: Duration,       // How long it's predicted to last.
  is_wanted: Bool = false,  // One of those readings is in the gauge's wanted stretch.
}

pub type PageMillis = Int where 1 <= it <= 0xFFFF_FFFF

// What's left of a call, by the gauge's estimate.
pub data Call { millis_left: u32, millis_per_page: PageMillis }

fn Call.time_left(self) -> Duration { Duration.from_ms(@millis_left) }

fn Call.pages_left(self) -> Size { Int(@millis_left) / @millis_per_page }

// The most urgent comes first. Endangered floods lead, and wanted pages come next.
type Urgency =
  | wanted_endangered_flood
  | endangered_flood
  | wanted_flood
  | wanted_endangered
  | wanted_routine
  | flood
  | endangered
  | routine

table urgency_of(is_wanted: Bool, is_flood: Bool, is_endangered: Bool) -> Urgency {
  true  | true  | true  => :wanted_endangered_flood
  false | true  | true  => :endangered_flood
  true  | true  | false => :wanted_flood
  true  | false | true  => :wanted_endangered
  true  | false | false => :wanted_routine
  false | true  | false => :flood
  false | false | true  => :endangered
  false | false | false => :routine
}

// Returns a page's place in Urgency. It's endangered if it may vanish within the next `danger`.
fn Missing.rank(self, danger: Duration) -> Int {
  Int(urgency_of(@is_wanted, @is_flood, @safe_for <= danger))
}

// Among equally urgent pages, the highest flood is worth most, and then the oldest page.
fn is_worth_more(a: Missing, b: Missing, danger: Duration) -> Bool {
  claim result == outranks(a, b, danger)

  // Most pairs in a sort have the same rank, and this finds that faster than the table does.
  are_alike = a.is_wanted == b.is_wanted
    and a.is_flood == b.is_flood
    and (a.safe_for <= danger) == (b.safe_for <= danger)
  if not are_alike { return a.rank(danger) < b.rank(danger) }
  if a.is_flood and a.peak != b.peak { return a.peak > b.peak }
  a.page < b.page
}

// Among equally urgent pages, one that may not outlast the call is due before one that will.
fn is_due_sooner(a: Missing, b: Missing, call: Call, danger: Duration) -> Bool {
  a.rank(danger) == b.rank(danger) and a.safe_for < min(b.safe_for, call.time_left())
}

pub spec fn has_no_repeats(pages: [Missing]) -> Bool {
  every at in 0..pages.size {
    every earlier in 0..at { pages[earlier].page != pages[at].page }
  }
}

spec fn is_best_first(pages: [Missing], danger: Duration) -> Bool {
  every at in 0..pages.size {
    every later in at..pages.size { not is_worth_more(pages[later], pages[at], danger) }
  }
}

// Returns the `count` pages that are worth most, best first.
fn choose(missing: [Missing], count: Size, danger: Duration) -> List<Missing> {
  claim result.size == min(count, missing.size)
  claim every chosen in result { missing.has(chosen) }
  claim every chosen in result {
    every other in missing {
      if is_worth_more(other, chosen, danger) { result.has(other) }
    }
  }

  claim if has_no_repeats(missing) { has_no_repeats(result) }
  claim is_best_first(result, danger)

  var pages = copy missing
  pages.sort_with((a, b) => is_worth_more(a, b, danger))
  pages.truncate(count)
  pages
}

// The page is predicted to be there still, once so many pages have been sent.
pub spec fn outlasts(page: Missing, sent: Int, call: Call) -> Bool {
  page.safe_for.micros() >= 1_000 * sent * call.millis_per_page
}

fn Missing.can_wait_for(self, pages: Size, call: Call) -> Bool {
  claim result == outlasts(self, pages, call)

  pages <= @safe_for.micros().floor_div(1_000 * call.millis_per_page)
}

// Wherever a page is behind a lesser one, that one is due sooner, and this one's turn is in time.
spec fn is_fair(pages: [Missing], call: Call, danger: Duration) -> Bool {
  every later in 0..pages.size {
    every at in 0..later {
      if is_worth_more(pages[later], pages[at], danger) {
        is_due_sooner(pages[at], pages[later], call, danger) and outlasts(pages[later], later, call)
      }
    }
  }
}

// Takes pages that are best first, and moves each ahead of the better ones that are due later, for
// as long as those can afford the wait. On a slow link, they may not.
fn hurry(edit pages: List<Missing>, call: Call, danger: Duration) {
  proved require is_best_first(pages, danger)

  claim is_permutation(pages, old pages) and is_fair(pages, call, danger)
  claim if has_no_repeats(old pages) { has_no_repeats(pages) }

  for next in 1..pages.size {
    var at = next
    while at > 0
        and is_due_sooner(pages[at], pages[at - 1], call, danger)
        and pages[at - 1].can_wait_for(at, call) {
      // Each swap keeps the order fair. The prover can find this itself, but it's why this works.
      invariant is_permutation(pages, old pages) and is_fair(pages, call, danger)

      pages.swap(at - 1, at)
      at -= 1
    }
  }
}

// The pages are alike in whether they're wanted, are floods, and may vanish within `limit`.
pub spec fn are_equally_urgent(a: Missing, b: Missing, limit: Duration) -> Bool {
  a.is_wanted == b.is_wanted
    and a.is_flood == b.is_flood
    and (a.safe_for <= limit) == (b.safe_for <= limit)
}

// The rule that no wanted stretch overrides: `a` is an endangered flood, and `b` isn't.
spec fn must_precede(a: Missing, b: Missing, limit: Duration) -> Bool {
  a.is_flood and a.safe_for <= limit and not (b.is_flood and b.safe_for <= limit)
}

// The order that README.md gives, for claims: wanted pages as far as that rule allows, then floods,
// then endangered pages, then the highest flood, and then the oldest page.
pub spec fn outranks(a: Missing, b: Missing, limit: Duration) -> Bool {
  if a.is_wanted and not b.is_wanted { return not must_precede(b, a, limit) }
  if b.is_wanted and not a.is_wanted { return must_precede(a, b, limit) }
  if a.is_flood != b.is_flood { return a.is_flood }
  if not are_equally_urgent(a, b, limit) { return a.safe_for <= limit }
  if a.is_flood and a.peak != b.peak { a.peak > b.peak } else { a.page < b.page }
}

// A request takes half of the pages that there's time for, rounded up, and at most 16.
pub spec fn batch_size(missing: Int, call: Call) -> Int {
  min(missing, min((call.millis_left / call.millis_per_page + 1) / 2, 16))
}

// Returns the pages to ask for next, in order. `horizon` is how long after this call a page has to
// last, so as not to be endangered.
pub fn next_batch(missing: [Missing], call: Call, horizon: Duration) -> List<Missing> {
  // **Time.** A request fits in the call, and is empty only if nothing is missing or nothing fits.
  claim result.size * call.millis_per_page <= call.millis_left
  claim result.is_empty() == (missing.is_empty() or call.millis_left < call.millis_per_page)
  claim result.size == batch_size(missing.size, call)
  claim every asked in result { missing.has(asked) }
  claim if has_no_repeats(missing) { has_no_repeats(result) }

  // **No page takes another's place.** This request may be the call's last, so it has every page
  // that outranks one of its own.
  spec limit = Duration.from_ms(call.millis_left) + horizon

  claim every asked in result {
    every other in missing {
      if outranks(other, asked, limit) { result.has(other) }
    }
  }

  // **Endangered floods** are all ahead of any other page in a request, whatever is wanted.
  claim every at, asked in result {
    every other in missing {
      if other.is_flood
          and other.safe_for <= limit
          and (not asked.is_flood or asked.safe_for > limit) {
        result[..at].has(other)
      }
    }
  }

  // **Wanted pages** wait for no other page, except as that rule requires.
  claim every at, asked in result {
    every other in missing {
      if other.is_wanted and not asked.is_wanted and not must_precede(asked, other, limit) {
        result[..at].has(other)
      }
    }
  }

  // **Floods first.** A routine page passes a flood page only if it's wanted and the flood isn't.
  claim every at, asked in result {
    every other in missing {
      if other.is_flood and not asked.is_flood {
        result[..at].has(other) or (asked.is_wanted and not other.is_wanted)
      }
    }
  }

  // Among flood pages, and among routine ones, a page that can wait passes an endangered one only
  // in that same case.
  claim every at, asked in result {
    every other in missing {
      if other.is_flood == asked.is_flood and other.safe_for <= limit < asked.safe_for {
        result[..at].has(other) or (asked.is_wanted and not other.is_wanted)
      }
    }
  }

  // **Peaks.** A page passes a higher flood, or anything else that outranks it, only if they're
  // equally urgent, and it may vanish both sooner and during this call.
  claim every at, asked in result {
    every other in missing {
      if outranks(other, asked, limit) and not result[..at].has(other) {
        are_equally_urgent(other, asked, limit)
          and asked.safe_for < min(other.safe_for, Duration.from_ms(call.millis_left))
      }
    }
  }

  // The harm: a page is never overwritten while it waits behind one that it outranks. Once it has
  // been passed, it outlasts the sending of each page that's ahead of it.
  claim every at, asked in result {
    every other in missing {
      every sent in at + 1..result.size + 1 {
        if outranks(other, asked, limit) and not result[..sent].has(other) {
          outlasts(other, sent, call)
        }
      }
    }
  }

  // Half of the time is kept back. If a flood page is lost on the way, it can then be asked for
  // again before lesser pages have used up the call.
  size = min(call.pages_left().ceil_div(2), max_batch_size)
  danger = call.time_left() + horizon
  var pages = choose(missing, size, danger)
  hurry(edit pages, call, danger)

  // Whatever outranks a chosen page was chosen too, and if it's behind that page, it's in time.
  prove every at, asked in pages {
    every other in missing {
      if outranks(other, asked, limit) {
        any turn in 0..pages.size {
          pages[turn] == other and (turn < at or outlasts(other, turn, call))
        }
      }
    }
  }

  pages
}
