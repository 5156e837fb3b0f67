// Decides which pages to ask a gauge for, and in what order. order.stet has the rule for that.
import ./gauges { Level }
import ./order { has_no_repeats, outlasts, outranks }
import ./ring { PageNumber }

// A gauge sends a summary again after each batch, so this limits the size of a burst, and not how
// much a call can fetch.
pub const max_batch_size = 16

// A page that has readings which the gauge holds and we lack.
pub data Missing {
  page: PageNumber,
  peak: Level,
  is_flood: Bool,
  safe_for: Duration,       // How long it's predicted to last.
  is_wanted: Bool = false,  // One of those readings is in the gauge's wanted stretch.
}

pub type PageMillis = Int where 1 <= it <= 0xFFFF_FFFF

// What's left of a call, by the gauge's estimate.
pub data Call { millis_left: u32, millis_per_page: PageMillis }

fn Call.time_left(self) -> Duration { Duration.from_ms(@millis_left) }

fn Call.pages_left(self) -> Size { Int(@millis_left) / @millis_per_page }

// The most urgent comes first. Endangered floods lead, and wanted pages come next.
type Urgency =
  | wanted_endangered_flood
  | endangered_flood
  | wanted_flood
  | wanted_endangered
  | wanted_routine
  | flood
  | endangered
  | routine

table urgency_of(is_wanted: Bool, is_flood: Bool, is_endangered: Bool) -> Urgency {
  true  | true  | true  => :wanted_endangered_flood
  false | true  | true  => :endangered_flood
  true  | true  | false => :wanted_flood
  true  | false | true  => :wanted_endangered
  true  | false | false => :wanted_routine
  false | true  | false => :flood
  false | false | true  => :endangered
  false | false | false => :routine
}

// Returns a page's place in Urgency. It's endangered if it may vanish within the next `danger`.
fn Missing.rank(self, danger: Duration) -> Int {
  Int(urgency_of(@is_wanted, @is_flood, @safe_for <= danger))
}

// Among equally urgent pages, the highest flood is worth most, and then the oldest page.
fn is_worth_more(a: Missing, b: Missing, danger: Duration) -> Bool {
  claim result == outranks(a, b, danger)

  // Most pairs in a sort have the same rank, and this finds that faster than the table does.
  are_alike = a.is_wanted == b.is_wanted
    and a.is_flood == b.is_flood
    and (a.safe_for <= danger) == (b.safe_for <= danger)
  if not are_alike { return a.rank(danger) < b.rank(danger) }
  if a.is_flood and a.peak != b.peak { return a.peak > b.peak }
  a.page < b.page
}

// Among equally urgent pages, one that may not outlast the call is due before one that will.
fn is_due_sooner(a: Missing, b: Missing, call: Call, danger: Duration) -> Bool {
  a.rank(danger) == b.rank(danger) and a.safe_for < min(b.safe_for, call.time_left())
}

spec fn is_best_first(pages: [Missing], danger: Duration) -> Bool {
  every at in 0..pages.size {
    every later in at..pages.size { not is_worth_more(pages[later], pages[at], danger) }
  }
}

// Returns the `count` pages that are worth most, best first.
fn choose(missing: [Missing], count: Size, danger: Duration) -> List<Missing> {
  claim result.size == min(count, missing.size)
  claim every chosen in result { missing.has(chosen) }
  claim every chosen in result {
    every other in missing {
      if is_worth_more(other, chosen, danger) { result.has(other) }
    }
  }

  claim if has_no_repeats(missing) { has_no_repeats(result) }
  claim is_best_first(result, danger)

  var pages = copy missing
  pages.sort_with((a, b) => is_worth_more(a, b, danger))
  pages.truncate(count)
  pages
}

fn Missing.can_wait_for(self, pages: Size, call: Call) -> Bool {
  claim result == outlasts(self, pages, call)

  pages <= @safe_for.micros().floor_div(1_000 * call.millis_per_page)
}

// Wherever a page is behind a lesser one, that one is due sooner, and this one's turn is in time.
spec fn is_fair(pages: [Missing], call: Call, danger: Duration) -> Bool {
  every later in 0..pages.size {
    every at in 0..later {
      if is_worth_more(pages[later], pages[at], danger) {
        is_due_sooner(pages[at], pages[later], call, danger) and outlasts(pages[later], later, call)
      }
    }
  }
}

// Takes pages that are best first, and moves each ahead of the better ones that are due later, for
// as long as those can afford the wait. On a slow link, they may not.
fn hurry(edit pages: List<Missing>, call: Call, danger: Duration) {
  proved require is_best_first(pages, danger)

  claim is_permutation(pages, old pages) and is_fair(pages, call, danger)
  claim if has_no_repeats(old pages) { has_no_repeats(pages) }

  for next in 1..pages.size {
    var at = next
    while at > 0
        and is_due_sooner(pages[at], pages[at - 1], call, danger)
        and pages[at - 1].can_wait_for(at, call) {
      // Each swap keeps the order fair. The prover can find this itself, but it's why this works.
      invariant is_permutation(pages, old pages) and is_fair(pages, call, danger)

      pages.swap(at - 1, at)
      at -= 1
    }
  }
}

// Returns the pages to ask for next, in order. `horizon` is how long after this call a page has to
// last, so as not to be endangered.
pub fn next_batch(missing: [Missing], call: Call, horizon: Duration) -> List<Missing> {
  spec request = order.Request { pages: result, missing, call, horizon }

  claim request.follows_the_rule()

  // Half of the time is kept back. If a flood page is lost on the way, it can then be asked for
  // again before lesser pages have used up the call.
  size = min(call.pages_left().ceil_div(2), max_batch_size)
  danger = call.time_left() + horizon
  var pages = choose(missing, size, danger)
  hurry(edit pages, call, danger)

  // Whatever outranks a chosen page was chosen too, and if it's behind that page, it's in time.
  prove every at, asked in pages {
    every other in missing {
      if outranks(other, asked, danger) {
        any turn in 0..pages.size {
          pages[turn] == other and (turn < at or outlasts(other, turn, call))
        }
      }
    }
  }

  pages
}
