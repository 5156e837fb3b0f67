// The rule for which pages a request has and in what order, and then what follows from it. All of
// this is for claims, and plan.stet works a request out in a way of its own.
//
// Throughout, a page is endangered if it may vanish within the next `danger`.
import ./plan { Call, Missing }

// The pages are alike in whether they're wanted, are floods, and may vanish within `danger`.
spec fn are_equally_urgent(a: Missing, b: Missing, danger: Duration) -> Bool {
  a.is_wanted == b.is_wanted
    and a.is_flood == b.is_flood
    and (a.safe_for <= danger) == (b.safe_for <= danger)
}

// The rule that no wanted stretch overrides: `a` is an endangered flood, and `b` isn't.
spec fn must_precede(a: Missing, b: Missing, danger: Duration) -> Bool {
  a.is_flood and a.safe_for <= danger and not (b.is_flood and b.safe_for <= danger)
}

// The order that README.md gives, for claims: wanted pages as far as that rule allows, then floods,
// then endangered pages, then the highest flood, and then the oldest page.
pub spec fn outranks(a: Missing, b: Missing, danger: Duration) -> Bool {
  if a.is_wanted and not b.is_wanted { return not must_precede(b, a, danger) }
  if b.is_wanted and not a.is_wanted { return must_precede(a, b, danger) }
  if a.is_flood != b.is_flood { return a.is_flood }
  if not are_equally_urgent(a, b, danger) { return a.safe_for <= danger }
  if a.is_flood and a.peak != b.peak { a.peak > b.peak } else { a.page < b.page }
}

// A request takes half of the pages that there's time for, rounded up, and at most 16.
spec fn batch_size(missing: Int, call: Call) -> Int {
  min(missing, min((call.millis_left / call.millis_per_page + 1) / 2, 16))
}

// The page is predicted to be there still, once so many pages have been sent.
pub spec fn outlasts(page: Missing, sent: Int, call: Call) -> Bool {
  page.safe_for.micros() >= 1_000 * sent * call.millis_per_page
}

pub spec fn has_no_repeats(pages: [Missing]) -> Bool {
  every at in 0..pages.size {
    every earlier in 0..at { pages[earlier].page != pages[at].page }
  }
}

// The `pages` that are asked for, and all that they were chosen from.
pub spec data Request {
  pages: List<Missing>,
  missing: List<Missing>,
  call: Call,
  horizon: Duration,
}

spec fn Request.time_left(self) -> Duration { Duration.from_ms(@call.millis_left) }

spec fn Request.danger(self) -> Duration { @time_left() + @horizon }

// **The rule.** Its four parts come next.
pub spec fn Request.follows_the_rule(self) -> Bool {
  @has_its_share()
    and @leaves_out_nothing_better()
    and @passes_only_to_hurry()
    and @hurries_at_no_cost()
}

// It's as long as it may be, and has only missing pages, each of them once.
spec fn Request.has_its_share(self) -> Bool {
  @pages.size == batch_size(@missing.size, @call)
    and (every asked in @pages { @missing.has(asked) })
    and (not has_no_repeats(@missing) or has_no_repeats(@pages))
}

// This request may be the call's last, so it has every page that outranks one of its own.
spec fn Request.leaves_out_nothing_better(self) -> Bool {
  every asked in @pages {
    every other in @missing {
      if outranks(other, asked, @danger()) { @pages.has(other) }
    }
  }
}

// A page passes one that outranks it only if they're equally urgent, and it may vanish both sooner
// and during this call.
spec fn Request.passes_only_to_hurry(self) -> Bool {
  every at, asked in @pages {
    every other in @missing {
      if outranks(other, asked, @danger()) and not @pages[..at].has(other) {
        are_equally_urgent(other, asked, @danger())
          and asked.safe_for < min(other.safe_for, @time_left())
      }
    }
  }
}

// A page that has been passed is predicted to outlast the sending of each page that's ahead of it.
spec fn Request.hurries_at_no_cost(self) -> Bool {
  every at, asked in @pages {
    every other in @missing {
      every sent in at + 1..@pages.size + 1 {
        if outranks(other, asked, @danger()) and not @pages[..sent].has(other) {
          outlasts(other, sent, @call)
        }
      }
    }
  }
}

// **What follows from the rule.** None of these is stated with `outranks`, so a slip in that would
// make one of them false.

// A request fits in the call, and is empty only if nothing is missing or nothing fits.
pub proof fn fits_in_the_call(request: Request) {
  require request.follows_the_rule()

  spec call = request.call

  claim request.pages.size * call.millis_per_page <= call.millis_left
  claim request.pages.is_empty()
    == (request.missing.is_empty() or call.millis_left < call.millis_per_page)
}

// Every endangered flood is ahead of any other page, whatever is wanted.
pub proof fn endangered_floods_come_first(request: Request) {
  require request.follows_the_rule()

  claim every at, asked in request.pages {
    every other in request.missing {
      if other.is_flood
          and other.safe_for <= request.danger()
          and (not asked.is_flood or asked.safe_for > request.danger()) {
        request.pages[..at].has(other)
      }
    }
  }
}

// A wanted page waits for no page that isn't wanted, except as that requires.
pub proof fn wanted_pages_come_next(request: Request) {
  require request.follows_the_rule()

  claim every at, asked in request.pages {
    every other in request.missing {
      if other.is_wanted
          and not asked.is_wanted
          and not must_precede(asked, other, request.danger()) {
        request.pages[..at].has(other)
      }
    }
  }
}

// A routine page passes a flood page only if it's wanted and the flood isn't.
pub proof fn floods_precede_routine_pages(request: Request) {
  require request.follows_the_rule()

  claim every at, asked in request.pages {
    every other in request.missing {
      if other.is_flood and not asked.is_flood {
        request.pages[..at].has(other) or (asked.is_wanted and not other.is_wanted)
      }
    }
  }
}

// Among flood pages, and among routine ones, a page that can wait passes an endangered one only in
// that same case.
pub proof fn endangered_pages_precede_their_kind(request: Request) {
  require request.follows_the_rule()

  claim every at, asked in request.pages {
    every other in request.missing {
      if other.is_flood == asked.is_flood and other.safe_for <= request.danger() < asked.safe_for {
        request.pages[..at].has(other) or (asked.is_wanted and not other.is_wanted)
      }
    }
  }
}
