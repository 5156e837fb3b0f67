// The log's lines about datagrams. Anyone can replay a datagram that they overheard, so the lines
// are limited for each gauge and reason, and a burst for one can't hide another's.

// A panic in the port's method would end the server.
must only panic explicitly

import ./stations { Station }

pub type Reason =
  | malformed
  | other_memory
  | went_back
  | wrong_peaks
  | no_summary
  | not_held
  | wrong_size
  | disagreed
  | cannot_save

const max_lines = 10
const period = 1m

spec fn never_goes_back(times: [MonotonicTime]) -> Bool {
  every later, time in times {
    every earlier in 0..later { times[earlier] <= time }
  }
}

// One gauge's lines for one reason, from the first on.
type Tally {
  began: MonotonicTime,                   // When the latest minute began.
  written: Size = 1,                      // In that minute.
  left_out: Size = 0,                     // Since the last line that was written.
  times: ProofOnly<List<MonotonicTime>>,  // When each line was written.
}
  // The harm: the log grows fast. The end of one minute and the start of the next may have 20 lines
  // between them, but however the datagrams are timed, no 60 seconds have more.
  claim if never_goes_back(@times) {
    every i in 20..@times.size { @times[i] - @times[i - 20] >= 60s }
  }

  // That's because this minute's lines come last, and the minute before it had at most 10.
  claim 1 <= @written <= min(10, @times.size) and @times[@times.size - @written] == @began
  claim every i, time in @times {
    time - @began < 60s
      and (i >= @times.size - @written or time <= @began)
      and (i >= @times.size - @written - 10 or @began - time >= 60s)
  }

// Whether counting a line at `now` leaves this tally, and gives this answer.
spec fn Tally.follows(self, was: Tally, now: MonotonicTime, answer: Size?) -> Bool {
  is_next_minute = now - was.began >= 60s
  earlier = if is_next_minute { 0 } else { Int(was.written) }
  @began == (if is_next_minute { now } else { was.began })
    and if earlier < 10 {
      answer == was.left_out
        and @left_out == 0
        and @written == earlier + 1
        and @times == was.times + [now]
    } else {
      answer is none and @left_out == was.left_out + 1 and @written == 10 and @times == was.times
    }
}

fn Tally.count(edit self, now: MonotonicTime) -> Size? {
  claim @follows(old self, now, result)

  if now - @began >= period {
    @began = now
    @written = 0
  }

  if @written == max_lines {
    @left_out += 1
    return none
  }

  @written += 1
  @times = proof_only(@times + [now])
  replace(edit @left_out, 0)
}

pub shared port Troubles = Tallies { count }

// Only a listed gauge's signed datagram is logged, so this can't grow without limit.
pub type Tallies { by_cause: Map<(u32, Reason), Tally> = Map() }

pub fn Tallies.new() -> Tallies { Tallies {} }

// Counts a line. If it may be written, returns how many were left out since the last that was.
fn Tallies.count(edit self, gauge_id: u32, reason: Reason, now: MonotonicTime) -> Size? {
  claim @by_cause.get((gauge_id, reason)) is some(after)
    and if (old @by_cause).get((gauge_id, reason)) is some(was) {
      after.follows(was, now, result)
    } else {
      result == 0 and after.began == now and after.left_out == 0 and after.times == [now]
    }

  // No other gauge or reason is charged for it.
  claim every other: (u32, Reason) {
    other == (gauge_id, reason) or @by_cause.get(other) == (old @by_cause).get(other)
  }

  if edit @by_cause.get((gauge_id, reason)) is some(tally) { return tally.count(now) }
  @by_cause[(gauge_id, reason)] = Tally { began: now, times: proof_only([now]) }
  0
}

// Logs what a gauge's datagram has caused, unless that's over the limit.
pub fn report(station: Station, reason: Reason, what: LogLine) {
  claim before Log.line(_) { last Troubles.count(station.id, reason, _) returned some(_) }
  claim Troubles.count.calls.size == 1 and Log.line.calls.size <= 1
  claim after Troubles.count(_, _, _) returned some(_) { Log.line called }

  left_out = Troubles.count(station.id, reason, Clock.monotonic()) else return
  if left_out == 0 {
    Log.line("{station.name}: {what}")
  } else {
    Log.line("{station.name}: {what} ({left_out} like it were left out)")
  }
}
