// The limit on the log's lines, by example and against a model of it.
import server/scenarios { checkpoint, set_disk_fault, wait }
import /demo/simulated { Gauge }
import /src/main { entry, key_of, with_server }
import ./actors {
  asked_for, flooded_gauge, new_gauge, send_burst, send_page, signed, summarize, transmit,
}
import ./noise { Noise, noise_from }

with scenarios

// Returns how many lines a line says were left out before it.
fn left_out_by(line: Str) -> Int {
  note = line.cut('(').1 else return 0
  note.cut(' ').0.to_int() else panic("the line is garbled")
}

test "replays get ten lines a minute for each gauge and reason, and are answered as ever" {
  with_server([entry(1, "g", key_of(1)), entry(2, "ford", key_of(2))], () => {
    noise = noise_from(1)
    (first_summary, answer) = (noise[:earlier_summary], noise[:servers_answer])
    malformed = `"g": a signed datagram is malformed`
    var since = checkpoint()
    send_burst(answer, copies: 100)
    wait(1s)
    expect since.log_lines().size == 10 and since.log_lines().all(line => line == malformed)

    since = checkpoint()
    var listener = Gauge(1, key_of(1), 8, 4)
    listener.serial = 1
    for _ in 0..12 {
      expect listener.read_answer(transmit(first_summary)) == :refusal(2)
    }

    expect since.log_lines().size == 10
    expect since.log_lines().all(line => line == `"g": a summary was refused: went_back`)

    since = checkpoint()
    expect transmit(signed(new_gauge(2).page(0)[..20], 2)).is_empty()
    expect since.log_lines() == [`"ford": a signed datagram is malformed`]

    since = checkpoint()
    wait(1m)
    expect transmit(answer).is_empty()
    expect since.log_lines() == ["{malformed} (90 like it were left out)"]
  })
}

test "the pages of a gauge that has sent no summary get ten lines, whatever their slots" {
  with_server(() => {
    gauge = flooded_gauge()
    wait(1s)  // Startup has lines of its own.
    since = checkpoint()
    for page in 0..16 { send_page(gauge, page) }
    expect since.log_lines().size == 10
    expect since.log_lines().all(line => line.ends_with("no_summary"))
  })
}

test "while the disk fails, replays get ten lines a minute, and each summary gets its refusal" {
  with_server(() => {
    var gauge = flooded_gauge()
    expect asked_for(edit gauge, 1) == [7]
    since = checkpoint()
    set_disk_fault(each(:full, :error))
    for _ in 0..12 { expect summarize(edit gauge, 1) == :refusal(4) }
    expect since.log_lines().count(line => line.contains("can't save")) == 10

    // With a full disk or failing syncs, the store doesn't repeat its own lines for each datagram.
    later = checkpoint()
    send_burst(gauge.page(7), copies: 100)
    wait(1s)
    expect later.log_lines() == []

    wait(1m)
    send_page(gauge, 7)
    expect later.log_lines().filter(line => line.contains("can't save")).map(it => left_out_by(it))
      == [102]
  })
}

// Each is a multiple of 7 seconds, so that no burst comes just as a minute ends.
table Pause | seconds: Int {
  brief     | 7
  half      | 28
  nearly    | 56
  over      | 63
}

type Fault = Noise where it.reason is not none
type Copies = Int where 1 <= it <= 15
data Replay { is_second_fault: Bool, is_ford: Bool, copies: Copies, pause: Pause }
type Replays = List<Replay> where it.size <= 12

// One gauge's datagrams for one reason: when each came, and whether it got a line.
type History = List<(Int, Bool)>

// Returns none if a datagram should get no line, and otherwise how many its line should own up to.
fn expected_line(earlier: History, second: Int) -> Int? {
  var began = -60
  for (came, _) in earlier {
    if came >= began + 60 { began = came }
  }

  if second < began + 60 and earlier.count(((came, _)) => came >= began) >= 10 { return none }
  earlier.size - 1 - (earlier.find_last_where(((_, was_written)) => was_written) else -1)
}

// Two faults are drawn for each run, so that they come up often enough to reach the limit.
test "the log has just the lines that the limit allows, whatever is replayed and when" (
  faults: (Fault, Fault),
  replays: Replays,
) {
  with_server(() => {
    (weir, ford) = (noise_from(1), noise_from(2))
    var histories = Map<(Text, Text), History>(), second = 0
    for replay in replays {
      fault = if replay.is_second_fault { faults.1 } else { faults.0 }
      name = if replay.is_ford { "ford" } else { "weir" }
      reason = fault.reason else panic("a fault is logged")
      edit history = histories.get_or_insert((name, reason), [])
      var expected = List<Int>()
      for _ in 0..replay.copies {
        line = expected_line(history, second)
        history.push((second, line is not none))
        if line is some(left_out) { expected.push(left_out) }
      }

      since = checkpoint()
      send_burst(if replay.is_ford { ford[fault] } else { weir[fault] }, replay.copies)
      wait(Duration.from_seconds(replay.pause.seconds))
      second += replay.pause.seconds
      lines = since.log_lines()
      expect lines.all(line => line.contains(name) and line.contains(reason))
      expect lines.map(line => left_out_by(line)) == expected
    }
  })
}
