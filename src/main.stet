// Gauge Memory Rescue: retrieves stream gauges' stored readings during their short calls.
import cli
import net
import runtime
import settings
import system
import tasks
import server/listener
import server/saved_state
import ./calls
import ./connections
import ./replies { LineLimit }
import ./request
import ./state { database }
import ./stations { Stations }

// Nothing changes a record or sends a datagram but the response to a gauge's signed message.
claim never uses saved_state.Database.change except [calls.respond]
claim never uses state.State.take_summary except [request.for_summary]
claim never uses Udp.reply except [calls.respond]

// Once the keys are loaded, they're read only to check a signature or to make one.
claim never uses settings.Secret.expose except [calls.authenticate, calls.sign_answer]

// Once the memory is full, one task may use about an 80th of the limit. That has to be enough to
// plan a request for the largest memory.
const least_memory_mb = 96

// Retrieves stream gauges' stored readings before they're overwritten.
data Options is cli.Cli {
  calls: net.Address,       // where gauges call, by UDP
  queries: net.Address,     // where hydrologists connect, by TCP
  gauges: cli.File,         // the JSON file that lists the gauges
  data: cli.File,           // the folder that holds the records
  horizon: Duration = 48h,  // a page is endangered if it may vanish this soon after a call
}

fn serve(
  calls_at: net.Address,
  queries_at: net.Address,
  known: Stations,
  horizon: Duration,
  max_lines: LineLimit,
) {
  listed = Set.of(known.map((_, station) => station.name))
  socket = net.listen_udp(calls_at.host, calls_at.port)
  has_listened = listener.serve(
    queries_at.host,
    queries_at.port,
    connections.options,
    port => Console.line(
      "ready for calls on {calls_at}, and queries on {queries_at.line_with_port(port)}"
    ),
    connection => connections.handle_connection(edit connection, listed, max_lines),
    connections.send_goodbye,
    background: () => {
      calls.serve(socket, known, horizon)
      if not tasks.is_canceled() {
        Log.line("the gauges' socket failed")
        tasks.quit(1)
      }
    },
  )
  if not has_listened { tasks.quit(1) }
}

fn check_memory_limit() {
  if runtime.read(:memory_limit) is some(limit) and limit < least_memory_mb << 20 {
    fail settings.invalid("STET_MEMORY", "the memory limit has to be at least {least_memory_mb}M")
  }
}

// Records stop growing at just over three quarters of the limit, but may have been saved under a
// higher one. Past five sixths, too little is left for answers.
fn check_room_left() {
  limit = runtime.read(:memory_limit) else return
  if runtime.read(:memory_long_lived) is some(used) and used > limit / 6 * 5 {
    fail settings.invalid(
      "STET_MEMORY",
      "the records take {used >> 20}M, which is over five sixths of the memory limit",
    )
  }
}

// README.md has the exit codes.
fn main() { run(replies.max_reply_lines) }

fn run(max_lines: LineLimit) {
  system.private_file_modes()
  options = cli.read<Options>("gauge-rescue")
  check_memory_limit()
  known = settings.load(() => stations.read(cli.given<Options>().gauges.path()))
  with saved_state.Store = database.open_in(options.data.path(), saved_state.Options {}) {
    check_room_left()
    database.upkeep()
      .run(() => serve(options.calls, options.queries, known, options.horizon, max_lines))
  }
}
