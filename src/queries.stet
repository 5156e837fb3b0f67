// The hydrologists' side: a query is one line, and its reply is some lines and then a last one
// that begins with END, MORE or ERR. No query changes anything.
import net
import time
import server/listener
import ./state { database, State }

const max_line_size = 256

pub const options: listener.Options = listener.Options { idle_timeout: 5m, shutdown_timeout: 4s }

type Query = gauges

pub fn handle_connection(edit connection: listener.Connection) {
  loop {
    connection.mark_idle()  // A shutdown doesn't wait for a connection that is between queries.
    line = connection.read_line(max_line_size)

    // A bad line closes the connection, since the client may be speaking some other protocol.
    query = parse(line) else return connection.send("ERR bad query\n")
    reply = answer(database.state(), query)
    connection.send(reply)
  }
}

// The protocol has no message for the end of a connection.
pub fn send_goodbye(_socket: net.Conn, _reason: listener.EndReason) {}

fn parse(line: [u8]) -> Query? {
  match (try line.utf8()).words().list() {
    ["GAUGES"] => :gauges
    else => none
  }
}

fn answer(state: State, query: Query) -> Text {
  match query {
    :gauges => list_gauges(state)
  }
}

fn list_gauges(state: State) -> Text {
  var reply = ""
  for row in state.gauges.all() {
    gauge = row.value()
    reply.add("{row.key()} recorded {gauge.recorded} every {gauge.interval}s")
    reply.add(" heard {to_the_second(gauge.heard_at)}\n")
  }

  reply + "END\n"
}

fn to_the_second(moment: Moment) -> Text { time.Timestamp.of(moment).format_fixed(0) }
