// The hydrologists' side: serves one connection's queries in turn. No query changes anything.
import net
import server/listener { EndReason }
import ./gauges { Name }
import ./queries
import ./replies { LineLimit }
import ./state { database }

const max_line_size = 256
const send_size = 16 << 10

pub const options: listener.Options = listener.Options {
  idle_timeout: 5m,
  shutdown_timeout: 4s,
  memory_per_connection: 64 << 10,
}

// `listed` has the names in the list of gauges.
pub fn handle_connection(
  edit connection: listener.Connection,
  listed: Set<Name>,
  max_lines: LineLimit,
) {
  loop {
    connection.mark_idle()  // A shutdown doesn't wait for a connection that is between queries.
    line = connection.read_line(max_line_size)

    // A bad line closes the connection, since the client may be speaking some other protocol.
    query = queries.parse(line) else return connection.send("ERR bad query\n")
    var unsent = ""
    replies.answer(database.state(), listed, query, max_lines, text => {
      unsent.add(text)
      if unsent.size >= send_size { connection.send(replace(edit unsent, "")) }
    })

    connection.send(unsent)
  }
}

// The protocol has no message for the end of a connection.
pub fn send_goodbye(_socket: net.Conn, _reason: EndReason) {}
