// How a hydrologist's lines are read, and when the connection is closed.
import server/scenarios { write_bytes }
import /src/main { with_server }
import ./actors { ask }

with scenarios

test "a line that isn't a query closes the connection" {
  with_server(() => {
    reply = write_bytes("stranger", "HELLO\nGAUGES\n", 1s)
    expect reply.bytes() == "ERR bad query\n"
    expect reply.is_closed()
  })
}

test "a query ends with CRLF or LF, and several may come in one write" {
  with_server(() => {
    expect write_bytes("desk", "GAUGES\r\nFLOODS\n", 1s).bytes() == "END\nEND\n"
  })
}

test "a query may have 256 bytes, and a longer one closes the connection with no reply" {
  with_server(() => {
    expect ask("GAUGES".pad_end(256)) == ["END"]
    reply = write_bytes("desk", "{"GAUGES".pad_end(300)}\n", 1s)
    expect reply.bytes().is_empty() and reply.is_closed()
  })
}

test "a query with no line ending gets no reply when the client stops sending" {
  with_server(() => {
    :ok(socket) = Net.connect("127.0.0.1", 8090) else panic("there's no connection")
    expect Net.write(socket, "GAUGES") is :sent
    Net.shutdown(socket)
    var reply = List<u8>()
    expect Net.read(socket, edit reply, 256) is :closed and reply.is_empty()
  })
}
