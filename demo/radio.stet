// Makes a simulated gauge's call over a real socket.
import error
import net
import tasks
import ./simulated { Answer, Gauge, PageAddress }

const millis_per_page = 1_000
const max_attempts = 20
const answer_timeout = 1s

// Makes a call that has time for so many pages, and returns those that it was asked for.
pub fn call(edit gauge: Gauge, socket: net.Socket, pages: u16) -> List<PageAddress> {
  var asked = List<PageAddress>()
  loop {
    batch = match summarize(edit gauge, socket, u32((pages - asked.size) * millis_per_page)) {
      :request(addresses) => addresses
      :refusal(code) => fail error.other("the server refused the call, with code {code}")
    }

    if batch.is_empty() { return asked }
    for address in batch { send(socket, gauge.page(address.slot)) }
    asked.extend(batch)
  }
}

// Sends summaries until one is answered.
pub fn summarize(edit gauge: Gauge, socket: net.Socket, millis_left: u32) -> Answer {
  for _ in 0..max_attempts {
    send(socket, gauge.summary(millis_left, millis_per_page))
    if wait_for_answer(edit gauge, socket) is some(answer) { return answer }
  }

  fail error.other("the server doesn't answer")
}

fn wait_for_answer(edit gauge: Gauge, socket: net.Socket) -> Answer? {
  tasks.limit_waits(answer_timeout, () => {
    loop {
      var bytes = List<u8>()
      :ok(_, _) = Udp.receive(socket, edit bytes, 1_200) else return none
      if gauge.read_answer(bytes) is some(answer) { return answer }
    }
  })
}

fn send(socket: net.Socket, datagram: [u8]) {
  if Udp.write(socket, datagram) is not :sent { fail error.other("the server can't be reached") }
}
