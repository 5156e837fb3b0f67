// The gauges' side. Each datagram is one change to the store, and nothing else is remembered about
// a call, so one can carry on through lost datagrams or a restart of the server.
import error
import net
import tasks
import server/rules
import ./gauges { Summary, SummaryRefusal, Upload }
import ./plan { Call }
import ./state { database }
import ./stations { Station, Stations }
import ./wire { Answer, Refusal }

data Datagram { sender: net.Peer, bytes: List<u8> }

// Gives each datagram a task of its own, until it's canceled or the socket fails.
pub fn serve(socket: net.Socket, known: Stations, horizon: Duration) {
  tasks.workers<Datagram>(
    limits: tasks.request_limits,
    () => next_datagram(socket),
    datagram => {
      reply = respond(datagram.bytes, known, horizon) else return

      // If this is lost, the gauge sends another summary.
      _ = Udp.reply(socket, datagram.sender, reply)
    },
  )
}

fn next_datagram(socket: net.Socket) -> tasks.Next<Datagram> {
  var bytes = List<u8>()

  // A longer datagram is dropped.
  match Udp.receive(socket, edit bytes, wire.max_datagram_size) {
    :ok(_, sender) => :ok(Datagram { sender, bytes })
    :refused | :timed_out => :not_yet
    :closed | :canceled | :malformed => :done
  }
}

// A stranger gets no reply, since its address may be forged, and can't fill the log either.
fn respond(datagram: [u8], known: Stations, horizon: Duration) -> List<u8>? {
  station = try known.get(try wire.claimed_gauge(datagram))
  signed = try wire.verify(datagram, station.key.expose())
  message = wire.decode(signed) catch wire.Malformed(_) {
    Log.line("{station.name}: a signed datagram is malformed")
    return none
  }

  match message {
    :summary(summary, call) => {
      answer = try answer_summary(station, summary, call, horizon)
      wire.encode_answer(station.id, summary, answer, station.key.expose())
    }
    :upload(upload) => {
      file_upload(station, upload)
      none
    }
  }
}

fn answer_summary(station: Station, summary: Summary, call: Call, horizon: Duration) -> Answer? {
  batch = database.change(rules.no_caller(), (state, tx) => {
    state.take_summary(station.name, summary, station.flood_level, tx.now)
    plan.next_batch(state.missing_pages(station.name), call, horizon)
  }) catch e {
    match e {
      SummaryRefusal(reason) => {
        refusal = try refusal_to_send(reason)
        Log.line("{station.name}: a summary was refused: {reason.name}")
        return :refused(refusal)
      }
      error.Error(failure) => {
        Log.line("{station.name}: can't save a summary: {failure}")
        return :refused(:cannot_save)
      }
    }
  }

  :request(batch.map(missing => missing.page))
}

table refusal_to_send(reason: SummaryRefusal) -> Refusal? {
  :other_memory => :other_memory
  :went_back    => :went_back
  :wrong_peaks  => :wrong_peaks
  :repeated     => none  // The first copy has had its answer.
}

// A page that isn't saved is still missing, so the next request names it again.
fn file_upload(station: Station, upload: Upload) {
  refusal = database.change(
    rules.no_caller(),
    (state, tx) => state.take_upload(station.name, upload, tx.now),
  ) catch e {
    return Log.line("{station.name}: can't save a page: {e}")
  }

  if refusal is some(reason) {
    Log.line("{station.name}: slot {upload.slot} of trip {upload.trip} was refused: {reason.name}")
  }
}
