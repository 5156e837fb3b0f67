// The gauges' side. Each datagram is one change to the store, and once that's made nothing else is
// remembered about it, so a call can carry on through lost datagrams or a restart of the server.
import error
import net
import tasks
import server/config
import server/rules
import server/saved_state
import ./arrivals { Arrivals, Place }
import ./gauges { Summary, SummaryRefusal, Upload, UploadRefusal }
import ./plan { Call }
import ./request
import ./ring { PageNumber }
import ./state { database }
import ./stations { Station, Stations }
import ./troubles { Reason, Troubles }
import ./wire { Answer, Message, Refusal }

// A message, and the gauge that it's from.
type Authentic { station: Station, message: Message, datagram: ProofOnly<List<u8>> }
  // **Only the gauge.** It was read from a datagram that's signed with that gauge's key.
  claim wire.attests(@datagram, @station.key.expose(), @message)

type Received { sender: net.Peer, authentic: Authentic, place: Place }

// Gives each datagram a task of its own, until it's canceled or the socket fails.
pub fn serve(socket: net.Socket, known: Stations, horizon: Duration) {
  // No datagram gets a line past the log's limit. The store words its own lines, about the disk.
  claim never uses Log except [troubles.report, saved_state.Database.change]

  with Arrivals = arrivals.Lines(), Troubles = troubles.Tallies() {
    tasks.workers<Received>(
      limits: tasks.request_limits,
      () => receive(socket, known),
      received => respond(socket, received, horizon),
    )
  }
}

// Only one task at a time runs this, so datagrams take their places in the order that they came.
fn receive(socket: net.Socket, known: Stations) -> tasks.Next<Received> {
  loop {
    var bytes = List<u8>()

    // A longer datagram is dropped.
    match Udp.receive(socket, edit bytes, wire.max_datagram_size) {
      :ok(_, sender) => {
        // The pool pauses after a :not_yet, so noise has to be skipped here, or it would pile up.
        authentic = authenticate(bytes, known) else continue
        place = Arrivals.join(authentic.station.id)
        return :ok(Received { sender, authentic, place })
      }
      :refused | :timed_out => return :not_yet
      :closed | :canceled | :malformed => return :done
    }
  }
}

// What isn't signed gets no reply, since its address may be forged, and isn't logged either.
fn authenticate(datagram: [u8], known: Stations) -> Authentic? {
  claim if result is some(it) {
    it.datagram == datagram
      and datagram.be32(5) is some(id)
      and known.get(id) is some(listed)
      and identical(it.station, listed)
  }

  station = try known.get(try wire.claimed_gauge(datagram))
  signed = try wire.verify(datagram, station.key.expose())
  message = wire.decode(signed) catch wire.Malformed(_) {
    troubles.report(station, :malformed, "a signed datagram is malformed")
    return none
  }

  Authentic { station, message, datagram: proof_only(copy datagram) }
}

fn respond(socket: net.Socket, take received: Received, horizon: Duration) {
  spec from = (old received).authentic.station
  spec said = (old received).authentic.message

  // The store is given just what the gauge signed, under that gauge's name.
  claim before state.State.take_upload(_, name, upload, _) {
    name == from.name and said == :upload(upload)
  }

  claim before request.for_summary(_, name, summary, flood_level, wanted, call, given_horizon, _) {
    name == from.name
      and said == :summary(summary, call)
      and flood_level == from.flood_level
      and wanted == from.wanted
      and given_horizon == horizon
  }

  // **What's sent** is the request that was planned for this summary, unless that change failed.
  claim before Udp.reply(_, _, datagram) {
    said is :summary(summary, _)
      and ((any request.for_summary(_, _, _, _, _, _, _, _) returned pages {
        wire.asks_for(datagram, summary, pages)
      }) or (wire.is_refusal(datagram) and save_summary failed _))
  }

  // Each page is offered for filing, unless the store fails, and each answer is sent.
  claim if said is :upload(_) {
    state.State.take_upload called or saved_state.Database.change failed _
  }

  claim after answer_summary(_, _, _, _) returned some(_) { Udp.reply called }

  // A summary is planned only once the pages that came ahead of it have left the line.
  claim before answer_summary(_, _, _, _) { Place.wait_for_turn returned true }

  Received { sender, authentic, place } = take received
  Authentic { station, message, .. } = authentic
  match message {
    // A page keeps its place until it's saved. It doesn't wait for its turn, so that a batch of
    // pages can share one write to the disk.
    :upload(upload) => file_upload(station, upload)
    :summary(summary, call) => {
      // If it overtook a page that came ahead of it, that page would be asked for again.
      if not place.wait_for_turn() { return }
      answer = answer_summary(station, summary, call, horizon) else return

      // If this is lost, the gauge sends another summary.
      _ = Udp.reply(socket, sender, sign_answer(station, summary, answer))
    }
  }
}

// main.stet's claims let only this function and `authenticate` read a key. It's apart from
// `respond` so that the exception covers no more than signing.
fn sign_answer(station: Station, summary: Summary, answer: Answer) -> List<u8> {
  // The key goes into the signature, and the rest doesn't depend on it.
  claim wire.is_signed(result, station.key.expose())
  claim result[..result.size - 32] == wire.unsigned_answer(station.id, summary, answer)

  wire.encode_answer(station.id, summary, answer, station.key.expose())
}

fn answer_summary(station: Station, summary: Summary, call: Call, horizon: Duration) -> Answer? {
  claim if save_summary never failed { result is some(:request(_)) }

  pages = save_summary(station, summary, call, horizon) catch e {
    why: LogLine = match e {
      SummaryRefusal(reason) => return refuse(station, reason)
      error.Error(failure) => "{failure}"
      tasks.StopReport(stop) => "it was stopped for {stop.reason.name}"
    }

    troubles.report(station, :cannot_save, "can't save a summary: {why}")
    return :refused(:cannot_save)
  }

  :request(pages)
}

// Saves a summary, and returns the pages to ask for. If that runs out of memory, it ends only the
// isolated task, so that the gauge can still be told.
fn save_summary(
  station: Station,
  summary: Summary,
  call: Call,
  horizon: Duration,
) -> List<PageNumber> {
  claim if fails {
    saved_state.Database.change failed _ or fails tasks.StopReport
  }

  // A summary adds a little, in peaks, and should be saved even when pages no longer fit in memory.
  // The store's reserve isn't asked for otherwise, so that a full disk still turns a gauge away.
  is_memory_short = not config.has_memory_for_growth()
  tasks.isolated(() => database.change(rules.no_caller(), (state, tx) => {
    if is_memory_short { tx.allow_when_full() }
    request.for_summary(
      edit state,
      station.name,
      summary,
      station.flood_level,
      station.wanted,
      call,
      horizon,
      tx.now,
    )
  }))
}

// Logs why a summary was refused, and returns its answer. A copy gets neither.
fn refuse(station: Station, reason: SummaryRefusal) -> Answer? {
  (refusal, trouble) = try turn_away(reason)
  troubles.report(station, trouble, "a summary was refused: {reason.name}")
  :refused(refusal)
}

// What the gauge is told, and the reason that the log's line is counted under.
table turn_away(reason: SummaryRefusal) -> (Refusal, Reason)? {
  :other_memory => (:other_memory, :other_memory)
  :went_back    => (:went_back, :went_back)
  :wrong_peaks  => (:wrong_peaks, :wrong_peaks)
  :repeated     => none  // The first copy has had its answer.
}

// A page that isn't saved is still missing, so the next request names it again.
fn file_upload(station: Station, upload: Upload) {
  filing = database.change(
    rules.no_caller(),
    (state, tx) => state.take_upload(station.name, upload, tx.now),
  ) catch e {
    return troubles.report(station, :cannot_save, "can't save a page: {e}")
  }

  page: LogLine = "slot {upload.slot} of trip {upload.trip}"
  match filing {
    :filed => {}
    :disagreed => troubles.report(station, :disagreed, "{page} disagreed with its saved readings")
    :refused(reason) =>
      troubles.report(station, counted_under(reason), "{page} was refused: {reason.name}")
  }
}

table counted_under(reason: UploadRefusal) -> Reason {
  :no_summary   => :no_summary
  :other_memory => :other_memory
  :not_held     => :not_held
  :wrong_size   => :wrong_size
}
