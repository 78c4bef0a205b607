// Handles the devices' datagrams. Anything that isn't signed with a seat's key gets no reply, and a
// reply is never longer than its request, so the server is no use for flooding someone else.
import net
import tasks
import server/rate
import server/rules
import server/saved_state
import ./evidence { Receipt }
import ./heartbeats { Batch }
import ./signing { Secret }
import ./state { database }
import ./wall_clock

const max_datagram_size = 1_200

// More than this wait in the socket's buffer, or are dropped and sent again.
const max_datagrams_at_once = 2_000

// A device needs one datagram in ten seconds. This keeps a runaway one, or someone who replays it,
// from holding up the store for every other seat.
const seat_pace = rate.Rate { name: "seat_pace", n: 5, burst: 100, max_keys: 1_000_000 }

// A full disk fails every heartbeat, and there may be thousands each second.
const failure_logs = rate.Rate { name: "failure_logs", n: 1 }

data Datagram { sender: net.Peer, bytes: List<u8> }

// Returns once it's canceled, or if the socket fails.
pub fn serve(socket: net.Socket, secret: Secret) {
  tasks.workers<Datagram>(
    max_tasks: max_datagrams_at_once,
    limits: tasks.request_limits,
    () => next_datagram(socket),
    datagram => handle_datagram(socket, datagram, secret) catch e {
      // The device gets no receipt, so it will try again.
      if not tasks.is_canceled() and rate.spend(failure_logs, "", 1) {
        Log.line("can't record a heartbeat: {e}")
      }
    },
  )
}

fn next_datagram(socket: net.Socket) -> tasks.Next<Datagram> {
  var bytes = List<u8>()
  match Udp.receive(socket, edit bytes, max_datagram_size) {
    :ok(_, sender) => :ok(Datagram { sender, bytes })
    :refused | :timed_out => :not_yet
    :closed | :canceled | :malformed => :done
  }
}

fn handle_datagram(socket: net.Socket, datagram: Datagram, secret: Secret) {
  // Nothing is recorded without a good signature, and no receipt is sent until it's on disk.
  claim before record(_) { signing.SeatKey.has_signed returned true }
  claim before Udp.reply(_, _, _) { record returned some(_) }

  text = datagram.bytes.utf8() else return
  (message, some(signature)) = text.cut_last(' ') else return
  batch = heartbeats.parse(message) else return
  key = secret.key_of(batch.seat)
  if not key.has_signed(message, signature) { return }
  if not rate.spend(seat_pace, "{batch.seat}", 1) { return }

  receipt = record(batch) else return
  numbers = batch.numbers
  reply = "{receipt.word} {batch.device} {numbers.start} {numbers.seconds()} {wall_clock.now()}"
  _ = Udp.reply(socket, datagram.sender, key.signed(reply))
}

// Returns none if there's no such seat.
fn record(batch: Batch) -> Receipt? {
  claim if succeeds { saved_state.Database.change returned _ }

  arrival = wall_clock.now()
  database.change(rules.no_caller(), (state, _) => state.record(batch, arrival))
}
