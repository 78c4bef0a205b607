// Handles the devices' datagrams. Anything that isn't signed with a seat's key gets no reply, and a
// reply is never longer than its request, so the server is no use for flooding someone else.
import net
import tasks
import server/rate
import server/rules
import server/saved_state
import ./evidence { is_early, Receipt }
import ./heartbeats { Batch }
import ./signing { Secret }
import ./spans { Second }
import ./state { database, State }
import ./wall_clock

const max_datagram_size = 1_200

// More than this wait in the socket's buffer, or are dropped and sent again.
const max_datagrams_at_once = 2_000

// A device needs one datagram in ten seconds. This keeps a runaway one from holding up the store
// for every other seat.
const burst = 100
const seat_pace = rate.Rate { name: "seat_pace", n: 5, burst, max_keys: 1_000_000 }

// Anyone can replay a datagram, so early ones and copies have paces of their own. A copy is one
// that was let through in the last ten seconds.
const early_pace = rate.Rate { ..seat_pace, name: "early_pace" }
const copy_pace = rate.Rate { ..seat_pace, name: "copy_pace" }
const sightings = rate.Rate { name: "sightings", n: 1, per: 10s, burst: 1 }

// A full disk fails every heartbeat, and there may be thousands each second.
const failure_logs = rate.Rate { name: "failure_logs", n: 1 }

data Datagram { sender: net.Peer, bytes: List<u8> }

// Returns once it's canceled, or if the socket fails.
pub fn serve(socket: net.Socket, secret: Secret) {
  tasks.workers<Datagram>(
    max_tasks: max_datagrams_at_once,
    limits: tasks.request_limits,
    () => next_datagram(socket),
    datagram => handle_datagram(socket, datagram, secret) catch e {
      // The device gets no receipt, so it will try again.
      if not tasks.is_canceled() and rate.spend(failure_logs, "", 1) {
        Log.line("can't record a heartbeat: {e}")
      }
    },
  )
}

fn next_datagram(socket: net.Socket) -> tasks.Next<Datagram> {
  var bytes = List<u8>()
  match Udp.receive(socket, edit bytes, max_datagram_size) {
    :ok(_, sender) => :ok(Datagram { sender, bytes })
    :refused | :timed_out => :not_yet
    :closed | :canceled | :malformed => :done
  }
}

fn handle_datagram(socket: net.Socket, datagram: Datagram, secret: Secret) {
  // What's recorded is just what was signed, with the key of the seat that it's recorded for.
  claim before record(recorded, _) {
    any signing.SeatKey.has_signed(used_key, signed_text, _) returned true {
      any heartbeats.parse(parsed_text) returned parsed {
        parsed_text == signed_text and parsed == some(recorded)
      }
        and any Secret.key_of(_, seat) returned seat_key {
          seat == recorded.seat and seat_key == used_key
        }
    }
  }

  // No receipt is sent until it's on disk.
  claim before Udp.reply(_, _, _) { record returned some(_) or receipt_on_disk returned some(_) }

  // Neither a forgery nor a replay of what's on disk counts against a seat.
  claim before spend_pace(_, _, _) {
    signing.SeatKey.has_signed returned true and receipt_on_disk returned none
  }

  text = datagram.bytes.utf8() else return
  (message, some(signature)) = text.cut_last(' ') else return
  batch = heartbeats.parse(message) else return
  key = secret.key_of(batch.seat)
  if not key.has_signed(message, signature) { return }

  receipt = if receipt_on_disk(batch) is some(known) {
    known
  } else {
    arrival = wall_clock.now()
    if not spend_pace(message, batch, arrival) { return }
    record(batch, arrival) else return
  }

  numbers = batch.numbers
  reply = "{receipt.word} {batch.device} {numbers.start} {numbers.seconds()} {wall_clock.now()}"
  _ = Udp.reply(socket, datagram.sender, key.signed(reply))
}

// A repeat has no limit, since a replay can't be told from a device that missed its receipt. It
// doesn't wait for the store, and costs little more than a forgery does.
fn receipt_on_disk(batch: Batch) -> Receipt? {
  claim any State.receipt_for_repeat(_, asked) returned found { asked == batch and found == result }

  database.state().receipt_for_repeat(batch)
}

// Returns false if it's over a limit, and then nothing is spent.
fn spend_pace(message: Str, batch: Batch, arrival: Second) -> Bool {
  seat = "{batch.seat}"
  if is_early(batch, arrival) { return rate.spend(early_pace, seat, 1) }

  // Most seats are at rest and can spare one copy, so their datagrams needn't be remembered.
  if rate.remaining(seat_pace, seat).n == burst { return rate.spend(seat_pace, seat, 1) }

  // This leaves out the signature, since anyone can change the case of its letters.
  sighting = rate.try_charge(sightings, message, 1) else return rate.spend(copy_pace, seat, 1)
  is_allowed = rate.spend(seat_pace, seat, 1)
  if is_allowed { rate.commit(take sighting) } else { rate.refund(sightings, take sighting) }
  is_allowed
}

// Returns none if there's no such seat.
fn record(batch: Batch, arrival: Second) -> Receipt? {
  claim if succeeds { saved_state.Database.change returned _ }

  database.change(rules.no_caller(), (state, _) => state.record(batch, arrival))
}
