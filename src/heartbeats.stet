// Parses what a device sends. README.md has the format.
import sha256
import ./names { Name, SeatCode }
import ./spans { Second, Span, Spans }

const digit = ascii_set("0123456789")

type Number = Int where 1 <= it <= 1_000_000_000

// Tells one datagram from another. It leaves out the signature, since anyone can change the case of
// its letters.
pub type Digest = [u8; 32]

// One datagram's heartbeats, which follow on from each other in both number and time.
pub data Batch {
  seat: SeatCode,
  device: Name,
  numbers: Span,
  usable: Spans,
  frozen: Spans,
  end: Second,
  is_final: Bool,  // The candidate handed in at `end`.
  digest: Digest,
}

// Reads a datagram without its signature, such as "BEAT ryde/maths/hall/7 a 3 1803891600 u10 u4f6".
pub fn parse(text: Str) -> Batch? {
  words = text.trim_suffix(" END").split(' ').list()
  ["BEAT", seat, device, number, start, _, ..] = words[..] else return none
  beats = words[5..]
  first = try Number.of(try number.parse_digits(10))
  var batch = Batch {
    seat: try SeatCode.parse(seat),
    device: try Name.of(device),
    numbers: try Span.between(first, first + beats.size),
    usable: Spans(),
    frozen: Spans(),
    end: try Second.of(try start.parse_digits(10)),
    is_final: text.ends_with(" END"),
    digest: sha256.sha256(text),
  }

  for beat in beats {
    if not batch.add_beat(beat) { return none }
  }

  batch
}

// A heartbeat is one or more runs, each a letter and a number of seconds. Returns false if it
// isn't.
fn Batch.add_beat(edit self, beat: [u8]) -> Bool {
  var rest = beat
  loop {
    letter = rest.first() else return false
    run_size = rest.skip(1, digit)
    span = span_from(@end, rest[1..run_size]) else return false
    match letter {
      'u' => @usable.push(span)
      'f' => @frozen.push(span)
      else => return false
    }

    @end = span.end
    rest = rest[run_size..]
    if rest.is_empty() { return true }
  }
}

fn span_from(start: Second, digits: [u8]) -> Span? {
  seconds = try Second.of(try digits.parse_digits(10))
  Span.between(start, start + seconds)
}
