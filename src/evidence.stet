// All that a seat's devices have reported. It's kept by the clock and not by the schedule, so it
// stays right when a supervisor moves a sitting or a break.
part proofs/evidence

import bytes { Bytes }
import ./heartbeats { Batch, Digest }
import ./names { Name }
import ./spans { Second, Span, Spans }

// A second's report is late once this many seconds have passed. A device's clock may also be ahead
// by this much.
pub const grace = 30

// These bound a seat's row. One that's never interrupted has one device and three spans. Each
// hand-in but the latest counts as a span.
const max_devices = 16
const max_spans = 3_000
const max_refusals = 50

pub type Evidence {
  pub readonly usable: Spans = Spans(),
  pub readonly frozen: Spans = Spans(),
  pub readonly live: Spans = Spans(),      // The usable seconds whose reports weren't late.
  pub readonly handed_in: Second? = none,  // The latest hand-in.
  pub readonly earlier_hand_ins: Set<Second> = Set(),
  pub readonly last_early: Second? = none,  // When a new datagram last came from the future.
  pub readonly refusals: Set<Digest> = Set(),  // The datagrams that got EARLY.
  pub readonly has_forgotten_refusal: Bool = false,  // There were too many of those to remember.
  pub readonly has_overflowed: Bool = false,  // A heartbeat was refused for lack of room.
  numbers: Map<Name, Spans> = Map(),  // The heartbeats that have arrived from each device.
}
  claim every end in @earlier_hand_ins { @handed_in is some(latest) and end < latest }

pub Evidence is Bytes

pub fn Evidence.new() -> Evidence { Evidence {} }

pub table Receipt | word: Str {
  saved           | "ACK"
  early           | "EARLY"
  full            | "FULL"
}

pub fn Evidence.record(edit self, batch: Batch, now: Second) -> Receipt {
  // What's saved is added to what was there, so neither order nor repeats can matter.
  claim every second: Int {
    @usable.has(second)
      == ((old @usable).has(second) or (result is :saved and batch.usable.has(second)))
  }

  claim every second: Int {
    @frozen.has(second)
      == ((old @frozen).has(second) or (result is :saved and batch.frozen.has(second)))
  }

  claim @includes(old self)
  claim if result is :saved { @has_saved(batch) }

  // A hand-in excuses the silence after it, so it comes only from a device.
  claim @handed_in == old @handed_in
    or (result is :saved and batch.is_final and @handed_in == batch.end)
  claim every end: Second {
    @has_hand_in(end)
      == ((old self).has_hand_in(end) or (result is :saved and batch.is_final and end == batch.end))
  }

  // A refusal leaves a mark, which sends the seat to review.
  spec is_copy = (old @refusals).has(batch.digest)
  spec is_newly_early = batch.end > now + grace and not is_copy
  claim (result is :early) == (is_newly_early or is_copy)
  claim if is_newly_early { @last_early is some(second) and second >= now }
  claim @has_overflowed == (old @has_overflowed or result is :full)

  // The first 50 that get EARLY are remembered, and a copy of one changes nothing.
  spec has_room = (old @refusals).size < 50
  claim every digest: Digest {
    @refusals.has(digest)
      == ((old @refusals).has(digest) or (is_newly_early and has_room and digest == batch.digest))
  }

  claim @has_forgotten_refusal == (old @has_forgotten_refusal or (is_newly_early and not has_room))
  claim if is_copy { identical(self, old self) }

  if @refusals.has(batch.digest) { return :early }
  if is_early(batch, now) {
    @last_early = max(@last_early else now, now)
    if @refusals.size < max_refusals {
      @refusals.add(batch.digest)
    } else {
      @has_forgotten_refusal = true
    }

    return :early
  }

  merged = @merged_with(batch, now)
  if not merged.fits() {
    @has_overflowed = true
    return :full
  }

  self = merged
  :saved
}

pub fn is_early(batch: Batch, now: Second) -> Bool { batch.end > now + grace }

// Whether a new datagram got EARLY in that second or a later one.
pub fn Evidence.was_early_since(self, second: Int) -> Bool {
  @last_early is some(at) and at >= second
}

fn Evidence.merged_with(self, batch: Batch, now: Second) -> Evidence {
  var merged = copy self
  merged.usable = @usable.union(batch.usable)
  merged.frozen = @frozen.union(batch.frozen)
  merged.live = @live.union(batch.usable.without(overdue_at(now)))
  if batch.is_final { merged.add_hand_in(batch.end) }
  edit numbers = merged.numbers.get_or_insert(batch.device, Spans())
  numbers = numbers.union(Spans.of(batch.numbers))
  merged
}

fn Evidence.add_hand_in(edit self, end: Second) {
  latest = @handed_in else end
  @handed_in = max(latest, end)
  if end != latest { @earlier_hand_ins.add(min(latest, end)) }
}

pub fn Evidence.has_hand_in(self, end: Second) -> Bool {
  @handed_in == end or @earlier_hand_ins.has(end)
}

pub fn Evidence.has_hand_in_between(self, after: Second, before: Second) -> Bool {
  (@handed_in is some(latest) and after < latest < before)
    or @earlier_hand_ins.any(end => after < end < before)
}

fn Evidence.fits(self) -> Bool {
  var span_count = @usable.list.size + @frozen.list.size + @live.list.size + @earlier_hand_ins.size
  for _, numbers in @numbers { span_count += numbers.list.size }
  @numbers.size <= max_devices and span_count <= max_spans
}

// Returns none if the batch has to be recorded. One that was refused stays so, even once other
// datagrams have said all that it does.
pub fn Evidence.receipt_for_repeat(self, batch: Batch) -> Receipt? {
  claim (result is some(:early)) == @refusals.has(batch.digest)
  claim (result is some(:saved)) == (@has_saved(batch) and not @refusals.has(batch.digest))
  claim result is not some(:full)

  if @refusals.has(batch.digest) { return :early }
  if @has_saved(batch) { :saved } else { none }
}

// Whether it has all that the batch says. Unlike a merge, this doesn't visit all of a seat's spans.
pub fn Evidence.has_saved(self, batch: Batch) -> Bool {
  @has_numbers(batch.device, Spans.of(batch.numbers))
    and @usable.includes(batch.usable)
    and @frozen.includes(batch.frozen)
    and (not batch.is_final or @has_hand_in(batch.end))
}

// Whether it still has all that `earlier` had. `last_early` may have moved later.
pub fn Evidence.includes(self, earlier: Evidence) -> Bool {
  // This names every field, so that a new one can't be left out.
  Evidence {
    usable,
    frozen,
    live,
    handed_in,
    earlier_hand_ins,
    last_early,
    refusals,
    has_forgotten_refusal,
    has_overflowed,
    numbers,
  } = earlier

  @usable.includes(usable)
    and @frozen.includes(frozen)
    and @live.includes(live)
    and (if handed_in is some(latest) { @has_hand_in(latest) } else { true })
    and earlier_hand_ins.all(end => @has_hand_in(end))
    and is_no_earlier(@last_early, last_early)
    and @refusals.has_all(refusals)
    and (@has_forgotten_refusal or not has_forgotten_refusal)
    and (@has_overflowed or not has_overflowed)
    and numbers.all((device, arrived) => @has_numbers(device, arrived))
}

fn is_no_earlier(time: Second?, other: Second?) -> Bool { (time else -1) >= (other else -1) }

fn Evidence.has_numbers(self, device: Name, numbers: Spans) -> Bool {
  @numbers.get(device) is some(arrived) and arrived.includes(numbers)
}

// Returns the seconds that should have been reported by now.
pub fn overdue_at(now: Second) -> Spans {
  claim every second: Int { result.has(second) == (0 <= second < now - grace) }

  if Span.between(0, now - grace) is some(span) { Spans.of(span) } else { Spans() }
}

// Counts the heartbeats that haven't arrived, though a later one from the same device has.
pub fn Evidence.missing_reports(self) -> Int {
  var missing = 0
  for _, numbers in @numbers { missing += numbers.end() - 1 - numbers.seconds() }
  missing
}
