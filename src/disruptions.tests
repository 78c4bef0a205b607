import random
import ./evidence { batch_of, Evidence }
import ./schedule { schedule_of }
import ./spans { spans_of }

// Each letter is ten seconds. They're "." for usable, "f" for frozen, "o" for offline, "?" for
// silent, and " " once the candidate has handed in. The picture begins at 600, after ten minutes in
// which all was well.
fn seat_from(picture: Str) -> Tally {
  var evidence = Evidence()
  for at in 0..10 {
    expect evidence.record(batch_of("b {at + 1} {60 * at} u60"), now: 60 * at + 30) is :saved
  }

  worked = picture.trim_end()
  for at, letter in worked.bytes {
    if letter == '?' { continue }
    run = if letter == 'f' { "f10" } else { "u10" }
    end = if at == worked.size - 1 { " END" } else { "" }
    batch = batch_of("a {at + 1} {600 + 10 * at} {run}{end}")
    expect evidence.record(batch, now: if letter == 'o' { 1_000 } else { batch.end }) is :saved
  }

  Tally.of(schedule_of(0, 600 + 10 * picture.size), evidence, now: 1_000)
}

fn room_from(name: Name, pictures: [Str]) -> Room {
  Room { name, seats: pictures.map(picture => seat_from(picture)) }
}

test "an outage is one disruption, whatever it does to each seat" {
  hall = room_from("hall", [".ff.", ".f?.", ".oo.", ".o?.", "....", ".   "])
  toll = Toll { seats: 5, frozen: 2, silent: 1, offline: 1 }
  expect find([hall])
    == [Disruption { scope: :room("hall"), span: Span { start: 610, end: 630 }, toll }]
}

test "freezes that are few, or at different times, aren't a disruption" {
  expect find([room_from("hall", ["ff", "ff", "..", "..", ".."])]).is_empty()
  expect find([room_from("hall", ["f..", ".f.", "..f"])]).is_empty()
  expect find([room_from("hall", ["ff", ".."])]).is_empty()
  expect find([room_from("hall", [])]).is_empty()
}

test "candidates who have handed in don't hide a disruption" {
  hall = room_from("hall", ["ff", "ff", ". ", ". ", ". "])
  expect find([hall]).map(found => found.span) == [Span { start: 610, end: 620 }]
}

test "a school is disrupted while half of its rooms are" {
  hall = room_from("hall", ["ff.", "ff."])
  lab = room_from("lab", [".oo", ".??"])
  (calm, single) = (room_from("calm", ["...", "..."]), room_from("single", [".f."]))
  expect find([hall, lab, calm, calm, single])[1] == Disruption {
    scope: :school(2),
    span: Span { start: 610, end: 620 },
    toll: Toll { seats: 9, frozen: 3, silent: 1, offline: 1 },
  }

  expect find([hall, lab, calm, calm, calm]).map(found => found.scope)
    == [:room("hall"), :room("lab")]
  expect find([hall, single]).map(found => found.scope) == [:room("hall")]
}

test "rooms in which just one candidate is left don't hide a school's disruption" {
  (hall, nearly_empty) = (room_from("hall", [".f", ".f"]), room_from("small", [".f", ". "]))
  expect find([hall, hall, nearly_empty, nearly_empty, nearly_empty])[0] == Disruption {
    scope: :school(2),
    span: Span { start: 610, end: 620 },
    toll: Toll { seats: 7, frozen: 7 },
  }
}

// Nothing goes wrong in its first ten seconds.
fn draw_seat(edit rng: random.Rng) -> Tally {
  var picture = "."
  for _ in 0..3 { picture.add([".", "f", "f", "o", "?"][rng.below(5)]) }
  seat_from(picture.first_bytes(2 + rng.below(3)).pad_end(4))
}

test "a candidate who left before any trouble began makes no difference" (seed: Int) {
  var rng = random.new(seed), stayed = List<Room>(), everyone = List<Room>()
  for name in 0..6 {
    seat_count = rng.below(4)
    var room = Room { name: "{name}", seats: List.filled_by(seat_count, _ => draw_seat(edit rng)) }
    stayed.push(room)
    room.seats.grow_by(rng.below(3), seat_from(".   "))
    everyone.push(room)
  }

  expect find(everyone) == find(stayed)
}

type Time = Int where 0 <= it <= 40
type Draw { leaves: Time, hit_from: Time, hit_until: Time }

test "the sweep agrees with a headcount at each second" (draws: [Draw]) {
  members = draws.map(draw => Member {
    at_work: spans_of([(0, draw.leaves)]),
    hit: spans_of([(draw.hit_from, min(draw.hit_until, draw.leaves))]),
  })

  is_bad = List.filled_by(41, second => {
    at_work = draws.filter(draw => second < draw.leaves)
    hit = at_work.count(draw => draw.hit_from <= second < draw.hit_until)
    hit >= 2 and hit >= at_work.size - hit
  })

  var windows = List<(Int, Int)>()
  for start in 0..=30 {
    if not is_bad[start..start + 10].has(false) { windows.push((start, start + 10)) }
  }

  expect widespread(members) == spans_of(windows)
}
