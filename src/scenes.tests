// Helpers for the tests that run the real main on a simulated network, disk and clock.
import codec
import sha256
import tasks
import time
import server/scenarios { checkpoint, udp_connect_to, write_bytes }
import ./main

const secret = "the-secret-behind-every-key"

fn token_of(person: Str) -> Text { "the-long-token-of-{person}" }

// Ann and Bo supervise at Ryde, and Cy at Dubbo.
pub fn with_server(scene: fn()) {
  tokens = "ann@ryde:{token_of("ann")},bo@ryde:{token_of("bo")},cy@dubbo:{token_of("cy")}"
  scenarios.run(
    main.main,
    settings: [
      "--devices",
      "127.0.0.1:8091",
      "--supervisors",
      "127.0.0.1:8090",
      "TOKENS={tokens}",
      "SEAT_SECRET={secret}",
    ],
    scene,
  )
}

// Sends a line on the named connection, which stays open. The reply is empty if there wasn't one.
pub fn ask(connection: Str, line: Str) -> Text {
  write_bytes(connection, "{line}\n", 10s).bytes().utf8_lossy().trim_end()
}

// Opens a connection, which has the person's name.
pub fn sign_in(person: Str) {
  expect ask(person, "AUTH {token_of(person)}").starts_with("OK {person}@")
}

// Replaces the person's connection, after the server has closed it or restarted.
pub fn sign_in_again(person: Str) {
  scenarios.close(person)
  sign_in(person)
}

pub fn restart() {
  scenarios.power_loss()
  scenarios.start([])
  sign_in_again("ann")
}

// ## Exams

pub const exam_start = 1_803_895_200  // 10:00 UTC on the day of a scene, which begins at 09:00.

// Writes a span as supervisors do, from seconds since the exam's start.
pub fn span(start: Int, end: Int) -> Text {
  [start, end].map(at => "{time.Timestamp.of(Moment.from_seconds(exam_start + at))}").join("/")
}

// Sets the clock to that many seconds after the exam's start.
pub fn set_clock(seconds: Int) {
  scenarios.move_clock(Duration.from_ms((exam_start + seconds) * 1_000 - checkpoint().at))
}

pub data Device { seat: Text, key: Text, name: Text = "a" }

// Has a supervisor add a seat in the maths exam.
pub fn enroll(room: Str, desk: Str, person: Str = "ann") -> Device {
  ["OK", seat, key] =
    ask(person, "SEAT maths {room} {desk}").words().list()[..] else panic("the seat was refused")
  udp_connect_to(seat, 8091)
  Device { seat, key }
}

pub fn Device.sign(self, message: Str) -> Text {
  "{message} {codec.hex(sha256.hmac_bytes(@key, message))}"
}

// The heartbeats begin `start` seconds into the exam.
pub fn Device.datagram(self, number: Int, start: Int, beats: Str) -> Text {
  @sign("BEAT {@seat} {@name} {number} {exam_start + start} {beats}")
}

// Returns the reply, which is empty if there wasn't one.
pub fn Device.send(self, datagram: [u8]) -> Text {
  write_bytes(@seat, datagram, 2s).bytes().utf8_lossy()
}

// Sends heartbeats, and expects them to be acknowledged.
pub fn Device.report(self, number: Int, start: Int, beats: Str) {
  expect @send(@datagram(number, start, beats)).starts_with("ACK {@name} {number} ")
}

// Sends the datagrams together, each from an address of its own, and waits that long for each
// reply. One is empty if there wasn't any.
pub fn send_at_once(datagrams: [Text], wait: Duration) -> List<Text> {
  tasks.map_index(datagrams.size, i => {
    udp_connect_to("path-{i}", 8091)
    write_bytes("path-{i}", datagrams[i], wait).bytes().utf8_lossy()
  })
}

// ## Ann's hall

// Ann is signed in, and her hall has a maths exam with no seats yet. `times` is its sitting and any
// breaks, as ROOM takes them.
pub fn with_hall(times: Str, scene: fn()) {
  with_server(() => {
    sign_in("ann")
    expect ask("ann", "ROOM maths hall {times}") == "OK"
    scene()
  })
}

// The exam lasts an hour, unless it's given a number of seconds.
pub fn with_one_seat(seconds: Int = 3_600, scene: fn(Device)) {
  with_hall(span(0, seconds), () => scene(enroll("hall", "1")))
}

// Returns that seat's line, from its verdict on.
pub fn seat_report() -> Text {
  ask("ann", "REPORT maths").strip_prefix("OK 1\nhall 1 ") else panic("there's just that seat")
}

// ## Decisions

// The one-hour exam is long over, and both of Ryde's supervisors are signed in.
pub fn after_the_exam(scene: fn(Device)) {
  with_one_seat(device => {
    set_clock(7_200)
    sign_in("bo")
    scene(device)
  })
}

pub fn decide(ruling: Str, person: Str = "ann", desk: Str = "1", lost: Int? = none) -> Text {
  ending: Text = if lost is some(seconds) { " lost={seconds}" } else { "" }
  ask(person, "DECIDE maths hall {desk} {ruling} outage{ending}")
}

// Returns the lines of DECISIONS, without their times.
pub fn record(person: Str = "ann") -> List<Text> {
  ask(person, "DECISIONS maths")
    .lines()[1..]
    .map(line => line.words().filter(word => not word.has(':')).join(" "))
}

pub fn accept(person: Str = "ann") -> Text { ask(person, "ACCEPT maths hall outage") }

// Enrolls each desk in the hall, and has it send those heartbeats.
pub fn fill_hall(desks: [(Str, Str)]) {
  for (desk, beats) in desks { enroll("hall", desk).report(1, 0, beats) }
}
