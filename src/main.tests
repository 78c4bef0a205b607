// Whole exams, as devices and supervisors see them.
import tasks
import server/scenarios
import ./scenes {
  Device, ask, enroll, exam_start, restart, seat_report, send_at_once, set_clock, sign_in, span,
  with_hall, with_one_seat,
}

with scenarios

// Ann's hall has a ten-minute exam, with a break for its sixth minute.
fn with_short_exam(scene: fn()) { with_hall("{span(0, 600)} {span(300, 360)}", scene) }

test "in one outage, a frozen seat earns time, an offline one doesn't, and a silent one is reviewed" {
  with_short_exam(() => {
    expect ask("ann", "ROOM maths hall {span(0, 900)} {span(300, 360)}") == "OK"
    devices = ["1", "2", "3"].map(desk => enroll("hall", desk))
    set_clock(20)
    for device in devices { device.report(1, 0, "u10 u10") }

    set_clock(700)
    expect ask("ann", "REVIEW maths").starts_with("OK 3\n")

    devices[0].report(3, 20, "f400 u280 END")
    devices[1].report(3, 20, "u400 u280 END")
    devices[2].report(5, 680, "u20 END")
    set_clock(730)
    silent = "hall 3 review minutes=0 lost=0 offline=0 unknown=600 missing_reports=2 why=gaps"
    expect ask("ann", "REPORT maths") == """
      OK 3
      hall 1 extra minutes=6 lost=340 offline=250 unknown=0 missing_reports=0
      hall 2 unaffected minutes=0 lost=0 offline=590 unknown=0 missing_reports=0
      {silent}
      """
    expect ask("ann", "REVIEW maths") == "OK 1\n{silent}"
    expect ask("ann", "TIMELINE maths hall 1") == """
      OK 3
      {span(20, 300)} lost seconds=280
      {span(360, 420)} lost seconds=60
      {span(420, 670)} offline seconds=250
      """
  })
}

test "a school's outage shows while it's silent, and stays once the devices have filled it in" {
  with_short_exam(() => {
    expect ask("ann", "ROOM maths lab {span(0, 600)}") == "OK"
    devices = ["hall", "lab"].flat_map(room => ["1", "2"].map(desk => enroll(room, desk)))
    set_clock(20)
    for device in devices { device.report(1, 0, "u10 u10") }

    set_clock(130)
    expect ask("ann", "DISRUPTIONS maths") == """
      OK 3
      {span(20, 100)} school rooms=2 seats=4 frozen=0 silent=4 offline=0
      {span(20, 100)} room hall seats=2 frozen=0 silent=2 offline=0
      {span(20, 100)} room lab seats=2 frozen=0 silent=2 offline=0
      """

    set_clock(130)
    for at, device in devices {
      device.report(3, 20, if at == 0 { "f80 u30" } else { "u80 u30" })
    }

    set_clock(160)
    expect ask("ann", "DISRUPTIONS maths") == """
      OK 3
      {span(20, 100)} school rooms=2 seats=4 frozen=1 silent=0 offline=3
      {span(20, 100)} room hall seats=2 frozen=1 silent=0 offline=1
      {span(20, 100)} room lab seats=2 frozen=0 silent=0 offline=2
      """
  })
}

test "two supervisors read the same loss under their own policies, and another school can't" {
  with_short_exam(() => {
    set_clock(700)
    enroll("hall", "1").report(1, 0, "f70 u530")
    for person in ["bo", "cy"] { sign_in(person) }
    expect ask("bo", "POLICY 30 5 20") == "OK"
    expect ask("ann", "REPORT maths").contains("hall 1 extra minutes=2 lost=70 ")
    expect ask("bo", "REPORT maths").contains("hall 1 extra minutes=5 lost=70 ")
    for request in ["REPORT maths", "REVIEW maths", "DISRUPTIONS maths", "TIMELINE maths hall 1"] {
      expect ask("cy", request) == "ERR missing"
    }
  })
}

test "a new schedule, or adding the seat again, keeps what was reported" {
  with_short_exam(() => {
    set_clock(800)
    enroll("hall", "1").report(1, 0, "u290 f20 u290 f30 u70")
    expect ask("ann", "REPORT maths").contains(" lost=10 ")

    _ = enroll("hall", "1")
    expect ask("ann", "ROOM maths hall {span(100, 700)}") == "OK"
    expect ask("ann", "REPORT maths").contains(" lost=50 ")
  })
}

test "a seat that was removed in error can be added again, and its device then fills it in" {
  with_short_exam(() => {
    device = enroll("hall", "1")
    set_clock(700)
    sign_in("cy")
    expect ask("cy", "UNSEAT maths hall 1") == "ERR missing"
    expect ask("ann", "UNSEAT maths hall 1") == "OK"
    expect ask("ann", "REPORT maths") == "OK 0"
    expect device.send(device.datagram(1, 0, "f600")) == ""

    expect enroll("hall", "1") == device
    device.report(1, 0, "f600")
    expect ask("ann", "UNSEAT maths hall 1") == "ERR in_use"
    expect ask("ann", "REPORT maths").contains(" lost=540 ")
  })
}

test "if a seat is removed as its first heartbeat arrives, only one of them succeeds" {
  with_short_exam(() => {
    device = enroll("hall", "1")
    set_clock(700)
    (receipt, reply) = simulate(
      only: [],
      () => tasks.all(
        () => device.send(device.datagram(1, 0, "f60")),
        () => ask("ann", "UNSEAT maths hall 1"),
      ),
    )
    expect reply == if receipt.starts_with("ACK") { "ERR in_use" } else { "OK" }
  })
}

test "heartbeats for one seat that arrive together all count, and each counts once" {
  with_short_exam(() => {
    device = enroll("hall", "1")
    set_clock(700)
    datagrams = [0, 1, 2, 0].map(at => device.datagram(1 + at, 10 * at, "f10"))
    replies = simulate(only: [], () => send_at_once(datagrams, 2s))
    expect replies.all(reply => reply.starts_with("ACK"))
    expect ask("ann", "TIMELINE maths hall 1").contains("{span(0, 30)} lost")
  })
}

// The copy changes nothing if it comes second, and still mustn't be acknowledged before the first
// is on disk.
test "whatever fails, a heartbeat is kept if it or its copy was acknowledged" {
  with_short_exam(() => {
    datagram = enroll("hall", "1").datagram(1, 0, "f60")
    set_clock(700)
    replies = simulate(() => send_at_once([datagram, datagram], 2s))

    restart()
    report = ask("ann", "REPORT maths")
    was_acknowledged = replies.any(reply => reply.starts_with("ACK"))
    expect report.contains(" lost=60 ") or (report.contains("no_evidence") and not was_acknowledged)
  })
}

test "a timeline lists its spans as they began, with a conflict after the offline time that it's in" {
  with_one_seat(device => {
    set_clock(200_000)
    device.report(1, 0, "u600 f300")
    Device { ..device, name: "b" }.report(1, 840, "u2700")
    expect ask("ann", "TIMELINE maths hall 1") == """
      OK 5
      {span(0, 600)} offline seconds=600
      {span(600, 840)} lost seconds=240
      {span(840, 3_540)} offline seconds=2700
      {span(840, 900)} conflict seconds=60
      {span(3_540, 3_600)} unknown seconds=60
      """
  })
}

test "a room's breaks are listed as one if they overlap or touch, in whatever order they're given" {
  with_one_seat(_ => {
    set_clock(200_000)
    breaks = "{span(900, 1_200)} {span(600, 1_000)} {span(1_200, 1_260)}"
    expect ask("ann", "ROOM maths hall {span(0, 3_600)} {breaks}") == "OK"
    expect ask("ann", "ROOMS maths") == "OK 1\nhall {span(0, 3_600)} {span(600, 1_260)}"
  })
}

// ## Hand-ins

test "a practice run that's handed in just after the start doesn't clear the exam" {
  with_one_seat(device => {
    set_clock(4_000)
    device.report(1, -300, "u301 END")
    expect seat_report()
      == "review minutes=0 lost=0 offline=1 unknown=3599 missing_reports=0 why=gaps"
    expect ask("ann", "TIMELINE maths hall 1").ends_with("{span(1, 3_600)} unknown seconds=3599")
  })
}

test "a hand-in excuses silence once ten minutes were reported, as usable or frozen" {
  with_one_seat(device => {
    set_clock(4_000)
    (beats, expected) = each(
      ("u599 END", "review minutes=0 lost=0 offline=599 unknown=3001 missing_reports=0 why=gaps"),
      ("u600 END", "unaffected minutes=0 lost=0 offline=600 unknown=0 missing_reports=0"),
      ("u500 f100 END", "extra minutes=2 lost=100 offline=500 unknown=0 missing_reports=0"),
    )
    device.report(1, 0, beats)
    expect seat_report() == expected
  })
}

test "a break doesn't count toward the ten minutes that a hand-in needs" {
  with_one_seat(device => {
    expect ask("ann", "ROOM maths hall {span(0, 3_600)} {span(300, 420)}") == "OK"
    set_clock(4_000)
    device.report(1, 0, "u700 END")
    expect seat_report()
      == "review minutes=0 lost=0 offline=580 unknown=2900 missing_reports=0 why=gaps"

    expect ask("ann", "ROOM maths hall {span(0, 3_600)}") == "OK"
    expect seat_report() == "unaffected minutes=0 lost=0 offline=700 unknown=0 missing_reports=0"
  })
}

test "a second hand-in doesn't earn time for after the first, in whatever order they arrive" {
  with_one_seat(device => {
    (x, y) = (Device { ..device, name: "x" }, Device { ..device, name: "y" })
    reports = [(x, 1, -600, "u300 END"), (y, 1, 0, "u600 END"), (y, 2, 600, "f2700 END")]
    set_clock(4_000)
    for at in each([0, 1, 2], [0, 2, 1], [1, 0, 2], [1, 2, 0], [2, 0, 1], [2, 1, 0]) {
      (sender, number, from, beats) = reports[at]
      sender.report(number, from, beats)
    }

    in_review =
      "review minutes=45 lost=2700 offline=600 unknown=0 missing_reports=0 why=after_hand_in"
    expect seat_report() == in_review
    restart()
    expect seat_report() == in_review

    expect ask("ann", "ROOM maths hall {span(600, 3_600)}") == "OK"
    expect seat_report()
      == "review minutes=45 lost=2700 offline=0 unknown=0 missing_reports=0 why=never_usable"
  })
}

test "an earlier hand-in isn't taken for a repeat when its seconds are already saved" {
  with_one_seat(device => {
    set_clock(4_000)
    device.report(1, 0, "u600 f2700 END")
    device.report(1, 0, "u600 END")
    expect seat_report().ends_with(" why=after_hand_in")
  })
}

test "a loss that's before every hand-in in the sitting needs no review" {
  with_one_seat(device => {
    (x, y) = (Device { ..device, name: "x" }, Device { ..device, name: "y" })
    set_clock(4_000)
    x.report(1, -600, "u300 END")
    y.report(1, 0, "u500 f100 u600 END")
    y.report(4, 1_200, "u1200 END")
    expect seat_report() == "extra minutes=2 lost=100 offline=2300 unknown=0 missing_reports=0"
  })
}

// ## Refused datagrams

test "a datagram that got EARLY can't cover a gap once its time has come" {
  with_one_seat(device => {
    (x, y) = (Device { ..device, name: "x" }, Device { ..device, name: "y" })
    refused = x.datagram(1, 100, "u10")
    for at in [-60, 50, 4_000] {
      set_clock(at)
      expect x.send(refused) == x.sign("EARLY x 1 1 {exam_start + at}")
    }

    y.report(1, 0, "u100")
    y.report(3, 110, "u3490")
    restart()
    expect x.send(refused).starts_with("EARLY x 1 1 ")
    expect seat_report()
      == "review minutes=0 lost=0 offline=3590 unknown=10 missing_reports=1 why=gaps"

    y.report(2, 100, "u10")
    expect seat_report() == "unaffected minutes=0 lost=0 offline=3600 unknown=0 missing_reports=0"
  })
}

test "whatever fails, a datagram stays refused if it or its copy got EARLY" {
  with_one_seat(device => {
    datagram = device.datagram(1, 100, "u10")
    replies = simulate(() => send_at_once([datagram, datagram], 2s))

    restart()
    set_clock(4_000)
    receipt = device.send(datagram)
    expect receipt.starts_with("EARLY")
      or (receipt.starts_with("ACK") and replies.all(reply => reply.is_empty()))
  })
}

test "a seat remembers 50 refused datagrams, and a 51st sends it to review" {
  with_one_seat(device => {
    (count, verdict, why) = each((50, "unaffected", ""), (51, "review", " why=clock"))
    refused = List.filled_by(count, i => device.datagram(1 + i, 10 * i, "f10"))
    set_clock(-600)
    for datagram in refused + refused { expect device.send(datagram).starts_with("EARLY") }

    restart()
    set_clock(4_000)
    device.report(1, 0, "u3600")
    for datagram in refused[..50] { expect device.send(datagram).starts_with("EARLY") }
    expect seat_report()
      == "{verdict} minutes=0 lost=0 offline=3600 unknown=0 missing_reports=0{why}"
  })
}

// ## Two schools with the same names
// proofs/privacy.stet proves this of the state. These also cover signing in, keys and paces.

type Person = ann | cy
type Desk = Int where 1 <= it <= 2
type Length = Int where 1 <= it <= 600

type Action =
  | set_policy(Length)
  | schedule(Length)
  | seat(Desk)
  | unseat(Desk)
  | freeze(Desk, Length)
  | recover(Desk, Length)
  | run_ahead(Desk)
  | decide(Desk, Length)
  | accept

type Actions = List<(Person, Action)> where it.size <= 8

fn act(person: Str, action: Action) {
  match action {
    :set_policy(threshold) => expect ask(person, "POLICY {threshold} 2 6") == "OK"
    :schedule(end) => expect ask(person, "ROOM maths hall {span(0, end)}") == "OK"
    :seat(desk) => _ = enroll("hall", "{desk}", person)
    :unseat(desk) => _ = ask(person, "UNSEAT maths hall {desk}")
    :decide(desk, minutes) => _ = ask(person, "DECIDE maths hall {desk} {minutes} outage")
    :accept => expect ask(person, "ACCEPT maths hall outage").starts_with("OK ")
    :freeze(desk, seconds) => enroll("hall", "{desk}", person).report(1, 0, "f{seconds}")
    :recover(desk, start) => enroll("hall", "{desk}", person).report(1, 0, "f{start} u600")
    :run_ahead(desk) => {
      device = enroll("hall", "{desk}", person)
      expect device.send(device.datagram(1, 90_000, "u10")).starts_with("EARLY")
    }
  }
}

fn all_replies_to(person: Str) -> List<Text> {
  [
    "POLICY",
    "ROOMS maths",
    "REPORT maths",
    "REVIEW maths",
    "DISRUPTIONS maths",
    "DECISIONS maths",
    "TIMELINE maths hall 1",
    "TIMELINE maths hall 2",
  ].map(request => ask(person, request))
}

// The exam and the longest extra time that's drawn are over, so time alone changes no reply.
fn with_two_halls(scene: fn()) {
  with_short_exam(() => {
    sign_in("cy")
    expect ask("cy", "ROOM maths hall {span(0, 600)}") == "OK"
    set_clock(700 + 600 * 60)
    scene()
  })
}

test "nothing that one school does changes a reply to the other" (actions: Actions) {
  with_two_halls(() => {
    for (person, action) in actions {
      other = if person is :ann { "cy" } else { "ann" }
      before = all_replies_to(other)
      act(person.name, action)
      expect all_replies_to(other) == before
    }
  })
}

test "a seat's key and pace aren't shared with its namesake at another school" {
  with_two_halls(() => {
    (at_ryde, at_dubbo) = (enroll("hall", "1", "ann"), enroll("hall", "1", "cy"))
    expect at_dubbo.send(Device { ..at_dubbo, key: at_ryde.key }.datagram(1, 0, "f600")) == ""

    _ = send_at_once(List.filled_by(110, i => at_ryde.datagram(1 + i, 0, "f600")), 10ms)
    at_dubbo.report(1, 0, "u600")
    expect ask("ann", "REPORT maths").contains("hall 1 review minutes=9 ")
    expect ask("cy", "REPORT maths").contains("hall 1 unaffected ")
  })
}
