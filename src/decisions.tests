// Decisions, as supervisors see them.
import tasks
import server/scenarios
import ./scenes {
  Device, ask, enroll, restart, seat_report, set_clock, sign_in, sign_in_again, span, with_one_seat,
}

with scenarios

// The one-hour exam is long over, and both of Ryde's supervisors are signed in.
fn after_the_exam(scene: fn(Device)) {
  with_one_seat(device => {
    set_clock(7_200)
    sign_in("bo")
    scene(device)
  })
}

fn decide(ruling: Str, person: Str = "ann", desk: Str = "1", lost: Int? = none) -> Text {
  ending: Text = if lost is some(seconds) { " lost={seconds}" } else { "" }
  ask(person, "DECIDE maths hall {desk} {ruling} outage{ending}")
}

// Returns the lines of DECISIONS, without their times.
fn record(person: Str = "ann") -> List<Text> {
  ask(person, "DECISIONS maths")
    .lines()[1..]
    .map(line => line.words().filter(word => not word.has(':')).join(" "))
}

test "a decision takes a seat out of review for its whole school, and outlasts a power failure" {
  after_the_exam(device => {
    device.report(1, 10, "u3590")
    set_clock(9_000)
    expect ask("ann", "DECIDE maths hall 1 0 late-start") == "OK decided"
    if each(false, true) {
      restart()
      sign_in_again("bo")
    }

    line = "decided minutes=0 lost=0 offline=3590 unknown=10 missing_reports=0 decision=0 by=ann"
    for person in ["ann", "bo"] {
      expect ask(person, "REPORT maths") == "OK 1\nhall 1 {line}"
      expect ask(person, "REVIEW maths") == "OK 0"
      expect ask(person, "DECISIONS maths")
        == "OK 1\nhall 1 2027-03-01T12:30:00Z ann 0 late-start lost=0 unknown=10"
    }

    sign_in("cy")
    expect decide("0", "cy") == "ERR missing"
    expect ask("cy", "DECISIONS maths") == "ERR missing"
  })
}

test "moving the sitting reopens a decision, and moving it back restores it" {
  after_the_exam(device => {
    device.report(1, 10, "u3590")
    expect decide("0") == "OK decided"

    numbers = "minutes=0 lost=0 offline=3590 unknown=10 missing_reports=0 decision=0 by=ann"
    expect ask("ann", "ROOM maths hall {span(10, 3_610)}") == "OK"
    expect seat_report() == "review {numbers} why=gaps,changed"
    expect ask("ann", "ROOM maths hall {span(0, 3_600)}") == "OK"
    expect seat_report() == "decided {numbers}"
  })
}

test "a freeze in extra time is lost, and needs a decision of its own" {
  after_the_exam(device => {
    device.report(1, 0, "u600 f900 u2300 f300 u700 END")
    undecided = "extra minutes=15 lost=900 offline=2700 unknown=0 missing_reports=0"
    expect seat_report() == undecided

    expect decide("15") == "OK review"
    expect seat_report()
      == "review minutes=20 lost=1200 offline=3300 unknown=0 missing_reports=0 decision=15 by=ann"
        + " why=changed"

    expect decide("20", "bo") == "OK decided"
    expect seat_report()
      == "decided minutes=20 lost=1200 offline=3600 unknown=0 missing_reports=0 decision=20 by=bo"

    expect decide("none") == "OK extra"
    expect seat_report() == undecided
    expect record() == [
      "hall 1 ann 15 outage lost=900 unknown=0",
      "hall 1 bo 20 outage lost=1200 unknown=0",
      "hall 1 ann none outage lost=1200 unknown=0",
    ]
  })
}

test "a report that fills in a gap reopens its decision, and no minutes can be given again" {
  after_the_exam(device => {
    device.report(1, 0, "u600")
    device.report(3, 1_200, "u2400 END")
    expect decide("10") == "OK decided"
    expect seat_report()
      == "decided minutes=0 lost=0 offline=3000 unknown=600 missing_reports=1 decision=10 by=ann"

    device.report(2, 600, "u600")
    expect seat_report()
      == "review minutes=0 lost=0 offline=3600 unknown=0 missing_reports=0 decision=10 by=ann"
        + " why=changed"
    expect decide("10") == "ERR no_loss"
    expect decide("0") == "OK decided"
  })
}

test "silence in extra time is unknown, and once that's decided it holds under anyone's policy" {
  after_the_exam(device => {
    device.report(1, 0, "u600 f120 u2880")
    numbers = "lost=120 offline=3480 unknown=120 missing_reports=0 decision=2 by=ann"
    expect decide("2") == "OK review"
    expect seat_report() == "review minutes=2 {numbers} why=gaps,changed"
    expect ask("ann", "TIMELINE maths hall 1").ends_with("{span(3_600, 3_720)} unknown seconds=120")

    expect decide("2") == "OK decided"
    expect ask("bo", "POLICY 0 1 1") == "OK"
    expect ask("bo", "REPORT maths") == "OK 1\nhall 1 decided minutes=1 {numbers}"
    expect ask("bo", "ROOMS maths") == "OK 1\nhall {span(0, 3_600)}"

    // An undecided seat's verdict goes by the policy of whoever is told it.
    expect decide("none", "bo") == "OK review"
    expect decide("none") == "OK extra"
  })
}

test "a seat with any decision on record can't be removed" {
  after_the_exam(_ => {
    expect decide(each("0", "none")).starts_with("OK ")
    expect ask("ann", "UNSEAT maths hall 1") == "ERR in_use"
  })
}

test "absent candidates count in no disruption, until their exam time is reported" {
  after_the_exam(first => {
    (second, third, fourth) = (enroll("hall", "2"), enroll("hall", "3"), enroll("hall", "4"))
    for device in [first, second] { device.report(1, 0, "u1800 END") }
    third.report(1, -600, "u10")
    expect ask("ann", "DISRUPTIONS maths")
      == "OK 1\n{span(0, 3_600)} room hall seats=4 frozen=0 silent=2 offline=2"

    expect decide("absent") == "ERR in_use"
    line = "absent minutes=0 lost=0 offline=0 unknown=3600 missing_reports=0 decision=absent by=ann"
    for desk in ["3", "4"] {
      expect decide("absent", desk: desk) == "OK absent"
      expect ask("ann", "REPORT maths").lines().has("hall {desk} {line}")
    }

    expect ask("ann", "REVIEW maths") == "OK 0"
    expect ask("ann", "DISRUPTIONS maths")
      == "OK 1\n{span(0, 1_800)} room hall seats=2 frozen=0 silent=0 offline=2"
    expect ask("ann", "UNSEAT maths hall 4") == "ERR in_use"

    fourth.report(1, 0, "u100")
    expect ask("ann", "REVIEW maths")
      == "OK 1\nhall 4 review minutes=0 lost=0 offline=100 unknown=3500 missing_reports=0"
        + " decision=absent by=ann why=gaps,changed"
    expect ask("ann", "DISRUPTIONS maths")
      == "OK 1\n{span(0, 1_800)} room hall seats=3 frozen=0 silent=1 offline=2"
  })
}

test "a decision settles a seat that got EARLY for 51 datagrams" {
  after_the_exam(device => {
    refused = List.filled_by(51, i => device.datagram(1 + i, 9_000 + 10 * i, "u10"))
    for datagram in refused { expect device.send(datagram).starts_with("EARLY") }
    Device { ..device, name: "b" }.report(1, 0, "u3600")
    undecided = "review minutes=0 lost=0 offline=3600 unknown=0 missing_reports=0 why=clock"
    expect seat_report() == undecided

    expect ask("ann", "DECIDE maths hall 1 0 clock-checked") == "OK decided"
    expect device.send(refused[0]).starts_with("EARLY")
    expect seat_report().starts_with("decided ")
    expect decide("none") == "OK review"
    expect seat_report() == undecided
  })
}

test "resending a 51st refused datagram can reopen a decision, and the first 50 can't" {
  with_one_seat(device => {
    refused = List.filled_by(51, i => device.datagram(1 + i, 10 * i, "f10"))
    for datagram in refused[..50] { expect device.send(datagram).starts_with("EARLY") }
    (ruling, verdict) = each(("0", "decided"), ("absent", "absent"))
    expect decide(ruling) == "OK {verdict}"
    expect device.send(refused[50]).starts_with("EARLY")
    expect seat_report().ends_with(" decision={ruling} by=ann why=clock,changed")

    set_clock(7_200)
    expect decide(ruling) == "OK {verdict}"
    for datagram in refused[..50] { expect device.send(datagram).starts_with("EARLY") }
    expect seat_report().starts_with("{verdict} ")

    expect device.send(refused[50]).starts_with("ACK")
    expect seat_report().starts_with("review minutes=1 lost=10 ")
    expect seat_report().ends_with(" decision={ruling} by=ann why=gaps,clock,never_usable,changed")
  })
}

// ## Naming the loss

test "a freeze that arrived after the report was read isn't settled until it's named" {
  after_the_exam(device => {
    device.report(1, 0, "u600")
    device.report(3, 2_400, "u1200")
    device.report(2, 600, "f1800")
    request = "DECIDE maths hall 1 0 kept-working"
    for ending in ["", " lost=0", " lost=1801", " lost={"9".repeat(30)}"] {
      expect ask("ann", request + ending) == "ERR unseen"
    }

    for ending in ["lost=x", "lost=", "lost=+1800", "LOST=1800", "1800", "lost=1800 lost=1800"] {
      expect ask("ann", "{request} {ending}") == "ERR args"
    }

    expect ask("ann", "DECISIONS maths") == "OK 0"
    expect ask("ann", "{request} lost={each("1800", "01800")}") == "OK decided"
    expect seat_report()
      == "decided minutes=30 lost=1800 offline=1800 unknown=0 missing_reports=0 decision=0 by=ann"
  })
}

test "a loss has to be named if the minutes fall short of it, and is checked whenever it's named" {
  after_the_exam(_ => {
    fill_hall([("1", "u600 f120 u3000"), ("2", "u600 f121 u3000"), ("3", "u3600")])
    for (request, reply) in [
      ("1 2 outage lost=60", "ERR unseen"),
      ("1 2 outage", "OK decided"),
      ("2 2 outage", "ERR unseen"),
      ("2 2 outage lost=121", "OK decided"),
      ("2 none undo", "OK extra"),
      ("2 none undo lost=120", "ERR unseen"),
      ("2 none undo lost=121", "OK extra"),

      // Every other refusal comes first.
      ("3 2 outage lost=120", "ERR no_loss"),
      ("2 absent away lost=1", "ERR in_use"),
      ("4 2 outage lost=1", "ERR missing"),
      ("2 maybe outage lost=1", "ERR bad"),
      ("2 maybe outage lost=x", "ERR args"),
      ("2 2 lost=121", "ERR bad"),
    ] {
      expect ask("ann", "DECIDE maths hall {request}") == reply
    }
  })
}

test "the loss to name includes any in the extra time that the seat has had until then" {
  after_the_exam(device => {
    device.report(1, 0, "u600 f900 u2300 f300 u700 END")
    expect decide("15") == "OK review"
    expect decide("15", lost: each(none, some(900))) == "ERR unseen"
    expect decide("15", lost: 1_200) == "OK decided"
  })
}

test "a loss that's under the policy's threshold still has to be named" {
  after_the_exam(device => {
    set_clock(200_000)
    device.report(1, 0, "u600 f59 u2941")
    expect ask("ann", "POLICY 60 1 1440") == "OK"
    expect seat_report() == "minor minutes=0 lost=59 offline=3541 unknown=0 missing_reports=0"
    expect ask("ann", "DECIDE maths hall 1 0 too-short") == "ERR unseen"
    expect ask("ann", "DECIDE maths hall 1 0 too-short lost=59") == "OK decided"
    expect ask("ann", "DECIDE maths hall 1 none undo") == "OK minor"
  })
}

// ## Absences

test "a laptop that was off all day earns nothing by itself, and its candidate can be marked absent" {
  after_the_exam(device => {
    set_clock(200_000)
    device.report(1, -86_400, "u60 END")
    device.report(2, -86_340, "f100000")
    numbers = "minutes=60 lost=3600 offline=0 unknown=0 missing_reports=0"
    expect seat_report() == "review {numbers} why=never_usable"
    expect accept() == "OK 0"

    expect decide("absent") == "ERR unseen"
    expect decide("absent", lost: 3_600) == "OK absent"
    if each(false, true) { restart() }
    expect seat_report() == "absent {numbers} decision=absent by=ann"

    Device { ..device, name: "b" }.report(1, 3_599, "u1")
    expect seat_report()
      == "review minutes=60 lost=3599 offline=1 unknown=0 missing_reports=0 decision=absent by=ann"
        + " why=conflict,changed"
    expect decide("absent") == "ERR in_use"
  })
}

test "a freeze that an absence didn't see reopens it, until it's recorded again" {
  after_the_exam(device => {
    expect decide("absent") == "OK absent"
    device.report(1, 0, "f1800")
    expect seat_report()
      == "review minutes=30 lost=1800 offline=0 unknown=1800 missing_reports=0 decision=absent by=ann"
        + " why=gaps,never_usable,changed"
    expect decide("absent", lost: 1_800) == "OK absent"
  })
}

test "a laptop that's shut after some usable exam time earns minutes, as if it froze" {
  after_the_exam(device => {
    set_clock(200_000)
    device.report(1, 0, "u1200 f7200")
    expect seat_report() == "extra minutes=40 lost=2400 offline=1200 unknown=0 missing_reports=0"
  })
}

test "a candidate whose whole exam gets EARLY doesn't stay absent" {
  after_the_exam(device => {
    ahead = 7_200 + 11 * 3_600
    first = device.datagram(1, ahead, "u10")
    expect device.send(first).starts_with("EARLY")
    expect decide("absent") == "OK absent"

    scenarios.move_clock(2s)
    expect device.send(first).starts_with("EARLY")
    numbers = "minutes=0 lost=0 offline=0 unknown=3600 missing_reports=0 decision=absent by=ann"
    expect seat_report() == "absent {numbers}"

    expect device.send(device.datagram(2, ahead + 10, "u600 f900 u2090 END")).starts_with("EARLY")
    if each(false, true) { restart() }
    expect seat_report() == "review {numbers} why=no_evidence,clock,changed"
    expect decide("absent") == "OK absent"
  })
}

test "an absence doesn't cover a sitting that shares no second with the one it was for" {
  after_the_exam(_ => {
    set_clock(200_000)
    expect decide("absent") == "OK absent"
    numbers = "minutes=0 lost=0 offline=0 unknown=3600 missing_reports=0 decision=absent by=ann"
    for start in [3_599, -3_599] {
      expect ask("ann", "ROOM maths hall {span(start, start + 3_600)}") == "OK"
      expect seat_report() == "absent {numbers}"
    }

    resit = each(3_600, 86_400, -3_600)
    expect ask("ann", "ROOM maths hall {span(resit, resit + 3_600)}") == "OK"
    if each(false, true) { restart() }
    expect seat_report() == "review {numbers} why=no_evidence,changed"

    expect ask("ann", "ROOM maths hall {span(0, 3_600)}") == "OK"
    expect seat_report() == "absent {numbers}"
  })
}

test "a frozen seat stops counting in a disruption once it's marked absent" {
  after_the_exam(_ => {
    set_clock(200_000)
    fill_hall([("1", "f3600"), ("2", "f3600")])
    expect ask("ann", "DISRUPTIONS maths")
      == "OK 1\n{span(0, 3_600)} room hall seats=2 frozen=2 silent=0 offline=0"
    expect ask("ann", "DECIDE maths hall 2 absent away lost=3600") == "OK absent"
    expect ask("ann", "DISRUPTIONS maths") == "OK 0"
  })
}

test "a later FULL doesn't end an absence that saw an overflow" {
  after_the_exam(device => {
    set_clock(200_000)
    for name in 1..=16 { Device { ..device, name: "{name}" }.report(1, -600, "u10") }
    expect device.send(device.datagram(1, 0, "u10")).starts_with("FULL")
    expect decide("absent") == "OK absent"

    scenarios.move_clock(2s)
    expect device.send(device.datagram(2, 10, "u3590")).starts_with("FULL")
    numbers = "minutes=0 lost=0 offline=0 unknown=3600 missing_reports=0"
    expect seat_report() == "absent {numbers} decision=absent by=ann"
    expect decide("none") == "OK review"
    expect seat_report() == "review {numbers} why=no_evidence,overflow"
  })
}

// ## The record

test "a refusal records nothing, and a seat has room for 20 decisions" {
  after_the_exam(_ => {
    for line in ["DECIDE maths hall 1 0", "DECIDE maths hall 1 maybe a b", "DECISIONS"] {
      expect ask("ann", line) == "ERR args"
    }

    for ruling in ["1441", "-1", "maybe"] { expect decide(ruling) == "ERR bad" }
    expect ask("ann", "DECIDE maths hall 1 0 Late") == "ERR bad"
    expect decide("maybe", desk: "2") == "ERR bad"
    expect decide("0", desk: "2") == "ERR missing"
    expect ask("ann", "DECISIONS art") == "ERR missing"
    expect ask("ann", "DECISIONS maths") == "OK 0"

    for _ in 0..20 { expect decide("0") == "OK decided" }
    expect decide("0") == "ERR full"
    expect record() == List<Text>.filled(20, "hall 1 ann 0 outage lost=0 unknown=3600")
  })
}

test "deciding none uses up that room too, and a full seat is told so before anything else" {
  after_the_exam(device => {
    device.report(1, 0, "u3600")
    for _ in 0..20 { expect decide("none") == "OK unaffected" }
    for ruling in ["5", "absent", "none"] { expect decide(ruling) == "ERR full" }
    expect decide("0", lost: 1) == "ERR full"
  })
}

test "the record has seats in a report's order, and each seat's oldest decision first" {
  after_the_exam(_ => {
    for desk in ["2", "10"] { _ = enroll("hall", desk) }
    for (desk, ruling) in [("2", "5"), ("10", "0"), ("2", "1")] {
      expect decide(ruling, desk: desk).starts_with("OK ")
    }

    expect record() == [
      "hall 10 ann 0 outage lost=0 unknown=3600",
      "hall 2 ann 5 outage lost=0 unknown=3600",
      "hall 2 ann 1 outage lost=0 unknown=3900",
    ]
  })
}

// ## Accepting a room's suggested minutes

fn accept(person: Str = "ann") -> Text { ask(person, "ACCEPT maths hall outage") }

// Enrolls each desk in the hall, and has it send those heartbeats.
fn fill_hall(desks: [(Str, Str)]) {
  for (desk, beats) in desks { enroll("hall", desk).report(1, 0, beats) }
}

test "a room's suggested minutes become decisions, once, and outlast a power failure" {
  after_the_exam(_ => {
    expect ask("ann", "UNSEAT maths hall 1") == "OK"
    fill_hall([("2", "u600 f120 u3000"), ("3", "u3600"), ("10", "u600 f250 u3050")])
    expect accept() == """
      OK 2
      hall 10 decided minutes=5 lost=250 offline=3650 unknown=0 missing_reports=0 decision=5 by=ann
      hall 2 decided minutes=2 lost=120 offline=3600 unknown=0 missing_reports=0 decision=2 by=ann
      """
    if each(false, true) { restart() }

    expect ask("ann", "REPORT maths").contains("\nhall 3 unaffected ")
    kept: List<Text> = [
      "hall 10 ann 5 outage lost=250 unknown=0",
      "hall 2 ann 2 outage lost=120 unknown=0",
    ]
    expect record() == kept
    expect accept() == "OK 0"
    expect record() == kept
  })
}

test "each supervisor accepts what their own policy suggests" {
  after_the_exam(_ => {
    fill_hall([("1", "u600 f59 u3241"), ("2", "u600 f60 u3240")])
    expect ask("bo", "POLICY 60 5 1440") == "OK"
    second = "lost=60 offline=3840 unknown=0 missing_reports=0 decision=5 by=bo"
    expect accept("bo") == "OK 1\nhall 2 decided minutes=5 {second}"

    first = "hall 1 decided minutes=1 lost=59 offline=3601 unknown=0 missing_reports=0"
      + " decision=1 by=ann"
    expect accept() == "OK 1\n{first}"
    expect ask("ann", "REPORT maths") == "OK 2\n{first}\nhall 2 decided minutes=1 {second}"
  })
}

test "accepting again doesn't settle the silence in a seat's extra time" {
  after_the_exam(device => {
    device.report(1, 0, "u600 f120 u2880")
    line = "review minutes=2 lost=120 offline=3480 unknown=120 missing_reports=0 decision=2 by=ann"
      + " why=gaps,changed"
    expect accept() == "OK 1\nhall 1 {line}"
    expect accept() == "OK 0"
    expect seat_report() == line
  })
}

test "a freeze that outlasts the sitting shows a piece at a time, as extra time is given" {
  after_the_exam(device => {
    set_clock(200_000)
    device.report(1, 0, "u3300 f1800 u300 END")
    expect accept()
      == "OK 1\nhall 1 review minutes=10 lost=600 offline=3300 unknown=0 missing_reports=0"
        + " decision=5 by=ann why=changed"
    expect decide("30") == "OK review"
    expect decide("30") == "OK decided"
    expect seat_report()
      == "decided minutes=30 lost=1800 offline=3600 unknown=0 missing_reports=0 decision=30 by=ann"
  })
}

test "accepting leaves alone a decided seat, a full one and another room" {
  after_the_exam(_ => {
    expect ask("ann", "ROOM maths gym {span(0, 3_600)}") == "OK"
    for (room, desk) in [("gym", "1"), ("hall", "1"), ("hall", "2"), ("hall", "3")] {
      enroll(room, desk).report(1, 0, "u600 f120 u3000")
    }

    expect decide("0", "bo", lost: 120) == "OK decided"
    for ruling in ["1", "none"] {
      expect decide(ruling, "bo", "2", lost: 120).starts_with("OK ")
    }

    for _ in 0..20 { expect decide("none", "bo", "3") == "OK extra" }

    before = ask("ann", "REPORT maths").lines().map(line => "{line}")
    line = "hall 2 decided minutes=2 lost=120 offline=3600 unknown=0 missing_reports=0"
      + " decision=2 by=ann"
    expect accept() == "OK 1\n{line}"
    expect ask("ann", "REPORT maths") == "{before[..3].join("\n")}\n{line}\n{before[4]}"
  })
}

test "accepting takes no seat out of review for a gap, a cap or a loss after a hand-in" {
  after_the_exam(device => {
    device.report(1, 0, "u600 f120")
    device.report(4, 900, "u3000")
    fill_hall([("2", "u600 f301 u3000"), ("3", "u600 END"), ("3", "u600 f120 u3000")])
    expect ask("ann", "POLICY 0 1 5") == "OK"
    in_review = ask("ann", "REVIEW maths")
    expect in_review.starts_with("OK 3\n")
    expect accept() == "OK 0"
    expect ask("ann", "REVIEW maths") == in_review

    device.report(3, 720, "f180")
    expect accept().starts_with("OK 1\nhall 1 decided minutes=5 lost=300 ")
    expect decide("5", desk: "2", lost: 301) == "OK decided"
  })
}

test "accepting takes no seat out of review for a conflict, a clock or an overflow" {
  after_the_exam(first => {
    first.report(1, 0, "u600 f1800 u1500")
    Device { ..first, name: "spare" }.report(1, 660, "u1740")
    (second, third, fourth) = (enroll("hall", "2"), enroll("hall", "3"), enroll("hall", "4"))
    for device in [second, third, fourth] { device.report(1, 0, "u600 f120 u3000") }
    expect second.send(second.datagram(4, 9_000, "u10")).starts_with("EARLY")
    for name in 1..=16 {
      reply = third.send(Device { ..third, name: "{name}" }.datagram(1, 0, "u10"))
      expect reply.starts_with(if name < 16 { "ACK" } else { "FULL" })
    }

    expect accept() == """
      OK 1
      hall 4 decided minutes=2 lost=120 offline=3600 unknown=0 missing_reports=0 decision=2 by=ann
      """
    expect ask("ann", "REVIEW maths") == """
      OK 3
      hall 1 review minutes=1 lost=60 offline=3540 unknown=0 missing_reports=0 why=conflict
      hall 2 review minutes=2 lost=120 offline=3480 unknown=0 missing_reports=0 why=clock
      hall 3 review minutes=2 lost=120 offline=3480 unknown=0 missing_reports=0 why=overflow
      """
  })
}

test "an ACCEPT that's refused records nothing" {
  after_the_exam(device => {
    device.report(1, 0, "u600 f120 u3000")
    for (request, reply) in [
      ("maths hall", "ERR args"),
      ("maths hall Outage again", "ERR args"),
      ("maths hall Outage", "ERR bad"),
      ("art hall Outage", "ERR bad"),
      ("art hall outage", "ERR missing"),
      ("maths hal outage", "ERR missing"),
    ] {
      expect ask("ann", "ACCEPT {request}") == reply
    }

    sign_in("cy")
    expect accept("cy") == "ERR missing"
    expect ask("ann", "ROOM maths hal {span(0, 3_600)}") == "OK"
    expect ask("ann", "ACCEPT maths hal outage") == "OK 0"
    expect ask("ann", "DECISIONS maths") == "OK 0"
  })
}

// ## Races and failures

test "whatever fails, a decision that got OK is kept" {
  after_the_exam(_ => {
    reply = simulate(() => decide("absent", "bo"))
    restart()
    kept = record()
    expect kept == ["hall 1 bo absent outage lost=0 unknown=3600"]
      or (kept.is_empty() and not reply.starts_with("OK"))
  })
}

test "two supervisors who decide at once are both on record, and the later one's is in force" {
  after_the_exam(_ => {
    replies = simulate(only: [], () => tasks.all(() => decide("5"), () => decide("5", "bo")))
    expect [replies.0, replies.1].sorted() == ["OK decided", "OK review"]

    (first, second) = if replies.0 == "OK review" { ("ann", "bo") } else { ("bo", "ann") }
    expect seat_report().ends_with(" decision=5 by={second}")
    expect record() == [
      "hall 1 {first} 5 outage lost=0 unknown=3600",
      "hall 1 {second} 5 outage lost=0 unknown=3900",
    ]
  })
}

test "a freeze that arrives with a decision is settled only if it's named and on record" {
  after_the_exam(device => {
    (ruling, verdict) = each(("0", "decided"), ("absent", "absent"))
    lost = each(none, some(0), some(60))
    _ = simulate(
      only: [],
      () => tasks.all(() => device.report(1, 0, "f60"), () => decide(ruling, lost: lost)),
    )
    was_seen = lost == 60 and record() == ["hall 1 ann {ruling} outage lost=60 unknown=3540"]
    expect seat_report().starts_with(if was_seen { verdict } else { "review" })
  })
}

test "if a seat is removed as it's decided, only one of them succeeds" {
  after_the_exam(_ => {
    (decided, removed) =
      simulate(only: [], () => tasks.all(() => decide("0"), () => ask("bo", "UNSEAT maths hall 1")))
    expect "{decided}, {removed}" is "OK decided, ERR in_use" | "ERR missing, OK"
  })
}

test "whatever fails, an ACCEPT's decisions are all kept, or none is and it didn't get OK" {
  after_the_exam(_ => {
    desks = ["1", "2", "3"]
    for desk in desks { enroll("hall", desk).report(1, 0, "u600 f120 u3000") }
    reply = simulate(() => accept("bo"))
    restart()
    kept = record()
    expect kept == desks.map(desk => "hall {desk} bo 2 outage lost=120 unknown=0")
      or (kept.is_empty() and not reply.starts_with("OK"))
  })
}

test "of two supervisors who accept at once, just one decides the room" {
  after_the_exam(_ => {
    fill_hall([("1", "u600 f120 u3300"), ("2", "u600 f120 u3300")])
    expect ask("bo", "POLICY 0 5 1440") == "OK"
    (to_ann, to_bo) = simulate(only: [], () => tasks.all(() => accept(), () => accept("bo")))
    (decision, reply) = if to_bo == "OK 0" { ("ann 2", to_ann) } else { ("bo 5", to_bo) }
    expect [to_ann, to_bo].has("OK 0") and reply.starts_with("OK 2\n")
    expect record() == ["1", "2"].map(desk => "hall {desk} {decision} outage lost=120 unknown=0")
  })
}

test "a decision that arrives with an ACCEPT is the one in force" {
  after_the_exam(device => {
    device.report(1, 0, "u600 f120 u3600")
    _ = simulate(only: [], () => tasks.all(() => accept(), () => decide("9", "bo")))
    expect seat_report().ends_with(" decision=9 by=bo")
  })
}

test "a conflict that arrives with an ACCEPT keeps its seat undecided, or else reopens it" {
  after_the_exam(device => {
    device.report(1, 0, "u600 f240 u3000")
    spare = Device { ..device, name: "b" }
    (reply, _) =
      simulate(only: [], () => tasks.all(() => accept(), () => spare.report(1, 600, "u120")))
    if reply == "OK 0" {
      expect record().is_empty()
    } else {
      expect reply.starts_with("OK 1\nhall 1 decided minutes=4 ")
      expect record() == ["hall 1 ann 4 outage lost=240 unknown=0"]
    }

    expect seat_report().starts_with("review minutes=2 ")
  })
}
