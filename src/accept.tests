// ACCEPT, as supervisors see it.
import server/scenarios
import ./scenes {
  Device, accept, after_the_exam, ask, decide, enroll, fill_hall, record, restart, seat_report,
  set_clock, sign_in, span,
}

with scenarios

test "a room's suggested minutes become decisions, once, and outlast a power failure" {
  after_the_exam(_ => {
    expect ask("ann", "UNSEAT maths hall 1") == "OK"
    fill_hall([("2", "u600 f120 u3000"), ("3", "u3600"), ("10", "u600 f250 u3050")])
    expect accept() == """
      OK 2
      hall 10 decided minutes=5 lost=250 offline=3650 unknown=0 missing_reports=0 decision=5 by=ann
      hall 2 decided minutes=2 lost=120 offline=3600 unknown=0 missing_reports=0 decision=2 by=ann
      """
    if each(false, true) { restart() }

    expect ask("ann", "REPORT maths").contains("\nhall 3 unaffected ")
    kept: List<Text> = [
      "hall 10 ann 5 outage lost=250 unknown=0",
      "hall 2 ann 2 outage lost=120 unknown=0",
    ]
    expect record() == kept
    expect accept() == "OK 0"
    expect record() == kept
  })
}

test "each supervisor accepts what their own policy suggests" {
  after_the_exam(_ => {
    fill_hall([("1", "u600 f59 u3241"), ("2", "u600 f60 u3240")])
    expect ask("bo", "POLICY 60 5 1440") == "OK"
    second = "lost=60 offline=3840 unknown=0 missing_reports=0 decision=5 by=bo"
    expect accept("bo") == "OK 1\nhall 2 decided minutes=5 {second}"

    first = "hall 1 decided minutes=1 lost=59 offline=3601 unknown=0 missing_reports=0"
      + " decision=1 by=ann"
    expect accept() == "OK 1\n{first}"
    expect ask("ann", "REPORT maths") == "OK 2\n{first}\nhall 2 decided minutes=1 {second}"
  })
}

test "accepting again doesn't settle the silence in a seat's extra time" {
  after_the_exam(device => {
    device.report(1, 0, "u600 f120 u2880")
    line = "review minutes=2 lost=120 offline=3480 unknown=120 missing_reports=0 decision=2 by=ann"
      + " why=gaps,changed"
    expect accept() == "OK 1\nhall 1 {line}"
    expect accept() == "OK 0"
    expect seat_report() == line
  })
}

test "a freeze that outlasts the sitting shows a piece at a time, as extra time is given" {
  after_the_exam(device => {
    set_clock(200_000)
    device.report(1, 0, "u3300 f1800 u300 END")
    expect accept()
      == "OK 1\nhall 1 review minutes=10 lost=600 offline=3300 unknown=0 missing_reports=0"
        + " decision=5 by=ann why=changed"
    expect decide("30") == "OK review"
    expect decide("30") == "OK decided"
    expect seat_report()
      == "decided minutes=30 lost=1800 offline=3600 unknown=0 missing_reports=0 decision=30 by=ann"
  })
}

test "accepting leaves alone a decided seat, a full one and another room" {
  after_the_exam(_ => {
    expect ask("ann", "ROOM maths gym {span(0, 3_600)}") == "OK"
    for (room, desk) in [("gym", "1"), ("hall", "1"), ("hall", "2"), ("hall", "3")] {
      enroll(room, desk).report(1, 0, "u600 f120 u3000")
    }

    expect decide("0", "bo", lost: 120) == "OK decided"
    for ruling in ["1", "none"] {
      expect decide(ruling, "bo", "2", lost: 120).starts_with("OK ")
    }

    for _ in 0..20 { expect decide("none", "bo", "3") == "OK extra" }

    before = ask("ann", "REPORT maths").lines().map(line => "{line}")
    line = "hall 2 decided minutes=2 lost=120 offline=3600 unknown=0 missing_reports=0"
      + " decision=2 by=ann"
    expect accept() == "OK 1\n{line}"
    expect ask("ann", "REPORT maths") == "{before[..3].join("\n")}\n{line}\n{before[4]}"
  })
}

test "accepting takes no seat out of review for a gap, a cap or a loss after a hand-in" {
  after_the_exam(device => {
    device.report(1, 0, "u600 f120")
    device.report(4, 900, "u3000")
    fill_hall([("2", "u600 f301 u3000"), ("3", "u600 END"), ("3", "u600 f120 u3000")])
    expect ask("ann", "POLICY 0 1 5") == "OK"
    in_review = ask("ann", "REVIEW maths")
    expect in_review.starts_with("OK 3\n")
    expect accept() == "OK 0"
    expect ask("ann", "REVIEW maths") == in_review

    device.report(3, 720, "f180")
    expect accept().starts_with("OK 1\nhall 1 decided minutes=5 lost=300 ")
    expect decide("5", desk: "2", lost: 301) == "OK decided"
  })
}

test "accepting takes no seat out of review for a conflict, a clock or an overflow" {
  after_the_exam(first => {
    first.report(1, 0, "u600 f1800 u1500")
    Device { ..first, name: "spare" }.report(1, 660, "u1740")
    (second, third, fourth) = (enroll("hall", "2"), enroll("hall", "3"), enroll("hall", "4"))
    for device in [second, third, fourth] { device.report(1, 0, "u600 f120 u3000") }
    expect second.send(second.datagram(4, 9_000, "u10")).starts_with("EARLY")
    for name in 1..=16 {
      reply = third.send(Device { ..third, name: "{name}" }.datagram(1, 0, "u10"))
      expect reply.starts_with(if name < 16 { "ACK" } else { "FULL" })
    }

    expect accept() == """
      OK 1
      hall 4 decided minutes=2 lost=120 offline=3600 unknown=0 missing_reports=0 decision=2 by=ann
      """
    expect ask("ann", "REVIEW maths") == """
      OK 3
      hall 1 review minutes=1 lost=60 offline=3540 unknown=0 missing_reports=0 why=conflict
      hall 2 review minutes=2 lost=120 offline=3480 unknown=0 missing_reports=0 why=clock
      hall 3 review minutes=2 lost=120 offline=3480 unknown=0 missing_reports=0 why=overflow
      """
  })
}

test "an ACCEPT that's refused records nothing" {
  after_the_exam(device => {
    device.report(1, 0, "u600 f120 u3000")
    for (request, reply) in [
      ("maths hall", "ERR args"),
      ("maths hall Outage again", "ERR args"),
      ("maths hall Outage", "ERR bad"),
      ("art hall Outage", "ERR bad"),
      ("art hall outage", "ERR missing"),
      ("maths hal outage", "ERR missing"),
    ] {
      expect ask("ann", "ACCEPT {request}") == reply
    }

    sign_in("cy")
    expect accept("cy") == "ERR missing"
    expect ask("ann", "ROOM maths hal {span(0, 3_600)}") == "OK"
    expect ask("ann", "ACCEPT maths hal outage") == "OK 0"
    expect ask("ann", "DECISIONS maths") == "OK 0"
  })
}
