// DECIDE and DECISIONS, as supervisors see them.
import server/scenarios
import ./scenes {
  Device, after_the_exam, ask, decide, enroll, fill_hall, record, restart, seat_report, set_clock,
  sign_in, sign_in_again, span, with_one_seat,
}

with scenarios

test "a decision takes a seat out of review for its whole school, and outlasts a power failure" {
  after_the_exam(device => {
    device.report(1, 10, "u3590")
    set_clock(9_000)
    expect ask("ann", "DECIDE maths hall 1 0 late-start") == "OK decided"
    if each(false, true) {
      restart()
      sign_in_again("bo")
    }

    line = "decided minutes=0 lost=0 offline=3590 unknown=10 missing_reports=0 decision=0 by=ann"
    for person in ["ann", "bo"] {
      expect ask(person, "REPORT maths") == "OK 1\nhall 1 {line}"
      expect ask(person, "REVIEW maths") == "OK 0"
      expect ask(person, "DECISIONS maths")
        == "OK 1\nhall 1 2027-03-01T12:30:00Z ann 0 late-start lost=0 unknown=10"
    }

    sign_in("cy")
    expect decide("0", "cy") == "ERR missing"
    expect ask("cy", "DECISIONS maths") == "ERR missing"
  })
}

test "moving the sitting reopens a decision, and moving it back restores it" {
  after_the_exam(device => {
    device.report(1, 10, "u3590")
    expect decide("0") == "OK decided"

    numbers = "minutes=0 lost=0 offline=3590 unknown=10 missing_reports=0 decision=0 by=ann"
    expect ask("ann", "ROOM maths hall {span(10, 3_610)}") == "OK"
    expect seat_report() == "review {numbers} why=gaps,changed"
    expect ask("ann", "ROOM maths hall {span(0, 3_600)}") == "OK"
    expect seat_report() == "decided {numbers}"
  })
}

test "a freeze in extra time is lost, and needs a decision of its own" {
  after_the_exam(device => {
    device.report(1, 0, "u600 f900 u2300 f300 u700 END")
    undecided = "extra minutes=15 lost=900 offline=2700 unknown=0 missing_reports=0"
    expect seat_report() == undecided

    expect decide("15") == "OK review"
    expect seat_report()
      == "review minutes=20 lost=1200 offline=3300 unknown=0 missing_reports=0 decision=15 by=ann"
        + " why=changed"

    expect decide("20", "bo") == "OK decided"
    expect seat_report()
      == "decided minutes=20 lost=1200 offline=3600 unknown=0 missing_reports=0 decision=20 by=bo"

    expect decide("none") == "OK extra"
    expect seat_report() == undecided
    expect record() == [
      "hall 1 ann 15 outage lost=900 unknown=0",
      "hall 1 bo 20 outage lost=1200 unknown=0",
      "hall 1 ann none outage lost=1200 unknown=0",
    ]
  })
}

test "a report that fills in a gap reopens its decision, and no minutes can be given again" {
  after_the_exam(device => {
    device.report(1, 0, "u600")
    device.report(3, 1_200, "u2400 END")
    expect decide("10") == "OK decided"
    expect seat_report()
      == "decided minutes=0 lost=0 offline=3000 unknown=600 missing_reports=1 decision=10 by=ann"

    device.report(2, 600, "u600")
    expect seat_report()
      == "review minutes=0 lost=0 offline=3600 unknown=0 missing_reports=0 decision=10 by=ann"
        + " why=changed"
    expect decide("10") == "ERR no_loss"
    expect decide("0") == "OK decided"
  })
}

test "silence in extra time is unknown, and once that's decided it holds under anyone's policy" {
  after_the_exam(device => {
    device.report(1, 0, "u600 f120 u2880")
    numbers = "lost=120 offline=3480 unknown=120 missing_reports=0 decision=2 by=ann"
    expect decide("2") == "OK review"
    expect seat_report() == "review minutes=2 {numbers} why=gaps,changed"
    expect ask("ann", "TIMELINE maths hall 1").ends_with("{span(3_600, 3_720)} unknown seconds=120")

    expect decide("2") == "OK decided"
    expect ask("bo", "POLICY 0 1 1") == "OK"
    expect ask("bo", "REPORT maths") == "OK 1\nhall 1 decided minutes=1 {numbers}"
    expect ask("bo", "ROOMS maths") == "OK 1\nhall {span(0, 3_600)}"

    // An undecided seat's verdict goes by the policy of whoever is told it.
    expect decide("none", "bo") == "OK review"
    expect decide("none") == "OK extra"
  })
}

test "a seat with any decision on record can't be removed" {
  after_the_exam(_ => {
    expect decide(each("0", "none")).starts_with("OK ")
    expect ask("ann", "UNSEAT maths hall 1") == "ERR in_use"
  })
}

test "a decision settles a seat that got EARLY for 51 datagrams" {
  after_the_exam(device => {
    refused = List.filled_by(51, i => device.datagram(1 + i, 9_000 + 10 * i, "u10"))
    for datagram in refused { expect device.send(datagram).starts_with("EARLY") }
    Device { ..device, name: "b" }.report(1, 0, "u3600")
    undecided = "review minutes=0 lost=0 offline=3600 unknown=0 missing_reports=0 why=clock"
    expect seat_report() == undecided

    expect ask("ann", "DECIDE maths hall 1 0 clock-checked") == "OK decided"
    expect device.send(refused[0]).starts_with("EARLY")
    expect seat_report().starts_with("decided ")
    expect decide("none") == "OK review"
    expect seat_report() == undecided
  })
}

test "resending a 51st refused datagram can reopen a decision, and the first 50 can't" {
  with_one_seat(device => {
    refused = List.filled_by(51, i => device.datagram(1 + i, 10 * i, "f10"))
    for datagram in refused[..50] { expect device.send(datagram).starts_with("EARLY") }
    (ruling, verdict) = each(("0", "decided"), ("absent", "absent"))
    expect decide(ruling) == "OK {verdict}"
    expect device.send(refused[50]).starts_with("EARLY")
    expect seat_report().ends_with(" decision={ruling} by=ann why=clock,changed")

    set_clock(7_200)
    expect decide(ruling) == "OK {verdict}"
    for datagram in refused[..50] { expect device.send(datagram).starts_with("EARLY") }
    expect seat_report().starts_with("{verdict} ")

    expect device.send(refused[50]).starts_with("ACK")
    expect seat_report().starts_with("review minutes=1 lost=10 ")
    expect seat_report().ends_with(" decision={ruling} by=ann why=gaps,clock,never_usable,changed")
  })
}

// ## Naming the loss

test "a freeze that arrived after the report was read isn't settled until it's named" {
  after_the_exam(device => {
    device.report(1, 0, "u600")
    device.report(3, 2_400, "u1200")
    device.report(2, 600, "f1800")
    request = "DECIDE maths hall 1 0 kept-working"
    for ending in ["", " lost=0", " lost=1801", " lost={"9".repeat(30)}"] {
      expect ask("ann", request + ending) == "ERR unseen"
    }

    for ending in ["lost=x", "lost=", "lost=+1800", "LOST=1800", "1800", "lost=1800 lost=1800"] {
      expect ask("ann", "{request} {ending}") == "ERR args"
    }

    expect ask("ann", "DECISIONS maths") == "OK 0"
    expect ask("ann", "{request} lost={each("1800", "01800")}") == "OK decided"
    expect seat_report()
      == "decided minutes=30 lost=1800 offline=1800 unknown=0 missing_reports=0 decision=0 by=ann"
  })
}

test "a loss has to be named if the minutes fall short of it, and is checked whenever it's named" {
  after_the_exam(_ => {
    fill_hall([("1", "u600 f120 u3000"), ("2", "u600 f121 u3000"), ("3", "u3600")])
    for (request, reply) in [
      ("1 2 outage lost=60", "ERR unseen"),
      ("1 2 outage", "OK decided"),
      ("2 2 outage", "ERR unseen"),
      ("2 2 outage lost=121", "OK decided"),
      ("2 none undo", "OK extra"),
      ("2 none undo lost=120", "ERR unseen"),
      ("2 none undo lost=121", "OK extra"),

      // Every other refusal comes first.
      ("3 2 outage lost=120", "ERR no_loss"),
      ("2 absent away lost=1", "ERR in_use"),
      ("4 2 outage lost=1", "ERR missing"),
      ("2 maybe outage lost=1", "ERR bad"),
      ("2 maybe outage lost=x", "ERR args"),
      ("2 2 lost=121", "ERR bad"),
    ] {
      expect ask("ann", "DECIDE maths hall {request}") == reply
    }
  })
}

test "the loss to name includes any in the extra time that the seat has had until then" {
  after_the_exam(device => {
    device.report(1, 0, "u600 f900 u2300 f300 u700 END")
    expect decide("15") == "OK review"
    expect decide("15", lost: each(none, some(900))) == "ERR unseen"
    expect decide("15", lost: 1_200) == "OK decided"
  })
}

test "a loss that's under the policy's threshold still has to be named" {
  after_the_exam(device => {
    set_clock(200_000)
    device.report(1, 0, "u600 f59 u2941")
    expect ask("ann", "POLICY 60 1 1440") == "OK"
    expect seat_report() == "minor minutes=0 lost=59 offline=3541 unknown=0 missing_reports=0"
    expect ask("ann", "DECIDE maths hall 1 0 too-short") == "ERR unseen"
    expect ask("ann", "DECIDE maths hall 1 0 too-short lost=59") == "OK decided"
    expect ask("ann", "DECIDE maths hall 1 none undo") == "OK minor"
  })
}

// ## The record

test "a refusal records nothing, and a seat has room for 20 decisions" {
  after_the_exam(_ => {
    for line in ["DECIDE maths hall 1 0", "DECIDE maths hall 1 maybe a b", "DECISIONS"] {
      expect ask("ann", line) == "ERR args"
    }

    for ruling in ["1441", "-1", "maybe"] { expect decide(ruling) == "ERR bad" }
    expect ask("ann", "DECIDE maths hall 1 0 Late") == "ERR bad"
    expect decide("maybe", desk: "2") == "ERR bad"
    expect decide("0", desk: "2") == "ERR missing"
    expect ask("ann", "DECISIONS art") == "ERR missing"
    expect ask("ann", "DECISIONS maths") == "OK 0"

    for _ in 0..20 { expect decide("0") == "OK decided" }
    expect decide("0") == "ERR full"
    expect record() == List<Text>.filled(20, "hall 1 ann 0 outage lost=0 unknown=3600")
  })
}

test "deciding none counts toward a seat's 20, and a full seat is told so before anything else" {
  after_the_exam(device => {
    device.report(1, 0, "u3600")
    for _ in 0..20 { expect decide("none") == "OK unaffected" }
    for ruling in ["5", "absent", "none"] { expect decide(ruling) == "ERR full" }
    expect decide("0", lost: 1) == "ERR full"
  })
}

test "the record has seats in a report's order, and each seat's oldest decision first" {
  after_the_exam(_ => {
    for desk in ["2", "10"] { _ = enroll("hall", desk) }
    for (desk, ruling) in [("2", "5"), ("10", "0"), ("2", "1")] {
      expect decide(ruling, desk: desk).starts_with("OK ")
    }

    expect record() == [
      "hall 10 ann 0 outage lost=0 unknown=3600",
      "hall 2 ann 5 outage lost=0 unknown=3600",
      "hall 2 ann 1 outage lost=0 unknown=3900",
    ]
  })
}
