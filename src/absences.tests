// Absent candidates, as supervisors see them.
import server/scenarios
import ./scenes {
  Device, accept, after_the_exam, ask, decide, enroll, fill_hall, restart, seat_report, set_clock,
  span,
}

with scenarios

test "absent candidates count in no disruption, until their exam time is reported" {
  after_the_exam(first => {
    (second, third, fourth) = (enroll("hall", "2"), enroll("hall", "3"), enroll("hall", "4"))
    for device in [first, second] { device.report(1, 0, "u1800 END") }
    third.report(1, -600, "u10")
    expect ask("ann", "DISRUPTIONS maths")
      == "OK 1\n{span(0, 3_600)} room hall seats=4 frozen=0 silent=2 offline=2"

    expect decide("absent") == "ERR in_use"
    line = "absent minutes=0 lost=0 offline=0 unknown=3600 missing_reports=0 decision=absent by=ann"
    for desk in ["3", "4"] {
      expect decide("absent", desk: desk) == "OK absent"
      expect ask("ann", "REPORT maths").lines().has("hall {desk} {line}")
    }

    expect ask("ann", "REVIEW maths") == "OK 0"
    expect ask("ann", "DISRUPTIONS maths")
      == "OK 1\n{span(0, 1_800)} room hall seats=2 frozen=0 silent=0 offline=2"
    expect ask("ann", "UNSEAT maths hall 4") == "ERR in_use"

    fourth.report(1, 0, "u100")
    expect ask("ann", "REVIEW maths")
      == "OK 1\nhall 4 review minutes=0 lost=0 offline=100 unknown=3500 missing_reports=0"
        + " decision=absent by=ann why=gaps,changed"
    expect ask("ann", "DISRUPTIONS maths")
      == "OK 1\n{span(0, 1_800)} room hall seats=3 frozen=0 silent=1 offline=2"
  })
}

test "a laptop that was off all day earns nothing by itself, and its candidate can be marked absent" {
  after_the_exam(device => {
    set_clock(200_000)
    device.report(1, -86_400, "u60 END")
    device.report(2, -86_340, "f100000")
    numbers = "minutes=60 lost=3600 offline=0 unknown=0 missing_reports=0"
    expect seat_report() == "review {numbers} why=never_usable"
    expect accept() == "OK 0"

    expect decide("absent") == "ERR unseen"
    expect decide("absent", lost: 3_600) == "OK absent"
    if each(false, true) { restart() }
    expect seat_report() == "absent {numbers} decision=absent by=ann"

    Device { ..device, name: "b" }.report(1, 3_599, "u1")
    expect seat_report()
      == "review minutes=60 lost=3599 offline=1 unknown=0 missing_reports=0 decision=absent by=ann"
        + " why=conflict,changed"
    expect decide("absent") == "ERR in_use"
  })
}

test "a freeze that an absence didn't see reopens it, until it's recorded again" {
  after_the_exam(device => {
    expect decide("absent") == "OK absent"
    device.report(1, 0, "f1800")
    expect seat_report()
      == "review minutes=30 lost=1800 offline=0 unknown=1800 missing_reports=0 decision=absent by=ann"
        + " why=gaps,never_usable,changed"
    expect decide("absent", lost: 1_800) == "OK absent"
  })
}

test "a laptop that's shut after some usable exam time earns minutes, as if it froze" {
  after_the_exam(device => {
    set_clock(200_000)
    device.report(1, 0, "u1200 f7200")
    expect seat_report() == "extra minutes=40 lost=2400 offline=1200 unknown=0 missing_reports=0"
  })
}

test "a candidate whose whole exam gets EARLY doesn't stay absent" {
  after_the_exam(device => {
    ahead = 7_200 + 11 * 3_600
    first = device.datagram(1, ahead, "u10")
    expect device.send(first).starts_with("EARLY")
    expect decide("absent") == "OK absent"

    scenarios.move_clock(2s)
    expect device.send(first).starts_with("EARLY")
    numbers = "minutes=0 lost=0 offline=0 unknown=3600 missing_reports=0 decision=absent by=ann"
    expect seat_report() == "absent {numbers}"

    expect device.send(device.datagram(2, ahead + 10, "u600 f900 u2090 END")).starts_with("EARLY")
    if each(false, true) { restart() }
    expect seat_report() == "review {numbers} why=no_evidence,clock,changed"
    expect decide("absent") == "OK absent"
  })
}

test "an absence doesn't cover a sitting that shares no second with the one it was for" {
  after_the_exam(_ => {
    set_clock(200_000)
    expect decide("absent") == "OK absent"
    numbers = "minutes=0 lost=0 offline=0 unknown=3600 missing_reports=0 decision=absent by=ann"
    for start in [3_599, -3_599] {
      expect ask("ann", "ROOM maths hall {span(start, start + 3_600)}") == "OK"
      expect seat_report() == "absent {numbers}"
    }

    resit = each(3_600, 86_400, -3_600)
    expect ask("ann", "ROOM maths hall {span(resit, resit + 3_600)}") == "OK"
    if each(false, true) { restart() }
    expect seat_report() == "review {numbers} why=no_evidence,changed"

    expect ask("ann", "ROOM maths hall {span(0, 3_600)}") == "OK"
    expect seat_report() == "absent {numbers}"
  })
}

test "a frozen seat stops counting in a disruption once it's marked absent" {
  after_the_exam(_ => {
    set_clock(200_000)
    fill_hall([("1", "f3600"), ("2", "f3600")])
    expect ask("ann", "DISRUPTIONS maths")
      == "OK 1\n{span(0, 3_600)} room hall seats=2 frozen=2 silent=0 offline=0"
    expect ask("ann", "DECIDE maths hall 2 absent away lost=3600") == "OK absent"
    expect ask("ann", "DISRUPTIONS maths") == "OK 0"
  })
}

test "a later FULL doesn't end an absence that saw an overflow" {
  after_the_exam(device => {
    set_clock(200_000)
    for name in 1..=16 { Device { ..device, name: "{name}" }.report(1, -600, "u10") }
    expect device.send(device.datagram(1, 0, "u10")).starts_with("FULL")
    expect decide("absent") == "OK absent"

    scenarios.move_clock(2s)
    expect device.send(device.datagram(2, 10, "u3590")).starts_with("FULL")
    numbers = "minutes=0 lost=0 offline=0 unknown=3600 missing_reports=0"
    expect seat_report() == "absent {numbers} decision=absent by=ann"
    expect decide("none") == "OK review"
    expect seat_report() == "review {numbers} why=no_evidence,overflow"
  })
}
