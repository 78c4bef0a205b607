// DECIDE and ACCEPT, when other requests arrive with them or the machine fails.
import tasks
import server/scenarios
import ./scenes {
  Device, accept, after_the_exam, ask, decide, enroll, fill_hall, record, restart, seat_report,
}

with scenarios

test "whatever fails, a decision that got OK is kept" {
  after_the_exam(_ => {
    reply = simulate(() => decide("absent", "bo"))
    restart()
    kept = record()
    expect kept == ["hall 1 bo absent outage lost=0 unknown=3600"]
      or (kept.is_empty() and not reply.starts_with("OK"))
  })
}

test "two supervisors who decide at once are both on record, and the later one's is in force" {
  after_the_exam(_ => {
    replies = simulate(only: [], () => tasks.all(() => decide("5"), () => decide("5", "bo")))
    expect [replies.0, replies.1].sorted() == ["OK decided", "OK review"]

    (first, second) = if replies.0 == "OK review" { ("ann", "bo") } else { ("bo", "ann") }
    expect seat_report().ends_with(" decision=5 by={second}")
    expect record() == [
      "hall 1 {first} 5 outage lost=0 unknown=3600",
      "hall 1 {second} 5 outage lost=0 unknown=3900",
    ]
  })
}

test "a freeze that arrives with a decision is settled only if it's named and on record" {
  after_the_exam(device => {
    (ruling, verdict) = each(("0", "decided"), ("absent", "absent"))
    lost = each(none, some(0), some(60))
    _ = simulate(
      only: [],
      () => tasks.all(() => device.report(1, 0, "f60"), () => decide(ruling, lost: lost)),
    )
    was_seen = lost == 60 and record() == ["hall 1 ann {ruling} outage lost=60 unknown=3540"]
    expect seat_report().starts_with(if was_seen { verdict } else { "review" })
  })
}

test "if a seat is removed as it's decided, only one of them succeeds" {
  after_the_exam(_ => {
    (decided, removed) =
      simulate(only: [], () => tasks.all(() => decide("0"), () => ask("bo", "UNSEAT maths hall 1")))
    expect "{decided}, {removed}" is "OK decided, ERR in_use" | "ERR missing, OK"
  })
}

test "whatever fails, an ACCEPT's decisions are all kept, or none is and it didn't get OK" {
  after_the_exam(_ => {
    desks = ["1", "2", "3"]
    for desk in desks { enroll("hall", desk).report(1, 0, "u600 f120 u3000") }
    reply = simulate(() => accept("bo"))
    restart()
    kept = record()
    expect kept == desks.map(desk => "hall {desk} bo 2 outage lost=120 unknown=0")
      or (kept.is_empty() and not reply.starts_with("OK"))
  })
}

test "of two supervisors who accept at once, just one decides the room" {
  after_the_exam(_ => {
    fill_hall([("1", "u600 f120 u3300"), ("2", "u600 f120 u3300")])
    expect ask("bo", "POLICY 0 5 1440") == "OK"
    (to_ann, to_bo) = simulate(only: [], () => tasks.all(() => accept(), () => accept("bo")))
    (decision, reply) = if to_bo == "OK 0" { ("ann 2", to_ann) } else { ("bo 5", to_bo) }
    expect [to_ann, to_bo].has("OK 0") and reply.starts_with("OK 2\n")
    expect record() == ["1", "2"].map(desk => "hall {desk} {decision} outage lost=120 unknown=0")
  })
}

test "a decision that arrives with an ACCEPT is the one in force" {
  after_the_exam(device => {
    device.report(1, 0, "u600 f120 u3600")
    _ = simulate(only: [], () => tasks.all(() => accept(), () => decide("9", "bo")))
    expect seat_report().ends_with(" decision=9 by=bo")
  })
}

test "a conflict that arrives with an ACCEPT keeps its seat undecided, or else reopens it" {
  after_the_exam(device => {
    device.report(1, 0, "u600 f240 u3000")
    spare = Device { ..device, name: "b" }
    (reply, _) =
      simulate(only: [], () => tasks.all(() => accept(), () => spare.report(1, 600, "u120")))
    if reply == "OK 0" {
      expect record().is_empty()
    } else {
      expect reply.starts_with("OK 1\nhall 1 decided minutes=4 ")
      expect record() == ["hall 1 ann 4 outage lost=240 unknown=0"]
    }

    expect seat_report().starts_with("review minutes=2 ")
  })
}
