import server/scenarios { count_writes_containing, set_disk_fault }
import ./scenes { Device, ask, enroll, exam_start, send_at_once, set_clock, span, with_one_seat }

with scenarios

// The scene begins 100 seconds into a ten-minute exam.
fn during_the_exam(scene: fn(Device)) {
  with_one_seat(seconds: 600, device => {
    set_clock(100)
    scene(device)
  })
}

test "a receipt names the heartbeats, gives the time, and is signed" {
  during_the_exam(device => {
    expect device.send(device.datagram(3, 80, "u10 u4f6"))
      == device.sign("ACK a 3 2 {exam_start + 100}")
    expect device.send(device.datagram(5, 200, "u10"))
      == device.sign("EARLY a 5 1 {exam_start + 100}")
  })
}

test "a device whose clock was ahead before the exam needs no review if it corrects or resends that" {
  during_the_exam(device => {
    expect ask("ann", "ROOM maths hall {span(200, 600)}") == "OK"
    expect device.send(device.datagram(1, 3_690, "u10")).starts_with("EARLY")

    set_clock(210)
    (start, receipt, verdict) =
      each((90, "ACK", "unaffected"), (3_690, "EARLY", "unaffected"), (3_700, "EARLY", "review"))
    expect device.send(device.datagram(1, start, "u10")).starts_with(receipt)

    set_clock(700)
    device.report(2, 100, "u500")
    expect ask("ann", "REPORT maths").contains("hall 1 {verdict} ")
  })
}

test "a datagram that the seat's device didn't sign gets no reply, and changes nothing" {
  during_the_exam(device => {
    neighbor = enroll("hall", "2")
    genuine = device.datagram(1, 0, "u10")
    rows = scenarios.stored_rows("seats")
    for datagram in [
      Device { ..device, key: neighbor.key }.datagram(1, 0, "f10"),
      Device { ..device, seat: "ryde/maths/hall/3" }.datagram(1, 0, "f10"),
      genuine.replace(" u10 ", " f10 "),
      genuine.replace(" u10 ", " u10 END "),
      genuine.first_bytes(genuine.size - 2),
      genuine.first_bytes(genuine.size - 64),
      genuine.first_bytes(genuine.size - 65),
      device.sign("ACK a 1 1 {exam_start}"),
    ] {
      expect device.send(datagram) == ""
    }

    expect device.send([0xff, ' ', 0]) == ""
    expect scenarios.stored_rows("seats") == rows
    device.report(1, 0, "u10")
    expect scenarios.stored_rows("seats") != rows
  })
}

test "a repeat is acknowledged again, but isn't written again" {
  during_the_exam(device => {
    device.report(1, 0, "u10")
    writes = count_writes_containing("hall")
    device.report(1, 0, "u10")
    expect count_writes_containing("hall") == writes
    device.report(2, 10, "u10")
    expect count_writes_containing("hall") > writes
  })
}

test "a heartbeat that can't be saved isn't acknowledged" {
  during_the_exam(device => {
    set_disk_fault(:full)
    expect device.send(device.datagram(1, 0, "u10")) == ""
    set_disk_fault(:ok)
    device.report(1, 0, "u10")
  })
}

test "a device that floods the server is slowed, and its neighbor isn't" {
  during_the_exam(device => {
    neighbor = enroll("hall", "2")
    replies = send_at_once(List.filled_by(110, i => device.datagram(1 + i, 0, "u10")), 100ms)
    expect replies.count(reply => not reply.is_empty()) == 100
    neighbor.report(1, 0, "u10")

    scenarios.wait(1s)
    device.report(111, 10, "u10")
  })
}

// A replayer doesn't wait long for replies, so the seat's pace has no time to recover.
fn replay(datagrams: [Text]) -> List<Text> { send_at_once(datagrams, 10ms) }

test "someone who replays all that a device has sent can't hold up its next heartbeat, or a retry" {
  during_the_exam(device => {
    captured = List.filled_by(60, i => device.datagram(1 + i, i, "f1"))
    for datagram in captured { expect device.send(datagram).starts_with("ACK") }

    (replies, _) = tasks.all(
      () => replay(captured + captured + captured),
      () => {
        scenarios.wait(5ms)
        device.report(61, 60, "f10")
      },
    )
    expect replies.all(reply => reply.starts_with("ACK"))

    _ = replay(captured + captured)
    device.report(61, 60, "f10")
    set_clock(200)
    expect ask("ann", "REPORT maths").contains(" lost=70 offline=0 unknown=100 missing_reports=0 ")
  })
}

// The bits of `choice` say which of the signature's letters to put in upper case.
fn respelled(datagram: Str, choice: Int) -> Text {
  var text: Text = datagram.first_bytes(datagram.size - 64), bits = choice
  for byte in datagram.last_bytes(64).bytes {
    text.push_char(Char(if bits % 2 == 1 { byte.upper_ascii() } else { byte }))
    if byte.is_letter() { bits /= 2 }
  }

  text
}

test "replaying a heartbeat while it's being saved, in any spelling, can't hold up its device" {
  during_the_exam(device => {
    // This leaves the seat just enough of its pace for two more.
    _ = replay(List.filled_by(98, i => device.datagram(3 + i, 20, "u1")))
    set_disk_fault(:slow(100ms))
    _ = replay(List.filled_by(110, i => respelled(device.datagram(1, 0, "f10"), i)))
    device.report(2, 10, "f10")
    device.report(1, 0, "f10")
  })
}

test "replaying heartbeats that were early can't hold up their device" {
  during_the_exam(device => {
    replies = replay(List.filled_by(110, i => device.datagram(1 + i, 3_600 + 10 * i, "u10")))
    expect replies.count(reply => reply.starts_with("EARLY")) == 100
    device.report(1, 0, "f10")
  })
}

test "replaying early heartbeats once their time has come gets EARLY, and can't hold up their device" {
  during_the_exam(device => {
    refused = List.filled_by(50, i => device.datagram(1 + i, 200 + i, "u1"))
    expect replay(refused).all(reply => reply.starts_with("EARLY"))

    set_clock(300)
    device.report(1, 200, "u1 ".repeat(50).trim_end())
    for _ in 0..3 {
      expect replay(refused).all(reply => reply.starts_with("EARLY"))
    }

    device.report(51, 250, "f10")
  })
}

test "replaying a heartbeat that got FULL can't hold up its seat's other heartbeats" {
  during_the_exam(device => {
    for name in 0..16 { Device { ..device, name: "{name}" }.report(1, 0, "u10") }
    refused = device.datagram(1, 0, "u10")
    expect device.send(refused).starts_with("FULL")

    expect replay(List.filled(110, refused)).count(reply => reply.starts_with("FULL")) == 100
    Device { ..device, name: "0" }.report(2, 10, "f10")
  })
}

test "a datagram that adds anything to what's on disk isn't taken for a repeat" {
  during_the_exam(device => {
    device.report(1, 0, "u10 f10")
    rows = scenarios.stored_rows("seats")
    (number, beats) = each((1, "u11"), (1, "u9f1"), (1, "u10 f10 END"), (2, "u10 f10"))
    device.report(number, 0, beats)
    expect scenarios.stored_rows("seats") != rows
  })
}

type Minute = Int where 1 <= it <= 4

// `is_split` writes the same heartbeat in other words, which makes it another datagram.
type Step = send(minute: Minute, is_frozen: Bool, is_split: Bool) | wait(Minute) | restart
type Steps = List<Step> where it.size <= 10

test "whatever follows an EARLY, a copy gets EARLY and changes nothing" (steps: Steps) {
  during_the_exam(device => {
    var now = 100, refused = Set<Text>()
    for step in steps {
      match step {
        :send(minute, is_frozen, is_split) => {
          letter = if is_frozen { "f" } else { "u" }
          beat = if is_split { "{letter}5{letter}5" } else { "{letter}10" }
          datagram = device.datagram(minute, 60 * minute, beat)
          if 60 * minute + 10 > now + 30 { refused.add(datagram) }
          receipt = if refused.has(datagram) { "EARLY" } else { "ACK" }
          expect device.send(datagram).starts_with(receipt)
        }
        :wait(minutes) => now += 60 * minutes
        :restart => {
          scenarios.power_loss()
          scenarios.start([])
        }
      }

      set_clock(now)
      rows = scenarios.stored_rows("seats")
      for datagram in refused {
        expect device.send(respelled(datagram, now)).starts_with("EARLY")
      }

      expect scenarios.stored_rows("seats") == rows
    }
  })
}
