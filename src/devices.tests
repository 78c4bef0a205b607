import server/scenarios { count_writes_containing, set_disk_fault }
import ./scenes { Device, ask, enroll, exam_start, set_clock, sign_in, span, with_server }

with scenarios

// The scene begins 100 seconds into the exam.
fn with_device(scene: fn(Device)) {
  with_server(() => {
    sign_in("ann")
    expect ask("ann", "ROOM maths hall {span(0, 600)}") == "OK"
    device = enroll("hall", "1")
    set_clock(100)
    scene(device)
  })
}

test "a receipt names the heartbeats, gives the time, and is signed" {
  with_device(device => {
    expect device.send(device.datagram(3, 80, "u10 u4f6"))
      == device.sign("ACK a 3 2 {exam_start + 100}")
    expect device.send(device.datagram(5, 200, "u10"))
      == device.sign("EARLY a 5 1 {exam_start + 100}")
  })
}

test "a datagram that the seat's device didn't sign gets no reply, and changes nothing" {
  with_device(device => {
    neighbor = enroll("hall", "2")
    genuine = device.datagram(1, 0, "u10")
    rows = scenarios.stored_rows("seats")
    for datagram in [
      Device { ..device, key: neighbor.key }.datagram(1, 0, "f10"),
      Device { ..device, seat: "ryde/maths/hall/3" }.datagram(1, 0, "f10"),
      genuine.replace(" u10 ", " f10 "),
      genuine.replace(" u10 ", " u10 END "),
      genuine.first_bytes(genuine.size - 2),
      genuine.first_bytes(genuine.size - 64),
      genuine.first_bytes(genuine.size - 65),
      device.sign("ACK a 1 1 {exam_start}"),
    ] {
      expect device.send(datagram) == ""
    }

    expect device.send([0xff, ' ', 0]) == ""
    expect scenarios.stored_rows("seats") == rows
    device.report(1, 0, "u10")
    expect scenarios.stored_rows("seats") != rows
  })
}

test "a repeat is acknowledged again, but isn't written again" {
  with_device(device => {
    device.report(1, 0, "u10")
    writes = count_writes_containing("hall")
    device.report(1, 0, "u10")
    expect count_writes_containing("hall") == writes
    device.report(2, 10, "u10")
    expect count_writes_containing("hall") > writes
  })
}

test "a heartbeat that can't be saved isn't acknowledged" {
  with_device(device => {
    set_disk_fault(:full)
    expect device.send(device.datagram(1, 0, "u10")) == ""
    set_disk_fault(:ok)
    device.report(1, 0, "u10")
  })
}

test "a device that floods the server is slowed, and its neighbor isn't" {
  with_device(device => {
    neighbor = enroll("hall", "2")
    replies = tasks.map_index(110, i => {
      scenarios.udp_connect_to("path-{i}", 8091)
      scenarios.write_bytes("path-{i}", device.datagram(1, 0, "u10"), 100ms).bytes()
    })

    expect replies.count(reply => not reply.is_empty()) == 100
    neighbor.report(1, 0, "u10")

    scenarios.wait(1s)
    device.report(2, 10, "u10")
  })
}
