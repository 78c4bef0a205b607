import server/scenarios { checkpoint, send_sigterm, set_disk_fault, write_bytes }
import ./scenes { ask, restart, sign_in, sign_in_again, with_server }

with scenarios

test "nothing is run for a client that hasn't signed in" {
  with_server(() => {
    reply = write_bytes("stranger", "{each("AUTH wrong", "AUTH ", "POLICY")}\nPOLICY\n", 1s)
    expect reply.bytes() == "ERR denied\n"
    expect reply.is_closed()
  })
}

test "a line that isn't a command closes the connection" {
  with_server(() => {
    sign_in("ann")
    reply = write_bytes("ann", "HELLO\nPOLICY\n", 1s)
    expect reply.bytes() == "ERR unknown\n"
    expect reply.is_closed()

    sign_in_again("ann")
    expect ask("ann", "x".repeat(max_line_size + 1)) == "ERR long"
  })
}

test "each supervisor has a policy of their own, which outlasts a power failure" {
  with_server(() => {
    sign_in("ann")
    expect ask("ann", "POLICY 60 5 30") == "OK"
    expect ask("ann", "POLICY 60 5") == "ERR args"
    for numbers in ["-1 5 30", "86401 5 30", "60 0 30", "60 5 0", "60 5 1441", "60 5 x"] {
      expect ask("ann", "POLICY {numbers}") == "ERR bad"
    }

    restart()
    sign_in("bo")
    expect ask("ann", "POLICY") == "OK 60 5 30"
    expect ask("bo", "POLICY") == "OK 0 1 1440"
  })
}

test "a write that can't be saved isn't confirmed" {
  with_server(() => {
    sign_in("ann")
    set_disk_fault(:full)
    expect ask("ann", "POLICY 60 5 30") == "ERR down"
    sign_in_again("ann")
    expect ask("ann", "POLICY") == "OK 0 1 1440"
  })
}

test "a shutdown doesn't wait for an idle supervisor" {
  with_server(() => {
    sign_in("ann")
    since = checkpoint()
    send_sigterm()
    expect since.exit_codes() == [0]
    expect checkpoint().at - since.at < 1_000
  })
}

test "a room's schedule can be replaced, and only its own school sees it" {
  with_server(() => {
    for person in ["ann", "bo", "cy"] { sign_in(person) }
    expect ask("ann", "ROOM maths hall 2027-03-01T09:00:00+11:00/2027-03-01T11:00:00+11:00") == "OK"
    expect ask("bo", "ROOMS maths") == "OK 1\nhall 2027-02-28T22:00:00Z/2027-03-01T00:00:00Z"

    times = "2027-03-01T09:00:00Z/2027-03-01T11:00:00Z 2027-03-01T10:00:00Z/2027-03-01T10:15:00Z"
    expect ask("bo", "ROOM maths hall {times}") == "OK"
    expect ask("ann", "ROOMS maths") == "OK 1\nhall {times}"
    expect ask("ann", "ROOMS math") == "ERR missing"
    expect ask("cy", "ROOMS maths") == "ERR missing"
  })
}

test "each seat has its own key, which stays the same" {
  with_server(() => {
    for person in ["ann", "cy"] { sign_in(person) }
    expect ask("ann", "ROOM maths hall 2027-03-01T09:00:00Z/2027-03-01T11:00:00Z") == "OK"
    first = ask("ann", "SEAT maths hall 1")
    second = ask("ann", "SEAT maths hall 2")
    expect first.starts_with("OK ryde/maths/hall/1 ")
    expect first.last_bytes(64) != second.last_bytes(64)
    expect ask("ann", "SEAT maths lab 1") == "ERR missing"
    expect ask("cy", "SEAT maths hall 1") == "ERR missing"

    restart()
    expect ask("ann", "SEAT maths hall 1") == first
    expect scenarios.count_writes_containing(first.last_bytes(64)) == 0
  })
}
