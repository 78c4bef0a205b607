// Handles one supervisor's connection. A write gets its reply only once it's on disk.
import cores
import error
import net
import server/auth_throttle
import server/config
import server/listener
import server/rules
import server/saved_state
import ./commands
import ./names { Supervisor }
import ./queries
import ./rejection { Rejection }
import ./requests { Command, Query }
import ./signing { Secret }
import ./state { database }
import ./wall_clock

const max_line_size = 2_048

pub const options: listener.Options = listener.Options {
  request_read_timeout: 30s,
  shutdown_timeout: 4s,
}

pub fn handle_connection(
  edit connection: listener.Connection,
  tokens: config.Tokens,
  secret: Secret,
) {
  supervisor = authenticate(edit connection, tokens) else return
  connection.idle_timeout = 1h
  loop {
    connection.mark_idle()
    line = connection.read_line(max_line_size)
    reply = respond(supervisor, line, secret) catch e {
      match e {
        // The client may be speaking another protocol, so its later lines mustn't run as commands.
        Rejection(:unknown) => return connection.send("ERR unknown\n")
        Rejection(reason) => "ERR {reason.name}"
        error.Error(failure) => {
          Log.line("can't carry out a request: {failure}")
          return connection.send("ERR down\n")
        }
      }
    }

    connection.send("{reply}\n")
  }
}

pub fn send_goodbye(socket: net.Conn, reason: listener.EndReason) {
  match reason {
    :full => _ = Net.write(socket, "ERR busy\n")
    :too_long => _ = Net.write(socket, "ERR long\n")
    :draining | :idle | :stopped(_) | :closed | :aborted => {}
  }
}

// Reads and answers the first line, which has to be "AUTH token".
fn authenticate(edit connection: listener.Connection, tokens: config.Tokens) -> Supervisor? {
  connection.mark_idle()
  line = connection.read_line(max_line_size).utf8_lossy()
  token = line.strip_prefix("AUTH ") else {
    connection.send("ERR denied\n")
    return none
  }

  match auth_throttle.verify_token_text(connection.socket, token, tokens) {
    :valid(owner) => {
      connection.send("OK {owner}\n")
      return Supervisor.parse(owner) else panic("main checked the name of each token's owner")
    }
    :invalid => connection.send("ERR denied\n")
    :try_later => connection.send("ERR busy\n")
  }

  none
}

fn respond(supervisor: Supervisor, line: [u8], secret: Secret) -> Text {
  match requests.parse(line) {
    :query(query) => answer(supervisor, query)
    :command(command) => carry_out(supervisor, command, secret)
  }
}

// Works from a snapshot, and lets heartbeats in meanwhile.
fn answer(supervisor: Supervisor, query: Query) -> Text {
  (state, now) = (database.state(), wall_clock.now())
  cores.compute(() => queries.answer(state, supervisor, query, now))
    else fail error.new(503, "the request was canceled")
}

fn carry_out(supervisor: Supervisor, command: Command, secret: Secret) -> Text {
  claim if succeeds { saved_state.Database.change returned _ }

  // The store saves a change whole or not at all, so a crash can't leave part of a command done.
  claim saved_state.Database.change.calls.size <= 1

  reply = database.change(
    rules.no_caller(),
    (state, tx) => commands.apply(edit state, supervisor, command, wall_clock.second_of(tx.now)),
  )
  match reply {
    :done => "OK"
    :key(seat) => "OK {seat} {secret.key_of(seat).digits}"
    :verdict(verdict) => "OK {verdict.name}"
    :lines(lines) => queries.listing(lines)
  }
}
