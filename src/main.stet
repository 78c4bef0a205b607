// tally --devices HOST:PORT --supervisors HOST:PORT [--data DIR]
//
// Measures the working time that each candidate lost in an online exam. README.md has the protocol.
import cli
import net
import system
import tasks
import server/config
import server/listener
import server/saved_state
import ./devices
import ./names { Supervisor }
import ./signing { Secret }
import ./state { database }
import ./supervisors

// Every change is a supervisor's command or a seat's heartbeat, and those have claims about whose
// data they may touch.
claim never uses saved_state.Database.change except [supervisors.carry_out, devices.record]

data Options is cli.Cli {
  devices: net.Address,      // where devices send heartbeats, by UDP
  supervisors: net.Address,  // where supervisors connect, by TCP
  data: cli.File?,           // the folder that holds the tally (data by default)
}

// An ACCEPT is one change, which for the largest room is tens of megabytes. The quotas on seats and
// their spans already bound it.
const store_options = saved_state.Options { max_change_bytes: system.no_limit }

fn read_tokens() -> config.Tokens {
  tokens = config.tokens_from_env("TOKENS")
  for owner in tokens.names() {
    if Supervisor.parse(owner) is none {
      fail config.exit_error(2, "TOKENS: {owner} isn't of the form person@school")
    }
  }

  tokens
}

fn serve_devices(socket: net.Socket, secret: Secret) {
  devices.serve(socket, secret)
  if not tasks.is_canceled() {
    Log.line("the devices' socket failed")
    tasks.quit(1)
  }
}

fn serve(options: Options, tokens: config.Tokens, secret: Secret) {
  socket = net.listen_udp(options.devices.host, options.devices.port)
  address = options.supervisors
  has_listened = listener.serve(
    address.host,
    address.port,
    supervisors.options,
    port => Console.line("listening on {address.line_with_port(port)}"),
    connection => supervisors.handle_connection(edit connection, tokens, secret),
    supervisors.send_goodbye,
    background: () => serve_devices(socket, secret),
  )
  if not has_listened { tasks.quit(1) }
}

// The exit code is 2 for a bad setting, 3 if the data is in use, 4 if it's damaged, and 1 for any
// other failure.
fn main() {
  system.private_file_modes()
  options = cli.read<Options>("tally")
  tokens = read_tokens()
  secret = signing.read_secret()
  data: Path = options.data?.path() else "data"
  with saved_state.Store = database.open_in(data, store_options) {
    database.upkeep().run(() => serve(options, tokens, secret))
  }
}
