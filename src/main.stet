// tally --supervisors HOST:PORT [--data DIR]
//
// Measures the working time that each candidate lost in an online exam. README.md has the protocol.
import cli
import net
import system
import tasks
import server/config
import server/listener
import server/saved_state
import ./names { Supervisor }
import ./signing { Secret }
import ./state { database }
import ./supervisors

data Options is cli.Cli {
  supervisors: net.Address,  // where supervisors connect, by TCP
  data: cli.File?,           // the folder that holds the tally (data by default)
}

fn read_tokens() -> config.Tokens {
  tokens = config.tokens_from_env("TOKENS")
  for owner in tokens.names() {
    if Supervisor.parse(owner) is none {
      fail config.exit_error(2, "TOKENS: {owner} isn't of the form person@school")
    }
  }

  tokens
}

fn serve(address: net.Address, tokens: config.Tokens, secret: Secret) {
  has_listened = listener.serve(
    address.host,
    address.port,
    supervisors.options,
    port => Console.line("listening on {address.line_with_port(port)}"),
    connection => supervisors.handle_connection(edit connection, tokens, secret),
    supervisors.send_goodbye,
  )
  if not has_listened { tasks.quit(1) }
}

// The exit code is 2 for a bad setting, 3 if the data is in use, 4 if it's damaged, and 1 for any
// other failure.
fn main() {
  system.private_file_modes()
  options = cli.read<Options>("tally")
  tokens = read_tokens()
  secret = signing.read_secret()
  data: Path = options.data?.path() else "data"
  with saved_state.Store = database.open_in(data, saved_state.Options {}) {
    database.upkeep().run(() => serve(options.supervisors, tokens, secret))
  }
}
