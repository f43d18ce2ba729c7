// broker --listen HOST:PORT [--data DIR]
//
// Matches an observatory's detections against astronomers' watchlists. README.md has the protocol.
// OBSERVATORY_TOKENS and ASTRONOMER_TOKENS hold the `name:token` pairs that may sign in.

import cli
import net
import system
import tasks
import server/config
import server/listener
import server/saved_state
import ./feed
import ./seen { database }
import ./talk

data Options is cli.Cli {
  listen: net.Address,  // where the observatory and the astronomers connect
  data: cli.File?,      // the folder for the ids of past detections (data by default)
}

fn serve(address: net.Address, tokens: talk.Tokens) {
  has_listened = listener.serve(
    address.host,
    address.port,
    talk.options,
    port => Console.line("listening on {address.line_with_port(port)}"),
    connection => talk.handle_connection(edit connection, tokens),
    talk.send_goodbye,
  )
  if not has_listened { tasks.quit(1) }
}

// The exit code is 2 for a bad setting, 3 if the data is in use, 4 if it's damaged, and 1 for any
// other failure.
fn main() {
  system.private_file_modes()  // so that this machine's other users can't read what it saves
  options = cli.read<Options>("broker")
  tokens = talk.Tokens {
    observatory: config.tokens_from_env("OBSERVATORY_TOKENS"),
    astronomers: config.tokens_from_env("ASTRONOMER_TOKENS"),
  }

  folder: Path = options.data?.path() else "data"
  with saved_state.Store = database.open_in(folder, saved_state.Options {}),
      feed.Shared = feed.new() {
    database.upkeep().run(() => serve(options.listen, tokens))
  }
}
