// broker --listen HOST:PORT [--data DIR]
//
// Matches an observatory's detections against astronomers' watchlists. README.md has the protocol.
// OBSERVATORY_TOKENS and ASTRONOMER_TOKENS hold the `name:token` pairs that may sign in.

import cli
import net
import system
import tasks
import server/config
import server/listener
import server/saved_state
import ./archive { Archive }
import ./entries
import ./feed
import ./handover
import ./housekeeping
import ./ledgers
import ./loans
import ./memory
import ./observatory
import ./poller
import ./rota
import ./seats
import ./seen
import ./standing
import ./state { database }
import ./subscriber
import ./sweeper
import ./talk
import ./turns

// There's no other way to publish a detection, or to change the record of ids.
claim never uses feed.publish except [observatory.accept]
claim never uses saved_state.Database.change except [observatory.save_ids, state.change_lists]

// Nor is there a way to report a detection without signing in.
claim never uses observatory.accept except [observatory.serve]
claim never uses observatory.serve except [talk.handle_connection]

// Nor to reach a standing list's entries, or to open, replace or drop one.
claim never uses Archive.read_entries except [standing.serve]
claim never uses standing.serve except [talk.handle_connection]
claim never uses housekeeping.describe_lists except [standing.serve, subscriber.serve]
claim never uses housekeeping.drop except [standing.serve, subscriber.serve]
claim never uses subscriber.serve except [talk.handle_connection]

claim never uses state.change_lists except [
  standing.serve,
  housekeeping.drop,
  turns.run,
  sweeper.run,
]

data Options is cli.Cli {
  listen: net.Address,  // where the observatory and the astronomers connect
  data: cli.File?,      // the folder for past ids and standing lists (data by default)
}

// How much of the past is kept. Tests pass smaller numbers, to reach what happens beyond them.
pub data History {
  max_ids: Size = seen.max_remembered,
  max_detections: Size = feed.max_kept,
  entries: entries.Limits = entries.Limits {},
}

fn serve(address: net.Address, tokens: talk.Tokens, max_ids: Size, archive: Archive) {
  has_listened = listener.serve(
    address.host,
    address.port,
    talk.options,
    port => Console.line("listening on {address.line_with_port(port)}"),
    connection => talk.handle_connection(edit connection, tokens, max_ids, archive),
    talk.send_goodbye,
  )
  if not has_listened { tasks.quit(1) }
}

// The exit code is 2 for a bad setting, 3 if the data is in use, 4 if it's damaged, and 1 for any
// other failure.
fn main() { run(History {}) }

fn run(history: History) {
  system.private_file_modes()  // so that this machine's other users can't read what it saves
  options = cli.read<Options>("broker")
  tokens = talk.Tokens {
    observatory: config.tokens_from_env("OBSERVATORY_TOKENS"),
    astronomers: config.tokens_from_env("ASTRONOMER_TOKENS"),
  }

  folder: Path = options.data?.path() else "data"
  archive = Archive { folder: "{folder}/lists", limits: history.entries }
  with saved_state.Store = database.open_in(folder, saved_state.Options {}) {
    earlier = database.state().seen.accepted
    with feed.Shared = feed.new(history.max_detections, memory.for_feed(), earlier),
        handover.Shared = handover.new(),
        ledgers.Shared = ledgers.new(),
        loans.Shared = loans.Loans(),
        rota.Shared = rota.Rota(),
        seats.Shared = seats.new() {
      handover.load_all(archive)

      // The watchers outlast the listener, so that they see the last detections of a shutdown.
      database.upkeep().run(
        () => tasks.cancel_when(
          () => serve(options.listen, tokens, history.max_ids, archive),
          () => _ = tasks.all(poller.run, () => turns.run(archive), () => sweeper.run(archive)),
        )
      )
    }
  }
}
