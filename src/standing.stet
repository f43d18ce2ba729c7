// A connection to a standing list.
import cores
import tasks
import server/listener
import ./archive { Archive }
import ./housekeeping
import ./index { Index }
import ./lists { Key, StandingList }
import ./memory
import ./protocol { Goodbye, max_line_size }
import ./seats { Seat }
import ./state
import ./subscriber { tell }
import ./upload { Upload }
import ./watchers

// `room` is for indexing the upload.
type Session {
  archive: Archive,
  key: Key,
  seat: Seat,
  upload: Upload? = none,
  room: memory.Room? = none,
}

pub fn serve(edit connection: listener.Connection, archive: Archive, key: Key, last: Size) {
  var session = Session { archive, key, seat: housekeeping.open(key, last) }
  list = session.list()

  // She may only listen. TCP keepalive drops a dead link, unless she takes over first.
  connection.idle_timeout = forever
  tell(edit connection, "OK {list.target_count} {list.history.newest()}\n")
  loop { session.listen(edit connection) }
}

// Fails if the list is no longer this connection's.
fn Session.check_seat(self) fails Goodbye {
  if @seat.dismissal() is some(reason) { fail reason }
}

fn Session.list(self) -> StandingList {
  lists.find(@key) else panic("a list isn't dropped while it's open")
}

fn Session.listen(edit self, edit connection: listener.Connection) {
  connection.mark_idle()
  line = connection.read_line_or(max_line_size, @key.news(), () => @seat.dismissal() is not none)
  @check_seat()
  if line is some(bytes) { @handle_line(edit connection, bytes) }
}

fn Session.handle_line(edit self, edit connection: listener.Connection, line: [u8]) {
  command = line.trim()
  if command == "END" and @upload.take() is some(upload) {
    @replace_watchlist(edit connection, upload)
  } else if edit @upload is some(upload) {
    upload.add_if_room(line, edit @room)
  } else if command == "WATCHLIST" {
    @upload = Upload()
  } else {
    tell(edit connection, housekeeping.answer(@key.owner, command))
  }
}

fn Session.replace_watchlist(edit self, edit connection: listener.Connection, take upload: Upload) {
  room = @room.take()
  targets = upload.finish() catch refusal {
    return tell(edit connection, "ERR {refusal.problem.name} {refusal.line_number}\n")
  }

  connection.flush()
  watchlist = cores.compute(() => Frozen.of(Index(targets))) else fail listener.EndReason.draining
  _ = take room

  version = @save_draft(watchlist)
  list = @commit(version, watchlist)
  tell(edit connection, "OK {list.target_count}\n")
}

// Saves the targets beside the old ones, and returns their version.
fn Session.save_draft(self, watchlist: Index) -> Int {
  version = housekeeping.in_turn(@key.owner, () => {
    @check_seat()
    state.change_lists(@key, saved => saved.begin_upload(@key))
  })

  @archive.save_targets(version, watchlist.targets) catch e {
    if tasks.is_canceled() { fail listener.EndReason.draining }
    Log.line("couldn't save a standing list's targets: {e}")
    fail Goodbye.down
  }

  version
}

// This one change replaces the list, so a crash leaves the old one or the new one, whole.
fn Session.commit(self, version: Int, watchlist: Frozen<Index>) -> StandingList {
  housekeeping.in_turn(@key.owner, () => {
    @check_seat()
    offer = watchers.offer(@key, version, watchlist)
    count = watchlist.targets.size
    list = state.change_lists(@key, saved => saved.finish_upload(@key, version, count))
      else fail Goodbye.down
    offer.leave()
    list
  })
}
