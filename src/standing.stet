// A connection to a standing list: uploads come in, and the entries that its watcher saves go out.
import tasks
import server/listener
import ./archive { Archive, Cursor }
import ./commands { Commands }
import ./feed
import ./handover
import ./housekeeping
import ./index { Index }
import ./lists { Key, Lists, StandingList }
import ./look_back { LookBack }
import ./protocol { Goodbye, LookBackCount, max_line_size }
import ./rota
import ./seats { Seat }
import ./state
import ./wire { tell }

// While a command waits for the list's watcher, it looks for a shutdown this often.
const poll_time = 250ms

type Session { archive: Archive, key: Key, seat: Seat, cursor: Cursor, commands: Commands }

pub fn serve(edit connection: listener.Connection, archive: Archive, key: Key, last: Size) {
  var session = Session {
    archive,
    key,
    seat: housekeeping.open(key, last),
    cursor: Cursor { next: last + 1 },
    commands: Commands(key.owner),
  }

  list = session.list()

  // She may only listen. TCP keepalive drops a dead link, unless she takes over first.
  connection.idle_timeout = forever
  tell(edit connection, "OK {list.target_count} {list.history.newest()}\n")
  loop {
    began = Clock.monotonic()
    session.send_page(edit connection)

    // Her lines get as long as her entries took, so that neither can starve the other.
    now = Clock.monotonic()
    session.listen(edit connection, now + (now - began))
  }
}

// Fails if the list is no longer this connection's.
fn Session.check_seat(self) fails Goodbye {
  if @seat.dismissal() is some(reason) { fail reason }
}

// Returns the list as it's saved, so that she's never sent an entry that a crash could take back.
fn Session.list(self) -> StandingList fails Goodbye {
  @check_seat()
  lists.find(@key) else panic("a list isn't dropped while it's open")
}

fn Session.has_news(self) -> Bool {
  @seat.dismissal() is not none or lists.find(@key)?.history.newest() != @cursor.next - 1
}

// Sends the next few entries that are due, if there are any, and none after `limit`.
fn Session.send_page(
  edit self,
  edit connection: listener.Connection,
  limit: Int = Int.max_value(),
) {
  if not tasks.yield_now() { fail listener.EndReason.draining }
  list = @list()
  through = min(list.history.newest(), limit)
  if @cursor.next > through { return }
  if listener.is_draining() { fail listener.EndReason.draining }

  // Partway through an entry, nothing else can safely follow.
  var has_begun = false
  @cursor = @archive.read_entries(list.id, list.history, @cursor, through, part => {
    has_begun = true
    connection.send(part)
  }) catch e {
    if e is listener.EndReason(_) { fail listener.EndReason.aborted }
    Log.line("couldn't read a standing list's entries: {e}")
    if has_begun { fail listener.EndReason.aborted }
    fail Goodbye.down
  }

  connection.flush()
  connection.mark_idle()
}

fn Session.send_through(edit self, edit connection: listener.Connection, newest: Int) {
  while @cursor.next <= newest { @send_page(edit connection, newest) }
}

// Goes on sending entries while a command waits for the list's watcher.
fn Session.send_until(
  edit self,
  edit connection: listener.Connection,
  is_ready: concurrent nonblocking fn(Session) -> Bool,
) {
  loop {
    @send_page(edit connection)
    @check_seat()
    if is_ready(self) { return }
    if listener.is_draining() { fail listener.EndReason.draining }
    outcome = connection.wait_for(@key.news(), poll_time, () => @has_news() or is_ready(self))
    if outcome is :peer_closed { fail listener.EndReason.closed }
  }
}

// Handles lines until there's news, and either the deadline has come or there are no more.
fn Session.listen(edit self, edit connection: listener.Connection, deadline: MonotonicTime) {
  loop {
    connection.mark_idle()
    had_news = @has_news()
    line = connection.read_line_or(max_line_size, @key.news(), () => @has_news())
    @check_seat()
    if line is some(bytes) {
      @handle_line(edit connection, bytes)
    } else if not (had_news and wire.has_more_input(edit connection)) {
      return
    }

    if had_news and Clock.monotonic() >= deadline { return }
  }
}

fn Session.handle_line(edit self, edit connection: listener.Connection, line: [u8]) {
  // What's saved is the whole of a good upload, at its END.
  claim before Archive.save_targets(_, _, saved) {
    (old @commands).ended_by(line) is some(targets) and is_permutation(saved, targets)
  }

  // Until that has replaced the list, she's told nothing.
  claim before tell(_, _) {
    (old @commands).ended_by(line) is none or Session.commit returned _
  }

  job = @commands.read(edit connection, line) else return
  match job {
    :replace_watchlist(watchlist) => @replace_watchlist(edit connection, watchlist)
    :look_back(count) => @look_back(edit connection, count)
  }
}

// The list's watcher does the looking, since it holds the targets and saves the entries.
fn Session.look_back(edit self, edit connection: listener.Connection, count: LookBackCount) {
  @seat.request(@key, LookBack(count, feed.end()))
  rota.Shared.call(@key)
  @send_until(edit connection, session => session.seat.finished_look() is not none)
  look = @seat.finished_look() else panic("it has just finished")
  @send_through(edit connection, @list().history.newest())
  tell(edit connection, look.reply())
}

fn Session.replace_watchlist(
  edit self,
  edit connection: listener.Connection,
  watchlist: Frozen<Index>,
) {
  // The targets are on disk before they replace the old ones, and the OK comes after that.
  claim before Archive.save_targets(_, _, saved) { identical(saved, watchlist.targets[..]) }
  claim before Session.commit(_, version, committed) {
    any Archive.save_targets(_, saved_as, saved) returned _ {
      saved_as == version and identical(saved, committed.targets)
    }
  }

  claim before tell(_, _) { Session.commit returned _ }

  version = @save_draft(watchlist)
  @wait_for_backlog(edit connection)
  list = @commit(version, watchlist)

  // Entries before the OK are from the old list, and those after it are from the new.
  @send_through(edit connection, list.history.newest())
  tell(edit connection, "OK {list.target_count}\n")
}

// Saves the targets beside the old ones, and returns their version.
fn Session.save_draft(self, watchlist: Index) -> Int {
  version = housekeeping.in_turn(@key.owner, () => {
    @check_seat()
    state.change_lists(@key, saved => saved.begin_upload(@key))
  })

  @archive.save_targets(version, watchlist.targets) catch e {
    if tasks.is_canceled() { fail listener.EndReason.draining }
    Log.line("couldn't save a standing list's targets: {e}")
    fail Goodbye.down
  }

  version
}

// Whatever has been accepted so far belongs to the old list. Its entries go on being sent.
fn Session.wait_for_backlog(edit self, edit connection: listener.Connection) {
  end = feed.progress()
  @send_until(edit connection, session => lists.find(session.key)?.progress.covers(end) == true)
}

// This one change replaces the list, so a crash leaves the old one or the new one, whole.
fn Session.commit(self, version: Int, watchlist: Frozen<Index>) -> StandingList {
  claim if succeeds { state.change_lists<StandingList?> returned some(_) }
  claim before Lists.finish_upload(_, key, new_version, count) {
    key == @key and new_version == version and count == watchlist.targets.size
  }

  housekeeping.in_turn(@key.owner, () => {
    @check_seat()
    offer = handover.offer(@key, version, watchlist)
    size = watchlist.targets.size
    list = state.change_lists(@key, saved => saved.finish_upload(@key, version, size))
      else fail Goodbye.down
    offer.leave()
    list
  })
}
