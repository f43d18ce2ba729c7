// A connection to a standing list.
import server/listener
import ./housekeeping
import ./lists { Key, StandingList }
import ./protocol { Goodbye, max_line_size }
import ./seats { Seat }
import ./subscriber { tell }

type Session { key: Key, seat: Seat }

pub fn serve(edit connection: listener.Connection, key: Key, last: Size) {
  var session = Session { key, seat: housekeeping.open(key, last) }
  list = session.list()

  // She may only listen. TCP keepalive drops a dead link, unless she takes over first.
  connection.idle_timeout = forever
  tell(edit connection, "OK {list.target_count} {list.newest}\n")
  loop { session.listen(edit connection) }
}

// Fails if the list is no longer this connection's.
fn Session.list(self) -> StandingList fails Goodbye {
  if @seat.dismissal() is some(reason) { fail reason }
  lists.find(@key) else panic("a list isn't dropped while it's open")
}

fn Session.listen(edit self, edit connection: listener.Connection) {
  connection.mark_idle()
  line = connection.read_line_or(max_line_size, @key.news(), () => @seat.dismissal() is not none)
  _ = @list()
  if line is some(bytes) {
    tell(edit connection, housekeeping.answer(@key.owner, bytes))
  }
}
