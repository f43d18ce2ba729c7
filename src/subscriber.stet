// An astronomer's side of the protocol: watchlists come in, and notices go out.
//
// The connection's task owns its watchlist and does its own matching. So nobody else can see the
// targets, and the watchlist can only change between two detections.
import cores
import tasks
import server/config
import server/listener
import ./feed
import ./index { Index }
import ./notice
import ./protocol { Detection, max_line_size }
import ./upload { Upload }

const max_batch_size = 1000

// A notice with more matches than this is composed on a helper thread, so that it doesn't hold up
// the other connections.
const max_quick_matches = 1000

// `position` is that of the next detection in the feed to check.
type Subscriber { watchlist: Frozen<Index>, position: Int, upload: Upload? = none }

pub fn serve(edit connection: listener.Connection) fails listener.EndReason {
  var subscriber = Subscriber { watchlist: Frozen.of(Index([])), position: feed.end() }

  // A subscriber may only listen. TCP keepalive drops a dead one.
  connection.idle_timeout = forever
  connection.send("OK\n")
  loop {
    subscriber.catch_up(edit connection)
    connection.mark_idle()
    position = subscriber.position
    line = connection.read_line_or(max_line_size, feed.has_grown, () => feed.end() > position)
      else continue
    subscriber.handle_line(edit connection, line)
  }
}

fn Subscriber.handle_line(edit self, edit connection: listener.Connection, line: [u8]) {
  command = line.trim()
  if command == "END" and @upload.take() is some(upload) {
    @replace_watchlist(edit connection, upload)
  } else if edit @upload is some(upload) {
    upload.add_line(line, config.has_memory_for_growth(upload.peak_memory()))
  } else if command == "WATCHLIST" {
    @upload = Upload()
  } else {
    connection.send("ERR bad_command\n")
  }
}

fn Subscriber.replace_watchlist(
  edit self,
  edit connection: listener.Connection,
  take upload: Upload,
) {
  targets = upload.finish() catch refusal {
    return connection.send("ERR {refusal.problem.name} {refusal.line_number}\n")
  }

  connection.flush()
  watchlist = cores.compute(() => Frozen.of(Index(targets))) else fail listener.EndReason.draining

  // Whatever has been accepted so far belongs to the old watchlist.
  @catch_up(edit connection)
  @watchlist = watchlist
  connection.send("OK {@watchlist.targets.size}\n")
}

// Checks the detections that are in the feed now, and sends the notices.
fn Subscriber.catch_up(edit self, edit connection: listener.Connection) {
  end = feed.end()
  while @position < end {
    batch = feed.batch_from(@position, max_batch_size)
    @position = batch.next
    if batch.missed > 0 { connection.send("MISSED {batch.missed}\n") }
    for detection in batch.detections {
      @check(edit connection, detection)
      if not tasks.yield_now() { fail listener.EndReason.draining }
    }
  }
}

fn Subscriber.check(self, edit connection: listener.Connection, detection: Detection) {
  match_count = @watchlist.search(detection.sighting).size
  if match_count == 0 { return }

  if match_count <= max_quick_matches {
    connection.send(notice.compose(@watchlist, detection))
  } else {
    connection.flush()
    text = cores.compute(() => Frozen.of(notice.compose(@watchlist, detection)))
      else fail listener.EndReason.draining
    connection.send(text.value)
  }

  connection.mark_idle()  // A shutdown needn't wait for a subscriber that's far behind.
}
