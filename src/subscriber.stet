// An astronomer's plain connection: watchlists come in, and notices go out.
//
// The connection's task owns its watchlist and does its own matching. So nobody else can see the
// targets, and the watchlist can only change between two detections.
import shared_state
import tasks
import server/listener
import server/saved_state
import server/slots
import ./commands { Commands }
import ./feed
import ./housekeeping
import ./index { Index }
import ./ledgers
import ./loans { Borrower }
import ./look_back { LookBack }
import ./matching
import ./memory { MustGiveWay, NewDetection }
import ./notice
import ./protocol { Detection, Goodbye, LookBackCount, max_line_size }
import ./rota
import ./seats
import ./state
import ./told { Told }
import ./wire { tell }

const max_batch_size = 1000

// A subscriber that's behind stops checking this often, to hear what its client has to say.
const turn_time = 100ms

// Before a goodbye, a subscriber has this long to catch up, and then this long for each last write.
const last_catch_up_time = 2s
const last_write_time = 1s

// `position` is that of the next detection in the feed to check.
type Subscriber { commands: Commands, watchlist: Frozen<Index>, position: Int, told: Told = Told() }
  // The watchlist stays the same while detections are being checked.
  claim every method except [follow, listen, handle_line, replace_watchlist] {
    identical(@watchlist, old @watchlist)
  }

pub fn serve(edit connection: listener.Connection, owner: Str) fails listener.EndReason | Goodbye
    uses network.io, tasks, Clock, Log, Random, feed.Shared, seats.Shared, slots.Slots,
      saved_state.Store, rota.Shared, loans.Shared, ledgers.Shared {
  // The targets can only leave by this connection. Apart from a DROP, which is only given a list's
  // name, it can't save anything, and it only reads the state that it shares with the others.
  claim never uses saved_state.Store except [
    housekeeping.describe_lists,
    housekeeping.drop,
    memory.yet_to_be_used,
  ]
  claim never uses seats.Shared except [housekeeping.drop]
  claim never uses rota.Shared except [housekeeping.drop]
  claim never uses ledgers.Shared except [ledgers.measured_bytes]
  claim never uses slots.Slots except [housekeeping.drop]
  claim never uses feed.Shared except [
    feed.first,
    feed.end,
    feed.spare_bytes,
    feed.batch_from,
    feed.wait_for_pending,
  ]
  claim never uses shared_state.change except [housekeeping.drop]
  claim never uses Log except [listener.Connection.send, housekeeping.drop]
  claim never uses network.io except [
    listener.Connection.send,
    listener.Connection.flush,
    listener.Connection.read_line_or,
    listener.Connection.wait_for,
    listener.Connection.wait_for_more_input_or,
  ]

  // Only a line from its client can replace its watchlist.
  claim never uses Subscriber.replace_watchlist except [Subscriber.handle_line]

  // A subscriber is never sent a goodbye before every detection has been accounted for.
  claim if fails and not fails listener.EndReason(:closed | :aborted | :stopped(_)) {
    Subscriber.account_for_the_rest returned _ or Subscriber.follow never called
  }

  var subscriber = Subscriber {
    commands: Commands(owner),
    watchlist: Frozen.of(Index([])),
    position: feed.end(),
  }

  // A subscriber may only listen. TCP keepalive drops a dead one.
  connection.idle_timeout = forever
  tell(edit connection, "OK\n")
  subscriber.follow(edit connection) catch reason {
    if reason is listener.EndReason(:closed | :aborted) { fail reason }
    subscriber.account_for_the_rest(edit connection) catch _ { fail listener.EndReason.aborted }
    fail reason
  }
}

fn Subscriber.follow(edit self, edit connection: listener.Connection)
    fails listener.EndReason | Goodbye {
  loop {
    // This waits out a look back, which may have to count those that have been dropped.
    @told.forget_before(feed.first())
    began = Clock.monotonic()
    @take_turn(edit connection, feed.end())

    // Its client gets as long as the detections took, so that neither can starve the other.
    now = Clock.monotonic()
    @listen(edit connection, now + (now - began))
  }
}

// Handles lines until the deadline, or until there are none and a detection is waiting.
fn Subscriber.listen(edit self, edit connection: listener.Connection, deadline: MonotonicTime) {
  loop {
    connection.mark_idle()
    position = @position
    is_behind = feed.end() > position
    line = connection.read_line_or(max_line_size, feed.has_grown, () => feed.end() > position)
    if line is some(bytes) {
      @handle_line(edit connection, bytes)
    } else if not (is_behind and wire.has_more_input(edit connection)) {
      return
    }

    if Clock.monotonic() >= deadline { return }
  }
}

// Runs before a goodbye. Each detection that's left is checked, or else counted as missed. The
// listener cancels a session at a shutdown, so each part has a time limit of its own.
fn Subscriber.account_for_the_rest(edit self, edit connection: listener.Connection) {
  claim if succeeds { last feed.end returned end and @position == end }

  if listener.is_draining() { tasks.uncanceled(state.save_timeout, feed.wait_for_pending) }

  // The deadline is only looked at between notices, so that it doesn't cut one in two.
  deadline = Clock.monotonic() + last_catch_up_time
  tasks.uncanceled(last_catch_up_time + last_write_time, () => {
    @catch_up(edit connection, feed.end(), deadline) catch :draining {}
  })

  tasks.uncanceled(last_write_time, () => {
    @skip(edit connection, feed.end() - @position)
    connection.flush()
  })
}

fn Subscriber.handle_line(edit self, edit connection: listener.Connection, line: [u8]) {
  // Only the END of a good upload replaces the watchlist, and by the whole of that upload.
  claim identical(@watchlist, old @watchlist) or Subscriber.replace_watchlist returned _
  claim before Subscriber.replace_watchlist(_, _, watchlist) {
    (old @commands).ended_by(line) is some(targets) and is_permutation(watchlist.targets, targets)
  }

  claim if succeeds and (old @commands).ended_by(line) is some(targets) {
    is_permutation(@watchlist.targets, targets)
      and last tell(_, text) returned _
      and text == "OK {targets.size}\n"
  }

  job = @commands.read(edit connection, line) else return
  match job {
    :replace_watchlist(watchlist) => @replace_watchlist(edit connection, watchlist)
    :look_back(count) => @look_back(edit connection, count)
  }
}

fn Subscriber.replace_watchlist(
  edit self,
  edit connection: listener.Connection,
  watchlist: Frozen<Index>,
) {
  // Until the OK, detections meet the old watchlist, and nothing is sent here after it.
  claim identical(@watchlist, if succeeds { watchlist } else { old @watchlist })
  claim before Subscriber.check(checker, _, _, _, _) {
    identical(checker.watchlist, old @watchlist)
  }

  claim if succeeds {
    last tell(_, text) returned _ and text == "OK {watchlist.targets.size}\n"
  }

  // Whatever has been accepted so far belongs to the old watchlist.
  @finish_backlog(edit connection)
  tell(edit connection, "OK {watchlist.targets.size}\n")
  @watchlist = watchlist
}

// Checks the detections that are in the feed now, however long that takes, unless the client
// leaves.
fn Subscriber.finish_backlog(edit self, edit connection: listener.Connection) {
  end = feed.end()
  loop {
    @take_turn(edit connection, end)
    if @position >= end { return }
    wire.fail_if_closed(edit connection)
  }
}

// Goes back over the latest detections, taking turns with new ones.
fn Subscriber.look_back(edit self, edit connection: listener.Connection, count: LookBackCount) {
  var look = LookBack(count, feed.end())

  // From here on, catching up can't come to a detection that the look back has sent.
  @finish_backlog(edit connection)
  loop {
    @take_turn_looking(edit connection, edit look)
    if look.is_done() { break }
    @take_turn(edit connection, feed.end())
    wire.fail_if_closed(edit connection)
  }

  tell(edit connection, look.reply())
}

fn Subscriber.take_turn_looking(
  edit self,
  edit connection: listener.Connection,
  edit look: LookBack,
) {
  if listener.is_draining() { fail listener.EndReason.draining }
  deadline = Clock.monotonic() + turn_time
  while not look.is_done() and Clock.monotonic() < deadline {
    batch = look.read_on(@told)
    if batch.missed > 0 { tell(edit connection, "MISSED {batch.missed}\n") }
    @look_at(edit connection, edit look, batch.detections, deadline)
  }

  connection.flush()
}

// `detections` are the ones from `look.next` on. It stops early at the deadline, or to give way.
fn Subscriber.look_at(
  edit self,
  edit connection: listener.Connection,
  edit look: LookBack,
  detections: [Frozen<Detection>],
  deadline: MonotonicTime,
) {
  // Nothing is sent for a detection that she has been told of.
  claim before Subscriber.check(checker, _, detection, position, _) {
    not checker.told.has(position)
      and identical(detection, detections[position - old look.next].value)
  }

  // It only moves past one that she has now been told of, or that matches nothing.
  claim every at in 0..look.next - old look.next {
    @told.has(old look.next + at)
      or every target in @watchlist.targets { not target.matches(detections[at].sighting) }
  }

  for detection in detections {
    if not tasks.yield_now() { fail listener.EndReason.draining }
    if Clock.monotonic() >= deadline { return }
    if not @told.has(look.next) {
      @check(edit connection, detection, look.next, Borrower()) catch MustGiveWay(_) { return }
    }

    look.step()
  }
}

// Catches up for one turn at most. At a shutdown, it leaves that to `account_for_the_rest`.
fn Subscriber.take_turn(edit self, edit connection: listener.Connection, end: Int) {
  if @position >= end { return }
  if listener.is_draining() { fail listener.EndReason.draining }
  @catch_up(edit connection, end, Clock.monotonic() + turn_time)
  connection.flush()
}

// Checks detections and sends their notices, until it has reached `end` in the feed or the deadline
// has come. It fails with `:draining` if it's canceled.
fn Subscriber.catch_up(
  edit self,
  edit connection: listener.Connection,
  end: Int,
  deadline: MonotonicTime,
) {
  // Each batch is the one that the feed gave for the subscriber's own position.
  claim before Subscriber.check_batch(checker, _, batch, _) {
    last feed.batch_from(from, _) returned given
      and from == checker.position
      and identical(given, batch)
  }

  while @position < end and Clock.monotonic() < deadline {
    @check_batch(edit connection, feed.batch_from(@position, max_batch_size), deadline)
  }
}

fn Subscriber.check_batch(
  edit self,
  edit connection: listener.Connection,
  batch: feed.Batch,
  deadline: MonotonicTime,
) {
  // The detections are checked in order, each once, and each while `position` is its own.
  claim before Subscriber.check(checker, _, detection, position, _) {
    Subscriber.check.calls.size < batch.detections.size
      and identical(detection, batch.detections[Subscriber.check.calls.size].value)
      and checker.position == old @position + batch.missed + Subscriber.check.calls.size
      and position == checker.position
  }

  // Even if it's cut off, it has moved past just those that it checked or said were missed.
  claim if succeeds {
    Subscriber.check.calls.size == batch.detections.size
      or (last Clock.monotonic returned now and now >= deadline)
  }

  claim if Subscriber.skip(count: batch.missed) returned _ {
    @position
      == old @position + batch.missed + Subscriber.check.calls.size - Int(Subscriber.check failed _)
  } else {
    fails and @position == old @position
  }

  @skip(edit connection, batch.missed)
  for detection in batch.detections {
    if not tasks.yield_now() { fail listener.EndReason.draining }
    if Clock.monotonic() >= deadline { return }
    @check(edit connection, detection, @position, NewDetection {})
    @position += 1
  }
}

// Passes over some detections, and says so.
fn Subscriber.skip(edit self, edit connection: listener.Connection, count: Int) {
  claim @position == old @position + if succeeds { count } else { 0 }
  claim if succeeds and count != 0 {
    any tell(_, text) returned _ { text == "MISSED {count}\n" }
  }

  if count == 0 { return }
  tell(edit connection, "MISSED {count}\n")
  @position += count
}

// `position` is the detection's, in the feed.
fn Subscriber.check(
  edit self,
  edit connection: listener.Connection,
  detection: Detection,
  position: Int,
  purpose: any memory.Purpose,
) {
  // Whichever thread does the work, what's sent is the notice from the whole watchlist, once. It's
  // only called missed instead if there's no memory for it.
  claim before tell(_, text) {
    text == notice.compose(old @watchlist, detection)
      or (text == "MISSED 1\n" and memory.for_notice returned none)
  }

  claim tell.calls.size <= 1

  // It counts as told just if that was sent.
  claim every other: Size {
    @told.has(other) == ((old @told).has(other) or (other == position and tell returned _))
  }

  // A check that's cut off is made again before the goodbye, so it mustn't have sent anything.
  claim if fails { fails :aborted or listener.Connection.send never called }
  claim if succeeds {
    tell returned _ or every target in @watchlist.targets { not target.matches(detection.sighting) }
  }

  text = matching.notice_for(@watchlist, detection, purpose, () => connection.flush()) else return
  tell(edit connection, text.value)
  @told.add(position)
}
