// Which standing lists are due a turn. They get one in the order that they were called, and none
// has two at once. It's edited in place, since every list has a turn for each batch of detections.
import tasks
import ./feed
import ./lists { Key }
import ./watcher { Watcher }

pub const has_called = tasks.Notify.new()
const has_none_due = tasks.Notify.new()

pub shared port Shared = Rota { call, call_all, begin_turn, end_turn, has_due }

// When a list needs its next turn.
pub type NextTurn = now | when_feed_grows | when_called

// If a turn's task is stopped, the watcher is lost with it, and the next turn begins a new one.
pub data Turn { key: Key, watcher: Frozen<Watcher>? }

type Status = waiting(NextTurn) | busy(tasks.UnitId)
type Row { status: Status = :waiting(:when_called), watcher: Frozen<Watcher>? = none }

// `due` has the lists that need a turn now. `feed_end` is where the feed was last seen to end.
pub type Rota { rows: Map<Key, Row> = Map(), due: Deque<Key> = Deque(), feed_end: Int = 0 }

pub fn Rota.new() -> Rota { Rota {} }

// A list that's having its turn looks for news itself, at the end of it.
fn Rota.call(edit self, key: Key) {
  edit row = @rows.get_or_insert(key, Row {})
  if row.status is :waiting(:now) { return }
  if row.status is :busy(task) and not task.has_ended() { return }
  row.status = :waiting(:now)
  @due.push_back(key)
  has_called.wake_all()
}

// `keys` are all the lists that there are. The rest are forgotten once they need no more turns.
fn Rota.call_all(edit self, keys: [Key]) {
  for key in keys { @call(key) }
  @rows.retain((_, row) => row.status is not :waiting(:when_called))
}

fn Rota.wake_resting(edit self, feed_end: Int) {
  if feed_end == @feed_end { return }
  @feed_end = feed_end
  for key, edit row in @rows {
    if row.status is not :waiting(:when_feed_grows) { continue }
    row.status = :waiting(:now)
    @due.push_back(key)
  }
}

fn Rota.begin_turn(edit self, feed_end: Int) -> Turn? {
  @wake_resting(feed_end)
  key = try @due.pop_front()
  if @due.is_empty() { has_none_due.wake_all() }
  edit row = @rows.get(key) else panic("a list that's due isn't forgotten")
  row.status = :busy(tasks.current_unit())
  Turn { key, watcher: row.watcher.take() }
}

fn Rota.end_turn(edit self, turn: Turn, next: NextTurn) {
  @rows[turn.key] = Row { status: :waiting(next), watcher: turn.watcher }
  if next is :now {
    @due.push_back(turn.key)
    has_called.wake_all()
  }
}

fn Rota.has_due(edit self, feed_end: Int) -> Bool {
  @wake_resting(feed_end)
  not @due.is_empty()
}

// Waits until every list that's due has begun its turn, or the time is up.
pub fn wait_for_due_lists(time: Duration) {
  _ = has_none_due.wait_until(time, () => not Shared.has_due(feed.end()))
}
