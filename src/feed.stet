// The latest detections, in the order that they were accepted. Each subscriber reads them at its
// own pace, so the observatory never waits for one, and a slow one takes no extra memory.
import shared_state { SharedState, Table, Visitor }
import tasks
import ./progress { Progress }
import ./protocol { Detection }

// How far a subscriber can fall behind, if there's memory for it. That's some ten minutes of a
// large survey's night.
pub const max_kept = 200_000

const bytes_per_detection = 128  // apart from its text

pub const has_grown = tasks.Notify.new()
const has_none_pending = tasks.Notify.new()

pub shared port Shared = SharedState<Feed>

// A detection's position is the number that came before it. `recent` has those from `first` up to
// `end`, by position. For the proofs, `published` has all that there have ever been. `earlier` and
// `lost` are as in a Progress. `pending` has the tasks with a batch on its way.
pub type Feed {
  capacity: Size,
  max_bytes: Size,
  recent: Table<Int, Frozen<Detection>> = Table(),
  first: Int = 0,
  end: Int = 0,
  bytes: Int = 0,
  pending: List<tasks.UnitId> = [],
  earlier: Int = 0,
  lost: Int = 0,
  published: ProofOnly<List<Frozen<Detection>>> = proof_only([]),
}
  claim @end == @published.size and 0 <= @first <= @end and @end - @first <= @capacity
  claim every at in @first..@end { identical(@recent.get(at), some(@published[at])) }

  // Whatever is published, the feed stays within the memory that it was given.
  claim @bytes == @published[@first..@end].sum(detection => bytes_of(detection))
  claim @bytes <= @max_bytes

  // It only drops a detection that it has no room for.
  claim @first == 0
    or @end - @first == @capacity
    or @bytes + bytes_of(@published[@first - 1]) > @max_bytes

// The memory that a detection takes in the feed, allowing for its text to be rounded up.
fn bytes_of(detection: Detection) -> Int { bytes_per_detection + detection.text.size * 3 / 2 }

// Held while a batch's ids are being saved, so that a shutdown can wait for its detections.
pub unique type Pending { task: tasks.UnitId } cleanup end_pending(task)

// What a reader gets in one turn. `missed` counts those that were dropped before it got to them,
// and `next` is the position for its next turn.
pub data Batch { missed: Int, detections: List<Frozen<Detection>>, next: Int }

fn Feed.visit_tables(edit self, edit visitor: Visitor) { @recent.visit(edit visitor) }

pub fn new(capacity: Size, max_bytes: Size, earlier: Int) -> SharedState<Feed> {
  shared_state.new(Feed { capacity, max_bytes, earlier }, Feed.visit_tables)
}

fn Feed.push(edit self, take detection: Frozen<Detection>) {
  claim identical(@published, old @published + [old detection])

  @published = proof_only(@published + [detection])
  @bytes += bytes_of(detection)
  @recent.put(@end, detection)
  @end += 1
  while @end - @first > @capacity or @bytes > @max_bytes {
    invariant @bytes == @published[@first..@end].sum(kept => bytes_of(kept))

    @bytes -= bytes_of(@recent.at(@first))
    @recent.remove(@first)
    @first += 1
  }
}

fn Feed.batch_from(self, position: Int, max_size: Size) -> Batch {
  require 0 <= position <= @end

  // A reader only moves forward, and by just as many as it's given or told that it missed.
  claim result.missed >= 0 and result.next == position + result.missed + result.detections.size

  // It's given the very detections that were published at those positions, in order.
  claim result.next <= @published.size
    and identical(result.detections, @published[position + result.missed..result.next])

  // It only misses those that have been dropped, and gets as many others as it asks for.
  claim result.missed == max(@first - position, 0)
  claim result.detections.size == max_size or result.next == @published.size

  start = max(position, @first)
  next = min(start + max_size, @end)
  var detections = List<Frozen<Detection>>()
  for at in start..next { detections.push(@recent.at(at)) }

  Batch { missed: start - position, detections, next }
}

pub fn publish(detections: [Detection]) {
  shared_state.change(Shared, (feed, tx) => {
    claim identical(feed.published, old feed.published + detections.map(each => Frozen.of(each)))

    for detection in detections { feed.push(Frozen.of(detection)) }
    tx.wake_all(has_grown)
  })
}

// The position of the oldest detection that it holds.
pub fn first() -> Int { shared_state.read(Shared, feed => feed.first) }

// The position that the next detection will have.
pub fn end() -> Int { shared_state.read(Shared, feed => feed.end) }

// How much more memory it may come to take. That includes a twelfth of what's allowed for its
// texts, which was measured to go unused at any length, and which shorter lines could still use.
pub fn spare_bytes() -> Int {
  shared_state.read(Shared, feed => {
    for_texts = feed.bytes - bytes_per_detection * (feed.end - feed.first)
    feed.max_bytes - feed.bytes + for_texts / 12
  })
}

// The progress of a list that has caught up.
pub fn progress() -> Progress {
  shared_state.read(Shared, feed => Progress {
    earlier: feed.earlier,
    position: feed.end,
    lost: feed.lost,
  })
}

// `accepted` is the store's count. While no batch is on its way, any that the feed hasn't had are
// lost.
pub fn count_lost(accepted: Int) {
  // Whatever stopped a task may have stopped its cleanup too.
  for task in shared_state.read(Shared, feed => feed.pending) {
    if task.has_ended() { end_pending(task) }
  }

  shared_state.change(Shared, (feed, _) => {
    if feed.pending.is_empty() { feed.lost = accepted - feed.earlier - feed.end }
  })
}

pub fn batch_from(position: Int, max_size: Size) -> Batch {
  shared_state.read(Shared, feed => feed.batch_from(position, max_size))
}

pub fn Pending.new() -> Pending {
  task = tasks.current_unit()
  shared_state.change(Shared, (feed, _) => feed.pending.push(task))
  Pending { task }
}

fn end_pending(task: tasks.UnitId) {
  shared_state.change(Shared, (feed, tx) => {
    feed.pending.retain(other => other != task)
    if feed.pending.is_empty() { tx.wake_all(has_none_pending) }
  })
}

// Waits until no batch is on its way, or the task's time is up.
pub fn wait_for_pending() {
  _ = has_none_pending.wait_until(
    forever,
    () => shared_state.read(Shared, feed => feed.pending.is_empty()),
  )
}
