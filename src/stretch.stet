// Checks a stretch of the feed against a standing list, to make the entries that it will save.
import tasks
import ./feed
import ./index { Index }
import ./matching
import ./progress { Progress }
import ./protocol { Detection }

const max_batch_size = 1000

// A stretch ends once it has this much text, so that a list that's behind needs little memory.
const max_bytes = 256 << 10

// `texts` has the entries for the detections up to `progress`.
pub type Stretch {
  pub readonly progress: Progress,
  pub readonly texts: List<Frozen<Text>> = [],
  bytes: Int = 0,
}

// Goes on from `from` until it has caught up or is full, or the deadline or a cancel comes.
pub fn check(watchlist: Frozen<Index>, from: Progress, deadline: MonotonicTime) -> Stretch {
  end = feed.progress()
  var stretch = Stretch { progress: from.skip_lost(end) }
  stretch.add_missed(stretch.progress.total() - from.total())
  while stretch.progress.position < end.position {
    batch = feed.batch_from(stretch.progress.position, max_batch_size)
    if not stretch.check_batch(watchlist, batch, deadline) { break }
  }

  stretch
}

// Returns false if it had to stop early.
fn Stretch.check_batch(
  edit self,
  watchlist: Frozen<Index>,
  batch: feed.Batch,
  deadline: MonotonicTime,
) -> Bool {
  @add_missed(batch.missed)
  @progress.position += batch.missed
  for detection in batch.detections {
    if not tasks.yield_now() or Clock.monotonic() >= deadline or @bytes >= max_bytes {
      return false
    }

    @check_one(watchlist, detection) catch _ { return false }  // It was canceled.
  }

  true
}

fn Stretch.check_one(edit self, watchlist: Frozen<Index>, detection: Detection) {
  if matching.compose_quickly(watchlist, detection) is some(quick) {
    if not quick.is_empty() { @add(Frozen.of(quick)) }
  } else if matching.compose_on_helper(watchlist, detection) is some(text) {
    if not text.is_empty() { @add(text) }
  } else {
    @add_missed(1)
  }

  @progress.position += 1
}

fn Stretch.add_missed(edit self, count: Int) {
  if count != 0 { @add(Frozen.of("MISSED {count}\n")) }
}

fn Stretch.add(edit self, take text: Frozen<Text>) {
  @bytes += text.size
  @texts.push(text)
}
