// Checks a stretch of the feed against a standing list, to make the entries that it will save.
import tasks
import server/listener
import ./feed
import ./index { Index }
import ./loans { Borrower }
import ./look_back { LookBack }
import ./matching
import ./memory { MustGiveWay, NewDetection }
import ./notice
import ./progress { Progress }
import ./protocol { Detection }
import ./told { Told }

const max_batch_size = 1000

// A stretch ends once its entries take this much, so that a list that's behind needs little memory.
const max_bytes = 256 << 10
const bytes_per_entry = 64  // apart from its text

// `texts` has the entries that take the list to `progress`, and `matched` has the positions of the
// detections that matched. A notice over `max_notice_size` would expire itself and every entry
// before it, so it's called missed instead.
pub type Stretch {
  max_notice_size: Size,
  pub readonly progress: Progress,
  pub readonly texts: List<Frozen<Text>> = [],
  pub readonly matched: List<Int> = [],
  bytes: Int = 0,
}

// Goes on from `from` until it has caught up or is full, or the deadline or a cancel comes.
pub fn check(
  watchlist: Frozen<Index>,
  from: Progress,
  max_notice_size: Size,
  deadline: MonotonicTime,
) -> Stretch {
  end = feed.progress()
  var stretch = Stretch { max_notice_size, progress: from.skip_lost(end) }
  stretch.add_missed(stretch.progress.total() - from.total())
  until_canceled(() => {
    while stretch.progress.position < end.position {
      batch = feed.batch_from(stretch.progress.position, max_batch_size)
      if not stretch.check_batch(watchlist, batch, deadline) { break }
    }
  })

  stretch
}

// Goes on with a look back in the same way, for a list that's at `progress` and stays there.
// The caller keeps `borrower` until it has saved the entries.
pub fn look_back(
  watchlist: Frozen<Index>,
  progress: Progress,
  edit look: LookBack,
  told: Told,
  borrower: Borrower,
  max_notice_size: Size,
  deadline: MonotonicTime,
) -> Stretch {
  var stretch = Stretch { max_notice_size, progress }
  until_canceled(() => {
    while not look.is_done() {
      batch = look.read_on(told)
      stretch.add_missed(batch.missed)
      if not stretch.look_at(watchlist, edit look, told, borrower, batch.detections, deadline) {
        break
      }
    }
  })

  stretch
}

// A cancel fails a check that's waiting for a helper thread. The entries before it are still good.
fn until_canceled(work: fn() fails listener.EndReason) {
  work() catch _ {}
}

// `detections` are the ones from `look.next` on. Returns false if it had to stop early, as it does
// to give way.
fn Stretch.look_at(
  edit self,
  watchlist: Frozen<Index>,
  edit look: LookBack,
  told: Told,
  borrower: Borrower,
  detections: [Frozen<Detection>],
  deadline: MonotonicTime,
) -> Bool {
  // A detection is checked under its own position, and only if the list has no entry for it.
  claim before Stretch.check_one(_, _, detection, position, _) {
    not told.has(position) and identical(detection, detections[position - old look.next].value)
  }

  // It only moves past one that has an entry, or now gets one, or matches nothing.
  claim every position in old look.next..look.next {
    told.has(position) or @matched.has(position) or every target in watchlist.targets {
      not target.matches(detections[position - old look.next].sighting)
    }
  }

  claim @progress == old @progress

  for detection in detections {
    if not @may_go_on(deadline) { return false }
    if not told.has(look.next) {
      @check_one(watchlist, detection, look.next, borrower) catch MustGiveWay(_) { return false }
    }

    look.step()
  }

  true
}

fn Stretch.may_go_on(self, deadline: MonotonicTime) -> Bool {
  tasks.yield_now() and Clock.monotonic() < deadline and @bytes < max_bytes
}

// Returns false if it had to stop early.
fn Stretch.check_batch(
  edit self,
  watchlist: Frozen<Index>,
  batch: feed.Batch,
  deadline: MonotonicTime,
) -> Bool {
  // The detections are checked in order, each once, after a MISSED for any that were dropped.
  claim Stretch.add_missed(count: batch.missed) returned _
  claim before Stretch.check_one(checker, _, detection, _, _) {
    Stretch.check_one.calls.size < batch.detections.size
      and identical(detection, batch.detections[Stretch.check_one.calls.size].value)
      and checker.progress.position
        == old @progress.position + batch.missed + Stretch.check_one.calls.size
  }

  // Each is checked under its own position.
  claim before Stretch.check_one(checker, _, _, position, _) {
    position == checker.progress.position
  }

  // It has moved past just those.
  claim @progress.position
    == old @progress.position
      + batch.missed
      + Stretch.check_one.calls.size
      - Int(Stretch.check_one failed _)

  @add_missed(batch.missed)
  @progress.position += batch.missed
  for detection in batch.detections {
    if not @may_go_on(deadline) { return false }
    @check_one(watchlist, detection, @progress.position, NewDetection {})
    @progress.position += 1
  }

  true
}

fn Stretch.check_one(
  edit self,
  watchlist: Frozen<Index>,
  detection: Detection,
  position: Int,
  purpose: any memory.Purpose,
) {
  // A detection gets one entry, unless nothing matches.
  claim if fails { identical(self, old self) }
  claim @progress == old @progress
  claim @matched == if Stretch.add called { old @matched + [position] } else { old @matched }

  claim Stretch.add.calls.size <= 1
  claim before Stretch.add(_, text) {
    if memory.for_notice returned none
        or notice.compose(watchlist, detection).size > old @max_notice_size {
      text.value == "MISSED 1\n"
    } else {
      text.value == notice.compose(watchlist, detection)
    }
  }

  claim if succeeds {
    Stretch.add returned _
      or every target in watchlist.targets { not target.matches(detection.sighting) }
  }

  text = matching.notice_for(watchlist, detection, purpose, () => {}) else return
  @add_notice(text, position)
}

fn Stretch.add_notice(edit self, take text: Frozen<Text>, position: Int) {
  @matched.push(position)
  @add(if text.size <= @max_notice_size { text } else { Frozen.of("MISSED 1\n") })
}

fn Stretch.add_missed(edit self, count: Int) {
  claim count == 0 or any Stretch.add(_, text) returned _ { text.value == "MISSED {count}\n" }

  if count != 0 { @add(Frozen.of("MISSED {count}\n")) }
}

fn Stretch.add(edit self, take text: Frozen<Text>) {
  claim identical(@texts, old @texts + [old text])

  @bytes += bytes_per_entry + text.size
  @texts.push(text)
}
