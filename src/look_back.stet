// How far a look back has got. Plain subscribers and standing lists both go by this.
import ./feed
import ./protocol { LookBackCount }
import ./told { Told }

const max_batch_size = 1000

// It has gone over the feed's positions from `start` up to `next`, and stops at `end`.
pub type LookBack { start: Int, pub readonly next: Int, pub readonly end: Int }
  claim 0 <= @start <= @next <= @end

// Begins a look at the `count` detections before the position `end`.
pub fn LookBack.new(count: LookBackCount, end: Int) -> LookBack {
  require end >= 0
  claim result.end == end and result.next == result.start and end - result.start == min(count, end)

  start = max(end - count, 0)
  LookBack { start, next: start, end }
}

pub fn LookBack.is_done(self) -> Bool { @next == @end }

pub fn LookBack.reply(self) -> Text {
  proved require @is_done()

  "LOOKED {@end - @start}\n"
}

// Moves past any that the feed has dropped, and returns the next few that it holds. The batch's
// `missed` counts those that the subscriber has to be told that she missed.
pub fn LookBack.read_on(edit self, told: Told) -> feed.Batch {
  // It only moves past those that the feed has dropped, and gives the feed's own next ones.
  claim last feed.batch_from(from, _) returned given
    and from == old @next
    and @next == min(from + given.missed, @end)
    and identical(
      result.detections[..],
      given.detections[..min(given.detections.size, @end - @next)],
    )

  claim @end == old @end and result.missed == untold_count(told, max(old @next, @start), @next)
  claim @start == if old @next == old @start { @next } else { old @start }

  batch = feed.batch_from(@next, min(max_batch_size, @end - @next))
  missed = @pass_dropped(min(@next + batch.missed, @end), told)
  detections = copy batch.detections.first_items(@end - @next)
  feed.Batch { missed, next: @next + detections.size, detections }
}

spec fn untold_count(told: Told, from: Int, to: Int) -> Int {
  range_list(from, to).count(position => not told.has(position))
}

// Those that had gone before it got to its first are no part of it. A later gap is.
fn LookBack.pass_dropped(edit self, to: Int, told: Told) -> Int {
  require @next <= to <= @end

  if @next == @start { @start = to }
  var missed = 0
  for position in max(@next, @start)..to { missed += Int(not told.has(position)) }

  @next = to
  missed
}

// Moves past a detection that has been dealt with.
pub fn LookBack.step(edit self) {
  require @next < @end

  @next += 1
}
