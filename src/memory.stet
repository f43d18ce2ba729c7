// Shares out the process's memory, so that there's always room to accept a detection.
import runtime
import serving { Split }
import ./feed
import ./seen
import ./state { database }

const bytes_per_id = 16
const min_bytes_for_feed = 48 << 20   // for a full feed of lines up to 80 bytes long
const max_bytes_for_feed = 320 << 20  // for a full feed of the longest lines

// A notice that needs less than this is never refused.
const small_notice_bytes = 1 << 20

// Memory that's promised to one piece of work, and to no other, until this is dropped.
pub unique type Room { reservation: runtime.Reservation? }

// The most that the feed may hold.
pub fn for_feed() -> Size {
  limit = runtime.read(:memory_limit) else return max_bytes_for_feed
  (limit / 10).clamp(min_bytes_for_feed, max_bytes_for_feed)
}

// Watchlists last, so they're refused sooner than notices are. That leaves the notices some room.
pub fn for_watchlist(bytes: Size) -> Room? { set_aside(bytes, is_lasting: true) }

pub fn for_notice(bytes: Size) -> Room? {
  if bytes < small_notice_bytes { return Room { reservation: none } }
  set_aside(bytes, is_lasting: false)
}

// Returns none unless the feed and the record of ids would still have all the room that they need.
fn set_aside(bytes: Size, is_lasting: Bool) -> Room? {
  // The runtime would reserve up to `cut`, but from `large` on it refuses saves and stops tasks.
  limit = runtime.read(:memory_limit) else 0
  unusable = Split.cut.of(limit) - Split.large.of(limit)
  _kept_free = try runtime.reserve(yet_to_be_used() + unusable, is_lasting)
  Room { reservation: try runtime.reserve(bytes, is_lasting) }
}

// How much the feed and the ids may still grow. The runtime already counts what they hold.
pub fn yet_to_be_used() -> Size {
  feed.spare_bytes() + bytes_per_id * (seen.max_remembered - database.state().seen.count())
}
