// Shares out the process's memory, so that there's always room to accept a detection.
import runtime

const bytes_for_ids = 16 << 20        // for a million of them
const min_bytes_for_feed = 48 << 20   // for a full feed of lines up to 80 bytes long
const max_bytes_for_feed = 320 << 20  // for a full feed of the longest lines

// The most that the feed may hold.
pub fn for_feed() -> Size {
  limit = runtime.read(:memory_limit) else return max_bytes_for_feed
  (limit / 10).clamp(min_bytes_for_feed, max_bytes_for_feed)
}

// What subscribers have to leave free for the feed and the record of ids to grow into.
pub fn for_history() -> Size { for_feed() + bytes_for_ids }
