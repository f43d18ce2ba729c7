// Shares out the process's memory, so that there's always room to accept a detection.
import runtime
import serving { Split }
import tasks
import ./feed
import ./ledgers
import ./loans { Borrower }
import ./seen
import ./state { database }

const bytes_per_id = 16
const min_bytes_for_feed = 48 << 20   // for a full feed of lines up to 80 bytes long
const max_bytes_for_feed = 320 << 20  // for a full feed of the longest lines

const bytes_per_ledger = 28 << 10  // for a bit for each detection in a full feed
const bytes_per_turn = 512 << 10   // for the entries that a standing list is saving

// A notice that needs less than this is never refused.
pub const small_notice_bytes = 1 << 20

// Work that's waiting for room looks again this often.
const retry_time = 20ms

// Who a large notice is for, which decides what happens when there's no room for it. A new
// detection takes precedence. A look back, which is a `Borrower`, gives way.
pub trait Purpose {
  type Failure
  find_room(self, bytes: Size) -> Room? fails Self.Failure
}

pub data NewDetection {}

// A look back has to leave this detection for now, and come back to it in a later turn.
pub data MustGiveWay {}

pub NewDetection is Purpose {
  fn find_room(self, bytes: Size) -> Room? fails nothing {
    take_precedence(bytes, is_lasting: false)
  }
}

pub Borrower is Purpose {
  fn find_room(self, bytes: Size) -> Room? fails MustGiveWay { lend(self, bytes) }
}

// Memory that's promised to one piece of work, and to no other, until this is dropped.
pub unique type Room { reservation: runtime.Reservation? }

// The most that the feed may hold.
pub fn for_feed() -> Size {
  limit = runtime.read(:memory_limit) else return max_bytes_for_feed
  (limit / 10).clamp(min_bytes_for_feed, max_bytes_for_feed)
}

// How many standing lists may have their turns at once. The rest wait, and hold no entries.
pub fn max_turns() -> Int {
  limit = runtime.read(:memory_limit) else return tasks.unlimited
  for_turns(limit).ceil_div(bytes_per_turn)
}

fn for_turns(limit: Int) -> Int { limit / 32 }

// Watchlists last, so the runtime refuses them a sixteenth of the limit sooner than notices. That
// leaves room for the turns, and some for the notices.
pub fn for_watchlist(bytes: Size) -> Room? { take_precedence(bytes, is_lasting: true) }

pub fn for_notice(bytes: Size, purpose: any Purpose) -> Room? {
  if bytes < small_notice_bytes { Room { reservation: none } } else { purpose.find_room(bytes) }
}

// If there's no room, this waits for any that look backs have borrowed.
fn take_precedence(bytes: Size, is_lasting: Bool) -> Room? {
  loop {
    if set_aside(bytes, is_lasting) is some(room) { return room }
    if not loans.Shared.recall(Clock.monotonic()) or tasks.sleep(retry_time) is not :woke {
      return none
    }
  }
}

// A look back only joins others if that leaves as much room as they'd have between them, since a
// reader who stalls keeps her notice.
fn lend(borrower: Borrower, bytes: Size) -> Room? fails MustGiveWay {
  lent = loans.Shared.lent_to_others()
  if loans.Shared.is_recalled(Clock.monotonic())
      or (lent > 0 and set_aside(lent + 2 * bytes, is_lasting: false) is none) {
    _ = tasks.sleep(retry_time)
    fail MustGiveWay {}
  }

  room = try set_aside(bytes, is_lasting: false)
  borrower.borrow(bytes)
  room
}

// Returns none unless a night's detections would still have all the room that they need.
fn set_aside(bytes: Size, is_lasting: Bool) -> Room? {
  // The runtime would reserve up to `cut`, but from `large` on it refuses saves and stops tasks.
  limit = runtime.read(:memory_limit) else 0
  unusable = Split.cut.of(limit) - Split.large.of(limit)
  turns = if is_lasting { 0 } else { for_turns(limit) }
  _kept_free = try runtime.reserve(yet_to_be_used() + turns + unusable, is_lasting)
  Room { reservation: try runtime.reserve(bytes, is_lasting) }
}

// How much the feed, the ids and the ledgers may still grow. The runtime counts what they hold.
pub fn yet_to_be_used() -> Size {
  saved = database.state()
  for_ids = bytes_per_id * (seen.max_remembered - saved.seen.count())

  // A dropped list's ledger is held for up to a second.
  for_ledgers = max(bytes_per_ledger * saved.lists.count() - ledgers.measured_bytes(), 0)
  feed.spare_bytes() + for_ids + for_ledgers
}
