// Which detections a standing list has entries for. It isn't saved, since a restart empties the
// feed.
//
// A save that fails may still have happened. So its detections are noted before it's made, and they
// count once the list's record has its entries.
import ./told { Told }

// `confirmed` has the detections of saves that are known to have happened. `pending` has the
// positions of the latest save's detections, and `newest` is the number that its last entry was to
// have.
pub type Ledger { confirmed: Told = Told(), pending: List<Int> = [], newest: Int = 0 }

pub fn Ledger.new() -> Ledger { Ledger {} }

// Whether a detection counts as told, for a list whose newest entry is `newest`.
spec fn Ledger.counts(self, position: Size, newest: Int) -> Bool {
  @confirmed.has(position) or (newest >= @newest and @pending.has(position))
}

// Returns the detections that are in the list's entries up to `newest`.
pub fn Ledger.told_through(self, newest: Int) -> Told {
  claim every position: Size { result.has(position) == @counts(position, newest) }

  var told = copy @confirmed
  if newest >= @newest {
    for position in @pending { told.add(position) }
  }

  told
}

// Notes a save that takes the newest entry from `from` to `to`. No earlier save may be in doubt.
pub fn Ledger.note_save(edit self, from: Int, to: Int, positions: [Int]) {
  // Until the list has its entries, the save changes nothing. Then it adds just its own positions.
  claim every position: Size {
    from >= to or @counts(position, from) == (old self).counts(position, from)
  }

  claim every position: Size {
    @counts(position, to) == ((old self).counts(position, from) or positions.has(position))
  }

  @confirmed = @told_through(from)
  @pending = copy positions
  @newest = to
}

pub fn Ledger.forget_before(edit self, position: Int) { @confirmed.forget_before(position) }

// Frees the positions of a save that's known to have happened, which take more than their bits.
pub fn Ledger.confirm_save(edit self) {
  claim every position: Size {
    @counts(position, old @newest) == (old self).counts(position, old @newest)
  }

  @note_save(@newest, @newest, [])
}

pub fn Ledger.bytes(self) -> Int { @confirmed.bytes() }
