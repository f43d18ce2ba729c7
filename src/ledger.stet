// Which detections a standing list has entries for. It isn't saved, since a restart empties the
// feed.
//
// A save that fails may still have happened. So its detections are noted before it's made, and they
// count once the list's record has its entries.
import ./told { Told }

// `pending` has the positions of the latest save's detections, and `newest` is the number that its
// last entry was to have.
pub type Ledger { settled: Told = Told(), pending: List<Int> = [], newest: Int = 0 }

pub fn Ledger.new() -> Ledger { Ledger {} }

// Returns the detections that are in the list's entries up to `newest`.
pub fn Ledger.told_through(self, newest: Int) -> Told {
  var told = copy @settled
  if newest >= @newest {
    for position in @pending { told.add(position) }
  }

  told
}

// Notes a save that takes the newest entry from `from` to `to`. No earlier save may be in doubt.
pub fn Ledger.note_save(edit self, from: Int, to: Int, positions: [Int]) {
  @settled = @told_through(from)
  @pending = copy positions
  @newest = to
}

pub fn Ledger.forget_before(edit self, position: Int) { @settled.forget_before(position) }
