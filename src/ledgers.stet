// Each standing list has a ledger of the detections that it has entries for. It isn't saved, since
// a restart empties the feed.
//
// A save that fails may still have happened. So its detections are noted before it's made, and they
// count once the list's record has its entries.
import shared_state { SharedState, Table, Visitor }
import ./lists { Lists, StandingList }
import ./told { Told }

pub shared port Shared = SharedState<Ledgers>

// They go by the list's id, and are kept here so that they outlast a watcher that's stopped.
pub type Ledgers { by_list: Table<Int, Ledger> = Table(), measured_bytes: Int = 0 }

// `confirmed` has the detections of saves that are known to have happened. `pending` has the
// positions of the latest save's detections, and `newest` is the number that its last entry was to
// have.
pub type Ledger { confirmed: Told = Told(), pending: List<Int> = [], newest: Int = 0 }

pub fn Ledger.new() -> Ledger { Ledger {} }

// Whether a detection counts as told, for a list whose newest entry is `newest`.
spec fn Ledger.counts(self, position: Size, newest: Int) -> Bool {
  @confirmed.has(position) or (newest >= @newest and @pending.has(position))
}

// Returns the detections that are in the list's entries up to `newest`.
fn Ledger.told_through(self, newest: Int) -> Told {
  claim every position: Size { result.has(position) == @counts(position, newest) }

  var told = copy @confirmed
  if newest >= @newest {
    for position in @pending { told.add(position) }
  }

  told
}

// Notes a save that takes the newest entry from `from` to `to`. No earlier save may be in doubt.
pub fn Ledger.note_save(edit self, from: Int, to: Int, positions: [Int]) {
  // Until the list has its entries, the save changes nothing. Then it adds just its own positions.
  claim every position: Size {
    from >= to or @counts(position, from) == (old self).counts(position, from)
  }

  claim every position: Size {
    @counts(position, to) == ((old self).counts(position, from) or positions.has(position))
  }

  @confirmed = @told_through(from)
  @pending = copy positions
  @newest = to
}

pub fn Ledger.forget_before(edit self, position: Int) { @confirmed.forget_before(position) }

// Frees the positions of a save that's known to have happened, which take more than their bits.
pub fn Ledger.confirm_save(edit self) {
  claim every position: Size {
    @counts(position, old @newest) == (old self).counts(position, old @newest)
  }

  @note_save(@newest, @newest, [])
}

fn Ledgers.visit_tables(edit self, edit visitor: Visitor) { @by_list.visit(edit visitor) }

pub fn new() -> SharedState<Ledgers> { shared_state.new(Ledgers {}, Ledgers.visit_tables) }

// Returns the detections that this record of a list has entries for.
pub fn told_by(list: StandingList) -> Told {
  shared_state.read(Shared, ledgers => {
    ledgers.by_list.get(list.id)?.told_through(list.history.newest()) else Told()
  })
}

pub fn update(list: StandingList, change: pure fn(edit Ledger)) {
  shared_state.change(Shared, (ledgers, _) => {
    change(edit ledgers.by_list.get_or_insert(list.id, Ledger()))
  })
}

pub fn forget_dropped(saved: Lists) {
  ids = saved.ids()
  shared_state.change(Shared, (ledgers, _) => ledgers.by_list.retain((id, _) => ids.has(id)))
}

// Totals the memory that they take. Each line of an upload asks for that, so it's kept.
pub fn measure() {
  shared_state.change(Shared, (ledgers, _) => {
    var bytes = 0
    ledgers.by_list.each((_, ledger) => { bytes += ledger.confirmed.bytes() })
    ledgers.measured_bytes = bytes
  })
}

pub fn measured_bytes() -> Int { shared_state.read(Shared, ledgers => ledgers.measured_bytes) }
