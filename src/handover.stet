// Hands a standing list's targets to its watcher, from an upload or from the disk at a start.
import shared_state { SharedState, Table, Visitor }
import ./archive { Archive }
import ./index { Index }
import ./lists { Key, Lists, StandingList }
import ./state { database }

pub shared port Shared = SharedState<Offers>

// The watchlists that are in memory and waiting for their watchers, each with its version.
pub type Offers { by_list: Table<Key, (Int, Frozen<Index>)> = Table() }

// Dropping this takes the watchlist back.
pub unique type Offer { key: Key, version: Int } cleanup withdraw(key, version)

fn Offers.visit_tables(edit self, edit visitor: Visitor) { @by_list.visit(edit visitor) }

pub fn new() -> SharedState<Offers> { shared_state.new(Offers {}, Offers.visit_tables) }

// Loads every list, before anything else can take its memory. Indexing one takes more than keeping
// it, so the largest go first. Then each has at least the room that an upload once had.
pub fn load_all(archive: Archive) {
  for (key, list) in database.state().lists.all().sorted_by(((_, list)) => -list.target_count) {
    offer(key, list.version, load(archive, list)).leave()
  }
}

fn load(archive: Archive, list: StandingList) -> Frozen<Index> {
  Frozen.of(Index(archive.load_targets(list.version, list.target_count)))
}

pub fn offer(key: Key, version: Int, watchlist: Frozen<Index>) -> Offer {
  shared_state.change(Shared, (offers, _) => offers.by_list.put(key, (version, watchlist)))
  Offer { key, version }
}

// Leaves the watchlist for its watcher.
pub fn Offer.leave(take self) { @cancel_cleanup() }

// Removes the list's offer, unless that's of a later version. Returns it if it's of this one.
fn withdraw(key: Key, version: Int) -> Frozen<Index>? {
  shared_state.change(Shared, (offers, _) => {
    (offered, watchlist) = copy try offers.by_list.get(key)
    if offered <= version { offers.by_list.remove(key) }
    if offered == version { watchlist } else { none }
  })
}

// Returns the list's targets, from memory if they're on offer.
pub fn fetch(archive: Archive, key: Key, list: StandingList) -> Frozen<Index> {
  withdraw(key, list.version) else load(archive, list)
}

// Frees the targets of any list that was dropped before its watcher took them.
pub fn forget_dropped(saved: Lists) {
  shared_state.change(
    Shared,
    (offers, _) => offers.by_list.retain((key, _) => saved.get(key) is not none),
  )
}
