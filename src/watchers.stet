// Runs a watcher for each standing list, passes it the list's targets and keeps its ledger.
import shared_state { SharedState, Table, Visitor }
import tasks
import ./archive { Archive }
import ./feed
import ./index { Index }
import ./ledger { Ledger }
import ./lists { Key, StandingList }
import ./state { database }
import ./told { Told }
import ./watcher

// A save that was given up on may still add a list or lose a detection, and nobody is woken for it.
const poll_time = 1s

pub const has_new_list = tasks.Notify.new()

pub shared port Shared = SharedState<Watchers>

// `offers` has the watchlists that are in memory and waiting for their watchers, by version.
// `ledgers` go by the list's id, and are here so that they outlast a watcher that's stopped.
pub type Watchers {
  running: Table<Key, Bool> = Table(),
  offers: Table<Key, (Int, Frozen<Index>)> = Table(),
  ledgers: Table<Int, Ledger> = Table(),
}

// If a watcher is stopped, this lets another take its place.
unique type Post { key: Key } cleanup vacate(key)

// Dropping this takes the watchlist back.
pub unique type Offer { key: Key, version: Int } cleanup withdraw(key, version)

fn Watchers.visit_tables(edit self, edit visitor: Visitor) {
  @running.visit(edit visitor)
  @offers.visit(edit visitor)
  @ledgers.visit(edit visitor)
}

pub fn new() -> SharedState<Watchers> { shared_state.new(Watchers {}, Watchers.visit_tables) }

// Runs until it's canceled.
pub fn run(archive: Archive) {
  tasks.workers(
    max_tasks: tasks.unlimited,
    next_post,
    post => watcher.keep_watch(archive, post.key),
  )
}

fn next_post() -> tasks.Next<Post> {
  while not tasks.is_canceled() {
    saved = database.state()
    feed.count_lost(saved.seen.accepted)
    all = saved.lists.all()
    keep_ledgers_of(Set.of(all.map(((_, list)) => list.id)))
    keys = all.map(((key, _)) => key)
    if shared_state.change(Shared, (watchers, _) => watchers.fill_one(keys)) is some(key) {
      return :ok(Post { key })
    }

    _ = has_new_list.wait(poll_time)
  }

  :done
}

fn Watchers.fill_one(edit self, keys: [Key]) -> Key? {
  key = try keys.first_where(key => not @running.has(key))
  @running.put(key, true)
  key
}

fn vacate(key: Key) {
  shared_state.change(Shared, (watchers, _) => {
    watchers.running.remove(key)
    watchers.offers.remove(key)
  })
}

// Loads every list, before anything else can take its memory. Indexing one takes more than keeping
// it, so the largest go first. Then each has at least the room that an upload once had.
pub fn load_all(archive: Archive) {
  for (key, list) in database.state().lists.all().sorted_by(((_, list)) => -list.target_count) {
    offer(key, list.version, load(archive, list)).leave()
  }
}

fn load(archive: Archive, list: StandingList) -> Frozen<Index> {
  Frozen.of(Index(archive.load_targets(list.version, list.target_count)))
}

pub fn offer(key: Key, version: Int, watchlist: Frozen<Index>) -> Offer {
  shared_state.change(Shared, (watchers, _) => watchers.offers.put(key, (version, watchlist)))
  Offer { key, version }
}

// Leaves the watchlist for its watcher.
pub fn Offer.leave(take self) { @cancel_cleanup() }

// Removes the list's offer, unless that's of a later version. Returns it if it's of this one.
fn withdraw(key: Key, version: Int) -> Frozen<Index>? {
  shared_state.change(Shared, (watchers, _) => {
    (offered, watchlist) = copy try watchers.offers.get(key)
    if offered <= version { watchers.offers.remove(key) }
    if offered == version { watchlist } else { none }
  })
}

// Returns the list's targets, from memory if they're on offer.
pub fn fetch(archive: Archive, key: Key, list: StandingList) -> Frozen<Index> {
  withdraw(key, list.version) else load(archive, list)
}

// Returns the detections that this record of a list has entries for.
pub fn told_by(list: StandingList) -> Told {
  shared_state.read(Shared, watchers => {
    watchers.ledgers.get(list.id)?.told_through(list.history.newest()) else Told()
  })
}

pub fn edit_ledger(list: StandingList, change: pure fn(edit Ledger)) {
  shared_state.change(Shared, (watchers, _) => {
    change(edit watchers.ledgers.get_or_insert(list.id, Ledger()))
  })
}

fn keep_ledgers_of(ids: Set<Int>) {
  shared_state.change(Shared, (watchers, _) => watchers.ledgers.retain((id, _) => ids.has(id)))
}
