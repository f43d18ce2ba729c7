// Gives each standing list's watcher its turns, passes it the list's targets and keeps its ledger.
// A list only has a task during its turn, since a task takes far more memory than a short list.
import shared_state { SharedState, Table, Visitor }
import tasks
import ./archive { Archive }
import ./feed
import ./index { Index }
import ./ledger { Ledger }
import ./lists { Key, StandingList }
import ./memory
import ./rota { NextTurn, Turn }
import ./state { database }
import ./told { Told }
import ./watcher { Watcher }

// Every list is called this often. A turn may have failed, or left progress unsaved. And a save
// that was given up on may still change a list or lose a detection, and nobody is woken for it.
const poll_time = 1s

// At a shutdown, the lists have this long to catch up, though each gets at least one turn.
const last_catch_up_time = 1s

// A task goes on taking turns for this long, which is quicker than starting one for each. One that
// ran for a millisecond would have to yield to the connections.
const shift_time = 500us

pub shared port Shared = SharedState<Watchers>

// `offers` has the watchlists that are in memory and waiting for their watchers, by version.
// `ledgers` go by the list's id, and are here so that they outlast a watcher that's stopped.
pub type Watchers {
  offers: Table<Key, (Int, Frozen<Index>)> = Table(),
  ledgers: Table<Int, Ledger> = Table(),
  ledger_bytes: Int = 0,  // at the last poll
}

// Dropping this takes the watchlist back.
pub unique type Offer { key: Key, version: Int } cleanup withdraw(key, version)

fn Watchers.visit_tables(edit self, edit visitor: Visitor) {
  @offers.visit(edit visitor)
  @ledgers.visit(edit visitor)
}

pub fn new() -> SharedState<Watchers> { shared_state.new(Watchers {}, Watchers.visit_tables) }

// Runs until it's canceled. Then it saves all the progress that it can, so that the next start
// doesn't call it missed.
pub fn run(archive: Archive) {
  _ = tasks.all(
    keep_polling,
    () => take_turns(wait_for_turn, watcher => watcher.keep_watch(archive)),
  )

  deadline = Clock.monotonic() + last_catch_up_time
  tasks.uncanceled(state.save_timeout, () => {
    poll()
    take_turns(begin_turn, watcher => {
      tasks.uncanceled(last_catch_up_time, () => watcher.finish(archive, deadline))
      :when_called
    })
  })
}

fn take_turns(first_turn: concurrent fn() -> Turn?, work: concurrent fn(edit Watcher) -> NextTurn) {
  tasks.workers(
    max_tasks: memory.max_turns(),
    () => if first_turn() is some(turn) { tasks.Next.ok(turn) } else { :done },
    first => {
      end = Clock.monotonic() + shift_time
      take_turn(first, work)
      while Clock.monotonic() < end and begin_turn() is some(turn) { take_turn(turn, work) }
    },
  )
}

fn take_turn(turn: Turn, work: fn(edit Watcher) -> NextTurn) {
  var watcher = turn.watcher?.value
    else Watcher.of(turn.key)
    else return rota.Shared.end_turn(turn, :when_called)
  next = work(edit watcher)
  rota.Shared.end_turn(Turn { key: turn.key, watcher: Frozen.of(watcher) }, next)
}

// Returns none if no list is due, or it's canceled.
fn begin_turn() -> Turn? {
  if not tasks.yield_now() { return none }
  rota.Shared.begin_turn(feed.end())
}

fn wait_for_turn() -> Turn? {
  while not tasks.is_canceled() {
    if begin_turn() is some(turn) { return turn }
    _ = tasks.cancel_on_wake(rota.has_called, () => feed.has_grown.wait())
  }

  none
}

fn keep_polling() {
  loop {
    tasks.isolated(poll) catch stop {
      if not tasks.is_canceled() { Log.line("couldn't call the standing lists: {stop}") }
    }

    if tasks.sleep(poll_time) is not :woke { return }
  }
}

fn poll() {
  saved = database.state()
  feed.count_lost(saved.seen.accepted)
  all = saved.lists.all()
  rota.Shared.call_all(all.map(((key, _)) => key))

  ids = Set.of(all.map(((_, list)) => list.id))
  shared_state.change(Shared, (watchers, _) => {
    watchers.offers.retain((key, _) => saved.lists.get(key) is not none)
    watchers.ledgers.retain((id, _) => ids.has(id))

    var bytes = 0
    watchers.ledgers.each((_, ledger) => { bytes += ledger.bytes() })
    watchers.ledger_bytes = bytes
  })
}

// Loads every list, before anything else can take its memory. Indexing one takes more than keeping
// it, so the largest go first. Then each has at least the room that an upload once had.
pub fn load_all(archive: Archive) {
  for (key, list) in database.state().lists.all().sorted_by(((_, list)) => -list.target_count) {
    offer(key, list.version, load(archive, list)).leave()
  }
}

fn load(archive: Archive, list: StandingList) -> Frozen<Index> {
  Frozen.of(Index(archive.load_targets(list.version, list.target_count)))
}

pub fn offer(key: Key, version: Int, watchlist: Frozen<Index>) -> Offer {
  shared_state.change(Shared, (watchers, _) => watchers.offers.put(key, (version, watchlist)))
  Offer { key, version }
}

// Leaves the watchlist for its watcher.
pub fn Offer.leave(take self) { @cancel_cleanup() }

// Removes the list's offer, unless that's of a later version. Returns it if it's of this one.
fn withdraw(key: Key, version: Int) -> Frozen<Index>? {
  shared_state.change(Shared, (watchers, _) => {
    (offered, watchlist) = copy try watchers.offers.get(key)
    if offered <= version { watchers.offers.remove(key) }
    if offered == version { watchlist } else { none }
  })
}

// Returns the list's targets, from memory if they're on offer.
pub fn fetch(archive: Archive, key: Key, list: StandingList) -> Frozen<Index> {
  withdraw(key, list.version) else load(archive, list)
}

// Returns the detections that this record of a list has entries for.
pub fn told_by(list: StandingList) -> Told {
  shared_state.read(Shared, watchers => {
    watchers.ledgers.get(list.id)?.told_through(list.history.newest()) else Told()
  })
}

pub fn edit_ledger(list: StandingList, change: pure fn(edit Ledger)) {
  shared_state.change(Shared, (watchers, _) => {
    change(edit watchers.ledgers.get_or_insert(list.id, Ledger()))
  })
}

pub fn ledger_bytes() -> Int { shared_state.read(Shared, watchers => watchers.ledger_bytes) }
