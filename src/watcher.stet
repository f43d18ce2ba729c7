// Keeps watch for one standing list, whether or not she's connected.
//
// Each turn starts from the list's saved record, and saves its entries and its progress in one
// change. If that fails, or the list has been replaced meanwhile, the turn's work is just dropped.
// So a detection is in one entry at most, and none is passed over.
//
// While she's looking back, every other turn goes to that, and its entries are saved the same way.
import tasks
import ./archive { Archive }
import ./feed
import ./handover
import ./index { Index }
import ./ledgers { Ledger }
import ./lists { Key, Lists, StandingList }
import ./loans { Borrower }
import ./look_back { LookBack }
import ./progress { Progress }
import ./rota { NextTurn }
import ./seats { Request }
import ./state
import ./stretch { Stretch }

const turn_time = 100ms

// Progress that made no entries is only saved this often.
const checkpoint_time = 1s

// `basis` is the record that the last turn started from, and `progress` may be ahead of it.
// `is_basis_certain` is false while an earlier save may yet turn out to have happened.
pub type Watcher {
  key: Key,
  basis: StandingList,
  progress: Progress,
  watchlist: Frozen<Index>? = none,
  next_checkpoint: MonotonicTime,
  is_basis_certain: Bool = false,
  has_just_looked: Bool = false,
}

// Returns none if the list has been dropped.
pub fn Watcher.of(key: Key) -> Watcher? {
  basis = try lists.find(key)
  Watcher { key, basis, progress: basis.progress, next_checkpoint: Clock.monotonic() }
}

pub fn Watcher.keep_watch(edit self, archive: Archive) -> NextTurn {
  list = lists.find(@key) else {
    @watchlist = none
    return :when_called
  }

  if not @try_turn(archive, list, is_urgent: list.draft is not none) { return :when_called }
  has_news = lists.find(@key) != @basis or seats.request_for(@key) is not none
  if has_news or feed.end() > @progress.position { :now } else { :when_feed_grows }
}

// Catches up and saves its progress, for at least one turn.
pub fn Watcher.finish(edit self, archive: Archive, deadline: MonotonicTime) {
  while lists.find(@key) is some(list) and not list.progress.covers(feed.progress()) {
    if not @try_turn(archive, list, is_urgent: true) or Clock.monotonic() >= deadline { return }
  }
}

// Returns false if the disk let it down.
fn Watcher.try_turn(edit self, archive: Archive, list: StandingList, is_urgent: Bool) -> Bool {
  @take_turn(archive, list, is_urgent) catch e {
    // The files of a list that has been dropped or replaced may well have gone.
    if lists.find(@key)?.version != list.version { return true }
    Log.line("couldn't keep watch for a standing list: {e}")
    seats.dismiss(@key, :down)
    return false
  }

  true
}

fn Watcher.take_turn(edit self, archive: Archive, list: StandingList, is_urgent: Bool) {
  // This is read before any wait, so that it goes with these targets and not an earlier upload's.
  request = seats.request_for(@key)
  if list.version != @basis.version { @watchlist = none }
  if not list.is_level_with(@basis) { @progress = list.progress }
  @basis = list
  watchlist = @watchlist else handover.fetch(archive, @key, list)
  @watchlist = watchlist

  deadline = Clock.monotonic() + turn_time
  if request is some(asked) and @should_look_back(asked.look) {
    @has_just_looked = true
    return @look_back(archive, watchlist, asked, deadline)
  }

  @has_just_looked = false
  checked = stretch.check(watchlist, @progress, archive.limits.max_bytes, deadline)
  if checked.texts.is_empty() {
    @progress = checked.progress
    if @progress == list.progress { return }
    if not is_urgent and Clock.monotonic() < @next_checkpoint { return }
  }

  _ = tasks.uncanceled(state.save_timeout, () => @save(archive, checked, request?.look))
  @next_checkpoint = Clock.monotonic() + checkpoint_time
}

// Whether this turn goes to the look back. The list catches up first, so that it can't later come
// to a detection that the look back has sent.
fn Watcher.should_look_back(self, look: LookBack) -> Bool {
  not @has_just_looked and @progress.skip_lost(feed.progress()).position >= look.end
}

fn Watcher.look_back(
  edit self,
  archive: Archive,
  watchlist: Frozen<Index>,
  request: Request,
  deadline: MonotonicTime,
) {
  borrower = Borrower()  // for the memory of large notices, until they've been saved
  var look = request.look
  told = ledgers.told_by(@basis)
  found = stretch.look_back(
    watchlist,
    @progress,
    edit look,
    told,
    borrower,
    archive.limits.max_bytes,
    deadline,
  )
  if found.texts.is_empty()
      or tasks.uncanceled(state.save_timeout, () => @save(archive, found, request.look)) {
    seats.update_request(@key, Request { ..request, look })
  }
}

// Returns false if the record was out of date. `look` is any look back, as the turn found it.
fn Watcher.save(edit self, archive: Archive, checked: Stretch, look: LookBack?) -> Bool {
  // A record only names entries that have been written, together with the progress that made them.
  claim before Lists.record(_, _, _, progress, history) {
    progress == checked.progress
      and any Archive.append(_, _, from, texts) returned extended {
        from == old @basis.history and identical(texts, checked.texts) and extended == history
      }
  }

  // Their detections are in the ledger by then, under the numbers that those entries have.
  claim before Lists.record(_, _, _, _, history) {
    any Ledger.note_save(_, from, to, positions) returned _ {
      from == (old @basis).history.newest()
        and to == history.newest()
        and positions == checked.matched
    }
  }

  (key, basis) = (copy @key, copy @basis)

  // If an earlier save did happen, the segment has entries that mustn't be overwritten.
  if not @is_basis_certain
      and not state.change_lists(key, saved => saved.make_certain(key, basis)) {
    return false
  }

  @is_basis_certain = false
  history = archive.append(basis.id, basis.history, checked.texts)

  // A look back may yet have to count some that the feed has dropped.
  oldest_needed = if look is some(going) { min(going.next, feed.first()) } else { feed.first() }
  ledgers.update(basis, ledger => {
    ledger.note_save(basis.history.newest(), history.newest(), checked.matched)
    ledger.forget_before(oldest_needed)
  })

  progress = checked.progress
  @is_basis_certain = state.change_lists(key, saved => saved.record(key, basis, progress, history))
  if @is_basis_certain and not checked.matched.is_empty() {
    ledgers.update(basis, ledger => ledger.confirm_save())
  }

  @is_basis_certain
}
