// Gives each standing list's watcher its turns.
// A list only has a task during its turn, since a task takes far more memory than a short list.
import tasks
import ./archive { Archive }
import ./feed
import ./handover
import ./ledgers
import ./memory
import ./rota { NextTurn, Turn }
import ./state { database }
import ./watcher { Watcher }

// Every list is called this often. A turn may have failed, or left progress unsaved. And a save
// that was given up on may still change a list or lose a detection, and nobody is woken for it.
const poll_time = 1s

// At a shutdown, the lists have this long to catch up, though each gets at least one turn.
const last_catch_up_time = 1s

// A task goes on taking turns for this long, which is quicker than starting one for each. One that
// ran for a millisecond would have to yield to the connections.
const shift_time = 500us

// Runs until it's canceled. Then it saves all the progress that it can, so that the next start
// doesn't call it missed.
pub fn run(archive: Archive) {
  _ = tasks.all(
    keep_polling,
    () => take_turns(wait_for_turn, watcher => watcher.keep_watch(archive)),
  )

  deadline = Clock.monotonic() + last_catch_up_time
  tasks.uncanceled(state.save_timeout, () => {
    poll()
    take_turns(begin_turn, watcher => {
      tasks.uncanceled(last_catch_up_time, () => watcher.finish(archive, deadline))
      :when_called
    })
  })
}

fn take_turns(first_turn: concurrent fn() -> Turn?, work: concurrent fn(edit Watcher) -> NextTurn) {
  tasks.workers(
    max_tasks: memory.max_turns(),
    () => if first_turn() is some(turn) { tasks.Next.ok(turn) } else { :done },
    first => {
      end = Clock.monotonic() + shift_time
      take_turn(first, work)
      while Clock.monotonic() < end and begin_turn() is some(turn) { take_turn(turn, work) }
    },
  )
}

fn take_turn(turn: Turn, work: fn(edit Watcher) -> NextTurn) {
  var watcher = turn.watcher?.value
    else Watcher.of(turn.key)
    else return rota.Shared.end_turn(turn, :when_called)
  next = work(edit watcher)
  rota.Shared.end_turn(Turn { key: turn.key, watcher: Frozen.of(watcher) }, next)
}

// Returns none if no list is due, or it's canceled.
fn begin_turn() -> Turn? {
  if not tasks.yield_now() { return none }
  rota.Shared.begin_turn(feed.end())
}

fn wait_for_turn() -> Turn? {
  while not tasks.is_canceled() {
    if begin_turn() is some(turn) { return turn }
    _ = tasks.cancel_on_wake(rota.has_called, () => feed.has_grown.wait())
  }

  none
}

fn keep_polling() {
  loop {
    tasks.isolated(poll) catch stop {
      if not tasks.is_canceled() { Log.line("couldn't call the standing lists: {stop}") }
    }

    if tasks.sleep(poll_time) is not :woke { return }
  }
}

fn poll() {
  saved = database.state()
  feed.count_lost(saved.seen.accepted)
  all = saved.lists.all()
  rota.Shared.call_all(all.map(((key, _)) => key))
  handover.forget_dropped(saved.lists)
  ledgers.forget_dropped(all.map(((_, list)) => list))
  ledgers.measure()
}
