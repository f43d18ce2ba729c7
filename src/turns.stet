// Gives each standing list's watcher its turns.
// A list only has a task during its turn, since a task takes far more memory than a short list.
import tasks
import ./archive { Archive }
import ./feed
import ./memory
import ./poller
import ./rota { NextTurn, Turn }
import ./state
import ./watcher { Watcher }

// At a shutdown, the lists have this long to catch up, though each gets at least one turn.
const last_catch_up_time = 1s

// A task goes on taking turns for this long, which is quicker than starting one for each. One that
// ran for a millisecond would have to yield to the connections.
const shift_time = 500us

// Runs until it's canceled. Then it saves all the progress that it can, so that the next start
// doesn't call it missed.
pub fn run(archive: Archive) {
  take_turns(wait_for_turn, watcher => watcher.keep_watch(archive))

  deadline = Clock.monotonic() + last_catch_up_time
  tasks.uncanceled(state.save_timeout, () => {
    poller.recheck_lists()
    take_turns(begin_turn, watcher => {
      tasks.uncanceled(last_catch_up_time, () => watcher.finish(archive, deadline))
      :when_called
    })
  })
}

fn take_turns(first_turn: concurrent fn() -> Turn?, work: concurrent fn(edit Watcher) -> NextTurn) {
  tasks.workers(
    max_tasks: memory.max_turns(),
    () => if first_turn() is some(turn) { tasks.Next.ok(turn) } else { :done },
    first => {
      end = Clock.monotonic() + shift_time
      take_turn(first, work)
      while Clock.monotonic() < end and begin_turn() is some(turn) { take_turn(turn, work) }
    },
  )
}

fn take_turn(turn: Turn, work: fn(edit Watcher) -> NextTurn) {
  var watcher = turn.watcher?.value
    else Watcher.of(turn.key)
    else return rota.Shared.end_turn(turn, :when_called)
  next = work(edit watcher)
  rota.Shared.end_turn(Turn { key: turn.key, watcher: Frozen.of(watcher) }, next)
}

// Returns none if no list is due, or it's canceled.
fn begin_turn() -> Turn? {
  if not tasks.yield_now() { return none }
  rota.Shared.begin_turn(feed.end())
}

fn wait_for_turn() -> Turn? {
  while not tasks.is_canceled() {
    if begin_turn() is some(turn) { return turn }
    _ = tasks.cancel_on_wake(rota.has_called, () => feed.has_grown.wait())
  }

  none
}
