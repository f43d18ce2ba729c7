// Sees to what nobody is woken for, once a second.
import tasks
import ./feed
import ./handover
import ./ledgers
import ./rota
import ./state { database }

const poll_time = 1s

// Runs until it's canceled.
pub fn run() {
  loop {
    tasks.isolated(() => {
      recheck_lists()
      update_memory()
    }) catch stop {
      if not tasks.is_canceled() { Log.line("couldn't call the standing lists: {stop}") }
    }

    if tasks.sleep(poll_time) is not :woke { return }
  }
}

// Calls every list for a turn. Its last may have failed, or left progress unsaved. And a save that
// was given up on may still have changed a list, or lost a detection that each list has to count.
pub fn recheck_lists() {
  saved = database.state()
  feed.count_lost(saved.seen.accepted)
  rota.Shared.call_all(saved.lists.keys())
}

// Frees what dropped lists have left in memory, and measures the ledgers that remain.
fn update_memory() {
  saved = database.state()
  handover.forget_dropped(saved.lists)
  ledgers.forget_dropped(saved.lists)
  ledgers.measure()
}
