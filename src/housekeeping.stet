// Opens, lists and drops an astronomer's standing lists.
import error
import tasks
import server/listener
import server/slots
import ./feed
import ./lists { Key }
import ./protocol { Goodbye }
import ./seats { Seat }
import ./state { database }

// Runs `work` while none of her other connections is changing her lists, so that what it finds of
// her seats still holds once its change has been saved.
pub fn in_turn<T: Owned>(owner: Str, work: fn() -> T fails Goodbye | error.Error) -> T
    fails Goodbye | listener.EndReason {
  outcome = slots.run_when_free(
    "lists of {owner}",
    () => 1,
    state.save_timeout,
    work,
  ) catch error.Error(e) {
    Log.line("couldn't save a change to a standing list: {e}")
    fail Goodbye.down
  }

  if take outcome is some(value) { return value }
  if tasks.is_canceled() { fail listener.EndReason.draining }
  fail Goodbye.down
}

// Returns the list's one seat. Its old connection is only dismissed if the opening succeeds.
pub fn open(key: Key, last: Size) -> Seat {
  in_turn(key.owner, () => {
    if database.state().lists.refusal(key, last) is some(reason) { fail reason }
    seat = seats.reserve(key.owner, key.name) else fail Goodbye.too_many_connections
    start = feed.progress()
    if state.change_lists(key, saved => saved.open(key, last, start)) is some(reason) {
      fail reason
    }

    seat.take_over(key)
    seat
  })
}

// Returns the reply to LISTS.
pub fn describe_lists(owner: Str) -> Text {
  lines = database.state().lists.owned_by(owner).map(((name, list)) => {
    "LIST {name} {list.target_count} {list.last} {list.history.newest()}\n"
  })

  "LISTS {lines.size}\n{lines.join("")}"
}

// Returns the reply to DROP.
pub fn drop(key: Key) -> Text {
  in_turn(key.owner, () => {
    if seats.is_open(key) { return "ERR in_use\n" }
    if not state.change_lists(key, frees_room: true, saved => saved.drop(key)) {
      return "ERR no_list\n"
    }

    "DROPPED {key.name}\n"
  })
}
