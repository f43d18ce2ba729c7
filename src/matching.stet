// Composes a detection's notice without holding up the other tasks.
import cores
import server/listener
import ./index { Index }
import ./memory
import ./notice
import ./protocol { Detection }

// A detection with more targets to check than this, or more matches, goes to a helper thread, so
// that it doesn't hold up the other connections.
const max_quick_checks = 20_000
const max_quick_matches = 1000

// Returns what a subscriber is to be told of a detection, or none if nothing matches. It calls
// `before_waiting` first if the work goes to a helper thread, which may take a while.
pub fn notice_for<E>(
  watchlist: Frozen<Index>,
  detection: Detection,
  purpose: any memory.Purpose,
  before_waiting: fn() fails E,
) -> Frozen<Text>? {
  // Whichever thread does the work, it's the notice from the whole watchlist. It's called missed
  // instead just if there's no memory for it.
  claim if succeeds and result is some(text) {
    text.value
      == if memory.for_notice returned none {
        "MISSED 1\n"
      } else {
        notice.compose(watchlist, detection)
      }
  }

  claim if succeeds {
    (result is none) == every target in watchlist.targets { not target.matches(detection.sighting) }
  }

  if compose_quickly(watchlist, detection) is some(text) {
    return if text.is_empty() { none } else { Frozen.of(text) }
  }

  before_waiting()
  bytes = measure_on_helper(watchlist, detection)
  if bytes == 0 { return none }
  _room = memory.for_notice(bytes, purpose) else return Frozen.of("MISSED 1\n")
  compose_on_helper(watchlist, detection)
}

// Returns none if it's a job for a helper thread. The text is empty if nothing matches.
fn compose_quickly(watchlist: Index, detection: Detection) -> Text? {
  claim if result is some(text) and not text.is_empty() {
    text == notice.compose(watchlist, detection)
  }

  claim if result is some(text) and text.is_empty() {
    every target in watchlist.targets { not target.matches(detection.sighting) }
  }

  found = try watchlist.search_up_to(detection.sighting, max_quick_checks)
  if found.is_empty() { return "" }
  if found.size > max_quick_matches { return none }
  bytes = found.sum(at => notice.memory_for(watchlist.targets[at]))
  if bytes < memory.small_notice_bytes { notice.compose(watchlist, detection) } else { none }
}

// Returns the memory that composing will take, which is 0 if nothing matches.
fn measure_on_helper(watchlist: Frozen<Index>, detection: Detection) -> Size {
  claim if succeeds {
    (result == 0) == every target in watchlist.targets { not target.matches(detection.sighting) }
  }

  cores.compute(() => notice.memory_to_compose(watchlist, detection.sighting))
    else fail listener.EndReason.draining
}

fn compose_on_helper(watchlist: Frozen<Index>, detection: Detection) -> Frozen<Text> {
  claim if succeeds { result.value == notice.compose(watchlist, detection) }

  cores.compute(() => Frozen.of(notice.compose(watchlist, detection)))
    else fail listener.EndReason.draining
}
