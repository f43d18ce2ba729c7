// Composes a detection's notice without holding up the other tasks. It's empty if nothing matches.
import cores
import server/listener
import ./index { Index }
import ./memory
import ./notice
import ./protocol { Detection }

// A detection with more targets to check than this, or more matches, goes to a helper thread, so
// that it doesn't hold up the other connections.
const max_quick_checks = 20_000
const max_quick_matches = 1000

// Returns none if it's a job for `compose_on_helper`.
pub fn compose_quickly(watchlist: Index, detection: Detection) -> Text? {
  claim if result is some(text) and not text.is_empty() {
    text == notice.compose(watchlist, detection)
  }

  claim if result is some(text) and text.is_empty() {
    every target in watchlist.targets { not target.matches(detection.sighting) }
  }

  found = try watchlist.search_up_to(detection.sighting, max_quick_checks)
  if found.is_empty() { return "" }
  if found.size > max_quick_matches { return none }
  bytes = found.sum(at => notice.memory_for(watchlist.targets[at]))
  if bytes < memory.small_notice_bytes { notice.compose(watchlist, detection) } else { none }
}

// Returns none if there's no memory for the notice.
pub fn compose_on_helper(
  watchlist: Frozen<Index>,
  detection: Detection,
  purpose: memory.Purpose,
) -> Frozen<Text>? {
  claim if succeeds { (result is none) == (memory.for_notice returned none) }
  claim if succeeds and result is some(text) { text.value == notice.compose(watchlist, detection) }
  claim if succeeds and result is some(text) and text.is_empty() {
    every target in watchlist.targets { not target.matches(detection.sighting) }
  }

  bytes = cores.compute(() => notice.memory_to_compose(watchlist, detection.sighting))
    else fail listener.EndReason.draining
  if bytes == 0 { return Frozen.of("") }

  _room = try memory.for_notice(bytes, purpose)
  cores.compute(() => Frozen.of(notice.compose(watchlist, detection)))
    else fail listener.EndReason.draining
}
