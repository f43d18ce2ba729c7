// Tries the built broker with a plain watchlist of a million targets.
import ./helpers/broker { check, with_broker }
import ./helpers/client { connect_observatory, subscribe }
import ./helpers/inputs { grid, grid_place, night_size, pile }

// Reports a detection at every fourth target. One astronomer reads as they come. The other stalls
// until the end, so it has to be told how many it missed.
fn run_night() {
  var observatory = connect_observatory(), awake = subscribe(), stalled = subscribe()
  awake.upload(grid(1_000_000))
  awake.send_watchlist(grid(1_000_001))
  awake.expect_line("ERR too_many_targets 1000001")
  stalled.upload(pile(1, 900, "0 90 324000") + pile(1, 900, "0 -90 324000"))

  for first in 0..night_size by 1000 {
    sightings = List.filled_by(1000, i => "61412.25 {grid_place(4 * (first + i))} band=r")
    observatory.send(List.filled_by(1000, i => "{first + i} {sightings[i]}\n").join(""))
    for i, sighting in sightings {
      observatory.expect_line("OK {first + i}")
      awake.expect_notice(first + i, sighting, "star-{4 * (first + i)}")
    }
  }

  var next = 0, missed = 0
  while next < night_size {
    line = stalled.read_line()
    if line.strip_prefix("MISSED ") is some(count) {
      gap = count.to_int() else panic("that's not a count")
      missed += gap
      next += gap
    } else {
      check(line.starts_with("MATCH 1 {next} "), "expected detection {next}, but got `{line}`")
      _ = stalled.read_line()
      next += 1
    }
  }

  check(next == night_size and 0 < missed <= night_size - 200_000, "{missed} of {next} were missed")
}

// A watchlist that doesn't fit in memory is refused, and the old one stays.
fn run_short_of_memory() {
  var observatory = connect_observatory(), astronomer = subscribe()
  astronomer.upload(grid(1))
  astronomer.send_watchlist(grid(1_000_000))
  check(astronomer.read_full_at(1_000_000) is not none, "the upload wasn't refused")

  sighting = "61412.25 {grid_place(0)}"
  observatory.send("0 {sighting}\n{night_size} {sighting}\n")
  observatory.expect_line("DUPLICATE 0")
  astronomer.expect_notice(night_size, sighting, "star-0")
}

fn main() {
  with_broker("1000000000", run_night)
  with_broker("250000000", run_short_of_memory)
}
