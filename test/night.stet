// Tries uploads on the built broker once a night's detections are in its memory.
import io
import random
import tasks
import ./helpers/broker { check, with_broker }
import ./helpers/client { connect_observatory, open, subscribe }
import ./helpers/inputs { grid, notes, on_equator, pile }

fn upload_to_a_small_broker() {
  var early = subscribe(), late = subscribe()
  early.upload("grb 30 0 5\n")
  early.upload("")
  connect_observatory().report(on_equator(30), 1_000_001, 200_000)

  late.upload("grb 30 0 5\n")
  late.send("LOOKBACK 1\n")
  late.expect_notice(1_200_000, on_equator(30), "grb")
  late.expect_line("LOOKED 1")
}

fn replace_the_largest_list() {
  var astronomer = open("m 0")
  astronomer.expect_line("OK 0 0")
  targets = pile(1_000_000, 23, "200 60 1")
  for _ in 0..2 { astronomer.upload(targets) }

  connect_observatory().report(on_equator(30) + notes(500), 1_200_001, 1_000_000)
  _ = tasks.sleep(5s)
  astronomer.upload(targets)
}

// Returns how many targets an upload has room for.
fn measure_room() -> Int {
  var astronomer = subscribe()
  astronomer.send_watchlist(grid(400_000))
  astronomer.read_full_at(400_000) else panic("it wasn't refused")
}

// The broker only estimates what its detections take, so the room needn't be exactly the same.
fn expect_room(expected: Int, night: Str) {
  room = measure_room()
  check(
    (room - expected).abs() <= expected / 10,
    "there was room for {expected} targets, and for {room} after {night}",
  )
}

// A night of any length, with any notes, leaves an upload the room that it had. So do its ids,
// after a restart. More room would be wrong too, since it would come out of the feed's.
fn keep_room_through_a_night(longest_notes: Int) {
  var rng = random.new(longest_notes), at_dusk = 0
  count = (100_000 + rng.below(1_000_000)).round_up(2000)
  night = "{count} detections with notes of up to {longest_notes} bytes"
  io.remove_tree("data")
  with_broker("256M", () => {
    at_dusk = measure_room()
    for first in 0..count by 2000 {
      sighting = on_equator(30) + notes(rng.below(longest_notes + 1))
      connect_observatory().report(sighting, first, 2000)
    }

    expect_room(at_dusk, night)
  })

  with_broker("256M", () => expect_room(at_dusk, "{night}, and a restart"))
}

fn main() {
  for longest_notes in [0, 100, 1000] { keep_room_through_a_night(longest_notes) }

  io.remove_tree("data")
  with_broker("128M", upload_to_a_small_broker)
  with_broker("1G", replace_the_largest_list)
}
