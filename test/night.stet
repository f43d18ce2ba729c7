// Tries uploads on the built broker once a night's detections are in its memory.
import io
import net
import random
import settings
import tasks
import ./client {
  astronomer_token, check, expect_line, long_notes, open, read_line, report, sign_in, upload,
  upload_grid, with_broker,
}

fn upload_to_a_small_broker(port: net.Port) {
  sockets = List.filled_by(2, _ => net.connect("127.0.0.1", port))
  var early = sign_in(sockets[0], "SUBSCRIBE {astronomer_token}")
  var late = sign_in(sockets[1], "SUBSCRIBE {astronomer_token}")
  upload(edit early, "grb 30 0 5\n")
  upload(edit early, "")
  report(port, 1_000_001, 1_200_000, 30)

  upload(edit late, "grb 30 0 5\n")
  late.send("LOOKBACK 1\n")
  for line in ["MATCH 1 1200000 61412 30 0", "NEAREST grb 0.000000", "LOOKED 1"] {
    expect_line(edit late, line)
  }
}

fn replace_the_largest_list(port: net.Port) {
  socket = net.connect("127.0.0.1", port)
  var astronomer = open(socket, "m 0")
  expect_line(edit astronomer, "OK 0 0")
  targets = "{"n".repeat(23)} 200 60 1\n".repeat(1_000_000)
  for _ in 0..2 { upload(edit astronomer, targets) }

  report(port, 1_200_001, 2_200_000, 30, long_notes)
  _ = tasks.sleep(5s)
  upload(edit astronomer, targets)
}

// Returns how many targets an upload has room for.
fn measure_room(port: net.Port) -> Int {
  socket = net.connect("127.0.0.1", port)
  var astronomer = sign_in(socket, "SUBSCRIBE {astronomer_token}")
  upload_grid(edit astronomer, 400_000)
  read_line(edit astronomer).strip_prefix("ERR full ")?.to_int() else panic("it wasn't refused")
}

// The broker only estimates what its detections take, so the room needn't be exactly the same.
fn expect_room(port: net.Port, expected: Int, night: Str) {
  room = measure_room(port)
  check(
    (room - expected).abs() <= expected / 10,
    "there was room for {expected} targets, and for {room} after {night}",
  )
}

// A night of any length, with any notes, leaves an upload the room that it had. So do its ids,
// after a restart. More room would be wrong too, since it would come out of the feed's.
fn keep_room_through_a_night(port: net.Port, longest_notes: Int) {
  var rng = random.new(longest_notes), at_dusk = 0
  count = 100_000 + rng.below(1_000_000)
  night = "{count} detections with notes of up to {longest_notes} bytes"
  io.remove_tree("data")
  with_broker(port, "256M", () => {
    at_dusk = measure_room(port)
    for first in 0..count by 2000 {
      report(port, first, first + 1999, 30, " " + "n".repeat(rng.below(longest_notes + 1)))
    }

    expect_room(port, at_dusk, night)
  })

  with_broker(port, "256M", () => expect_room(port, at_dusk, "{night}, and a restart"))
}

fn main() {
  port = settings.port("PORT") else panic("PORT isn't set")
  for longest_notes in [0, 100, 1000] { keep_room_through_a_night(port, longest_notes) }

  io.remove_tree("data")
  with_broker(port, "128M", () => upload_to_a_small_broker(port))
  with_broker(port, "1G", () => replace_the_largest_list(port))
}
