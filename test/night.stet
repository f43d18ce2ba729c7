// Tries uploads on the built broker once a night's detections are in its memory.
import net
import settings
import tasks
import ./client {
  astronomer_token, expect_line, long_notes, open, report, sign_in, upload, with_broker,
}

fn upload_to_a_small_broker(port: net.Port) {
  sockets = List.filled_by(2, _ => net.connect("127.0.0.1", port))
  var early = sign_in(sockets[0], "SUBSCRIBE {astronomer_token}")
  var late = sign_in(sockets[1], "SUBSCRIBE {astronomer_token}")
  upload(edit early, "grb 30 0 5\n")
  upload(edit early, "")
  report(port, 1_000_001, 1_200_000, 30)

  upload(edit late, "grb 30 0 5\n")
  late.send("LOOKBACK 1\n")
  for line in ["MATCH 1 1200000 61412 30 0", "NEAREST grb 0.000000", "LOOKED 1"] {
    expect_line(edit late, line)
  }
}

fn replace_the_largest_list(port: net.Port) {
  socket = net.connect("127.0.0.1", port)
  var astronomer = open(socket, "m 0")
  expect_line(edit astronomer, "OK 0 0")
  targets = "{"n".repeat(23)} 200 60 1\n".repeat(1_000_000)
  for _ in 0..2 { upload(edit astronomer, targets) }

  report(port, 1_200_001, 2_200_000, 30, long_notes)
  _ = tasks.sleep(5s)
  upload(edit astronomer, targets)
}

fn main() {
  port = settings.port("PORT") else panic("PORT isn't set")
  with_broker(port, "128M", () => upload_to_a_small_broker(port))
  with_broker(port, "1G", () => replace_the_largest_list(port))
}
