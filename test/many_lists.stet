// Tries the built broker with thousands of standing lists.
import net
import settings
import tasks
import ./client { check, create_lists, expect_entry, expect_line, open, report, with_broker }

// Returns how long the last astronomer's last list takes to send its next entry.
fn time_entry(port: net.Port, number: Int) -> Duration {
  socket = net.connect("127.0.0.1", port)
  var astronomer = open(socket, "l7 {number - 1}", "u999")
  expect_line(edit astronomer, "OK 1 {number - 1}")
  (began, id) = (Clock.monotonic(), 3_100_000 + number)
  report(port, id, id, 7)
  expect_entry(edit astronomer, number, "{id} 61412 7 0")
  Clock.monotonic() - began
}

fn restart_with_many_lists(port: net.Port) {
  var allowed = 3s
  with_broker(port, "8G", () => {
    create_lists(port, 1000, k => "x {k} 0 5\n")
    allowed = max(allowed, time_entry(port, 1) * 3)  // for a slow machine
  })

  with_broker(port, "8G", () => {
    taken = time_entry(port, 2)
    check(taken <= allowed, "an entry took {taken} after a restart")
  })

  with_broker(port, "8G", () => {
    report(port, 3_100_003, 3_100_003, 7)
    _ = tasks.sleep(5s)
  })

  with_broker(port, "8G", () => {
    socket = net.connect("127.0.0.1", port)
    var astronomer = open(socket, "l7 2", "u999")
    expect_line(edit astronomer, "OK 1 3")
    expect_entry(edit astronomer, 3, "3100003 61412 7 0")
  })
}

fn main() {
  port = settings.port("PORT") else panic("PORT isn't set")
  restart_with_many_lists(port)
}
