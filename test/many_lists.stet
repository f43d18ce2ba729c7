// Restarts the built broker with thousands of standing lists.
import tasks
import ./helpers/broker { check, with_broker }
import ./helpers/client { connect_observatory, open }
import ./helpers/inputs { on_equator }
import ./helpers/lists { create_for_colleagues }

// Returns how long the last astronomer's last list takes to send its next entry.
fn time_entry(number: Int) -> Duration {
  var astronomer = open("l7 {number - 1}", "u999")
  astronomer.expect_line("OK 1 {number - 1}")
  (began, id) = (Clock.monotonic(), 3_100_000 + number)
  connect_observatory().report(on_equator(7), id)
  astronomer.expect_entry(number, id, on_equator(7), "x")
  Clock.monotonic() - began
}

fn main() {
  var allowed = 3s
  with_broker("8G", () => {
    create_for_colleagues(1000, k => "x {k} 0 5\n")
    allowed = max(allowed, time_entry(1) * 3)  // for a slow machine
  })

  with_broker("8G", () => {
    taken = time_entry(2)
    check(taken <= allowed, "an entry took {taken} after a restart")
  })

  with_broker("8G", () => {
    connect_observatory().report(on_equator(7), 3_100_003)
    _ = tasks.sleep(5s)
  })

  with_broker("8G", () => {
    var astronomer = open("l7 2", "u999")
    astronomer.expect_line("OK 1 3")
    astronomer.expect_entry(3, 3_100_003, on_equator(7), "x")
  })
}
