// Tries the built broker, short of memory, with bursts that many standing lists match.
import net
import settings
import tasks
import ./client {
  colleague, create_lists, expect_entry, expect_line, long_notes, observatory_token, open, sign_in,
  token_of, upload, wait_for_list, with_broker,
}

// The detections from 1 to `count`, all at RA 10, Dec 0.
type Burst { count: Int, notes: Text }

fn Burst.line(self, id: Int) -> Text { "{id} 61412 10 0{@notes}" }

// The observatory gets an OK for each, and a plain subscriber gets each notice.
fn Burst.report(self, port: net.Port) {
  sockets = List.filled_by(2, _ => net.connect("127.0.0.1", port))
  var observatory = sign_in(sockets[0], "PUBLISH {observatory_token}")
  var bo = sign_in(sockets[1], "SUBSCRIBE {token_of("bo")}")
  upload(edit bo, "x 10 0 5\n")
  for ids in List.filled_by(@count, i => i + 1).chunks(500) {
    observatory.send(ids.map(id => "{@line(id)}\n").join(""))
    for id in ids {
      expect_line(edit observatory, "OK {id}")
      expect_line(edit bo, "MATCH 1 {@line(id)}")
      expect_line(edit bo, "NEAREST x 0.000000")
    }

    _ = tasks.sleep(100ms)
  }
}

fn burst_on_800_lists(port: net.Port) {
  burst = Burst { count: 5000, notes: long_notes }
  create_lists(port, 100, _ => "x 10 0 5\n")
  burst.report(port)
  for n in 0..800 {
    wait_for_list(port, "LIST l{n % 8} 1 0 5000", colleague(n / 8))
  }

  for n in [0, 401, 799] {
    socket = net.connect("127.0.0.1", port)
    var astronomer = open(socket, "l{n % 8} 0", colleague(n / 8))
    expect_line(edit astronomer, "OK 1 5000")
    for id in 1..=5000 { expect_entry(edit astronomer, id, burst.line(id)) }
  }
}

fn main() {
  port = settings.port("PORT") else panic("PORT isn't set")
  with_broker(port, "256M", () => burst_on_800_lists(port))
}
