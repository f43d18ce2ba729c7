// Tries the built broker, short of memory, with large look backs beside another's large notices.
import net
import settings
import tasks
import server/listener
import ./client { expect_line, report, sign_in, token_of, upload, with_broker }

// Lines for targets that are all at one RA, and Dec 0.
fn pile(count: Int, name_size: Int, ra: Int) -> Text {
  "{"x".repeat(name_size)} {ra} 0 5\n".repeat(count)
}

// Reads and drops all that comes, until it's canceled.
fn keep_reading(edit astronomer: listener.Connection) {
  loop {
    _ = astronomer.read_exact(50_000) catch e {
      if tasks.is_canceled() { return }
      fail e
    }
  }
}

fn look_back_beside_notices(port: net.Port) {
  report(port, 2_300_001, 2_301_000, 110)
  sockets = List.filled_by(9, _ => net.connect("127.0.0.1", port))
  var bo = sign_in(sockets[8], "SUBSCRIBE {token_of("bo")}")
  var anns = List.filled_by(8, i => sign_in(sockets[i], "SUBSCRIBE {token_of("ann")}"))
  upload(edit bo, pile(30_000, 100, 10))
  for edit ann in anns { upload(edit ann, pile(15_000, 900, 110)) }
  for edit ann in anns { ann.send("LOOKBACK 1000\n") }

  tasks.cancel_when_with(
    edit anns,
    () => {
      _ = tasks.sleep(500ms)
      for id in 2_302_001..=2_302_040 {
        report(port, id, id, 10)
        expect_line(edit bo, "MATCH 30000 {id} 61412 10 0")
        expect_line(edit bo, "NEAREST {"x".repeat(100)} 0.000000")
        also = "ALSO {"x".repeat(100)} 0.000000"
        for _ in 1..30_000 { expect_line(edit bo, also) }
      }
    },
    all => tasks.each(edit all, (_, ann) => keep_reading(edit ann)) catch _ {
      panic("ann was cut off")
    },
  )
}

fn main() {
  port = settings.port("PORT") else panic("PORT isn't set")
  with_broker(port, "512M", () => look_back_beside_notices(port))
}
