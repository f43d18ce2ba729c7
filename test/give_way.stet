// Tries the built broker, short of memory, with large look backs beside another's large notices.
import io
import net
import settings
import tasks
import server/listener
import ./client { expect_line, open, report, sign_in, token_of, upload, with_broker }

// Lines for targets that are all at one RA, and Dec 0.
fn pile(count: Int, name_size: Int, ra: Int) -> Text {
  "{"x".repeat(name_size)} {ra} 0 5\n".repeat(count)
}

// Reads and drops all that comes, until it's canceled.
fn keep_reading(edit astronomer: listener.Connection) {
  loop {
    _ = astronomer.read_exact(50_000) catch e {
      if tasks.is_canceled() { return }
      fail e
    }
  }
}

type Kind = plain | standing

fn connect(socket: net.Conn, kind: Kind, owner: Str, list: Str) -> listener.Connection {
  if kind is :plain { return sign_in(socket, "SUBSCRIBE {token_of(owner)}") }
  var astronomer = open(socket, "{list} 0", owner)
  expect_line(edit astronomer, "OK 0 0")
  astronomer
}

// Bo has `count` targets, with names of `name_size` bytes, and each of his notices has them all.
type Trial {
  ann: Kind = :plain,
  is_ann_reading: Bool = true,
  bo: Kind = :plain,
  count: Int = 30_000,
  name_size: Int = 100,
  notices: Int = 4,
}

// Bo is sent all that he would be if nobody were looking back.
fn Trial.serve_bo(self, port: net.Port, edit bo: listener.Connection) {
  upload(edit bo, pile(@count, @name_size, 10))
  found = "{"x".repeat(@name_size)} 0.000000"
  also = "ALSO {found}"
  for number in 1..=@notices {
    id = 2_302_000 + number
    report(port, id, id, 10)
    if @bo is :standing { expect_line(edit bo, "ENTRY {number}") }
    expect_line(edit bo, "MATCH {@count} {id} 61412 10 0")
    expect_line(edit bo, "NEAREST {found}")
    for _ in 1..@count { expect_line(edit bo, also) }
  }
}

fn Trial.run(self, port: net.Port) {
  report(port, 2_300_001, 2_301_000, 110)
  sockets = List.filled_by(9, _ => net.connect("127.0.0.1", port))
  var bo = connect(sockets[8], @bo, "bo", "novae")
  var anns = List.filled_by(8, i => connect(sockets[i], @ann, "ann", "l{i}"))
  for edit ann in anns { upload(edit ann, pile(15_000, 900, 110)) }
  for edit ann in anns { ann.send("LOOKBACK 1000\n") }

  tasks.cancel_when_with(
    edit anns,
    () => {
      _ = tasks.sleep(500ms)
      @serve_bo(port, edit bo)
    },
    all => if @is_ann_reading {
      tasks.each(edit all, (_, ann) => keep_reading(edit ann)) catch _ { panic("ann was cut off") }
    } else {
      _ = tasks.sleep(forever)
    },
  )
}

fn main() {
  port = settings.port("PORT") else panic("PORT isn't set")
  var trials: List<Trial> = [Trial { notices: 40 }]

  // These notices need most of the memory that the watchlists leave.
  large = Trial { count: 28_000, name_size: 900 }
  trials.push(Trial { ..large, is_ann_reading: false })
  for ann in Kind.all {
    for bo in Kind.all { trials.push(Trial { ..large, ann, bo }) }
  }

  for trial in trials {
    with_broker(port, "512M", () => trial.run(port))
    io.remove_tree("data")
  }
}
