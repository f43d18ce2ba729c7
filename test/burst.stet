// Tries the built broker, short of memory, with bursts that many standing lists match.
import io
import net
import settings
import tasks
import server/listener
import ./client {
  check, colleague, create_lists, read_line, report, expect_entry, expect_line, long_notes,
  observatory_token, open, sign_in, token_of, upload, wait_for_list, with_broker,
}

// The detections from 1 to `count`, all at RA 10, Dec 0.
type Burst { count: Int, notes: Text }

fn Burst.line(self, id: Int) -> Text { "{id} 61412 10 0{@notes}" }

// The observatory gets an OK for each, and a plain subscriber gets each notice. He uploads before
// `prepare` can take all the memory.
fn Burst.report<E>(self, port: net.Port, prepare: fn() fails E) {
  sockets = List.filled_by(2, _ => net.connect("127.0.0.1", port))
  var observatory = sign_in(sockets[0], "PUBLISH {observatory_token}")
  var bo = sign_in(sockets[1], "SUBSCRIBE {token_of("bo")}")
  upload(edit bo, "x 10 0 5\n")
  prepare()
  for ids in List.filled_by(@count, i => i + 1).chunks(500) {
    observatory.send(ids.map(id => "{@line(id)}\n").join(""))
    for id in ids {
      expect_line(edit observatory, "OK {id}")
      expect_line(edit bo, "MATCH 1 {@line(id)}")
      expect_line(edit bo, "NEAREST x 0.000000")
    }

    _ = tasks.sleep(100ms)
  }
}

fn burst_on_800_lists(port: net.Port) {
  burst = Burst { count: 5000, notes: long_notes }
  burst.report(port, () => create_lists(port, 100, _ => "x 10 0 5\n"))
  for n in 0..800 {
    wait_for_list(port, "LIST l{n % 8} 1 0 5000", colleague(n / 8))
  }

  for n in [0, 401, 799] {
    socket = net.connect("127.0.0.1", port)
    var astronomer = open(socket, "l{n % 8} 0", colleague(n / 8))
    expect_line(edit astronomer, "OK 1 5000")
    for id in 1..=5000 { expect_entry(edit astronomer, id, burst.line(id)) }
  }
}

// A broker whose lists all match a burst, with `targets` each. There are `lists` of them, or as
// many as it will take. The first `readers` stay connected, and read nothing until it's over.
type Crowd {
  lists: Int = 8000,
  targets: Int = 1,
  name_size: Int = 1,
  readers: Int = 0,
  night_before: Int = 0,
  burst: Burst,
}

const crowds: List<Crowd> = [
  Crowd { lists: 400, burst: Burst { count: 6000, notes: "" } },
  Crowd { night_before: 200_000, burst: Burst { count: 500, notes: long_notes } },
  Crowd {
    lists: 320,
    readers: 320,
    night_before: 200_000,
    burst: Burst { count: 1000, notes: long_notes },
  },
  Crowd { targets: 50, name_size: 30, burst: Burst { count: 500, notes: "" } },
  Crowd {
    targets: 250,
    name_size: 900,
    night_before: 200_000,
    burst: Burst { count: 10, notes: "" },
  },
]

// Returns how many lists there was room for.
fn Crowd.create_lists(self, port: net.Port, edit readers: List<net.Conn>) -> Int {
  for n in 0..@lists {
    socket = net.connect("127.0.0.1", port)
    var astronomer = open(socket, "l{n % 8} 0", colleague(n / 8))
    astronomer.send("WATCHLIST\n{"{"x".repeat(@name_size)} 10 0 5\n".repeat(@targets)}END\n")
    expect_line(edit astronomer, "OK 0 0")
    reply = read_line(edit astronomer)
    if reply.starts_with("ERR full ") { return n }
    check(reply == "OK {@targets}", "an upload got `{reply}`")
    if n < @readers { readers.push(socket) }
  }

  @lists
}

// Nobody is cut off, and each list has an entry for each detection.
fn Crowd.run(self, port: net.Port) {
  var readers = List<net.Conn>(), count = 0
  @burst.report(port, () => {
    report(port, 1_000_001, 1_000_000 + @night_before, 30, " " + "n".repeat(60))
    count = @create_lists(port, edit readers)
    check(count >= max(@readers, 50), "there was only room for {count} lists")
  })

  for socket in take readers {
    var astronomer = listener.wrap_outgoing(socket.id(), 60s)
    for id in 1..=@burst.count { expect_entry(edit astronomer, id, @burst.line(id)) }
  }

  for n in 0..count {
    wait_for_list(port, "LIST l{n % 8} {@targets} 0 {@burst.count}", colleague(n / 8))
  }
}

fn main() {
  port = settings.port("PORT") else panic("PORT isn't set")
  for crowd in crowds {
    with_broker(port, "128M", () => crowd.run(port))
    io.remove_tree("data")
  }

  with_broker(port, "256M", () => burst_on_800_lists(port))
}
