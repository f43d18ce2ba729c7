// Tries the built broker on real sockets, at its largest sizes. It's given the program's path in
// PROGRAM, and a free port in PORT.
import error
import exec
import net
import settings
import server/listener

const observatory_token: Literal = "rubin-0123456789abcdef"
const astronomer_token: Literal = "ann-0123456789abcdef"
const grid_side = 1000  // The largest watchlist is a grid of this many targets each way.
const night_size = 250_000

fn check(holds: Bool, what: Str) {
  if not holds { panic("{what}") }
}

fn read_line(edit connection: listener.Connection) -> Text {
  connection.read_line(4096).utf8_lossy()
}

fn expect_line(edit connection: listener.Connection, expected: Str) {
  line = read_line(edit connection)
  check(line == expected, "expected `{expected}`, but got `{line}`")
}

fn sign_in(socket: net.Conn, greeting: Str) -> listener.Connection {
  var connection = listener.wrap_outgoing(socket.id(), 60s)
  connection.send("{greeting}\n")
  expect_line(edit connection, "OK")
  connection
}

// The grid runs from near one pole to near the other. Its closest targets are 2 arcseconds apart.
fn grid_place(n: Int) -> Text {
  "{F64(n % grid_side) * 0.36} {F64(n / grid_side) * 0.18 - 89.91}"
}

fn upload_grid(edit connection: listener.Connection, size: Int) {
  var text = "WATCHLIST\n"
  for n in 0..size {
    text.add("star-{n} {grid_place(n % (grid_side * grid_side))} 1\n")
  }

  connection.send("{text}END\n")
}

// Reports a detection at every fourth target. One astronomer reads as they come. The other stalls
// until the end, so it has to be told how many it missed.
fn run_night(port: net.Port) {
  sockets = List.filled_by(3, _ => net.connect("127.0.0.1", port))
  var observatory = sign_in(sockets[0], "PUBLISH {observatory_token}")
  var awake = sign_in(sockets[1], "SUBSCRIBE {astronomer_token}")
  var stalled = sign_in(sockets[2], "SUBSCRIBE {astronomer_token}")

  upload_grid(edit awake, 1_000_000)
  expect_line(edit awake, "OK 1000000")
  upload_grid(edit awake, 1_000_001)
  expect_line(edit awake, "ERR too_many_targets 1000001")

  long_name = "x".repeat(900)
  stalled.send("WATCHLIST\n{long_name} 0 90 324000\n{long_name} 0 -90 324000\nEND\n")
  expect_line(edit stalled, "OK 2")

  for first in 0..night_size by 1000 {
    lines = List.filled_by(1000, i => "{first + i} 61412.25 {grid_place(4 * (first + i))} band=r")
    observatory.send(lines.join("\n") + "\n")
    for i, line in lines {
      expect_line(edit observatory, "OK {first + i}")
      expect_line(edit awake, "MATCH 1 {line}")
      expect_line(edit awake, "NEAREST star-{4 * (first + i)} 0.000000")
    }
  }

  var next = 0, missed = 0
  while next < night_size {
    line = read_line(edit stalled)
    if line.strip_prefix("MISSED ") is some(count) {
      gap = count.to_int() else panic("that's not a count")
      missed += gap
      next += gap
    } else {
      check(line.starts_with("MATCH 1 {next} "), "expected detection {next}, but got `{line}`")
      _ = read_line(edit stalled)
      next += 1
    }
  }

  check(next == night_size and 0 < missed <= night_size - 200_000, "{missed} of {next} were missed")
}

// A watchlist that doesn't fit in memory is refused, and the old one stays.
fn run_short_of_memory(port: net.Port) {
  sockets = List.filled_by(2, _ => net.connect("127.0.0.1", port))
  var observatory = sign_in(sockets[0], "PUBLISH {observatory_token}")
  var astronomer = sign_in(sockets[1], "SUBSCRIBE {astronomer_token}")
  upload_grid(edit astronomer, 1)
  expect_line(edit astronomer, "OK 1")
  upload_grid(edit astronomer, 1_000_000)
  check(read_line(edit astronomer).starts_with("ERR full "), "the upload wasn't refused")

  // This broker has the data folder of the one before it.
  observatory.send("0 61412.25 {grid_place(0)}\n{night_size} 61412.25 {grid_place(0)}\n")
  expect_line(edit observatory, "DUPLICATE 0")
  expect_line(edit astronomer, "MATCH 1 {night_size} 61412.25 {grid_place(0)}")
}

fn with_broker(memory: Setting, run: fn(net.Port) fails listener.EndReason | error.Error) {
  program = Env.get("PROGRAM") else panic("PROGRAM isn't set")
  port = settings.port("PORT") else panic("PORT isn't set")
  command = exec.any_program(program, ["--listen", "127.0.0.1:{port}"])
  variables = [
    exec.EnvVar { name: "OBSERVATORY_TOKENS", value: "rubin:{observatory_token}" },
    exec.EnvVar { name: "ASTRONOMER_TOKENS", value: "ann:{astronomer_token}" },
    exec.EnvVar { name: "STET_MEMORY", value: memory },
  ]
  start = exec.Start { output: :pipe, error: :inherit, settings: variables }
  :started(broker) = exec.start(command, start) else panic("the broker didn't start")
  check(Exec.stream(broker, :output)?.next() is not none, "the broker didn't start")

  run(port)
  check(exec.stop(broker, :term, 10s) is :exited(0), "the broker didn't stop cleanly")
}

fn main() {
  with_broker("1000000000", port => run_night(port))
  with_broker("250000000", port => run_short_of_memory(port))
}
