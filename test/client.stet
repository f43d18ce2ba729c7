// What the scripts share: starting the built broker, and talking to it on real sockets. They're
// given the program's path in PROGRAM, and a free port in PORT.
import exec
import net
import tasks
import server/listener

pub const observatory_token: Literal = "rubin-0123456789abcdef"
pub const astronomer_token: Literal = "ann-0123456789abcdef"
pub const grid_side = 1000  // The largest watchlist is a grid of this many targets each way.
pub const night_size = 250_000
pub const long_notes: Text = " " + "n".repeat(500)

// Besides ann and bo, a thousand astronomers have tokens.
pub fn colleague(n: Int) -> Text { "u{n.zero_pad(3)}" }

pub fn token_of(owner: Str) -> Text { "{owner}-0123456789abcdef" }

const astronomer_tokens: Text = (List.filled_by(1000, colleague) + ["ann", "bo"])
  .map(owner => "{owner}:{token_of(owner)}")
  .join(",")

pub fn check(holds: Bool, what: Str) {
  if not holds { panic("{what}") }
}

pub fn read_line(edit connection: listener.Connection) -> Text {
  connection.read_line(4096).utf8_lossy()
}

pub fn expect_line(edit connection: listener.Connection, expected: Str) {
  line = read_line(edit connection)
  check(line == expected, "expected `{expected}`, but got `{line}`")
}

pub fn sign_in(socket: net.Conn, greeting: Str) -> listener.Connection {
  var connection = listener.wrap_outgoing(socket.id(), 60s)
  connection.send("{greeting}\n")
  expect_line(edit connection, "OK")
  connection
}

// The grid runs from near one pole to near the other. Its closest targets are 2 arcseconds apart.
pub fn grid_place(n: Int) -> Text {
  "{F64(n % grid_side) * 0.36} {F64(n / grid_side) * 0.18 - 89.91}"
}

pub fn upload_grid(edit connection: listener.Connection, size: Int) {
  var text = "WATCHLIST\n"
  for n in 0..size {
    text.add("star-{n} {grid_place(n % (grid_side * grid_side))} 1\n")
  }

  connection.send("{text}END\n")
}

pub fn at_center(id: Int) -> Text { "{id} 61412.25 150 2" }

// Reports detections at RA 150, Dec 2. Each has to be new.
pub fn report_at_center(
  edit observatory: listener.Connection,
  first: Int,
  count: Int,
  notes: Str = "",
) {
  for start in first..first + count by 2000 {
    observatory.send(List.filled_by(2000, i => "{at_center(start + i)}{notes}\n").join(""))
    for id in start..start + 2000 { expect_line(edit observatory, "OK {id}") }
  }
}

// Reports the ids from `first` to `last`, at Dec 0.
pub fn report(port: net.Port, first: Int, last: Int, ra: Int, notes: Str = "") {
  socket = net.connect("127.0.0.1", port)
  var observatory = sign_in(socket, "PUBLISH {observatory_token}")
  for ids in List.filled_by(last + 1 - first, i => first + i).chunks(2000) {
    observatory.send(ids.map(id => "{id} 61412 {ra} 0{notes}\n").join(""))
    for id in ids { expect_line(edit observatory, "OK {id}") }
  }
}

pub fn upload(edit astronomer: listener.Connection, targets: Str) {
  astronomer.send("WATCHLIST\n{targets}END\n")
  expect_line(edit astronomer, "OK {targets.count("\n")}")
}

// Opens a list, such as "novae 0". The reply is left to be read.
pub fn open(socket: net.Conn, list: Str, owner: Str = "ann") -> listener.Connection {
  var connection = listener.wrap_outgoing(socket.id(), 60s)
  connection.send("SUBSCRIBE {token_of(owner)} {list}\n")
  connection
}

pub fn create(port: net.Port, name: Str, targets: Str, owner: Str = "ann") {
  socket = net.connect("127.0.0.1", port)
  var astronomer = open(socket, "{name} 0", owner)
  astronomer.send("WATCHLIST\n{targets}END\n")
  expect_line(edit astronomer, "OK 0 0")
  expect_line(edit astronomer, "OK {targets.count("\n")}")
}

// Gives each of that many astronomers the lists `l0` to `l7`.
pub fn create_lists(port: net.Port, astronomers: Int, targets_of: fn(Int) -> Text) {
  for n in 0..astronomers {
    for k in 0..8 { create(port, "l{k}", targets_of(k), colleague(n)) }
  }
}

// Expects an entry in which just the target `x` matches.
pub fn expect_entry(edit astronomer: listener.Connection, number: Int, detection: Str) {
  for line in ["ENTRY {number}", "MATCH 1 {detection}", "NEAREST x 0.000000"] {
    expect_line(edit astronomer, line)
  }
}

// Returns what LISTS says, without its first line.
pub fn list_lines(port: net.Port, owner: Str = "ann") -> List<Text> {
  socket = net.connect("127.0.0.1", port)
  var astronomer = sign_in(socket, "SUBSCRIBE {token_of(owner)}")
  astronomer.send("LISTS\n")
  count = read_line(edit astronomer).strip_prefix("LISTS ")?.to_int() else panic("that's not LISTS")
  List.filled_by(count, _ => read_line(edit astronomer))
}

pub fn wait_for_list(port: net.Port, line: Str, owner: Str = "ann") {
  for _ in 0..600 {
    if list_lines(port, owner).has(line) { return }
    _ = tasks.sleep(100ms)
  }

  panic("LISTS didn't come to say `{line}`")
}

// Each broker has the data folder of the one before it.
pub fn start(port: net.Port, memory: Setting) -> exec.Child {
  program = Env.get("PROGRAM") else panic("PROGRAM isn't set")
  command = exec.any_program(program, ["--listen", "127.0.0.1:{port}"])
  variables = [
    exec.EnvVar { name: "OBSERVATORY_TOKENS", value: "rubin:{observatory_token}" },
    exec.any_env("ASTRONOMER_TOKENS", astronomer_tokens),
    exec.EnvVar { name: "STET_MEMORY", value: memory },
  ]
  options = exec.Start { output: :pipe, error: :inherit, settings: variables }
  :started(broker) = exec.start(command, options) else panic("the broker didn't start")
  check(Exec.stream(broker, :output)?.next() is not none, "the broker didn't start")
  broker
}

pub fn stop(broker: exec.Child) {
  check(exec.stop(broker, :term, 10s) is :exited(0), "the broker didn't stop cleanly")
}

pub fn with_broker<E>(port: net.Port, memory: Setting, run: fn() fails E) {
  broker = start(port, memory)
  run()
  stop(broker)
}
