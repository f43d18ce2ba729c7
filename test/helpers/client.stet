// Talks to the built broker on a real socket, as the observatory or as an astronomer.
import net
import server/listener
import ./broker { broker_port, check, observatory_token, token_of }
import ./inputs { grid }

// It holds the socket to keep it open, so dropping it hangs up.
pub type Client { socket: net.Conn, connection: listener.Connection }

// The reply is left to be read.
pub fn greet(greeting: Str) -> Client {
  socket = net.connect("127.0.0.1", broker_port())
  var client = Client { connection: listener.wrap_outgoing(socket.id(), 60s), socket }
  client.send("{greeting}\n")
  client
}

fn sign_in(greeting: Str) -> Client {
  var client = greet(greeting)
  client.expect_line("OK")
  client
}

pub fn connect_observatory() -> Client { sign_in("PUBLISH {observatory_token}") }

// Makes a plain connection.
pub fn subscribe(owner: Str = "ann") -> Client { sign_in("SUBSCRIBE {token_of(owner)}") }

// Opens a standing list, such as "novae 0". The reply is left to be read.
pub fn open(list: Str, owner: Str = "ann") -> Client { greet("SUBSCRIBE {token_of(owner)} {list}") }

pub fn Client.send(edit self, text: Str) { @connection.send(text) }

pub fn Client.read_line(edit self) -> Text { @connection.read_line(4096).utf8_lossy() }

pub fn Client.discard(edit self, bytes: Size) { _ = @connection.read_exact(bytes) }

pub fn Client.expect_line(edit self, expected: Str) {
  line = @read_line()
  check(line == expected, "expected `{expected}`, but got `{line}`")
}

pub fn Client.expect_lines(edit self, expected: [Str]) {
  for line in expected { @expect_line(line) }
}

// Reports `count` detections, with the ids from `first` on. Each has to be new. `sighting` is the
// rest of each line, with any notes.
pub fn Client.report(edit self, sighting: Str, first: Int, count: Int = 1) {
  for ids in List.filled_by(count, i => first + i).chunks(2000) {
    @send(ids.map(id => "{id} {sighting}\n").join(""))
    for id in ids { @expect_line("OK {id}") }
  }
}

// Expects the notice of a detection that's exactly at one target, and matches no other.
pub fn Client.expect_notice(edit self, id: Int, sighting: Str, target: Str) {
  @expect_lines(["MATCH 1 {id} {sighting}", "NEAREST {target} 0.000000"])
}

// Expects an entry with such a notice.
pub fn Client.expect_entry(edit self, number: Int, id: Int, sighting: Str, target: Str) {
  @expect_line("ENTRY {number}")
  @expect_notice(id, sighting, target)
}

// The reply is left to be read.
pub fn Client.send_watchlist(edit self, targets: Str) { @send("WATCHLIST\n{targets}END\n") }

pub fn Client.upload(edit self, targets: Str) {
  @send_watchlist(targets)
  @expect_line("OK {targets.count("\n")}")
}

// Reads the reply to an upload of `count` targets. Returns the line at which memory ran short, or
// none if it was accepted. There's no other right answer.
pub fn Client.read_full_at(edit self, count: Int) -> Int? {
  line = @read_line()
  if line == "OK {count}" { return none }
  line.strip_prefix("ERR full ")?.to_int() else panic("an upload got `{line}`")
}

// Uploads nearly as many targets as there's memory for, up to `most`, and returns how many.
pub fn Client.fill_memory(edit self, most: Int) -> Int {
  var count = most
  loop {
    @send_watchlist(grid(count))
    count = (@read_full_at(count) else return count) * 19 / 20
  }
}
