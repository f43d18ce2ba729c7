// What the scenes' clients do. Each connection has a name, and is opened when it's first used.
import tasks
import server/scenarios { close, wait, write_bytes, write_bytes_until }

pub const observatory_token = "rubin-0123456789abcdef"

// Sends text on the named connection, which stays open, and returns what arrives within a second.
pub fn send(connection: Str, text: Str) -> Text {
  write_bytes(connection, text, 1s).bytes().utf8_lossy()
}

pub fn receive(connection: Str) -> Text { send(connection, "") }

// Sends text after a pause, and returns all that arrives until the broker closes the connection.
pub fn read_to_end(connection: Str, pause: Duration = 0s, text: Str = "") -> Text {
  _ = tasks.sleep(pause)
  write_bytes_until(connection, text, 60s, _ => false).bytes().utf8_lossy()
}

pub fn read_to_looked(connection: Str, text: Str = "") -> Text {
  write_bytes_until(
    connection,
    text,
    60s,
    so_far => so_far.bytes().last_items(20).contains("LOOKED"),
  )
    .bytes()
    .utf8_lossy()
}

// Sends a line without reading what it brings, so that the connection fills.
pub fn send_and_stall(connection: Str, line: Str) -> Text {
  early = write_bytes(connection, line, 0s).bytes().utf8_lossy()
  wait(1s)
  early
}

pub fn connect_observatory(connection: Str) {
  expect send(connection, "PUBLISH {observatory_token}\n") == "OK\n"
}

// Reports a new detection at RA 10, Dec 0.
pub fn report(id: Int) { expect send("rubin", "{id} 61000 10 0\n") == "OK {id}\n" }

// Sends a whole watchlist, and returns what arrives.
pub fn upload(connection: Str, targets: Str) -> Text {
  send(connection, "WATCHLIST\n{targets}END\n")
}

// Connects an astronomer, who uploads these lines.
pub fn subscribe(connection: Str, targets: Str, astronomer: Str = "ann") {
  expect send(connection, "SUBSCRIBE {astronomer}-0123456789abcdef\nWATCHLIST\n{targets}END\n")
    == "OK\nOK {targets.count("\n")}\n"
}

// Sends the greeting for a list, such as "novae 0", and returns what arrives.
pub fn open(connection: Str, list: Str, astronomer: Str = "ann") -> Text {
  send(connection, "SUBSCRIBE {astronomer}-0123456789abcdef {list}\n")
}

// Opens a list on a connection that's then closed, and returns what arrived.
pub fn visit(list: Str, astronomer: Str = "ann") -> Text {
  reply = open("visitor", list, astronomer)
  close("visitor")
  reply
}

// Gives Ann a list "novae" with these targets, and leaves it open on the connection "ann".
pub fn open_with(targets: Str) {
  expect open("ann", "novae 0") == "OK 0 0\n"
  expect upload("ann", targets) == "OK {targets.count("\n")}\n"
}
