// These tests run the real main on a simulated network, disk and clock.
import tasks
import server/scenarios { checkpoint, power_loss, send_sigterm, set_disk_fault, start, write_bytes }

with scenarios

const observatory_token = "rubin-0123456789abcdef"

// Starts the broker, with the observatory signed in on the connection "rubin".
fn with_broker(scenario: fn()) {
  settings = ["--listen", "127.0.0.1:8090", "OBSERVATORY_TOKENS=rubin:rubin-0123456789abcdef"]
  scenarios.run(main, settings: settings, () => {
    connect_observatory("rubin")
    scenario()
  })
}

fn restart() { start(["--listen", "127.0.0.1:8090"]) }

// Sends text on the named connection, which stays open, and returns what arrives within a second.
fn send(connection: Str, text: Str) -> Text {
  write_bytes(connection, text, 1s).bytes().utf8_lossy()
}

fn receive(connection: Str) -> Text { send(connection, "") }

fn connect_observatory(connection: Str) {
  expect send(connection, "PUBLISH {observatory_token}\n") == "OK\n"
}

// ## Signing in

test "a stranger can't report a detection, or use up its id" {
  with_broker(() => {
    (greeting, goodbye) = each(("PUBLISH guess\n", "BYE denied\n"), ("", "BYE bad_greeting\n"))
    reply = write_bytes("stranger", "{greeting}1 61000 10 0\n", 1s)
    expect reply.bytes() == goodbye.bytes and reply.is_closed()
    expect send("rubin", "1 61000 10 0\n") == "OK 1\n"
  })
}

// ## The observatory

test "each line from the observatory is answered in order" {
  with_broker(() => {
    expect send("rubin", "2 61000 10 0\n3 61000 10 91\n1 61000 10 0\r\n2 61000 10 0\n")
      == "OK 2\nERR bad_dec\nOK 1\nDUPLICATE 2\n"
  })
}

test "a line that's too long ends the connection, after the ones before it are answered" {
  with_broker(() => {
    expect send("rubin", "1 61000 10 0\n{"x".repeat(1025)}\n") == "OK 1\nBYE too_long\n"
  })
}

test "an id is remembered through a power loss" {
  with_broker(() => {
    expect send("rubin", "1 61000 10 0\n") == "OK 1\n"
    power_loss()
    restart()
    connect_observatory("again")
    expect send("again", "1 61000 10 0\n") == "DUPLICATE 1\n"
  })
}

test "a detection that can't be saved can be sent again" {
  with_broker(() => {
    set_disk_fault(:full)
    expect send("rubin", "1 61000 10 0\n") == "BYE down\n"
    set_disk_fault(:ok)
    connect_observatory("again")
    expect send("again", "1 61000 10 0\n") == "OK 1\n"
  })
}

test "of the connections that report one detection at once, just one is first" {
  with_broker(() => {
    for i in 0..3 { connect_observatory("rubin-{i}") }
    replies = simulate(only: [], () => tasks.map_index(3, i => send("rubin-{i}", "1 61000 10 0\n")))
    expect replies.sorted() == ["DUPLICATE 1\n", "DUPLICATE 1\n", "OK 1\n"]
  })
}

test "a shutdown doesn't wait for an idle client" {
  with_broker(() => {
    expect send("rubin", "1 61000 10 0\n") == "OK 1\n"
    since = checkpoint()
    send_sigterm()
    expect since.exit_codes() == [0]
    expect checkpoint().at - since.at < 1000
    expect receive("rubin") == "BYE shutdown\n"
  })
}
