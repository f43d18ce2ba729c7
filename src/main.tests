// These tests run the real main on a simulated network, disk and clock.
import tasks
import server/scenarios {
  checkpoint, close, power_loss, send_sigterm, set_disk_fault, start, write_bytes,
}

with scenarios

const observatory_token = "rubin-0123456789abcdef"

// Starts the broker, with the observatory signed in on the connection "rubin".
fn with_broker(scenario: fn()) {
  settings = [
    "--listen", "127.0.0.1:8090", "OBSERVATORY_TOKENS=rubin:rubin-0123456789abcdef",
    "ASTRONOMER_TOKENS=ann:ann-0123456789abcdef,bo:bo-0123456789abcdef",
  ]
  scenarios.run(main, settings: settings, () => {
    connect_observatory("rubin")
    scenario()
  })
}

fn restart() { start(["--listen", "127.0.0.1:8090"]) }

// Sends text on the named connection, which stays open, and returns what arrives within a second.
fn send(connection: Str, text: Str) -> Text {
  write_bytes(connection, text, 1s).bytes().utf8_lossy()
}

fn receive(connection: Str) -> Text { send(connection, "") }

fn connect_observatory(connection: Str) {
  expect send(connection, "PUBLISH {observatory_token}\n") == "OK\n"
}

// Connects an astronomer, who uploads these lines.
fn subscribe(connection: Str, targets: Str, astronomer: Str = "ann") {
  expect send(connection, "SUBSCRIBE {astronomer}-0123456789abcdef\nWATCHLIST\n{targets}END\n")
    == "OK\nOK {targets.count("\n")}\n"
}

// Reports a new detection at RA 10, Dec 0.
fn report(id: Int) { expect send("rubin", "{id} 61000 10 0\n") == "OK {id}\n" }

// The notice for such a detection, if just one target is there.
fn notice(id: Int, target: Str) -> Text { "MATCH 1 {id} 61000 10 0\nNEAREST {target} 0.000000\n" }

// ## Signing in

test "a stranger can't report a detection, or use up its id" {
  with_broker(() => {
    (greeting, goodbye) = each(("PUBLISH guess\n", "BYE denied\n"), ("", "BYE bad_greeting\n"))
    reply = write_bytes("stranger", "{greeting}1 61000 10 0\n", 1s)
    expect reply.bytes() == goodbye.bytes and reply.is_closed()
    expect send("rubin", "1 61000 10 0\n") == "OK 1\n"
  })
}

test "a token is only good for its own side" {
  with_broker(() => {
    expect send("a", "PUBLISH ann-0123456789abcdef\n") == "BYE denied\n"
    expect send("b", "SUBSCRIBE {observatory_token}\n") == "BYE denied\n"

    subscribe("ann", "star 10 0 1\n")
    expect send("ann", "1 61000 10 0\n") == "ERR bad_command\n"
    report(1)
  })
}

test "an astronomer has eight connections at most, which leaves room for others" {
  with_broker(() => {
    for i in 0..8 { subscribe("ann-{i}", "") }
    expect send("ninth", "SUBSCRIBE ann-0123456789abcdef\n") == "BYE too_many_connections\n"
    subscribe("bo", "", "bo")

    close("ann-0")
    subscribe("ann-again", "")
  })
}

// ## The observatory

test "each line from the observatory is answered in order" {
  with_broker(() => {
    expect send("rubin", "2 61000 10 0\n3 61000 10 91\n1 61000 10 0\r\n2 61000 10 0\n")
      == "OK 2\nERR bad_dec\nOK 1\nDUPLICATE 2\n"
  })
}

test "a line that's too long ends the connection, after the ones before it are answered" {
  with_broker(() => {
    expect send("rubin", "1 61000 10 0\n{"x".repeat(1025)}\n") == "OK 1\nBYE too_long\n"
  })
}

test "an id is remembered through a power loss" {
  with_broker(() => {
    expect send("rubin", "1 61000 10 0\n") == "OK 1\n"
    power_loss()
    restart()
    connect_observatory("again")
    expect send("again", "1 61000 10 0\n") == "DUPLICATE 1\n"
  })
}

test "a detection that can't be saved can be sent again" {
  with_broker(() => {
    set_disk_fault(:full)
    expect send("rubin", "1 61000 10 0\n") == "BYE down\n"
    set_disk_fault(:ok)
    connect_observatory("again")
    expect send("again", "1 61000 10 0\n") == "OK 1\n"
  })
}

test "of the connections that report one detection at once, just one is first" {
  with_broker(() => {
    for i in 0..3 { connect_observatory("rubin-{i}") }
    replies = simulate(only: [], () => tasks.map_index(3, i => send("rubin-{i}", "1 61000 10 0\n")))
    expect replies.sorted() == ["DUPLICATE 1\n", "DUPLICATE 1\n", "OK 1\n"]
  })
}

test "a shutdown doesn't wait for an idle client" {
  with_broker(() => {
    expect send("rubin", "1 61000 10 0\n") == "OK 1\n"
    since = checkpoint()
    send_sigterm()
    expect since.exit_codes() == [0]
    expect checkpoint().at - since.at < 1000
    expect receive("rubin") == "BYE shutdown\n"
  })
}

// ## Subscribers

test "each subscriber hears of its own targets, from the time that it uploads them" {
  with_broker(() => {
    report(1)
    subscribe("ann", "star 10 0 1\n")
    subscribe("bo", "galaxy 10 0.01 60\nwrap 359.9999 0 1\n", "bo")
    expect send("rubin", "2 61000 10 0\n3 61000 50 0\n4 61000 0.0001 0 g=19.5\n")
      == "OK 2\nOK 3\nOK 4\n"
    expect receive("ann") == notice(2, "star")
    expect receive("bo")
      == "MATCH 1 2 61000 10 0\nNEAREST galaxy 36.000000\nMATCH 1 4 61000 0.0001 0 g=19.5\nNEAREST wrap 0.720000\n"
  })
}

test "the old watchlist holds until the new one has ended" {
  with_broker(() => {
    subscribe("ann", "old 10 0 1\n")
    expect send("ann", "WATCHLIST\nnew 10 0 1\nhalf a li") == ""
    report(1)
    expect receive("ann") == notice(1, "old")
    expect send("ann", "ne\nEND\n") == "ERR bad_fields 2\n"
    report(2)
    expect receive("ann") == notice(2, "old")

    expect send("ann", "WATCHLIST\nnew 10 0 1\nEND\n") == "OK 1\n"
    report(3)
    expect receive("ann") == notice(3, "new")

    expect send("ann", "WATCHLIST\nEND\n") == "OK 0\n"
    report(4)
    expect send("ann", "END\n") == "ERR bad_command\n"
  })
}

test "a repeat reaches nobody, even after a new upload or a new connection" {
  with_broker(() => {
    subscribe("ann", "star 10 0 1\n")
    expect send("rubin", "1 61000 10 0\n1 61000 10 0\n") == "OK 1\nDUPLICATE 1\n"
    expect send("ann", "WATCHLIST\nstar 10 0 1\nEND\n") == notice(1, "star") + "OK 1\n"
    subscribe("ann-again", "star 10 0 1\n")

    expect send("rubin", "1 61001 10 0 corrected\n") == "DUPLICATE 1\n"
    expect receive("ann") == "" and receive("ann-again") == ""
  })
}
