// These tests run the real main on a simulated network, disk and clock.
import tasks
import server/scenarios { checkpoint, power_loss, send_sigterm, set_disk_fault, start, write_bytes }

with scenarios

fn with_broker(scenario: fn()) {
  scenarios.run(main, settings: ["--listen", "127.0.0.1:8090"], scenario)
}

fn restart() { start(["--listen", "127.0.0.1:8090"]) }

// Sends text on the named connection, which stays open, and returns what arrives within a second.
fn send(connection: Str, text: Str) -> Text {
  write_bytes(connection, text, 1s).bytes().utf8_lossy()
}

fn receive(connection: Str) -> Text { send(connection, "") }

// ## The observatory

test "each line from the observatory is answered in order" {
  with_broker(() => {
    expect send("rubin", "2 61000 10 0\n3 61000 10 91\n1 61000 10 0\r\n2 61000 10 0\n")
      == "OK 2\nERR bad_dec\nOK 1\nDUPLICATE 2\n"
  })
}

test "a line that's too long ends the connection, after the ones before it are answered" {
  with_broker(() => {
    expect send("rubin", "1 61000 10 0\n{"x".repeat(1025)}\n") == "OK 1\nBYE too_long\n"
  })
}

test "an id is remembered through a power loss" {
  with_broker(() => {
    expect send("rubin", "1 61000 10 0\n") == "OK 1\n"
    power_loss()
    restart()
    expect send("again", "1 61000 10 0\n") == "DUPLICATE 1\n"
  })
}

test "a detection that can't be saved can be sent again" {
  with_broker(() => {
    set_disk_fault(:full)
    expect send("rubin", "1 61000 10 0\n") == "BYE down\n"
    set_disk_fault(:ok)
    expect send("again", "1 61000 10 0\n") == "OK 1\n"
  })
}

test "of the connections that report one detection at once, just one is first" {
  with_broker(() => {
    replies = simulate(only: [], () => tasks.map_index(3, i => send("rubin-{i}", "1 61000 10 0\n")))
    expect replies.sorted() == ["DUPLICATE 1\n", "DUPLICATE 1\n", "OK 1\n"]
  })
}

test "a shutdown doesn't wait for an idle client" {
  with_broker(() => {
    expect send("rubin", "1 61000 10 0\n") == "OK 1\n"
    since = checkpoint()
    send_sigterm()
    expect since.exit_codes() == [0]
    expect checkpoint().at - since.at < 1000
    expect receive("rubin") == "BYE shutdown\n"
  })
}
