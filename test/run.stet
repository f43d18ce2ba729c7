// Tries the built broker at its largest sizes, and with lists that are costly to search.
import exec
import net
import settings
import tasks
import server/listener
import ./client {
  astronomer_token, at_center, check, expect_line, grid_place, grid_side, night_size,
  observatory_token, read_line, report_at_center, sign_in, start, stop, upload_grid,
}

// Reports a detection at every fourth target. One astronomer reads as they come. The other stalls
// until the end, so it has to be told how many it missed.
fn run_night(port: net.Port) {
  sockets = List.filled_by(3, _ => net.connect("127.0.0.1", port))
  var observatory = sign_in(sockets[0], "PUBLISH {observatory_token}")
  var awake = sign_in(sockets[1], "SUBSCRIBE {astronomer_token}")
  var stalled = sign_in(sockets[2], "SUBSCRIBE {astronomer_token}")

  upload_grid(edit awake, 1_000_000)
  expect_line(edit awake, "OK 1000000")
  upload_grid(edit awake, 1_000_001)
  expect_line(edit awake, "ERR too_many_targets 1000001")

  long_name = "x".repeat(900)
  stalled.send("WATCHLIST\n{long_name} 0 90 324000\n{long_name} 0 -90 324000\nEND\n")
  expect_line(edit stalled, "OK 2")

  for first in 0..night_size by 1000 {
    lines = List.filled_by(1000, i => "{first + i} 61412.25 {grid_place(4 * (first + i))} band=r")
    observatory.send(lines.join("\n") + "\n")
    for i, line in lines {
      expect_line(edit observatory, "OK {first + i}")
      expect_line(edit awake, "MATCH 1 {line}")
      expect_line(edit awake, "NEAREST star-{4 * (first + i)} 0.000000")
    }
  }

  var next = 0, missed = 0
  while next < night_size {
    line = read_line(edit stalled)
    if line.strip_prefix("MISSED ") is some(count) {
      gap = count.to_int() else panic("that's not a count")
      missed += gap
      next += gap
    } else {
      check(line.starts_with("MATCH 1 {next} "), "expected detection {next}, but got `{line}`")
      _ = read_line(edit stalled)
      next += 1
    }
  }

  check(next == night_size and 0 < missed <= night_size - 200_000, "{missed} of {next} were missed")
}

// A watchlist that doesn't fit in memory is refused, and the old one stays.
fn run_short_of_memory(port: net.Port) {
  sockets = List.filled_by(2, _ => net.connect("127.0.0.1", port))
  var observatory = sign_in(sockets[0], "PUBLISH {observatory_token}")
  var astronomer = sign_in(sockets[1], "SUBSCRIBE {astronomer_token}")
  upload_grid(edit astronomer, 1)
  expect_line(edit astronomer, "OK 1")
  upload_grid(edit astronomer, 1_000_000)
  check(read_line(edit astronomer).starts_with("ERR full "), "the upload wasn't refused")

  observatory.send("0 61412.25 {grid_place(0)}\n{night_size} 61412.25 {grid_place(0)}\n")
  expect_line(edit observatory, "DUPLICATE 0")
  expect_line(edit astronomer, "MATCH 1 {night_size} 61412.25 {grid_place(0)}")
}

// A million fast stars, in a field two degrees wide. A search there has to check them all, though
// none of them is ever at its center, RA 150, Dec 2. `first_target` takes the place of one.
fn upload_costly(edit connection: listener.Connection, first_target: Str) {
  var text = "WATCHLIST\n{first_target}\n"
  for n in 1..1_000_000 {
    ra = 149.001 + F64(n % grid_side) * 0.002
    text.add("star-{n} {ra} {1.001 + F64(n / grid_side) * 0.002} 1 100000 0 2016\n")
  }

  connection.send("{text}END\n")
  expect_line(edit connection, "OK 1000000")
}

// Returns how long the quickest of three bursts took to reach a subscriber, so that a pause of the
// machine doesn't count.
fn time_bursts(
  edit observatory: listener.Connection,
  edit quick: listener.Connection,
  first: Int,
) -> Duration {
  var best = forever
  for start in first..first + 6000 by 2000 {
    began = Clock.monotonic()
    report_at_center(edit observatory, start, 2000)
    for id in start..start + 2000 { expect_center(edit quick, id) }
    best = min(best, Clock.monotonic() - began)
  }

  best
}

fn expect_center(edit subscriber: listener.Connection, id: Int) {
  expect_line(edit subscriber, "MATCH 1 {at_center(id)}")
  expect_line(edit subscriber, "NEAREST center 0.000000")
}

// A costly list mustn't hold up a quick one. Its subscriber is then minutes behind when the broker
// is stopped, and every detection has to be accounted for before its goodbye.
fn run_costly_list(port: net.Port, broker: exec.Child) {
  sockets = List.filled_by(3, _ => net.connect("127.0.0.1", port))
  var observatory = sign_in(sockets[0], "PUBLISH {observatory_token}")
  var quick = sign_in(sockets[1], "SUBSCRIBE {astronomer_token}")
  quick.send("WATCHLIST\ncenter 150 2 1\nEND\n")
  expect_line(edit quick, "OK 1")
  alone = time_bursts(edit observatory, edit quick, 994_000)

  var costly = sign_in(sockets[2], "SUBSCRIBE {astronomer_token}")
  upload_costly(edit costly, "center 150 2 1")
  beside = time_bursts(edit observatory, edit quick, 1_000_000)

  // It's about the same. With that list searched on the listener's thread, it's 50 times as long.
  check(beside < alone * 10, "a burst took {alone} alone, and {beside} beside a costly list")

  quick.send("WATCHLIST\nEND\n")
  expect_line(edit quick, "OK 0")
  report_at_center(edit observatory, 1_006_000, 94_000)
  tasks.all(() => expect_accounted_for(edit costly, 1_000_000, 100_000), () => stop(broker))
}

fn expect_accounted_for(edit costly: listener.Connection, first: Int, count: Int) {
  var sent = 0, line = read_line(edit costly)
  while line == "MATCH 1 {at_center(first + sent)}" {
    expect_line(edit costly, "NEAREST center 0.000000")
    sent += 1
    line = read_line(edit costly)
  }

  check(line == "MISSED {count - sent}", "after {sent} notices, got `{line}`")
  expect_line(edit costly, "BYE shutdown")
}

// With these, the broker has had over a million ids, and forgets all but the highest million. That
// leaves none from before.
fn fill_history(port: net.Port) {
  socket = net.connect("127.0.0.1", port)
  var observatory = sign_in(socket, "PUBLISH {observatory_token}")
  report_at_center(edit observatory, 2_000_000, 1_000_000)
}

fn run_after_forgetting(port: net.Port) {
  sockets = List.filled_by(2, _ => net.connect("127.0.0.1", port))
  var observatory = sign_in(sockets[0], "PUBLISH {observatory_token}")
  var astronomer = sign_in(sockets[1], "SUBSCRIBE {astronomer_token}")
  astronomer.send("WATCHLIST\ncenter 150 2 1\nEND\n")
  expect_line(edit astronomer, "OK 1")
  for (id, reply) in [
    (0, "STALE"),
    (1_099_999, "STALE"),
    (2_000_000, "DUPLICATE"),
    (3_000_000, "OK"),
  ] {
    observatory.send("{at_center(id)}\n")
    expect_line(edit observatory, "{reply} {id}")
  }

  expect_center(edit astronomer, 3_000_000)
}

// A list that's too costly to keep up with a flood can still be replaced.
fn replace_in_a_flood(port: net.Port) {
  socket = net.connect("127.0.0.1", port)
  var astronomer = sign_in(socket, "SUBSCRIBE {astronomer_token}")
  upload_costly(edit astronomer, "elsewhere 10 0 1")
  tasks.cancel_when(
    () => {
      _ = tasks.sleep(100ms)
      upload_grid(edit astronomer, 1000)
      expect_line(edit astronomer, "OK 1000")
    },
    () => flood(port, 4_000_000) catch _ { check(tasks.is_canceled(), "the flood was cut off") },
  )
}

// Reports a thousand detections a second, until it's canceled.
fn flood(port: net.Port, first: Int) {
  socket = net.connect("127.0.0.1", port)
  var observatory = sign_in(socket, "PUBLISH {observatory_token}"), id = first
  while tasks.sleep(20ms) is :woke {
    observatory.send(List.filled_by(20, i => "{at_center(id + i)}\n").join(""))
    for _ in 0..20 { _ = read_line(edit observatory) }
    id += 20
  }
}

// An astronomer who hangs up while she's minutes behind gets her connection back, though nothing
// is being sent to her that would show that she has gone.
fn hang_up_while_behind(port: net.Port, first: Int) {
  sockets = List.filled_by(8, _ => net.connect("127.0.0.1", port))
  var observatory = sign_in(sockets[0], "PUBLISH {observatory_token}")
  for socket in sockets[1..] { _ = sign_in(socket, "SUBSCRIBE {astronomer_token}") }

  eighth = net.connect("127.0.0.1", port)
  var astronomer = sign_in(eighth, "SUBSCRIBE {astronomer_token}")
  upload_costly(edit astronomer, "elsewhere 10 0 1")
  report_at_center(edit observatory, first, 20_000)

  // By this reply, the broker has started on the whole backlog.
  astronomer.send("hello\n")
  expect_line(edit astronomer, "ERR bad_command")
  _ = take eighth

  check(becomes_free(port), "a connection that had closed still counted after 10 s")
}

// A look back that would take many minutes holds up neither the observatory nor anyone's new
// detections, and ends when she hangs up.
fn look_back_at_length(port: net.Port, first: Int) {
  sockets = List.filled_by(8, _ => net.connect("127.0.0.1", port))
  var observatory = sign_in(sockets[0], "PUBLISH {observatory_token}")
  report_at_center(edit observatory, first, 200_000)
  var quick = sign_in(sockets[1], "SUBSCRIBE {astronomer_token}")
  for socket in sockets[2..] { _ = sign_in(socket, "SUBSCRIBE {astronomer_token}") }

  quick.send("WATCHLIST\ncenter 150 2 1\nEND\n")
  expect_line(edit quick, "OK 1")
  alone = time_bursts(edit observatory, edit quick, first + 200_000)

  eighth = net.connect("127.0.0.1", port)
  var costly = sign_in(eighth, "SUBSCRIBE {astronomer_token}")
  upload_costly(edit costly, "elsewhere 10 0 1")
  costly.send("LOOKBACK 200000\n")
  _ = tasks.sleep(200ms)
  observatory.send("{first + 206_000} 61412.25 10 0\n")
  expect_line(edit observatory, "OK {first + 206_000}")
  expect_line(edit costly, "MATCH 1 {first + 206_000} 61412.25 10 0")

  beside = time_bursts(edit observatory, edit quick, first + 206_001)
  check(beside < alone * 10, "a burst took {alone} alone, and {beside} beside a look back")
  _ = take eighth
  check(becomes_free(port), "a connection that had closed was still looking back after 10 s")
}

fn becomes_free(port: net.Port) -> Bool {
  for _ in 0..100 {
    _ = tasks.sleep(100ms)
    socket = net.connect("127.0.0.1", port)
    var connection = listener.wrap_outgoing(socket.id(), 60s)
    connection.send("SUBSCRIBE {astronomer_token}\n")
    if read_line(edit connection) == "OK" { return true }
  }

  false
}

fn main() {
  port = settings.port("PORT") else panic("PORT isn't set")
  roomy = start(port, "1000000000")
  run_night(port)
  stop(roomy)

  cramped = start(port, "250000000")
  run_short_of_memory(port)
  stop(cramped)

  run_costly_list(port, start(port, "1000000000"))

  filling = start(port, "1000000000")
  fill_history(port)
  stop(filling)

  restarted = start(port, "1000000000")
  run_after_forgetting(port)
  replace_in_a_flood(port)
  hang_up_while_behind(port, 5_000_000)
  stop(restarted)

  looking = start(port, "1000000000")
  look_back_at_length(port, 6_000_000)
  stop(looking)
}
