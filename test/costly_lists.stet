// Tries the built broker with plain watchlists that are so costly to search that they fall minutes
// behind.
import exec
import tasks
import ./helpers/broker { check, start, stop, token_of, with_broker }
import ./helpers/client { Client, connect_observatory, greet, subscribe }
import ./helpers/inputs { center, fast_stars, grid }

// Returns how long the quickest of three bursts took to reach a subscriber, so that a pause of the
// machine doesn't count.
fn time_bursts(edit observatory: Client, edit quick: Client, first: Int) -> Duration {
  var best = forever
  for start in first..first + 6000 by 2000 {
    began = Clock.monotonic()
    observatory.report(center, start, 2000)
    for id in start..start + 2000 { quick.expect_notice(id, center, "center") }
    best = min(best, Clock.monotonic() - began)
  }

  best
}

// A costly list mustn't hold up a quick one. Its subscriber is then minutes behind when the broker
// is stopped, and every detection has to be accounted for before its goodbye.
fn shut_down_while_behind(broker: exec.Child) {
  var observatory = connect_observatory(), quick = subscribe()
  quick.upload("center 150 2 1\n")
  alone = time_bursts(edit observatory, edit quick, 994_000)

  var costly = subscribe()
  costly.upload(fast_stars("center 150 2 1"))
  beside = time_bursts(edit observatory, edit quick, 1_000_000)

  // It's about the same. With that list searched on the listener's thread, it's 50 times as long.
  check(beside < alone * 10, "a burst took {alone} alone, and {beside} beside a costly list")

  quick.upload("")
  observatory.report(center, 1_006_000, 94_000)
  tasks.all(() => expect_accounted_for(edit costly, 1_000_000, 100_000), () => stop(broker))
}

fn expect_accounted_for(edit costly: Client, first: Int, count: Int) {
  var sent = 0, line = costly.read_line()
  while line == "MATCH 1 {first + sent} {center}" {
    costly.expect_line("NEAREST center 0.000000")
    sent += 1
    line = costly.read_line()
  }

  check(line == "MISSED {count - sent}", "after {sent} notices, got `{line}`")
  costly.expect_line("BYE shutdown")
}

// A list that's too costly to keep up with a flood can still be replaced.
fn replace_in_a_flood(first: Int) {
  var astronomer = subscribe()
  astronomer.upload(fast_stars("elsewhere 10 0 1"))
  tasks.cancel_when(
    () => {
      _ = tasks.sleep(100ms)
      astronomer.upload(grid(1000))
    },
    () => flood(first) catch _ { check(tasks.is_canceled(), "the flood was cut off") },
  )
}

// Reports a thousand detections a second, until it's canceled.
fn flood(first: Int) {
  var observatory = connect_observatory(), id = first
  while tasks.sleep(20ms) is :woke {
    observatory.report(center, id, 20)
    id += 20
  }
}

// An astronomer who hangs up while she's minutes behind gets her connection back, though nothing
// is being sent to her that would show that she has gone.
fn hang_up_while_behind(first: Int) {
  var observatory = connect_observatory()
  _others = List.filled_by(7, _ => subscribe())
  var eighth = subscribe()
  eighth.upload(fast_stars("elsewhere 10 0 1"))
  observatory.report(center, first, 20_000)

  // By this reply, the broker has started on the whole backlog.
  eighth.send("hello\n")
  eighth.expect_line("ERR bad_command")
  _ = take eighth

  check(becomes_free(), "a connection that had closed still counted after 10 s")
}

// A look back that would take many minutes holds up neither the observatory nor anyone's new
// detections, and ends when she hangs up.
fn look_back_at_length(first: Int) {
  var observatory = connect_observatory()
  observatory.report(center, first, 200_000)
  var quick = subscribe()
  _others = List.filled_by(6, _ => subscribe())
  quick.upload("center 150 2 1\n")
  alone = time_bursts(edit observatory, edit quick, first + 200_000)

  var eighth = subscribe()
  eighth.upload(fast_stars("elsewhere 10 0 1"))
  eighth.send("LOOKBACK 200000\n")
  _ = tasks.sleep(200ms)
  observatory.report("61412.25 10 0", first + 206_000)
  eighth.expect_notice(first + 206_000, "61412.25 10 0", "elsewhere")

  beside = time_bursts(edit observatory, edit quick, first + 206_001)
  check(beside < alone * 10, "a burst took {alone} alone, and {beside} beside a look back")
  _ = take eighth
  check(becomes_free(), "a connection that had closed was still looking back after 10 s")
}

// Returns whether Ann can soon make another connection.
fn becomes_free() -> Bool {
  for _ in 0..100 {
    _ = tasks.sleep(100ms)
    if greet("SUBSCRIBE {token_of("ann")}").read_line() == "OK" { return true }
  }

  false
}

fn main() {
  shut_down_while_behind(start("1000000000"))

  // From here on, the broker remembers all the ids that it can, as it does after a few nights.
  with_broker("1000000000", () => connect_observatory().report(center, 2_000_000, 1_000_000))
  with_broker("1000000000", () => {
    replace_in_a_flood(4_000_000)
    hang_up_while_behind(5_000_000)
  })

  with_broker("1000000000", () => look_back_at_length(6_000_000))
}
