// A standing list goes on matching while she's away, however many others there are.
import runtime
import server/scenarios { close, send_sigterm, start, wait }
import ../main { Stop, restart_broker, with_broker, with_stopped_broker }
import ./client {
  connect_observatory, open, open_with, read_to_end, receive, report, send, subscribe, upload,
  visit,
}
import ./streams { entry_lines }

with scenarios

test "a list goes on matching while she's away, and through a restart" {
  with_broker(() => {
    report(1)
    open_with("star 10 0 1\n")
    close("ann")
    expect send("rubin", "2 61000 10 0\n3 61000 20 0\n2 61000 10 0\n")
      == "OK 2\nOK 3\nDUPLICATE 2\n"
    stop = each(Stop.all)
    if stop is not :sigterm { wait(5s) }
    restart_broker(stop)
    report(4)
    subscribe("plain", "")
    expect send("plain", "LISTS\n") == "LISTS 1\nLIST novae 1 0 2\n"
  })
}

test "a list lasts through an absence, a new token, a takeover and a crash, until it's dropped" {
  with_broker(() => {
    open_with("a 10 0 5\n")
    expect send("rubin", "1 61412 10 0\n") == "OK 1\n"
    expect receive("ann") == "ENTRY 1\nMATCH 1 1 61412 10 0\nNEAREST a 0.000000\n"
    close("ann")
    expect send("rubin", "2 61412 20 0\n3 61412 10 0.001 band=r\n1 61412 10 0\n")
      == "OK 2\nOK 3\nDUPLICATE 1\n"
    expect visit("novae 1")
      == "OK 1 2\nENTRY 2\nMATCH 1 3 61412 10 0.001 band=r\nNEAREST a 3.600000\n"

    send_sigterm()
    close("rubin")
    start([
      "--listen", "127.0.0.1:8090",
      "ASTRONOMER_TOKENS=ann:new-0123456789abcdef,bo:bo-0123456789abcdef",
    ])
    connect_observatory("rubin")
    expect send("rubin", "4 61412 10 -0.001\n") == "OK 4\n"
    third = "OK 1 3\nENTRY 3\nMATCH 1 4 61412 10 -0.001\nNEAREST a 3.600000\n"
    expect visit("novae 2") == "BYE denied\n" and open("first", "novae 2", "new") == third

    expect open("second", "novae 2", "new") == third and read_to_end("first") == "BYE replaced\n"
    for list in ["novae 1", "novae 4", "other 1"] {
      expect visit(list, "new") == "BYE bad_position\n"
    }

    for list in ["no.vae 0", "novae -1"] { expect visit(list, "new") == "BYE bad_greeting\n" }

    expect upload("second", "b 20 0 5\nc 20 0.001 5\n") == "OK 2\n"
    expect upload("second", "d 20 91 5\n") == "ERR bad_dec 1\n"
    wait(6s)
    restart_broker(:crash)
    expect send("rubin", "5 61412 10 0\n6 61412 20 0\n") == "OK 5\nOK 6\n"
    expect open("ann", "novae 3", "new")
      == "OK 2 4\nENTRY 4\nMATCH 2 6 61412 20 0\nNEAREST b 0.000000\nALSO c 3.600000\n"

    expect send("bo", "SUBSCRIBE bo-0123456789abcdef\nLISTS\nDROP novae\n")
      == "OK\nLISTS 0\nERR no_list\n"
    expect send("plain", "SUBSCRIBE new-0123456789abcdef\nLISTS\nDROP novae\n")
      == "OK\nLISTS 1\nLIST novae 2 3 4\nERR in_use\n"
    close("ann")
    expect send("plain", "DROP novae\n") == "DROPPED novae\n"
    restart_broker(:sigterm)
    expect visit("novae 4", "new") == "BYE bad_position\n" and visit("novae 0", "new") == "OK 0 0\n"
  })
}

// Shuts the broker down, and starts it with these `name:token` pairs for the astronomers.
fn change_tokens(pairs: Str) {
  send_sigterm()
  close("rubin")
  start(["--listen", "127.0.0.1:8090", "ASTRONOMER_TOKENS={pairs}"])
  connect_observatory("rubin")
}

test "a list goes on matching while its owner has no token, and any token of hers opens it" {
  with_broker(() => {
    open_with("star 10 0 1\n")
    for id in 1..=2 { report(id) }
    change_tokens("bo:bo-0123456789abcdef")
    report(3)
    wait(2s)

    change_tokens("ann:one-0123456789abcdef,ann:two-0123456789abcdef")
    expect open("first", "novae 2", "one") == "OK 1 3\n" + entry_lines(3, 3, 4, "star")
    expect open("second", "novae 3", "two") == "OK 1 3\n"
    expect read_to_end("first") == "BYE replaced\n"
    expect send("second", "LISTS\n") == "LISTS 1\nLIST novae 1 3 3\n"
  })
}

const crowd_tokens: Text =
  "ASTRONOMER_TOKENS=" + List.filled_by(40, n => "u{n}:u{n}-0123456789abcdef").join(",")

fn start_for_crowd() {
  start(["--listen", "127.0.0.1:8090", crowd_tokens])
  connect_observatory("rubin")
}

fn steps_so_far() -> Int { runtime.read(:test_steps) else panic("this is a test") }

// Returns the work that it takes to restart, and have each list check a detection.
fn steps_to_resume(id: Int) -> Int {
  send_sigterm()
  close("rubin")
  before = steps_so_far()
  start_for_crowd()
  report(id)
  wait(2s)
  steps_so_far() - before
}

// The lists are empty, since the simulated disk's own work for a file grows with their number.
test "after a restart, watching a list takes no more work for there being many others" {
  set_time_limit(120s)
  with_stopped_broker(() => {
    start_for_crowd()
    var steps = List<Int>()
    for n in 0..320 {
      expect visit("l{n % 8} 0", "u{n / 8}") == "OK 0 0\n"
      if n + 1 is 40 | 320 { steps.push(steps_to_resume(n) / (n + 1)) }
    }

    expect steps[1] < steps[0] * 3 / 2

    // The last list had checked it by then, or it would now have a MISSED.
    scenarios.kill()
    close("rubin")
    start_for_crowd()
    expect visit("l7 0", "u39") == "OK 0 0\n"
  })
}
