// Shutdowns, and what a plain subscriber is sent before any BYE.
import tasks
import server/scenarios { checkpoint, send_sigterm, set_disk_fault, write_bytes_until }
import ../main { start_stopped_broker, with_broker }
import ./client { connect_observatory, read_to_end, receive, report, send, subscribe, visit }
import ./streams { detection_lines, long_name, notice, notices }

with scenarios

test "a shutdown doesn't wait for an idle client" {
  with_broker(() => {
    expect send("rubin", "1 61000 10 0\n") == "OK 1\n"
    since = checkpoint()
    send_sigterm()
    expect since.exit_codes() == [0]
    expect checkpoint().at - since.at < 1500
    expect receive("rubin") == "BYE shutdown\n"
  })
}

test "a subscriber that's behind at a shutdown is sent the rest before its goodbye" {
  with_broker(() => {
    subscribe("ann", "{long_name} 10 0 1\n")
    expect send("rubin", detection_lines(0, 300)).count("OK") == 300
    (_, stream) = tasks.all(send_sigterm, () => read_to_end("ann", each(0s, 1s, 3s)))
    expect stream == notices(0, 300, long_name) + "BYE shutdown\n"
  })
}

test "a subscriber that's behind and partway through a line still gets the rest at a shutdown" {
  with_broker(() => {
    count = each(75, 100, 150, 300)
    subscribe("ann", "{long_name} 10 0 1\n")
    expect send("ann", "WATCHLIST\nhalf a li") == ""
    expect send("rubin", detection_lines(0, count)).count("OK") == count
    (_, stream) = tasks.all(send_sigterm, () => read_to_end("ann", each(0s, 1s, 3s)))
    expect stream == notices(0, count, long_name) + "BYE shutdown\n"
  })
}

test "a detection that's being saved at a shutdown is sent, and a later one isn't used up" {
  with_broker(() => {
    subscribe("ann", "star 10 0 1\n")
    set_disk_fault(:slow(2s))
    expect send("rubin", detection_lines(1, 2)) == ""
    (_, replies, stream) = tasks.all(
      send_sigterm,
      () => read_to_end("rubin", text: detection_lines(2, 3)),
      () => read_to_end("ann"),
    )
    expect replies == "OK 1\nBYE shutdown\n"
    expect stream == notice(1, "star") + "BYE shutdown\n"

    set_disk_fault(:ok)
    start_stopped_broker()
    connect_observatory("again")
    expect send("again", detection_lines(1, 3)) == "DUPLICATE 1\nOK 2\n"
  })
}

test "a save that outlasts a shutdown's time still reaches the subscribers" {
  with_broker(() => {
    subscribe("ann", "star 10 0 1\n")
    set_disk_fault(:slow(10s))
    expect send("rubin", detection_lines(1, 2)) == ""
    (_, stream) = tasks.all(send_sigterm, () => read_to_end("ann"))
    expect stream == notice(1, "star") + "BYE shutdown\n"
  })
}

test "a subscriber that can't catch up in time for its goodbye is told how many it missed" {
  with_broker(() => {
    subscribe("ann", "big 10 0 1\n" + "{long_name} 10 0 1\n".repeat(9))
    set_disk_fault(:slow(1100ms))
    expect send("rubin", detection_lines(0, 50)) == ""
    (_, stream) = tasks.all(send_sigterm, () => read_to_end("ann", 2600ms))

    sent = stream.count("MATCH")
    others = "ALSO {long_name} 0.000000\n".repeat(9)
    whole = List.filled_by(sent, id => "MATCH 10 {id} 61000 10 0\nNEAREST big 0.000000\n{others}")
    expect 0 < sent < 50
    expect stream == whole.join("") + "MISSED {50 - sent}\nBYE shutdown\n"
  })
}

test "a subscriber that never reads doesn't stop a shutdown, and gets no goodbye" {
  with_broker(() => {
    subscribe("ann", "{long_name} 10 0 1\n")
    expect send("rubin", detection_lines(0, 300)).count("OK") == 300
    since = checkpoint()
    send_sigterm()
    expect since.exit_codes() == [0] and checkpoint().at - since.at < 5000
    expect notices(0, 300, long_name).starts_with(read_to_end("ann"))
  })
}

test "whichever way detections race with a shutdown, each that gets an OK is sent" {
  with_broker(() => {
    subscribe("ann", "star 10 0 1\n")
    connect_observatory("rubin-2")
    (_, first, second, stream) = simulate(
      only: [],
      () => tasks.all(
        send_sigterm,
        () => read_to_end("rubin", text: detection_lines(1, 2)),
        () => read_to_end("rubin-2", text: detection_lines(2, 3)),
        () => read_to_end("ann"),
      ),
    )
    expect stream.count(notice(1, "star")) == first.count("OK 1\n")
    expect stream.count(notice(2, "star")) == second.count("OK 2\n")
    expect stream.ends_with("BYE shutdown\n")
  })
}

test "a subscriber that's sent away for a bad line gets its notices first" {
  with_broker(() => {
    subscribe("ann", "{long_name} 10 0 1\n")
    expect send("rubin", detection_lines(0, 300)).count("OK") == 300
    report(300)
    (line, reason) = each(("x".repeat(2000), "too_long"), ("half a li", "timeout"))
    expect write_bytes_until("ann", line, 90s, _ => false).bytes().utf8_lossy()
      == notices(0, 301, long_name) + "BYE {reason}\n"
  })
}

test "a plain subscriber whose DROP can't be saved gets her notices before her goodbye" {
  with_broker(() => {
    expect visit("novae 0") == "OK 0 0\n"
    subscribe("ann", "{long_name} 10 0 1\n")
    expect send("rubin", detection_lines(0, 300)).count("OK") == 300
    set_disk_fault(:error)
    expect read_to_end("ann", text: "DROP novae\n") == notices(0, 300, long_name) + "BYE down\n"
  })
}
