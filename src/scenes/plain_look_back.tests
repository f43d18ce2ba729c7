// Looking back on a plain connection.
import tasks
import server/scenarios { send_sigterm }
import ../main { History, with_broker }
import ./client { read_to_end, receive, report, send, send_and_stall, subscribe, upload }
import ./streams { detection_lines, long_name, notice, notices }

with scenarios

test "a look back doesn't repeat a detection, even for another target" {
  with_broker(() => {
    // The larger list is searched on a helper thread.
    filler = "beside 10 0.0003 1\n".repeat(each(0, 20_000))
    report(0)
    report(1)
    subscribe("ann", "{filler}old 10 0 1\n")
    report(2)
    expect send("ann", "LOOKBACK 2\n") == notice(2, "old") + notice(1, "old") + "LOOKED 2\n"
    expect upload("ann", "new 10 0 1\n") == "OK 1\n"
    expect send("ann", "LOOKBACK 3\nLOOKBACK 3\n") == notice(0, "new") + "LOOKED 3\nLOOKED 3\n"
  })
}

test "a subscriber that's behind catches up, looks back, and only then has her next line answered" {
  with_broker(() => {
    expect send("rubin", detection_lines(0, 5)).count("OK") == 5
    subscribe("ann", "{long_name} 10 0 1\n")
    expect send("rubin", detection_lines(5, 300)).count("OK") == 295
    expect send("ann", "LOOKBACK 298\nhello\n") + receive("ann")
      == notices(5, 300, long_name) + notices(2, 5, long_name) + "LOOKED 298\nERR bad_command\n"
  })
}

test "a stalled look back holds nobody up, and takes turns with new detections" {
  with_broker(() => {
    expect send("rubin", detection_lines(0, 300)).count("OK") == 300
    subscribe("bo", "star 10 0 1\n", "bo")
    subscribe("ann", "{long_name} 10 0 1\n")
    var stream = send_and_stall("ann", "LOOKBACK 300\n")
    report(300)
    expect receive("bo") == notice(300, "star")

    stream.add(receive("ann"))
    at = stream.cut_text("MATCH 1 300 ").0.count("MATCH")
    expect at < 300
    expect stream
      == notices(0, at, long_name)
        + notice(300, long_name)
        + notices(at, 300, long_name)
        + "LOOKED 300\n"
  })
}

test "what the feed drops during a look back is counted as missed" {
  with_broker(History { max_detections: 300 }, () => {
    expect send("rubin", detection_lines(0, 310)).count("OK") == 310
    subscribe("ann", "{long_name} 10 0 1\n")
    report(310)
    var stream = receive("ann") + send_and_stall("ann", "LOOKBACK 1000\n")
    elsewhere = detection_lines(311, 611).replace(" 10 0\n", " 20 0\n")
    expect send("rubin", elsewhere).count("OK") == 300

    stream.add(receive("ann"))
    sent = stream.count("MATCH")
    expect stream
      == notice(310, long_name)
        + notices(11, 10 + sent, long_name)
        + "MISSED {300 - sent}\nLOOKED 300\n"
  })
}

test "a shutdown cuts a look back short, but not the new detections" {
  with_broker(() => {
    expect send("rubin", detection_lines(0, 300)).count("OK") == 300
    subscribe("ann", "{long_name} 10 0 1\n")
    early = send_and_stall("ann", "LOOKBACK 300\n")
    report(300)
    (_, rest) = tasks.all(send_sigterm, () => read_to_end("ann", 1s))
    stream = early + rest
    expect stream
      == notices(0, stream.count("MATCH") - 1, long_name)
        + notice(300, long_name)
        + "BYE shutdown\n"
  })
}

test "only a new connection finds a new target in a detection that she has had" {
  with_broker(() => {
    subscribe("bo", "field 120 0 5\n", "bo")
    line = "4000002 61412 120 0 {"n".repeat(1004)}"
    expect send("rubin", "{line}\n4000003 61412 122 0\n") == "OK 4000002\nOK 4000003\n"
    expect receive("bo") == "MATCH 1 {line}\nNEAREST field 0.000000\n"
    expect upload("bo", "grb 120 0 5\n") == "OK 1\n" and send("bo", "LOOKBACK 2\n") == "LOOKED 2\n"

    subscribe("again", "grb 120 0 5\n", "bo")
    expect send("again", "LOOKBACK 2\n") == "MATCH 1 {line}\nNEAREST grb 0.000000\nLOOKED 2\n"
  })
}
