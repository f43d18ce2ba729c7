// What a standing list can't keep is counted, in an EXPIRED or a MISSED.
import server/scenarios { close }
import ../entries { Limits }
import ../main { History, restart_broker, with_broker }
import ./client { open_with, receive, report, send, visit }
import ./streams { detection_lines, entry_lines, long_name, notice }

with scenarios

test "entries that have gone are counted in their place" {
  size = notice(1, "star").size
  limits = each(
    Limits { max_entries: 3, segment_bytes: 60 },
    Limits { max_bytes: 3 * size, segment_bytes: 60 },
  )
  with_broker(History { entries: limits }, () => {
    open_with("star 10 0 1\n")
    close("ann")
    for id in 1..9 { report(id) }
    restart_broker(:sigterm)
    expect visit("novae 0") == "OK 1 8\nEXPIRED 5\n" + entry_lines(6, 6, 9, "star")
    expect visit("novae 4") == "OK 1 8\nEXPIRED 1\n" + entry_lines(6, 6, 9, "star")
    expect visit("novae 5") == "OK 1 8\n" + entry_lines(6, 6, 9, "star")
  })
}

test "a notice that's too large to keep is called missed, and expires nothing" {
  with_broker(History { entries: Limits { max_bytes: 500 } }, () => {
    large = each("{long_name} 20 0 1\n", "small 20 0 1\n".repeat(1001))
    open_with("star 10 0 1\n{large}")
    report(1)
    expect send("rubin", "2 61000 20 0\n") == "OK 2\n"
    report(3)
    stream = entry_lines(1, 1, 2, "star") + "ENTRY 2\nMISSED 1\n" + entry_lines(3, 3, 4, "star")
    expect receive("ann") == stream
    expect visit("novae 0") == "OK {1 + large.count("\n")} 3\n{stream}"
  })
}

test "a notice of just the size that a list keeps is an entry" {
  with_broker(History { entries: Limits { max_bytes: notice(9, "star").size } }, () => {
    open_with("star 10 0 1\n")
    report(9)
    expect receive("ann") == entry_lines(1, 9, 10, "star")
    report(10)
    expect receive("ann") == "ENTRY 2\nMISSED 1\n"
  })
}

test "a list that the feed has moved on without has an entry for what it missed" {
  with_broker(History { max_detections: 2 }, () => {
    open_with("star 10 0 1\n")
    expect send("rubin", detection_lines(0, 5)).count("OK") == 5
    expect receive("ann") == "ENTRY 1\nMISSED 3\n" + entry_lines(2, 3, 5, "star")
  })
}
