// A standing list's targets are replaced whole, and saved before the OK.
import tasks
import server/scenarios { close, set_disk_fault, wait, write_bytes }
import ../main { Stop, restart_broker, with_broker }
import ./client {
  connect_observatory, open, open_with, read_to_end, receive, report, send, upload, visit,
}
import ./streams { detection_lines, entry_lines, long_name, read_versions, version_lines }

with scenarios

test "an upload that gets an OK is saved, and a bad or unfinished one leaves the old list" {
  with_broker(() => {
    expect open("ann", "novae 0") == "OK 0 0\n"
    expect upload("ann", "a 10 0 1\nb 10 0 1\n") == "OK 2\n"
    expect upload("ann", "a 10 0 1\nLISTS\n") == "ERR bad_fields 2\n"
    expect send("ann", "WATCHLIST\nc 10 0 1\n") == ""
    expect open("second", "novae 0") == "OK 2 0\n"
    expect read_to_end("ann") == "BYE replaced\n"
    expect send("second", "END\n") == "ERR bad_command\n"

    restart_broker(each(Stop.all))
    close("ann")
    expect open("ann", "novae 0") == "OK 2 0\n"
    expect upload("ann", "") == "OK 0\n"
    expect send("ann", "LISTS\n") == "LISTS 1\nLIST novae 0 0 0\n"
  })
}

test "an upload that can't be saved isn't confirmed" {
  with_broker(() => {
    expect open("ann", "novae 0") == "OK 0 0\n" and upload("ann", "old 10 0 1\n") == "OK 1\n"
    set_disk_fault(:full)
    expect upload("ann", "new 10 0 1\nnew 10 0 1\n") == "BYE down\n"
    set_disk_fault(:ok)
    expect visit("novae 0") == "OK 1 0\n"
  })
}

test "a connection that takes over during an upload is told of the list that stays" {
  with_broker(() => {
    expect open("ann", "novae 0") == "OK 0 0\n"
    set_disk_fault(:slow(100ms))
    pause = 100ms * each(0..8)
    (first, second) = tasks.all(
      () => read_to_end("ann", text: "WATCHLIST\nstar 10 0 1\nEND\n"),
      () => {
        _ = tasks.sleep(pause)
        open("second", "novae 0")
      },
    )
    expect (first, second) == ("BYE replaced\n", "OK 0 0\n")
      or (first, second) == ("OK 1\nBYE replaced\n", "OK 1 0\n")
    expect visit("novae 0") == second
  })
}

test "a reader who's behind is heard, and a new list's OK comes between the right entries" {
  with_broker(() => {
    open_with("{long_name} 10 0 1\n")
    expect send("rubin", detection_lines(0, 300)).count("OK") == 300
    var stream = write_bytes("ann", "hello\nWATCHLIST\nnew 10 0 1\nEND\n", 0s).bytes().utf8_lossy()
    wait(1s)
    stream.add(receive("ann"))
    report(300)
    stream.add(receive("ann"))

    at = stream.cut_text("ERR").0.count("ENTRY")
    expect at < 300
    expect stream
      == entry_lines(1, 0, at, long_name)
        + "ERR bad_command\n"
        + entry_lines(at + 1, at, 300, long_name)
        + "OK 1\n"
        + entry_lines(301, 300, 301, "new")
  })
}

test "detections that race with a standing upload each meet one whole list, once" {
  with_broker(() => {
    open_with(version_lines(2))
    for i in 0..2 { connect_observatory("rubin-{i}") }
    set_disk_fault(:slow(each(1ms, 20ms)))
    report(0)
    replies = simulate(only: [], () => tasks.map_index(3, i => {
      if i == 2 { return upload("ann", version_lines(3)) }
      for id in 1 + 3 * i..4 + 3 * i {
        _ = write_bytes("rubin-{i}", detection_lines(id, id + 1), 1s)
      }

      ""
    }))

    wait(1s)
    report(7)
    wait(1s)
    heard = read_versions(replies[2] + receive("ann"), 2)
    expect heard.notices.map(((id, _)) => id).sorted() == List.filled_by(8, id => id)
    expect heard.notices.first() == (0, 2) and heard.notices.last() == (7, 3) and heard.missed == 0
    expect heard.replies.filter(line => line != "OK 3") == List.filled_by(8, i => "ENTRY {i + 1}")
  })
}

test "whatever fails, the list is the old one or the new one, and the new one after an OK" {
  with_broker(() => {
    open_with("old 10 0 1\n")
    reply = simulate(() => {
      sent = upload("ann", "new-a 10 0 1\nnew-b 10 0 1\n")
      wait(2s)
      sent
    })

    wait(2m)
    connect_observatory("again")
    expect send("again", detection_lines(1, 2)) == "OK 1\n"
    before = visit("novae 0")
    restart_broker(:power_cut)
    report(2)

    new_entries = [1, 2].map(id => {
      "ENTRY {id}\nMATCH 2 {id} 61000 10 0\nNEAREST new-a 0.000000\nALSO new-b 0.000000\n"
    })

    if reply.starts_with("OK 2\n") or before.starts_with("OK 2") {
      expect before == "OK 2 1\n" + new_entries[0]
      expect visit("novae 1") == "OK 2 2\n" + new_entries[1]
    } else {
      expect before == "OK 1 1\n" + entry_lines(1, 1, 2, "old")
      expect visit("novae 1") == "OK 1 2\n" + entry_lines(2, 2, 3, "old")
    }
  })
}
