// Looking back on a standing list.
import server/scenarios { close, set_disk_fault, wait, write_bytes }
import ../entries { Limits }
import ../main { History, restart_broker, with_broker }
import ./client {
  open, open_with, read_to_end, read_to_looked, receive, report, send, send_and_stall, upload,
  visit,
}
import ./streams {
  detection_lines, entry_lines, long_name, matched_ids, notice, range_of, whole_entries,
}

with scenarios

test "a list's look back doesn't repeat a detection on any connection, until the list is dropped" {
  with_broker(() => {
    report(0)
    report(1)
    open_with("old 10 0 1\n")
    close("ann")
    report(2)
    expect open("second", "novae 1") == "OK 1 1\n"
    expect send("second", "LOOKBACK 2\n") == entry_lines(2, 1, 2, "old") + "LOOKED 2\n"
    expect open("third", "novae 2") == "OK 1 2\n" and upload("third", "new 10 0 1\n") == "OK 1\n"
    expect send("third", "LOOKBACK 3\nLOOKBACK 3\nhello\n")
      == entry_lines(3, 0, 1, "new") + "LOOKED 3\nLOOKED 3\nERR bad_command\n"

    close("third")
    expect send("plain", "SUBSCRIBE ann-0123456789abcdef\nDROP novae\n") == "OK\nDROPPED novae\n"
    expect send(
      "ann",
      "SUBSCRIBE ann-0123456789abcdef novae 0\nWATCHLIST\nstar 10 0 1\nEND\nLOOKBACK 3\n",
    ) == "OK 0 0\nOK 1\n" + entry_lines(1, 0, 3, "star") + "LOOKED 3\n"
  })
}

test "a look back's notice that's too large to keep is called missed, once" {
  with_broker(History { entries: Limits { max_bytes: 500 } }, () => {
    report(0)
    open_with("{long_name} 10 0 1\n")
    expect send("ann", "LOOKBACK 1\nLOOKBACK 1\n") == "ENTRY 1\nMISSED 1\nLOOKED 1\nLOOKED 1\n"
  })
}

test "a look back's entries that expire unread are counted before the LOOKED" {
  with_broker(History { entries: Limits { max_entries: 2 } }, () => {
    expect send("rubin", detection_lines(0, 5)).count("OK") == 5
    open_with("star 10 0 1\n")
    expect send("ann", "LOOKBACK 5\n")
      == "EXPIRED 3\n" + entry_lines(4, 3, 5, "star") + "LOOKED 5\n"
  })
}

// Gives Ann a list whose look back at 600 detections takes three saves, on a slow disk.
fn begin_slow_look_back() -> Text {
  expect send("rubin", detection_lines(0, 600)).count("OK") == 600
  open_with("{long_name} 10 0 1\n")
  set_disk_fault(:slow(1s))
  send_and_stall("ann", "LOOKBACK 600\n")
}

test "a list checks new detections during a look back, and counts what's dropped meanwhile" {
  with_broker(History { max_detections: 600 }, () => {
    early = begin_slow_look_back()
    _ = write_bytes("rubin", detection_lines(600, 900), 0s)
    stream = early + read_to_looked("ann")
    wait(20s)

    ids = matched_ids(stream + receive("ann"))
    gap = 900 - ids.size
    expect gap > 0 and stream.count("MISSED") == 1 and stream.contains("\nMISSED {gap}\n")
    expect ids.filter(id => id < 600) == range_of(300 - gap) + range_of(600)[300..]
    expect ids.filter(id => id >= 600) == range_of(900)[600..]
    expect stream.ends_with("LOOKED 600\n") and stream.contains(notice(600, long_name))
  })
}

test "a look back stops with its connection, and another finds just the rest" {
  with_broker(() => {
    _ = begin_slow_look_back()
    if each(true, false) { close("ann") }
    _ = write_bytes("second", "SUBSCRIBE ann-0123456789abcdef novae 0\n", 0s)
    wait(20s)
    set_disk_fault(:ok)
    saved = receive("second").count("ENTRY")
    expect 0 < saved < 600
    expect read_to_looked("second", "LOOKBACK 600\n")
      == entry_lines(saved + 1, saved, 600, long_name) + "LOOKED 600\n"
  })
}

test "a look back that can't be saved isn't confirmed, and can be made again" {
  with_broker(() => {
    report(0)
    open_with("star 10 0 1\n")
    set_disk_fault(:full)
    expect read_to_end("ann", text: "LOOKBACK 1\n") == "BYE down\n"
    set_disk_fault(:ok)
    wait(2s)
    expect open("again", "novae 0") == "OK 1 0\n"
    expect send("again", "LOOKBACK 1\n") == entry_lines(1, 0, 1, "star") + "LOOKED 1\n"
  })
}

test "whatever fails, a look back's entries are saved by its LOOKED, and none is made twice" {
  with_broker(History { entries: Limits { segment_bytes: 80 } }, () => {
    expect send("rubin", detection_lines(0, 2)) == "OK 0\nOK 1\n"
    open_with("star 10 0 1\n")
    report(2)
    wait(2s)
    stream = simulate(() => {
      sent = send("ann", "LOOKBACK 3\n")
      wait(2s)
      sent + receive("ann")
    })

    received = whole_entries(stream)
    all = entry_lines(1, 2, 3, "star") + entry_lines(2, 0, 2, "star")
    has_looked = stream.contains("LOOKED")
    if has_looked { expect stream.starts_with("{all}LOOKED 3\n") }

    wait(2m)
    _ = open("again", "novae 0")
    again = read_to_looked("again", "LOOKBACK 3\n")
    restart_broker(:power_cut)
    everything = whole_entries(visit("novae 0"))
    expect everything.first_items(received.size) == received

    // If the broker was restarted, it no longer held the first two.
    expect everything == whole_entries(all)
      or (not has_looked and again == "LOOKED 0\n" and everything == whole_entries(all)[..1])
  })
}
