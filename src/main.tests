// Starts and restarts the real main on a simulated network, disk and clock.
import runtime
import tasks
import server/scenarios {
  checkpoint, close, power_loss, send_sigterm, set_disk_fault, start, wait, write_bytes,
  write_bytes_until,
}
import server/slots
import ./entries { Limits }
import ./scenes/client {
  connect_observatory, open, open_with, read_to_end, read_to_looked, receive, report, send,
  send_and_stall, subscribe, upload, visit,
}
import ./scenes/streams {
  Spot, detection_lines, entry_lines, long_name, matched_ids, notice, notices, range_of,
  read_versions, version_lines, whole_entries,
}

with scenarios

const settings: [Str] = [
  "--listen", "127.0.0.1:8090", "OBSERVATORY_TOKENS=rubin:rubin-0123456789abcdef",
  "ASTRONOMER_TOKENS=ann:ann-0123456789abcdef,bo:bo-0123456789abcdef",
]

// Starts the broker, with the observatory signed in on the connection "rubin". Given a `history`,
// it keeps less of the past than the real one does.
pub fn with_broker(history: History? = none, scene: fn()) {
  scenarios.run(
    () => if history is some(shorter) { main_with(shorter) } else { main() },
    settings: settings,
    () => {
      connect_observatory("rubin")
      scene()
    },
  )
}

// For a scene that starts the broker itself, with settings of its own.
pub fn with_stopped_broker(scene: fn()) {
  scenarios.run(main, autostart: false, settings: settings, scene)
}

// A scene only gives new providers to a function that's named main. Without a table of its own,
// this would go on counting the slots of a broker that was killed.
fn main_with(history: History) -> u8 {
  with slots.Slots = slots.SlotTable.new() {
    run(history) catch _ { return 1 }
  }

  0
}

// Starts a broker that the scene has stopped, on the same disk. Nobody is connected to it.
pub fn start_stopped_broker() { start(["--listen", "127.0.0.1:8090"]) }

pub type Stop = sigterm | crash | power_cut

// Stops the broker and starts it again, with only "rubin" connected.
pub fn restart_broker(stop: Stop) {
  match stop {
    :sigterm => send_sigterm()
    :crash => scenarios.kill()
    :power_cut => power_loss()
  }

  close("rubin")
  start_stopped_broker()
  connect_observatory("rubin")
}

// Restarts the broker, and gives "ann" a new plain connection that watches RA 10, Dec 0.
pub fn restart_and_resubscribe(stop: Stop) {
  restart_broker(stop)
  close("ann")
  subscribe("ann", "star 10 0 1\n")
}

test "a list's name and LAST have to be well formed" {
  with_broker(() => {
    for list in ["no.vae 0", "növae 0", "{"n".repeat(33)} 0", "novae", "novae 0 0"] {
      expect visit(list) == "BYE bad_greeting\n"
    }

    for last in ["-1", "+0", "0.0", "x"] { expect visit("novae {last}") == "BYE bad_greeting\n" }
    for last in ["1", "9".repeat(18), "9".repeat(30)] {
      expect visit("novae {last}") == "BYE bad_position\n"
    }

    expect visit("novae 0", "rubin") == "BYE denied\n"
    expect visit("{"n".repeat(32)} 0") == "OK 0 0\n" and visit("aZ-9_ 00") == "OK 0 0\n"
  })
}

test "an astronomer has eight lists at most, even after a power loss" {
  with_broker(() => {
    expect visit("refused 1") == "BYE bad_position\n"
    for name in ["a", "A", "b", "c", "d", "e", "f", "g"] { expect visit("{name} 0") == "OK 0 0\n" }
    power_loss()
    start_stopped_broker()
    expect visit("refused 0") == "BYE too_many_lists\n"
    expect visit("a 0") == "OK 0 0\n" and visit("h 0", "bo") == "OK 0 0\n"
  })
}

test "of the connections that open one list at once, just one stays" {
  with_broker(() => {
    replies = simulate(only: [], () => tasks.map_index(3, i => open("ann-{i}", "novae 0")))
    streams = List.filled_by(3, i => {
      if replies[i].contains("BYE") { replies[i] } else { replies[i] + receive("ann-{i}") }
    })

    expect streams.count(stream => stream == "OK 0 0\n") == 1
    expect streams.count(stream => stream == "OK 0 0\nBYE replaced\n") == 2
  })
}

test "a list that can't be saved isn't opened" {
  with_broker(() => {
    set_disk_fault(:full)
    expect visit("novae 0") == "BYE down\n"
    set_disk_fault(:ok)
    expect visit("novae 0") == "OK 0 0\n"
  })
}

test "an astronomer lists and drops her own lists, on any connection" {
  with_broker(() => {
    for name in ["b", "a_", "a", "B", "a-"] { expect visit("{name} 0") == "OK 0 0\n" }
    expect open("a", "a 0") == "OK 0 0\n"
    subscribe("plain", "")
    subscribe("bo", "", "bo")
    expect send("bo", "LISTS\nDROP a\nDROP b\n") == "LISTS 0\nERR no_list\nERR no_list\n"

    ann = each("plain", "a")
    lines = ["B", "a", "a-", "a_", "b"].map(name => "LIST {name} 0 0 0\n")
    expect send(ann, "LISTS\n") == "LISTS 5\n" + lines.join("")
    expect send(ann, "DROP a\nDROP b\nDROP b\nDROP no.such\n")
      == "ERR in_use\nDROPPED b\nERR no_list\nERR no_list\n"
    expect send(ann, "DROP\nDROP B a-\nLISTS a\n") == "ERR bad_command\n".repeat(3)

    power_loss()
    start_stopped_broker()
    subscribe("again", "")
    expect send("again", "LISTS\n") == "LISTS 4\n" + lines[..4].join("")
  })
}

test "a list that's opened and dropped at once is never dropped while it's open" {
  with_broker(() => {
    expect visit("novae 0") == "OK 0 0\n"
    subscribe("plain", "")
    (opened, dropped) = simulate(
      only: [],
      () => tasks.all(() => open("ann", "novae 0"), () => send("plain", "DROP novae\n")),
    )
    expect opened == "OK 0 0\n" and dropped is "DROPPED novae\n" | "ERR in_use\n"
    expect send("ann", "LISTS\n") == "LISTS 1\nLIST novae 0 0 0\n"
  })
}

test "an upload that gets an OK is saved, and a bad or unfinished one leaves the old list" {
  with_broker(() => {
    expect open("ann", "novae 0") == "OK 0 0\n"
    expect upload("ann", "a 10 0 1\nb 10 0 1\n") == "OK 2\n"
    expect upload("ann", "a 10 0 1\nLISTS\n") == "ERR bad_fields 2\n"
    expect send("ann", "WATCHLIST\nc 10 0 1\n") == ""
    expect open("second", "novae 0") == "OK 2 0\n"
    expect read_to_end("ann") == "BYE replaced\n"
    expect send("second", "END\n") == "ERR bad_command\n"

    restart_broker(each(Stop.all))
    close("ann")
    expect open("ann", "novae 0") == "OK 2 0\n"
    expect upload("ann", "") == "OK 0\n"
    expect send("ann", "LISTS\n") == "LISTS 1\nLIST novae 0 0 0\n"
  })
}

test "an upload that can't be saved isn't confirmed" {
  with_broker(() => {
    expect open("ann", "novae 0") == "OK 0 0\n" and upload("ann", "old 10 0 1\n") == "OK 1\n"
    set_disk_fault(:full)
    expect upload("ann", "new 10 0 1\nnew 10 0 1\n") == "BYE down\n"
    set_disk_fault(:ok)
    expect visit("novae 0") == "OK 1 0\n"
  })
}

test "a connection that takes over during an upload is told of the list that stays" {
  with_broker(() => {
    expect open("ann", "novae 0") == "OK 0 0\n"
    set_disk_fault(:slow(100ms))
    pause = 100ms * each(0..8)
    (first, second) = tasks.all(
      () => read_to_end("ann", text: "WATCHLIST\nstar 10 0 1\nEND\n"),
      () => {
        _ = tasks.sleep(pause)
        open("second", "novae 0")
      },
    )
    expect (first, second) == ("BYE replaced\n", "OK 0 0\n")
      or (first, second) == ("OK 1\nBYE replaced\n", "OK 1 0\n")
    expect visit("novae 0") == second
  })
}

test "a list goes on matching while she's away, and through a restart" {
  with_broker(() => {
    report(1)
    open_with("star 10 0 1\n")
    close("ann")
    expect send("rubin", "2 61000 10 0\n3 61000 20 0\n2 61000 10 0\n")
      == "OK 2\nOK 3\nDUPLICATE 2\n"
    stop = each(Stop.all)
    if stop is not :sigterm { wait(5s) }
    restart_broker(stop)
    report(4)
    subscribe("plain", "")
    expect send("plain", "LISTS\n") == "LISTS 1\nLIST novae 1 0 2\n"
  })
}

test "a list lasts through an absence, a new token, a takeover and a crash, until it's dropped" {
  with_broker(() => {
    open_with("a 10 0 5\n")
    expect send("rubin", "1 61412 10 0\n") == "OK 1\n"
    expect receive("ann") == "ENTRY 1\nMATCH 1 1 61412 10 0\nNEAREST a 0.000000\n"
    close("ann")
    expect send("rubin", "2 61412 20 0\n3 61412 10 0.001 band=r\n1 61412 10 0\n")
      == "OK 2\nOK 3\nDUPLICATE 1\n"
    expect visit("novae 1")
      == "OK 1 2\nENTRY 2\nMATCH 1 3 61412 10 0.001 band=r\nNEAREST a 3.600000\n"

    send_sigterm()
    close("rubin")
    start([
      "--listen", "127.0.0.1:8090",
      "ASTRONOMER_TOKENS=ann:new-0123456789abcdef,bo:bo-0123456789abcdef",
    ])
    connect_observatory("rubin")
    expect send("rubin", "4 61412 10 -0.001\n") == "OK 4\n"
    third = "OK 1 3\nENTRY 3\nMATCH 1 4 61412 10 -0.001\nNEAREST a 3.600000\n"
    expect visit("novae 2") == "BYE denied\n" and open("first", "novae 2", "new") == third

    expect open("second", "novae 2", "new") == third and read_to_end("first") == "BYE replaced\n"
    for list in ["novae 1", "novae 4", "other 1"] {
      expect visit(list, "new") == "BYE bad_position\n"
    }

    for list in ["no.vae 0", "novae -1"] { expect visit(list, "new") == "BYE bad_greeting\n" }

    expect upload("second", "b 20 0 5\nc 20 0.001 5\n") == "OK 2\n"
    expect upload("second", "d 20 91 5\n") == "ERR bad_dec 1\n"
    wait(6s)
    restart_broker(:crash)
    expect send("rubin", "5 61412 10 0\n6 61412 20 0\n") == "OK 5\nOK 6\n"
    expect open("ann", "novae 3", "new")
      == "OK 2 4\nENTRY 4\nMATCH 2 6 61412 20 0\nNEAREST b 0.000000\nALSO c 3.600000\n"

    expect send("bo", "SUBSCRIBE bo-0123456789abcdef\nLISTS\nDROP novae\n")
      == "OK\nLISTS 0\nERR no_list\n"
    expect send("plain", "SUBSCRIBE new-0123456789abcdef\nLISTS\nDROP novae\n")
      == "OK\nLISTS 1\nLIST novae 2 3 4\nERR in_use\n"
    close("ann")
    expect send("plain", "DROP novae\n") == "DROPPED novae\n"
    restart_broker(:sigterm)
    expect visit("novae 4", "new") == "BYE bad_position\n" and visit("novae 0", "new") == "OK 0 0\n"
  })
}

test "with eight lists open, she can take one over, but can't create a ninth" {
  with_broker(() => {
    expect open("novae", "novae 0") == "OK 0 0\n"
    for i in 2..=8 { expect open("l{i}", "l{i} 0") == "OK 0 0\n" }
    expect open("again", "l8 0") == "OK 0 0\n" and read_to_end("l8") == "BYE replaced\n"
    close("l2")
    expect visit("l9 0") == "BYE too_many_lists\n"
    lines = List.filled_by(7, i => "LIST l{i + 2} 0 0 0\n").join("")
    expect send("again", "LISTS\n") == "LISTS 8\n{lines}LIST novae 0 0 0\n"
  })
}

test "entries that have gone are counted in their place" {
  size = notice(1, "star").size
  limits = each(
    Limits { max_entries: 3, segment_bytes: 60 },
    Limits { max_bytes: 3 * size, segment_bytes: 60 },
  )
  with_broker(History { entries: limits }, () => {
    open_with("star 10 0 1\n")
    close("ann")
    for id in 1..9 { report(id) }
    restart_broker(:sigterm)
    expect visit("novae 0") == "OK 1 8\nEXPIRED 5\n" + entry_lines(6, 6, 9, "star")
    expect visit("novae 4") == "OK 1 8\nEXPIRED 1\n" + entry_lines(6, 6, 9, "star")
    expect visit("novae 5") == "OK 1 8\n" + entry_lines(6, 6, 9, "star")
  })
}

test "a notice that's too large to keep is called missed, and expires nothing" {
  with_broker(History { entries: Limits { max_bytes: 500 } }, () => {
    large = each("{long_name} 20 0 1\n", "small 20 0 1\n".repeat(1001))
    open_with("star 10 0 1\n{large}")
    report(1)
    expect send("rubin", "2 61000 20 0\n") == "OK 2\n"
    report(3)
    stream = entry_lines(1, 1, 2, "star") + "ENTRY 2\nMISSED 1\n" + entry_lines(3, 3, 4, "star")
    expect receive("ann") == stream
    expect visit("novae 0") == "OK {1 + large.count("\n")} 3\n{stream}"
  })
}

test "a notice of just the size that a list keeps is an entry" {
  with_broker(History { entries: Limits { max_bytes: notice(9, "star").size } }, () => {
    open_with("star 10 0 1\n")
    report(9)
    expect receive("ann") == entry_lines(1, 9, 10, "star")
    report(10)
    expect receive("ann") == "ENTRY 2\nMISSED 1\n"
  })
}

test "a list that the feed has moved on without has an entry for what it missed" {
  with_broker(History { max_detections: 2 }, () => {
    open_with("star 10 0 1\n")
    expect send("rubin", detection_lines(0, 5)).count("OK") == 5
    expect receive("ann") == "ENTRY 1\nMISSED 3\n" + entry_lines(2, 3, 5, "star")
  })
}

test "a stalled link holds up neither the list nor a takeover, at the limit of connections" {
  with_broker(() => {
    for i in 0..7 { subscribe("plain-{i}", "") }
    open_with("{long_name} 10 0 1\n")
    expect send("rubin", detection_lines(0, 300)).count("OK") == 300
    expect visit("novae 298") == "OK 1 300\n" + entry_lines(299, 298, 300, long_name)
    expect send("plain-0", "DROP novae\n") == "DROPPED novae\n"
    subscribe("plain-7", "")

    stream = read_to_end("ann")
    expect stream == entry_lines(1, 0, stream.count("ENTRY"), long_name) + "BYE replaced\n"
  })
}

test "a reader who's behind is heard, and a new list's OK comes between the right entries" {
  with_broker(() => {
    open_with("{long_name} 10 0 1\n")
    expect send("rubin", detection_lines(0, 300)).count("OK") == 300
    var stream = write_bytes("ann", "hello\nWATCHLIST\nnew 10 0 1\nEND\n", 0s).bytes().utf8_lossy()
    wait(1s)
    stream.add(receive("ann"))
    report(300)
    stream.add(receive("ann"))

    at = stream.cut_text("ERR").0.count("ENTRY")
    expect at < 300
    expect stream
      == entry_lines(1, 0, at, long_name)
        + "ERR bad_command\n"
        + entry_lines(at + 1, at, 300, long_name)
        + "OK 1\n"
        + entry_lines(301, 300, 301, "new")
  })
}

test "detections that race with a standing upload each meet one whole list, once" {
  with_broker(() => {
    open_with(version_lines(2))
    for i in 0..2 { connect_observatory("rubin-{i}") }
    set_disk_fault(:slow(each(1ms, 20ms)))
    report(0)
    replies = simulate(only: [], () => tasks.map_index(3, i => {
      if i == 2 { return upload("ann", version_lines(3)) }
      for id in 1 + 3 * i..4 + 3 * i {
        _ = write_bytes("rubin-{i}", detection_lines(id, id + 1), 1s)
      }

      ""
    }))

    wait(1s)
    report(7)
    wait(1s)
    heard = read_versions(replies[2] + receive("ann"), 2)
    expect heard.notices.map(((id, _)) => id).sorted() == List.filled_by(8, id => id)
    expect heard.notices.first() == (0, 2) and heard.notices.last() == (7, 3) and heard.missed == 0
    expect heard.replies.filter(line => line != "OK 3") == List.filled_by(8, i => "ENTRY {i + 1}")
  })
}

test "entries that are unsent at a shutdown wait for her, with any that were being saved" {
  with_broker(() => {
    open_with("{long_name} 10 0 1\n")
    expect send("rubin", detection_lines(0, 300)).count("OK") == 300
    set_disk_fault(:slow(2s))
    expect send("rubin", detection_lines(300, 301)) == ""
    (_, stream) = tasks.all(send_sigterm, () => read_to_end("ann", 1s))
    sent = stream.count("ENTRY")
    expect stream == entry_lines(1, 0, sent, long_name) + "BYE shutdown\n"

    set_disk_fault(:ok)
    start_stopped_broker()
    expect visit("novae {sent}") == "OK 1 301\n" + entry_lines(sent + 1, sent, 301, long_name)
  })
}

test "what's replaced, expired or dropped leaves the disk, and no target reaches the log" {
  with_broker(History { entries: Limits { max_entries: 2, segment_bytes: 1 } }, () => {
    since = checkpoint()
    expect open("bo", "novae 0", "bo") == "OK 0 0\n" and upload("bo", "spared 10 0 1\n") == "OK 1\n"
    open_with("secret-old 10 0 1\n")
    report(1)
    expect upload("ann", "secret-new 10 0 1\n") == entry_lines(1, 1, 2, "secret-old") + "OK 1\n"
    wait(3s)
    expect scenarios.count_files_containing("secret-old") == 1

    for id in 2..5 { report(id) }
    wait(3s)
    expect scenarios.count_files_containing("secret-old") == 0
    expect scenarios.count_files_containing("secret-new") == 4

    close("ann")
    expect send("plain", "SUBSCRIBE ann-0123456789abcdef\nDROP novae\n") == "OK\nDROPPED novae\n"
    wait(3s)
    expect scenarios.count_files_containing("secret") == 0 and not since.was_logged("secret")

    restart_broker(:power_cut)
    report(5)
    expect visit("novae 3", "bo") == "OK 1 5\n" + entry_lines(4, 4, 6, "spared")
  })
}

test "the targets of an upload that was cut off by a crash leave the disk" {
  with_broker(() => {
    open_with("old 10 0 1\n")
    set_disk_fault(:slow(1s))
    _ = upload("ann", "secret 10 0 1\nsecret 10 0 1\n")
    expect scenarios.becomes_true(10s, () => scenarios.count_files_containing("secret") == 1)
    scenarios.kill()
    set_disk_fault(:ok)
    start_stopped_broker()
    wait(3s)
    expect scenarios.count_files_containing("secret") == 0 and visit("novae 0") == "OK 1 0\n"
  })
}

test "a list that's dropped and made again while it's saving starts afresh" {
  with_broker(() => {
    open_with("old 10 0 1\n")
    close("ann")
    subscribe("plain", "")
    set_disk_fault(:slow(each(50ms, 200ms)))
    _ = write_bytes("rubin", detection_lines(0, 1), 0s)
    wait(100ms * each(0..6))
    expect send("plain", "DROP novae\n") == "DROPPED novae\n"
    expect open("ann", "novae 0") == "OK 0 0\n"
    set_disk_fault(:ok)
    expect upload("ann", "new 10 0 1\n") == "OK 1\n"
    expect send("rubin", detection_lines(1, 2)) == "OK 0\nOK 1\n"
    expect receive("ann") == entry_lines(1, 1, 2, "new")
  })
}

// Expects entries with no gaps, which account for each of the ids up to `count` just once.
fn expect_accounted_for(received: [(Int, Text)], count: Int) {
  expect received.map(((number, _)) => number) == List.filled_by(received.size, i => i + 1)
  missed = received.filter_map(((_, text)) => text.trim().strip_prefix("MISSED ")?.to_int())
  sent = range_of(count).filter(id => received.any(((_, text)) => text == notice(id, "star")))
  expect sent.size + missed.size == received.size and sent.size + missed.sum() == count
}

test "whatever fails, each detection comes once or is counted as missed" {
  with_broker(History { entries: Limits { segment_bytes: 80 } }, () => {
    open_with("star 10 0 1\n")
    report(0)
    var received = whole_entries(simulate(() => {
      for id in [1, 3] { _ = send("rubin", detection_lines(id, id + 2)) }
      wait(2s)
      receive("ann")
    }))

    // One more save has to build on whatever the failure left.
    connect_observatory("again")
    expect send("again", detection_lines(5, 6)) == "OK 5\n"
    wait(3s)
    earlier = whole_entries(visit("novae 0"))
    restart_broker(:power_cut)

    replies = send("rubin", detection_lines(0, 7))
    expect replies.count("OK") + replies.count("DUPLICATE") == 7
    everything = whole_entries(visit("novae 0"))
    received.append(whole_entries(visit("novae {received.size}")))
    expect received == everything and everything.first_items(earlier.size) == earlier
    expect_accounted_for(received, 7)
  })
}

test "whatever fails, the list is the old one or the new one, and the new one after an OK" {
  with_broker(() => {
    open_with("old 10 0 1\n")
    reply = simulate(() => {
      sent = upload("ann", "new-a 10 0 1\nnew-b 10 0 1\n")
      wait(2s)
      sent
    })

    wait(2m)
    connect_observatory("again")
    expect send("again", detection_lines(1, 2)) == "OK 1\n"
    before = visit("novae 0")
    restart_broker(:power_cut)
    report(2)

    new_entries = [1, 2].map(id => {
      "ENTRY {id}\nMATCH 2 {id} 61000 10 0\nNEAREST new-a 0.000000\nALSO new-b 0.000000\n"
    })

    if reply.starts_with("OK 2\n") or before.starts_with("OK 2") {
      expect before == "OK 2 1\n" + new_entries[0]
      expect visit("novae 1") == "OK 2 2\n" + new_entries[1]
    } else {
      expect before == "OK 1 1\n" + entry_lines(1, 1, 2, "old")
      expect visit("novae 1") == "OK 1 2\n" + entry_lines(2, 2, 3, "old")
    }
  })
}

type Pause = Int where 0 <= it < 8
type Turn = detect(Pause) | read_on | hang_up | take_over | stop(Stop)
type Turns = List<Turn> where it.size <= 10

test "through any drops and restarts, she gets each detection once or a count of it" (
  turns: Turns,
) {
  with_broker(History { max_detections: 3, entries: Limits { segment_bytes: 80 } }, () => {
    open_with("star 10 0 1\n")
    set_disk_fault(:slow(10ms), optional: true)
    var received = List<(Int, Text)>(), count = 0, link = "ann"
    for i, turn in turns {
      match turn {
        :detect(pause) => {
          // A stop may come at any point in the saving of these.
          _ = write_bytes("rubin", detection_lines(count, count + 2), 0s)
          count += 2
          wait(10ms * pause)
        }
        :read_on => received.append(whole_entries(receive(link)))
        :hang_up | :take_over | :stop(_) => {
          if turn is :stop(stop) { restart_broker(stop) }
          if turn is not :take_over { close(link) }
          link = "link-{i}"
          received.append(whole_entries(open(link, "novae {received.size}")))
        }
      }
    }

    _ = send("rubin", detection_lines(0, count))
    wait(1s)
    received.append(whole_entries(visit("novae {received.size}")))
    expect_accounted_for(received, count)
  })
}

test "a list only misses what it hadn't saved its progress past" {
  with_broker(() => {
    open_with("star 20 0 1\n")
    for id in 0..3 { report(id) }
    (stop, pause, expected) = each(
      (Stop.sigterm, 0s, "OK 1 0\n"),
      (Stop.crash, 5s, "OK 1 0\n"),
      (Stop.power_cut, 5s, "OK 1 0\n"),
      (Stop.crash, 0s, "OK 1 1\nENTRY 1\nMISSED 2\n"),  // The first is saved at once.
    )
    if pause > 0s { wait(pause) }
    for _ in 0..2 {
      restart_broker(stop)
      expect visit("novae 0") == expected
    }
  })
}

test "a detection whose save is rolled back isn't counted as missed" {
  with_broker(() => {
    open_with("star 10 0 1\n")
    set_disk_fault(:error)
    expect read_to_end("rubin", text: detection_lines(0, 1)) == "BYE down\n"
    set_disk_fault(:ok)
    wait(1m)
    connect_observatory("again")
    expect send("again", detection_lines(0, 2)) == "OK 0\nOK 1\n"
    restart_broker(:sigterm)
    expect visit("novae 0") == "OK 1 2\n" + entry_lines(1, 0, 2, "star")
  })
}

test "entries that can't be saved yet aren't sent, and aren't lost" {
  with_broker(() => {
    open_with("star 10 0 1\n")
    set_disk_fault(:slow(1s))
    _ = write_bytes_until("rubin", detection_lines(0, 1), 5s, reply => reply.bytes() == "OK 0\n")
    set_disk_fault(:full)
    expect read_to_end("ann") == "BYE down\n"
    wait(10s)
    set_disk_fault(:ok)
    wait(2s)
    expect visit("novae 0") == "OK 1 1\n" + entry_lines(1, 0, 1, "star")
  })
}

// Ann and Bo each connect after a burst, and look back for it. Both stay connected.
fn look_back_at_a_burst() {
  subscribe("ann", "")
  expect send("ann", "LOOKBACK 10\n") == "LOOKED 0\n"
  close("ann")
  expect send(
    "rubin",
    "300001 61412 30 0 band=g\n300002 61412 40 0\n300003 61412 30 0.001\n300001 61412 30 0\n",
  ) == "OK 300001\nOK 300002\nOK 300003\nDUPLICATE 300001\n"
  subscribe("ann", "grb 30 0 5\n")
  expect send("ann", "LOOKBACK 10\n")
    == "MATCH 1 300001 61412 30 0 band=g\nNEAREST grb 0.000000\n"
      + "MATCH 1 300003 61412 30 0.001\nNEAREST grb 3.600000\nLOOKED 3\n"

  subscribe("bo", "x 30 0 5\n", "bo")
  expect send("bo", "LOOKBACK 2\n")
    == "MATCH 1 300003 61412 30 0.001\nNEAREST x 3.600000\nLOOKED 2\n"
  expect receive("ann") == ""
  expect send("rubin", "300004 61412 30 -0.001\n") == "OK 300004\n"
  expect receive("ann") == "MATCH 1 300004 61412 30 -0.001\nNEAREST grb 3.600000\n"
  expect receive("bo") == "MATCH 1 300004 61412 30 -0.001\nNEAREST x 3.600000\n"
}

fn expect_bad_look_backs_refused(connection: Str) {
  for count in ["0", "200001", "-1", "ten"] {
    expect send(connection, "LOOKBACK {count}\n") == "ERR bad_count\n"
  }

  expect send(connection, "LOOKBACK\nLOOKBACK 1 2\n") == "ERR bad_command\n".repeat(2)
  expect upload(connection, "LOOKBACK 5\n") == "ERR bad_fields 1\n"
}

test "a look back finds what went by before she connected, and a bad one is refused" {
  with_broker(() => {
    report(1)
    restart_broker(:sigterm)
    look_back_at_a_burst()
    expect_bad_look_backs_refused("bo")
  })
}

test "a look back checks each detection at its own date" {
  with_broker(() => {
    expect send("rubin", "300006 61412.35 269.44604 4.77114\n300007 57388.5 269.44604 4.77114\n")
      == "OK 300006\nOK 300007\n"
    subscribe("ann", "barnard 269.448503 4.739420 1 -801.551 10362.394 2016\n")
    expect send("ann", "LOOKBACK 2\n")
      == "MATCH 1 300006 61412.35 269.44604 4.77114\nNEAREST barnard 0.033114\nLOOKED 2\n"
  })
}

test "a look back doesn't repeat a detection, even for another target" {
  with_broker(() => {
    // The larger list is searched on a helper thread.
    filler = "beside 10 0.0003 1\n".repeat(each(0, 20_000))
    report(0)
    report(1)
    subscribe("ann", "{filler}old 10 0 1\n")
    report(2)
    expect send("ann", "LOOKBACK 2\n") == notice(2, "old") + notice(1, "old") + "LOOKED 2\n"
    expect upload("ann", "new 10 0 1\n") == "OK 1\n"
    expect send("ann", "LOOKBACK 3\nLOOKBACK 3\n") == notice(0, "new") + "LOOKED 3\nLOOKED 3\n"
  })
}

test "a subscriber that's behind catches up, looks back, and only then has her next line answered" {
  with_broker(() => {
    expect send("rubin", detection_lines(0, 5)).count("OK") == 5
    subscribe("ann", "{long_name} 10 0 1\n")
    expect send("rubin", detection_lines(5, 300)).count("OK") == 295
    expect send("ann", "LOOKBACK 298\nhello\n") + receive("ann")
      == notices(5, 300, long_name) + notices(2, 5, long_name) + "LOOKED 298\nERR bad_command\n"
  })
}

test "a stalled look back holds nobody up, and takes turns with new detections" {
  with_broker(() => {
    expect send("rubin", detection_lines(0, 300)).count("OK") == 300
    subscribe("bo", "star 10 0 1\n", "bo")
    subscribe("ann", "{long_name} 10 0 1\n")
    var stream = send_and_stall("ann", "LOOKBACK 300\n")
    report(300)
    expect receive("bo") == notice(300, "star")

    stream.add(receive("ann"))
    at = stream.cut_text("MATCH 1 300 ").0.count("MATCH")
    expect at < 300
    expect stream
      == notices(0, at, long_name)
        + notice(300, long_name)
        + notices(at, 300, long_name)
        + "LOOKED 300\n"
  })
}

test "what the feed drops during a look back is counted as missed" {
  with_broker(History { max_detections: 300 }, () => {
    expect send("rubin", detection_lines(0, 310)).count("OK") == 310
    subscribe("ann", "{long_name} 10 0 1\n")
    report(310)
    var stream = receive("ann") + send_and_stall("ann", "LOOKBACK 1000\n")
    elsewhere = detection_lines(311, 611).replace(" 10 0\n", " 20 0\n")
    expect send("rubin", elsewhere).count("OK") == 300

    stream.add(receive("ann"))
    sent = stream.count("MATCH")
    expect stream
      == notice(310, long_name)
        + notices(11, 10 + sent, long_name)
        + "MISSED {300 - sent}\nLOOKED 300\n"
  })
}

test "a shutdown cuts a look back short, but not the new detections" {
  with_broker(() => {
    expect send("rubin", detection_lines(0, 300)).count("OK") == 300
    subscribe("ann", "{long_name} 10 0 1\n")
    early = send_and_stall("ann", "LOOKBACK 300\n")
    report(300)
    (_, rest) = tasks.all(send_sigterm, () => read_to_end("ann", 1s))
    stream = early + rest
    expect stream
      == notices(0, stream.count("MATCH") - 1, long_name)
        + notice(300, long_name)
        + "BYE shutdown\n"
  })
}

test "a look back's matches are entries, which outlast a restart" {
  with_broker(() => {
    look_back_at_a_burst()
    expect open("late", "late 0", "bo") == "OK 0 0\n"
    expect upload("late", "p 40 0 5\nq 40 0.001 5\n") == "OK 2\n"
    expect_bad_look_backs_refused("late")
    first = "ENTRY 1\nMATCH 2 300002 61412 40 0\nNEAREST p 0.000000\nALSO q 3.600000\n"
    expect send("late", "LOOKBACK 200000\n") == first + "LOOKED 4\n"
    expect send("rubin", "300005 61412 40 0.001\n") == "OK 300005\n"
    second = "ENTRY 2\nMATCH 2 300005 61412 40 0.001\nNEAREST q 0.000000\nALSO p 3.600000\n"
    expect receive("late") == second

    restart_broker(:sigterm)
    expect open("again", "late 0", "bo") == "OK 2 2\n" + first + second
    expect send("again", "LOOKBACK 10\n") == "LOOKED 0\n"
  })
}

test "a list's look back doesn't repeat a detection on any connection, until the list is dropped" {
  with_broker(() => {
    report(0)
    report(1)
    open_with("old 10 0 1\n")
    close("ann")
    report(2)
    expect open("second", "novae 1") == "OK 1 1\n"
    expect send("second", "LOOKBACK 2\n") == entry_lines(2, 1, 2, "old") + "LOOKED 2\n"
    expect open("third", "novae 2") == "OK 1 2\n" and upload("third", "new 10 0 1\n") == "OK 1\n"
    expect send("third", "LOOKBACK 3\nLOOKBACK 3\nhello\n")
      == entry_lines(3, 0, 1, "new") + "LOOKED 3\nLOOKED 3\nERR bad_command\n"

    close("third")
    expect send("plain", "SUBSCRIBE ann-0123456789abcdef\nDROP novae\n") == "OK\nDROPPED novae\n"
    expect send(
      "ann",
      "SUBSCRIBE ann-0123456789abcdef novae 0\nWATCHLIST\nstar 10 0 1\nEND\nLOOKBACK 3\n",
    ) == "OK 0 0\nOK 1\n" + entry_lines(1, 0, 3, "star") + "LOOKED 3\n"
  })
}

test "a look back's notice that's too large to keep is called missed, once" {
  with_broker(History { entries: Limits { max_bytes: 500 } }, () => {
    report(0)
    open_with("{long_name} 10 0 1\n")
    expect send("ann", "LOOKBACK 1\nLOOKBACK 1\n") == "ENTRY 1\nMISSED 1\nLOOKED 1\nLOOKED 1\n"
  })
}

test "a look back's entries that expire unread are counted before the LOOKED" {
  with_broker(History { entries: Limits { max_entries: 2 } }, () => {
    expect send("rubin", detection_lines(0, 5)).count("OK") == 5
    open_with("star 10 0 1\n")
    expect send("ann", "LOOKBACK 5\n")
      == "EXPIRED 3\n" + entry_lines(4, 3, 5, "star") + "LOOKED 5\n"
  })
}

type Count = Int where 1 <= it <= 6
type Spots = List<Spot> where it.size <= 3
type Act = detect(Spots) | watch(Spots) | look(Count) | reconnect
type Acts = List<Act> where it.size <= 12

// The rules for one subscriber, where a detection's id is its index in `detected`.
type Model {
  is_standing: Bool,
  detected: List<Spot> = [],
  watched: Set<Spot> = Set(),
  sent: Set<Int> = Set(),
}

// Returns what she's sent for a detection.
fn Model.check(edit self, id: Int) -> Text {
  spot = @detected[id]
  if not @watched.has(spot) or not @sent.add(id) { return "" }
  text = "MATCH 1 {id} 61000 {10 + spot} 0\nNEAREST at-{spot} 0.000000\n"
  if @is_standing { "ENTRY {@sent.size}\n{text}" } else { text }
}

test "through any uploads and look backs, she's sent each match once" (
  acts: Acts,
  is_standing: Bool,
) {
  with_broker(History { max_detections: 4 }, () => {
    var model = Model { is_standing }
    if is_standing { open_with("") } else { subscribe("ann", "") }
    for act in acts + [:watch([0, 1, 2]), :look(6)] {
      var stream = ""
      match act {
        :detect(spots) => {
          for spot in spots {
            id = model.detected.size
            expect send("rubin", "{id} 61000 {10 + spot} 0\n") == "OK {id}\n"
            model.detected.push(spot)
            stream.add(model.check(id))
          }

          expect receive("ann") == stream
        }
        :watch(spots) => {
          model.watched = Set.of(spots)
          expect upload("ann", model.watched.map(spot => "at-{spot} {10 + spot} 0 1\n").join(""))
            == "OK {model.watched.size}\n"
        }
        :look(count) => {
          ids = copy range_of(model.detected.size).last_items(min(count, 4))
          for id in ids { stream.add(model.check(id)) }
          expect send("ann", "LOOKBACK {count}\n") == "{stream}LOOKED {ids.size}\n"
        }
        :reconnect => {
          close("ann")
          if is_standing {
            expect open("ann", "novae {model.sent.size}")
              == "OK {model.watched.size} {model.sent.size}\n"
          } else {
            subscribe("ann", "")
            model = Model { is_standing, detected: model.detected }
          }
        }
      }
    }
  })
}

test "look backs that race with detections and each other miss nothing, and repeat nothing" {
  with_broker(() => {
    expect send("rubin", detection_lines(0, 3)).count("OK") == 3
    open_with("star 10 0 1\n")
    subscribe("plain", "star 10 0 1\n")
    subscribe("bo", "star 10 0 1\n", "bo")
    connect_observatory("rubin-2")
    set_disk_fault(:slow(each(1ms, 20ms)))
    replies = simulate(
      only: [],
      () => tasks.map(
        [
          ("ann", "LOOKBACK 9\nLOOKBACK 9\n"),
          ("plain", "LOOKBACK 9\nLOOKBACK 9\n"),
          ("rubin", "3 61000 10 0\n"),
          ("rubin-2", "4 61000 10 0\n"),
        ],
        ((connection, text)) => send(connection, text),
      ),
    )

    expect replies[2..] == ["OK 3\n", "OK 4\n"]
    wait(1s)
    accepted = [0, 1, 2] + matched_ids(receive("bo"))
    expect accepted.sorted() == range_of(5)
    for i, connection in ["ann", "plain"] {
      stream = replies[i] + receive(connection)
      expect matched_ids(stream).sorted() == range_of(5) and stream.count("LOOKED") == 2

      // By each LOOKED n, she has had the first n that were accepted.
      var so_far = ""
      for line in stream.lines() {
        so_far.add("{line}\n")
        n = line.strip_prefix("LOOKED ")?.to_int() else continue
        expect n >= 3 and accepted[..n].all(id => matched_ids(so_far).has(id))
      }
    }
  })
}

// Gives Ann a list whose look back at 600 detections takes three saves, on a slow disk.
fn begin_slow_look_back() -> Text {
  expect send("rubin", detection_lines(0, 600)).count("OK") == 600
  open_with("{long_name} 10 0 1\n")
  set_disk_fault(:slow(1s))
  send_and_stall("ann", "LOOKBACK 600\n")
}

test "a list checks new detections during a look back, and counts what's dropped meanwhile" {
  with_broker(History { max_detections: 600 }, () => {
    early = begin_slow_look_back()
    _ = write_bytes("rubin", detection_lines(600, 900), 0s)
    stream = early + read_to_looked("ann")
    wait(20s)

    ids = matched_ids(stream + receive("ann"))
    gap = 900 - ids.size
    expect gap > 0 and stream.count("MISSED") == 1 and stream.contains("\nMISSED {gap}\n")
    expect ids.filter(id => id < 600) == range_of(300 - gap) + range_of(600)[300..]
    expect ids.filter(id => id >= 600) == range_of(900)[600..]
    expect stream.ends_with("LOOKED 600\n") and stream.contains(notice(600, long_name))
  })
}

test "a look back stops with its connection, and another finds just the rest" {
  with_broker(() => {
    _ = begin_slow_look_back()
    if each(true, false) { close("ann") }
    _ = write_bytes("second", "SUBSCRIBE ann-0123456789abcdef novae 0\n", 0s)
    wait(20s)
    set_disk_fault(:ok)
    saved = receive("second").count("ENTRY")
    expect 0 < saved < 600
    expect read_to_looked("second", "LOOKBACK 600\n")
      == entry_lines(saved + 1, saved, 600, long_name) + "LOOKED 600\n"
  })
}

test "a look back that can't be saved isn't confirmed, and can be made again" {
  with_broker(() => {
    report(0)
    open_with("star 10 0 1\n")
    set_disk_fault(:full)
    expect read_to_end("ann", text: "LOOKBACK 1\n") == "BYE down\n"
    set_disk_fault(:ok)
    wait(2s)
    expect open("again", "novae 0") == "OK 1 0\n"
    expect send("again", "LOOKBACK 1\n") == entry_lines(1, 0, 1, "star") + "LOOKED 1\n"
  })
}

test "whatever fails, a look back's entries are saved by its LOOKED, and none is made twice" {
  with_broker(History { entries: Limits { segment_bytes: 80 } }, () => {
    expect send("rubin", detection_lines(0, 2)) == "OK 0\nOK 1\n"
    open_with("star 10 0 1\n")
    report(2)
    wait(2s)
    stream = simulate(() => {
      sent = send("ann", "LOOKBACK 3\n")
      wait(2s)
      sent + receive("ann")
    })

    received = whole_entries(stream)
    all = entry_lines(1, 2, 3, "star") + entry_lines(2, 0, 2, "star")
    has_looked = stream.contains("LOOKED")
    if has_looked { expect stream.starts_with("{all}LOOKED 3\n") }

    wait(2m)
    _ = open("again", "novae 0")
    again = read_to_looked("again", "LOOKBACK 3\n")
    restart_broker(:power_cut)
    everything = whole_entries(visit("novae 0"))
    expect everything.first_items(received.size) == received

    // If the broker was restarted, it no longer held the first two.
    expect everything == whole_entries(all)
      or (not has_looked and again == "LOOKED 0\n" and everything == whole_entries(all)[..1])
  })
}

const crowd_tokens: Text =
  "ASTRONOMER_TOKENS=" + List.filled_by(40, n => "u{n}:u{n}-0123456789abcdef").join(",")

fn start_for_crowd() {
  start(["--listen", "127.0.0.1:8090", crowd_tokens])
  connect_observatory("rubin")
}

fn steps_so_far() -> Int { runtime.read(:test_steps) else panic("this is a test") }

// Returns the work that it takes to restart, and have each list check a detection.
fn steps_to_resume(id: Int) -> Int {
  send_sigterm()
  close("rubin")
  before = steps_so_far()
  start_for_crowd()
  report(id)
  wait(2s)
  steps_so_far() - before
}

// The lists are empty, since the simulated disk's own work for a file grows with their number.
test "after a restart, watching a list takes no more work for there being many others" {
  set_time_limit(120s)
  with_stopped_broker(() => {
    start_for_crowd()
    var steps = List<Int>()
    for n in 0..320 {
      expect visit("l{n % 8} 0", "u{n / 8}") == "OK 0 0\n"
      if n + 1 is 40 | 320 { steps.push(steps_to_resume(n) / (n + 1)) }
    }

    expect steps[1] < steps[0] * 3 / 2

    // The last list had checked it by then, or it would now have a MISSED.
    scenarios.kill()
    close("rubin")
    start_for_crowd()
    expect visit("l7 0", "u39") == "OK 0 0\n"
  })
}

const first_segment: Text = "data/lists/1-1.entries"

// Gives Ann's list the entries 1 to 3, and shuts the broker down.
fn save_three_entries() -> List<u8> {
  open_with("secret 10 0 1\n")
  for id in 1..=3 { report(id) }
  expect receive("ann") == entry_lines(1, 1, 4, "secret")
  send_sigterm()
  close("rubin")
  scenarios.read_file_bytes(first_segment) else panic("it has entries")
}

test "an entry that has been changed is counted as expired" {
  with_broker(() => {
    var saved = save_three_entries()
    saved[(saved.find_bytes("2 61000 10 0") else panic("it was saved")) + 8] = '7'
    scenarios.write_file(first_segment, saved)
    since = checkpoint()
    start_stopped_broker()
    expect visit("novae 0")
      == "OK 1 3\n"
        + entry_lines(1, 1, 2, "secret")
        + "EXPIRED 1\n"
        + entry_lines(3, 3, 4, "secret")
    expect since.was_logged("damaged") and not since.was_logged("secret")
  })
}

test "a list whose entries were cut short goes on saving and sending new ones" {
  with_broker(() => {
    saved = save_three_entries()
    scenarios.write_file(first_segment, saved[..saved.size - 10])
    since = checkpoint()
    start_stopped_broker()
    connect_observatory("rubin")
    report(4)
    expect since.was_logged("damaged") and not since.was_logged("secret")

    newest = entry_lines(4, 4, 5, "secret")
    expect visit("novae 0") == "OK 1 4\n" + entry_lines(1, 1, 3, "secret") + "EXPIRED 1\n{newest}"
    expect visit("novae 3") == "OK 1 4\n{newest}"
  })
}

test "entries that can't be read aren't called expired, and don't hold up new ones" {
  with_broker(() => {
    saved = save_three_entries()
    scenarios.remove_file(first_segment)
    start_stopped_broker()
    connect_observatory("rubin")
    report(4)
    expect visit("novae 0") == "OK 1 4\nBYE down\n"
    if each(true, false) {
      scenarios.write_file(first_segment, saved)
      expect visit("novae 0") == "OK 1 4\n" + entry_lines(1, 1, 5, "secret")
    }

    expect visit("novae 3") == "OK 1 4\n" + entry_lines(4, 4, 5, "secret")
  })
}
