// Through any failure, a standing list has one entry for each match, or counts it as missed.
import tasks
import server/scenarios {
  close, send_sigterm, set_disk_fault, wait, write_bytes, write_bytes_until,
}
import ../entries { Limits }
import ../main { History, Stop, restart_broker, start_stopped_broker, with_broker }
import ./client { connect_observatory, open, open_with, read_to_end, receive, report, send, visit }
import ./streams { detection_lines, entry_lines, long_name, notice, range_of, whole_entries }

with scenarios

test "entries that are unsent at a shutdown wait for her, with any that were being saved" {
  with_broker(() => {
    open_with("{long_name} 10 0 1\n")
    expect send("rubin", detection_lines(0, 300)).count("OK") == 300
    set_disk_fault(:slow(2s))
    expect send("rubin", detection_lines(300, 301)) == ""
    (_, stream) = tasks.all(send_sigterm, () => read_to_end("ann", 1s))
    sent = stream.count("ENTRY")
    expect stream == entry_lines(1, 0, sent, long_name) + "BYE shutdown\n"

    set_disk_fault(:ok)
    start_stopped_broker()
    expect visit("novae {sent}") == "OK 1 301\n" + entry_lines(sent + 1, sent, 301, long_name)
  })
}

test "entries that can't be saved yet aren't sent, and aren't lost" {
  with_broker(() => {
    open_with("star 10 0 1\n")
    set_disk_fault(:slow(1s))
    _ = write_bytes_until("rubin", detection_lines(0, 1), 5s, reply => reply.bytes() == "OK 0\n")
    set_disk_fault(:full)
    expect read_to_end("ann") == "BYE down\n"
    wait(10s)
    set_disk_fault(:ok)
    wait(2s)
    expect visit("novae 0") == "OK 1 1\n" + entry_lines(1, 0, 1, "star")
  })
}

test "a list only misses what it hadn't saved its progress past" {
  with_broker(() => {
    open_with("star 20 0 1\n")
    for id in 0..3 { report(id) }
    (stop, pause, expected) = each(
      (Stop.sigterm, 0s, "OK 1 0\n"),
      (Stop.crash, 5s, "OK 1 0\n"),
      (Stop.power_cut, 5s, "OK 1 0\n"),
      (Stop.crash, 0s, "OK 1 1\nENTRY 1\nMISSED 2\n"),  // The first is saved at once.
    )
    if pause > 0s { wait(pause) }
    for _ in 0..2 {
      restart_broker(stop)
      expect visit("novae 0") == expected
    }
  })
}

test "a detection whose save is rolled back isn't counted as missed" {
  with_broker(() => {
    open_with("star 10 0 1\n")
    set_disk_fault(:error)
    expect read_to_end("rubin", text: detection_lines(0, 1)) == "BYE down\n"
    set_disk_fault(:ok)
    wait(1m)
    connect_observatory("again")
    expect send("again", detection_lines(0, 2)) == "OK 0\nOK 1\n"
    restart_broker(:sigterm)
    expect visit("novae 0") == "OK 1 2\n" + entry_lines(1, 0, 2, "star")
  })
}

// Expects entries with no gaps, which account for each of the ids up to `count` just once.
fn expect_accounted_for(received: [(Int, Text)], count: Int) {
  expect received.map(((number, _)) => number) == List.filled_by(received.size, i => i + 1)
  missed = received.filter_map(((_, text)) => text.trim().strip_prefix("MISSED ")?.to_int())
  sent = range_of(count).filter(id => received.any(((_, text)) => text == notice(id, "star")))
  expect sent.size + missed.size == received.size and sent.size + missed.sum() == count
}

test "whatever fails, each detection comes once or is counted as missed" {
  with_broker(History { entries: Limits { segment_bytes: 80 } }, () => {
    open_with("star 10 0 1\n")
    report(0)
    var received = whole_entries(simulate(() => {
      for id in [1, 3] { _ = send("rubin", detection_lines(id, id + 2)) }
      wait(2s)
      receive("ann")
    }))

    // One more save has to build on whatever the failure left.
    connect_observatory("again")
    expect send("again", detection_lines(5, 6)) == "OK 5\n"
    wait(3s)
    earlier = whole_entries(visit("novae 0"))
    restart_broker(:power_cut)

    replies = send("rubin", detection_lines(0, 7))
    expect replies.count("OK") + replies.count("DUPLICATE") == 7
    everything = whole_entries(visit("novae 0"))
    received.append(whole_entries(visit("novae {received.size}")))
    expect received == everything and everything.first_items(earlier.size) == earlier
    expect_accounted_for(received, 7)
  })
}

type Pause = Int where 0 <= it < 8
type Turn = detect(Pause) | read_on | hang_up | take_over | stop(Stop)
type Turns = List<Turn> where it.size <= 10

test "through any drops and restarts, she gets each detection once or a count of it" (
  turns: Turns,
) {
  with_broker(History { max_detections: 3, entries: Limits { segment_bytes: 80 } }, () => {
    open_with("star 10 0 1\n")
    set_disk_fault(:slow(10ms), optional: true)
    var received = List<(Int, Text)>(), count = 0, link = "ann"
    for i, turn in turns {
      match turn {
        :detect(pause) => {
          // A stop may come at any point in the saving of these.
          _ = write_bytes("rubin", detection_lines(count, count + 2), 0s)
          count += 2
          wait(10ms * pause)
        }
        :read_on => received.append(whole_entries(receive(link)))
        :hang_up | :take_over | :stop(_) => {
          if turn is :stop(stop) { restart_broker(stop) }
          if turn is not :take_over { close(link) }
          link = "link-{i}"
          received.append(whole_entries(open(link, "novae {received.size}")))
        }
      }
    }

    _ = send("rubin", detection_lines(0, count))
    wait(1s)
    received.append(whole_entries(visit("novae {received.size}")))
    expect_accounted_for(received, count)
  })
}
