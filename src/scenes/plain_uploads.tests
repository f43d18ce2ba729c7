// A plain watchlist is replaced whole, between two detections.
import tasks
import server/scenarios { wait, write_bytes }
import ../main { History, with_broker }
import ./client { connect_observatory, receive, report, send, subscribe }
import ./streams { detection_lines, long_name, notice, notices, read_versions, version_lines }

with scenarios

test "the old watchlist holds until the new one has ended" {
  with_broker(() => {
    subscribe("ann", "old 10 0 1\n")
    expect send("ann", "WATCHLIST\nnew 10 0 1\nhalf a li") == ""
    report(1)
    expect receive("ann") == notice(1, "old")
    expect send("ann", "ne\nEND\n") == "ERR bad_fields 2\n"
    report(2)
    expect receive("ann") == notice(2, "old")

    expect send("ann", "WATCHLIST\nnew 10 0 1\nEND\n") == "OK 1\n"
    report(3)
    expect receive("ann") == notice(3, "new")

    expect send("ann", "WATCHLIST\nEND\n") == "OK 0\n"
    report(4)
    expect send("ann", "END\n") == "ERR bad_command\n"
  })
}

test "a slow upload may go on among detections, so long as no line takes a minute" {
  with_broker(() => {
    subscribe("ann", "old 10 0 1\n")
    expect send("ann", "WATCHLIST\nnew 10") == ""
    for id in 0..4 {
      wait(40s)
      report(id)
      expect send("ann", " 0 1\nnew 10") == notice(id, "old")
    }

    wait(40s)
    report(4)
    wait(25s)
    expect receive("ann") == notice(4, "old") + "BYE timeout\n"
  })
}

test "detections that race with an upload each meet one whole watchlist, in order" {
  with_broker(() => {
    subscribe("ann", "old-a 10 0 1\nold-b 10 0 1\n")
    connect_observatory("rubin-2")
    expect send("ann", "WATCHLIST\nnew-a 10 0 1\n") == ""
    replies = simulate(
      only: [],
      () => tasks.map(
        [
          ("rubin", "1 61000 10 0\n"),
          ("ann", "new-b 10 0 1\nEND\n"),
          ("rubin-2", "2 61000 10 0\n"),
        ],
        ((connection, text)) => send(connection, text),
      ),
    )
    report(3)

    var watchlist = "old", ids = List<Text>()
    stream = replies[1] + receive("ann")
    var lines = stream.lines()[..]
    while not lines.is_empty() {
      if lines[0] == "OK 2" {
        watchlist = "new"
        lines = lines[1..]
        continue
      }

      ids.push(lines[0].words().get(2) else "")
      expect lines[1..3] == ["NEAREST {watchlist}-a 0.000000", "ALSO {watchlist}-b 0.000000"]
      lines = lines[3..]
    }

    expect watchlist == "new" and ids.sorted() == ["1", "2", "3"]
  })
}

test "a subscriber that's behind replaces its watchlist whole, and loses nothing unawares" {
  capacity = each(1000, 40)
  with_broker(History { max_detections: capacity }, () => {
    subscribe("ann", version_lines(2))
    for i in 0..3 { connect_observatory("rubin-{i}") }

    // Her connection fills during the first burst, so the small feed moves on without her.
    for first in 0..120 by 40 {
      expect send("rubin", detection_lines(first, first + 40)).count("OK") == 40
    }

    uploads = [version_lines(3), version_lines(5) + "bad\n", version_lines(4)].map(
      lines => "WATCHLIST\n{lines}END\n"
    )
    replies = simulate(only: [], () => tasks.map_index(4, i => {
      if i == 3 { return send("ann", uploads.join("")) }
      send("rubin-{i}", detection_lines(120 + 5 * i, 125 + 5 * i))
    }))

    expect replies[..3].all(reply => reply.count("OK") == 5)
    stream = replies[3] + receive("ann")
    report(135)

    heard = read_versions(stream + receive("ann"), 2)
    expect heard.replies == ["OK 3", "ERR bad_fields 6", "OK 4"]
    expect Set.of(heard.notices.map(((id, _)) => id)).size == heard.notices.size
    expect heard.notices.size + heard.missed == 136
    expect (heard.missed > 0) == (capacity == 40)

    // What was accepted before the uploads began belongs to the old watchlist.
    expect heard.notices.all(((id, version)) => id >= 120 or version == 2)
    expect heard.notices.last() == (135, 4)
  })
}

type LineCount = Int where 0 <= it <= 20
type Request = stray_line | bad_upload(LineCount) | good_upload(LineCount)
type Requests = List<Request> where 1 <= it.size <= 5

test "whatever a subscriber asks, only a new watchlist waits for her backlog" (requests: Requests) {
  with_broker(() => {
    subscribe("ann", "{long_name} 10 0 1\n")
    expect send("rubin", detection_lines(0, 300)).count("OK") == 300

    var text = "", prompt = "", after_backlog = ""
    for request in requests {
      (lines, reply) = match request {
        :stray_line => ("hello\n", "ERR bad_command\n")
        :bad_upload(count) =>
          ("WATCHLIST\n{"star 10 0 1\n".repeat(count)}bad\nEND\n", "ERR bad_fields {count + 1}\n")
        :good_upload(count) => ("WATCHLIST\n{"star 10 0 1\n".repeat(count)}END\n", "OK {count}\n")
      }

      text.add(lines)
      if request is :good_upload(_) or not after_backlog.is_empty() {
        after_backlog.add(reply)
      } else {
        prompt.add(reply)
      }
    }

    // Her connection holds some 70 notices. It fills again while her requests travel.
    var stream = write_bytes("ann", text, 0s).bytes().utf8_lossy()
    read_early = stream.count("MATCH")
    wait(1s)
    stream.add(receive("ann"))
    at = stream.cut_text("ERR").0.count("MATCH")
    expect prompt.is_empty() or at < read_early + 75
    expect stream
      == notices(0, at, long_name) + prompt + notices(at, 300, long_name) + after_backlog
  })
}
