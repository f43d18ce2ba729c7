// Starts and restarts the real main on a simulated network, disk and clock.
import tasks
import server/scenarios {
  close, power_loss, send_sigterm, set_disk_fault, start, wait, write_bytes,
}
import server/slots
import ./entries { Limits }
import ./scenes/client {
  connect_observatory, open, open_with, read_to_end, read_to_looked, receive, report, send,
  send_and_stall, subscribe, upload, visit,
}
import ./scenes/streams {
  Spot, detection_lines, entry_lines, long_name, matched_ids, notice, notices, range_of,
  whole_entries,
}

with scenarios

const settings: [Str] = [
  "--listen", "127.0.0.1:8090", "OBSERVATORY_TOKENS=rubin:rubin-0123456789abcdef",
  "ASTRONOMER_TOKENS=ann:ann-0123456789abcdef,bo:bo-0123456789abcdef",
]

// Starts the broker, with the observatory signed in on the connection "rubin". Given a `history`,
// it keeps less of the past than the real one does.
pub fn with_broker(history: History? = none, scene: fn()) {
  scenarios.run(
    () => if history is some(shorter) { main_with(shorter) } else { main() },
    settings: settings,
    () => {
      connect_observatory("rubin")
      scene()
    },
  )
}

// For a scene that starts the broker itself, with settings of its own.
pub fn with_stopped_broker(scene: fn()) {
  scenarios.run(main, autostart: false, settings: settings, scene)
}

// A scene only gives new providers to a function that's named main. Without a table of its own,
// this would go on counting the slots of a broker that was killed.
fn main_with(history: History) -> u8 {
  with slots.Slots = slots.SlotTable.new() {
    run(history) catch _ { return 1 }
  }

  0
}

// Starts a broker that the scene has stopped, on the same disk. Nobody is connected to it.
pub fn start_stopped_broker() { start(["--listen", "127.0.0.1:8090"]) }

pub type Stop = sigterm | crash | power_cut

// Stops the broker and starts it again, with only "rubin" connected.
pub fn restart_broker(stop: Stop) {
  match stop {
    :sigterm => send_sigterm()
    :crash => scenarios.kill()
    :power_cut => power_loss()
  }

  close("rubin")
  start_stopped_broker()
  connect_observatory("rubin")
}

// Restarts the broker, and gives "ann" a new plain connection that watches RA 10, Dec 0.
pub fn restart_and_resubscribe(stop: Stop) {
  restart_broker(stop)
  close("ann")
  subscribe("ann", "star 10 0 1\n")
}

// Ann and Bo each connect after a burst, and look back for it. Both stay connected.
fn look_back_at_a_burst() {
  subscribe("ann", "")
  expect send("ann", "LOOKBACK 10\n") == "LOOKED 0\n"
  close("ann")
  expect send(
    "rubin",
    "300001 61412 30 0 band=g\n300002 61412 40 0\n300003 61412 30 0.001\n300001 61412 30 0\n",
  ) == "OK 300001\nOK 300002\nOK 300003\nDUPLICATE 300001\n"
  subscribe("ann", "grb 30 0 5\n")
  expect send("ann", "LOOKBACK 10\n")
    == "MATCH 1 300001 61412 30 0 band=g\nNEAREST grb 0.000000\n"
      + "MATCH 1 300003 61412 30 0.001\nNEAREST grb 3.600000\nLOOKED 3\n"

  subscribe("bo", "x 30 0 5\n", "bo")
  expect send("bo", "LOOKBACK 2\n")
    == "MATCH 1 300003 61412 30 0.001\nNEAREST x 3.600000\nLOOKED 2\n"
  expect receive("ann") == ""
  expect send("rubin", "300004 61412 30 -0.001\n") == "OK 300004\n"
  expect receive("ann") == "MATCH 1 300004 61412 30 -0.001\nNEAREST grb 3.600000\n"
  expect receive("bo") == "MATCH 1 300004 61412 30 -0.001\nNEAREST x 3.600000\n"
}

fn expect_bad_look_backs_refused(connection: Str) {
  for count in ["0", "200001", "-1", "ten"] {
    expect send(connection, "LOOKBACK {count}\n") == "ERR bad_count\n"
  }

  expect send(connection, "LOOKBACK\nLOOKBACK 1 2\n") == "ERR bad_command\n".repeat(2)
  expect upload(connection, "LOOKBACK 5\n") == "ERR bad_fields 1\n"
}

test "a look back finds what went by before she connected, and a bad one is refused" {
  with_broker(() => {
    report(1)
    restart_broker(:sigterm)
    look_back_at_a_burst()
    expect_bad_look_backs_refused("bo")
  })
}

test "a look back checks each detection at its own date" {
  with_broker(() => {
    expect send("rubin", "300006 61412.35 269.44604 4.77114\n300007 57388.5 269.44604 4.77114\n")
      == "OK 300006\nOK 300007\n"
    subscribe("ann", "barnard 269.448503 4.739420 1 -801.551 10362.394 2016\n")
    expect send("ann", "LOOKBACK 2\n")
      == "MATCH 1 300006 61412.35 269.44604 4.77114\nNEAREST barnard 0.033114\nLOOKED 2\n"
  })
}

test "a look back doesn't repeat a detection, even for another target" {
  with_broker(() => {
    // The larger list is searched on a helper thread.
    filler = "beside 10 0.0003 1\n".repeat(each(0, 20_000))
    report(0)
    report(1)
    subscribe("ann", "{filler}old 10 0 1\n")
    report(2)
    expect send("ann", "LOOKBACK 2\n") == notice(2, "old") + notice(1, "old") + "LOOKED 2\n"
    expect upload("ann", "new 10 0 1\n") == "OK 1\n"
    expect send("ann", "LOOKBACK 3\nLOOKBACK 3\n") == notice(0, "new") + "LOOKED 3\nLOOKED 3\n"
  })
}

test "a subscriber that's behind catches up, looks back, and only then has her next line answered" {
  with_broker(() => {
    expect send("rubin", detection_lines(0, 5)).count("OK") == 5
    subscribe("ann", "{long_name} 10 0 1\n")
    expect send("rubin", detection_lines(5, 300)).count("OK") == 295
    expect send("ann", "LOOKBACK 298\nhello\n") + receive("ann")
      == notices(5, 300, long_name) + notices(2, 5, long_name) + "LOOKED 298\nERR bad_command\n"
  })
}

test "a stalled look back holds nobody up, and takes turns with new detections" {
  with_broker(() => {
    expect send("rubin", detection_lines(0, 300)).count("OK") == 300
    subscribe("bo", "star 10 0 1\n", "bo")
    subscribe("ann", "{long_name} 10 0 1\n")
    var stream = send_and_stall("ann", "LOOKBACK 300\n")
    report(300)
    expect receive("bo") == notice(300, "star")

    stream.add(receive("ann"))
    at = stream.cut_text("MATCH 1 300 ").0.count("MATCH")
    expect at < 300
    expect stream
      == notices(0, at, long_name)
        + notice(300, long_name)
        + notices(at, 300, long_name)
        + "LOOKED 300\n"
  })
}

test "what the feed drops during a look back is counted as missed" {
  with_broker(History { max_detections: 300 }, () => {
    expect send("rubin", detection_lines(0, 310)).count("OK") == 310
    subscribe("ann", "{long_name} 10 0 1\n")
    report(310)
    var stream = receive("ann") + send_and_stall("ann", "LOOKBACK 1000\n")
    elsewhere = detection_lines(311, 611).replace(" 10 0\n", " 20 0\n")
    expect send("rubin", elsewhere).count("OK") == 300

    stream.add(receive("ann"))
    sent = stream.count("MATCH")
    expect stream
      == notice(310, long_name)
        + notices(11, 10 + sent, long_name)
        + "MISSED {300 - sent}\nLOOKED 300\n"
  })
}

test "a shutdown cuts a look back short, but not the new detections" {
  with_broker(() => {
    expect send("rubin", detection_lines(0, 300)).count("OK") == 300
    subscribe("ann", "{long_name} 10 0 1\n")
    early = send_and_stall("ann", "LOOKBACK 300\n")
    report(300)
    (_, rest) = tasks.all(send_sigterm, () => read_to_end("ann", 1s))
    stream = early + rest
    expect stream
      == notices(0, stream.count("MATCH") - 1, long_name)
        + notice(300, long_name)
        + "BYE shutdown\n"
  })
}

test "a look back's matches are entries, which outlast a restart" {
  with_broker(() => {
    look_back_at_a_burst()
    expect open("late", "late 0", "bo") == "OK 0 0\n"
    expect upload("late", "p 40 0 5\nq 40 0.001 5\n") == "OK 2\n"
    expect_bad_look_backs_refused("late")
    first = "ENTRY 1\nMATCH 2 300002 61412 40 0\nNEAREST p 0.000000\nALSO q 3.600000\n"
    expect send("late", "LOOKBACK 200000\n") == first + "LOOKED 4\n"
    expect send("rubin", "300005 61412 40 0.001\n") == "OK 300005\n"
    second = "ENTRY 2\nMATCH 2 300005 61412 40 0.001\nNEAREST q 0.000000\nALSO p 3.600000\n"
    expect receive("late") == second

    restart_broker(:sigterm)
    expect open("again", "late 0", "bo") == "OK 2 2\n" + first + second
    expect send("again", "LOOKBACK 10\n") == "LOOKED 0\n"
  })
}

test "a list's look back doesn't repeat a detection on any connection, until the list is dropped" {
  with_broker(() => {
    report(0)
    report(1)
    open_with("old 10 0 1\n")
    close("ann")
    report(2)
    expect open("second", "novae 1") == "OK 1 1\n"
    expect send("second", "LOOKBACK 2\n") == entry_lines(2, 1, 2, "old") + "LOOKED 2\n"
    expect open("third", "novae 2") == "OK 1 2\n" and upload("third", "new 10 0 1\n") == "OK 1\n"
    expect send("third", "LOOKBACK 3\nLOOKBACK 3\nhello\n")
      == entry_lines(3, 0, 1, "new") + "LOOKED 3\nLOOKED 3\nERR bad_command\n"

    close("third")
    expect send("plain", "SUBSCRIBE ann-0123456789abcdef\nDROP novae\n") == "OK\nDROPPED novae\n"
    expect send(
      "ann",
      "SUBSCRIBE ann-0123456789abcdef novae 0\nWATCHLIST\nstar 10 0 1\nEND\nLOOKBACK 3\n",
    ) == "OK 0 0\nOK 1\n" + entry_lines(1, 0, 3, "star") + "LOOKED 3\n"
  })
}

test "a look back's notice that's too large to keep is called missed, once" {
  with_broker(History { entries: Limits { max_bytes: 500 } }, () => {
    report(0)
    open_with("{long_name} 10 0 1\n")
    expect send("ann", "LOOKBACK 1\nLOOKBACK 1\n") == "ENTRY 1\nMISSED 1\nLOOKED 1\nLOOKED 1\n"
  })
}

test "a look back's entries that expire unread are counted before the LOOKED" {
  with_broker(History { entries: Limits { max_entries: 2 } }, () => {
    expect send("rubin", detection_lines(0, 5)).count("OK") == 5
    open_with("star 10 0 1\n")
    expect send("ann", "LOOKBACK 5\n")
      == "EXPIRED 3\n" + entry_lines(4, 3, 5, "star") + "LOOKED 5\n"
  })
}

type Count = Int where 1 <= it <= 6
type Spots = List<Spot> where it.size <= 3
type Act = detect(Spots) | watch(Spots) | look(Count) | reconnect
type Acts = List<Act> where it.size <= 12

// The rules for one subscriber, where a detection's id is its index in `detected`.
type Model {
  is_standing: Bool,
  detected: List<Spot> = [],
  watched: Set<Spot> = Set(),
  sent: Set<Int> = Set(),
}

// Returns what she's sent for a detection.
fn Model.check(edit self, id: Int) -> Text {
  spot = @detected[id]
  if not @watched.has(spot) or not @sent.add(id) { return "" }
  text = "MATCH 1 {id} 61000 {10 + spot} 0\nNEAREST at-{spot} 0.000000\n"
  if @is_standing { "ENTRY {@sent.size}\n{text}" } else { text }
}

test "through any uploads and look backs, she's sent each match once" (
  acts: Acts,
  is_standing: Bool,
) {
  with_broker(History { max_detections: 4 }, () => {
    var model = Model { is_standing }
    if is_standing { open_with("") } else { subscribe("ann", "") }
    for act in acts + [:watch([0, 1, 2]), :look(6)] {
      var stream = ""
      match act {
        :detect(spots) => {
          for spot in spots {
            id = model.detected.size
            expect send("rubin", "{id} 61000 {10 + spot} 0\n") == "OK {id}\n"
            model.detected.push(spot)
            stream.add(model.check(id))
          }

          expect receive("ann") == stream
        }
        :watch(spots) => {
          model.watched = Set.of(spots)
          expect upload("ann", model.watched.map(spot => "at-{spot} {10 + spot} 0 1\n").join(""))
            == "OK {model.watched.size}\n"
        }
        :look(count) => {
          ids = copy range_of(model.detected.size).last_items(min(count, 4))
          for id in ids { stream.add(model.check(id)) }
          expect send("ann", "LOOKBACK {count}\n") == "{stream}LOOKED {ids.size}\n"
        }
        :reconnect => {
          close("ann")
          if is_standing {
            expect open("ann", "novae {model.sent.size}")
              == "OK {model.watched.size} {model.sent.size}\n"
          } else {
            subscribe("ann", "")
            model = Model { is_standing, detected: model.detected }
          }
        }
      }
    }
  })
}

test "look backs that race with detections and each other miss nothing, and repeat nothing" {
  with_broker(() => {
    expect send("rubin", detection_lines(0, 3)).count("OK") == 3
    open_with("star 10 0 1\n")
    subscribe("plain", "star 10 0 1\n")
    subscribe("bo", "star 10 0 1\n", "bo")
    connect_observatory("rubin-2")
    set_disk_fault(:slow(each(1ms, 20ms)))
    replies = simulate(
      only: [],
      () => tasks.map(
        [
          ("ann", "LOOKBACK 9\nLOOKBACK 9\n"),
          ("plain", "LOOKBACK 9\nLOOKBACK 9\n"),
          ("rubin", "3 61000 10 0\n"),
          ("rubin-2", "4 61000 10 0\n"),
        ],
        ((connection, text)) => send(connection, text),
      ),
    )

    expect replies[2..] == ["OK 3\n", "OK 4\n"]
    wait(1s)
    accepted = [0, 1, 2] + matched_ids(receive("bo"))
    expect accepted.sorted() == range_of(5)
    for i, connection in ["ann", "plain"] {
      stream = replies[i] + receive(connection)
      expect matched_ids(stream).sorted() == range_of(5) and stream.count("LOOKED") == 2

      // By each LOOKED n, she has had the first n that were accepted.
      var so_far = ""
      for line in stream.lines() {
        so_far.add("{line}\n")
        n = line.strip_prefix("LOOKED ")?.to_int() else continue
        expect n >= 3 and accepted[..n].all(id => matched_ids(so_far).has(id))
      }
    }
  })
}

// Gives Ann a list whose look back at 600 detections takes three saves, on a slow disk.
fn begin_slow_look_back() -> Text {
  expect send("rubin", detection_lines(0, 600)).count("OK") == 600
  open_with("{long_name} 10 0 1\n")
  set_disk_fault(:slow(1s))
  send_and_stall("ann", "LOOKBACK 600\n")
}

test "a list checks new detections during a look back, and counts what's dropped meanwhile" {
  with_broker(History { max_detections: 600 }, () => {
    early = begin_slow_look_back()
    _ = write_bytes("rubin", detection_lines(600, 900), 0s)
    stream = early + read_to_looked("ann")
    wait(20s)

    ids = matched_ids(stream + receive("ann"))
    gap = 900 - ids.size
    expect gap > 0 and stream.count("MISSED") == 1 and stream.contains("\nMISSED {gap}\n")
    expect ids.filter(id => id < 600) == range_of(300 - gap) + range_of(600)[300..]
    expect ids.filter(id => id >= 600) == range_of(900)[600..]
    expect stream.ends_with("LOOKED 600\n") and stream.contains(notice(600, long_name))
  })
}

test "a look back stops with its connection, and another finds just the rest" {
  with_broker(() => {
    _ = begin_slow_look_back()
    if each(true, false) { close("ann") }
    _ = write_bytes("second", "SUBSCRIBE ann-0123456789abcdef novae 0\n", 0s)
    wait(20s)
    set_disk_fault(:ok)
    saved = receive("second").count("ENTRY")
    expect 0 < saved < 600
    expect read_to_looked("second", "LOOKBACK 600\n")
      == entry_lines(saved + 1, saved, 600, long_name) + "LOOKED 600\n"
  })
}

test "a look back that can't be saved isn't confirmed, and can be made again" {
  with_broker(() => {
    report(0)
    open_with("star 10 0 1\n")
    set_disk_fault(:full)
    expect read_to_end("ann", text: "LOOKBACK 1\n") == "BYE down\n"
    set_disk_fault(:ok)
    wait(2s)
    expect open("again", "novae 0") == "OK 1 0\n"
    expect send("again", "LOOKBACK 1\n") == entry_lines(1, 0, 1, "star") + "LOOKED 1\n"
  })
}

test "whatever fails, a look back's entries are saved by its LOOKED, and none is made twice" {
  with_broker(History { entries: Limits { segment_bytes: 80 } }, () => {
    expect send("rubin", detection_lines(0, 2)) == "OK 0\nOK 1\n"
    open_with("star 10 0 1\n")
    report(2)
    wait(2s)
    stream = simulate(() => {
      sent = send("ann", "LOOKBACK 3\n")
      wait(2s)
      sent + receive("ann")
    })

    received = whole_entries(stream)
    all = entry_lines(1, 2, 3, "star") + entry_lines(2, 0, 2, "star")
    has_looked = stream.contains("LOOKED")
    if has_looked { expect stream.starts_with("{all}LOOKED 3\n") }

    wait(2m)
    _ = open("again", "novae 0")
    again = read_to_looked("again", "LOOKBACK 3\n")
    restart_broker(:power_cut)
    everything = whole_entries(visit("novae 0"))
    expect everything.first_items(received.size) == received

    // If the broker was restarted, it no longer held the first two.
    expect everything == whole_entries(all)
      or (not has_looked and again == "LOOKED 0\n" and everything == whole_entries(all)[..1])
  })
}
