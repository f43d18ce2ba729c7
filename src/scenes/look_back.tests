// What a look back finds, on either kind of connection.
import tasks
import server/scenarios { close, set_disk_fault, wait }
import ../main { History, restart_broker, with_broker }
import ./client { connect_observatory, open, open_with, receive, report, send, subscribe, upload }
import ./streams { Spot, detection_lines, matched_ids, range_of }

with scenarios

// Ann and Bo each connect after a burst, and look back for it. Both stay connected.
fn look_back_at_a_burst() {
  subscribe("ann", "")
  expect send("ann", "LOOKBACK 10\n") == "LOOKED 0\n"
  close("ann")
  expect send(
    "rubin",
    "300001 61412 30 0 band=g\n300002 61412 40 0\n300003 61412 30 0.001\n300001 61412 30 0\n",
  ) == "OK 300001\nOK 300002\nOK 300003\nDUPLICATE 300001\n"
  subscribe("ann", "grb 30 0 5\n")
  expect send("ann", "LOOKBACK 10\n")
    == "MATCH 1 300001 61412 30 0 band=g\nNEAREST grb 0.000000\n"
      + "MATCH 1 300003 61412 30 0.001\nNEAREST grb 3.600000\nLOOKED 3\n"

  subscribe("bo", "x 30 0 5\n", "bo")
  expect send("bo", "LOOKBACK 2\n")
    == "MATCH 1 300003 61412 30 0.001\nNEAREST x 3.600000\nLOOKED 2\n"
  expect receive("ann") == ""
  expect send("rubin", "300004 61412 30 -0.001\n") == "OK 300004\n"
  expect receive("ann") == "MATCH 1 300004 61412 30 -0.001\nNEAREST grb 3.600000\n"
  expect receive("bo") == "MATCH 1 300004 61412 30 -0.001\nNEAREST x 3.600000\n"
}

fn expect_bad_look_backs_refused(connection: Str) {
  for count in ["0", "200001", "-1", "ten"] {
    expect send(connection, "LOOKBACK {count}\n") == "ERR bad_count\n"
  }

  expect send(connection, "LOOKBACK\nLOOKBACK 1 2\n") == "ERR bad_command\n".repeat(2)
  expect upload(connection, "LOOKBACK 5\n") == "ERR bad_fields 1\n"
}

test "a look back finds what went by before she connected, and a bad one is refused" {
  with_broker(() => {
    report(1)
    restart_broker(:sigterm)
    look_back_at_a_burst()
    expect_bad_look_backs_refused("bo")
  })
}

test "a look back's matches are entries, which outlast a restart" {
  with_broker(() => {
    look_back_at_a_burst()
    expect open("late", "late 0", "bo") == "OK 0 0\n"
    expect upload("late", "p 40 0 5\nq 40 0.001 5\n") == "OK 2\n"
    expect_bad_look_backs_refused("late")
    first = "ENTRY 1\nMATCH 2 300002 61412 40 0\nNEAREST p 0.000000\nALSO q 3.600000\n"
    expect send("late", "LOOKBACK 200000\n") == first + "LOOKED 4\n"
    expect send("rubin", "300005 61412 40 0.001\n") == "OK 300005\n"
    second = "ENTRY 2\nMATCH 2 300005 61412 40 0.001\nNEAREST q 0.000000\nALSO p 3.600000\n"
    expect receive("late") == second

    restart_broker(:sigterm)
    expect open("again", "late 0", "bo") == "OK 2 2\n" + first + second
    expect send("again", "LOOKBACK 10\n") == "LOOKED 0\n"
  })
}

test "a look back checks each detection at its own date" {
  with_broker(() => {
    expect send("rubin", "300006 61412.35 269.44604 4.77114\n300007 57388.5 269.44604 4.77114\n")
      == "OK 300006\nOK 300007\n"
    subscribe("ann", "barnard 269.448503 4.739420 1 -801.551 10362.394 2016\n")
    expect send("ann", "LOOKBACK 2\n")
      == "MATCH 1 300006 61412.35 269.44604 4.77114\nNEAREST barnard 0.033114\nLOOKED 2\n"
  })
}

type Count = Int where 1 <= it <= 6
type Spots = List<Spot> where it.size <= 3
type Act = detect(Spots) | watch(Spots) | look(Count) | reconnect
type Acts = List<Act> where it.size <= 12

// The rules for one subscriber, where a detection's id is its index in `detected`.
type Model {
  is_standing: Bool,
  detected: List<Spot> = [],
  watched: Set<Spot> = Set(),
  sent: Set<Int> = Set(),
}

// Returns what she's sent for a detection.
fn Model.check(edit self, id: Int) -> Text {
  spot = @detected[id]
  if not @watched.has(spot) or not @sent.add(id) { return "" }
  text = "MATCH 1 {id} 61000 {10 + spot} 0\nNEAREST at-{spot} 0.000000\n"
  if @is_standing { "ENTRY {@sent.size}\n{text}" } else { text }
}

test "through any uploads and look backs, she's sent each match once" (
  acts: Acts,
  is_standing: Bool,
) {
  with_broker(History { max_detections: 4 }, () => {
    var model = Model { is_standing }
    if is_standing { open_with("") } else { subscribe("ann", "") }
    for act in acts + [:watch([0, 1, 2]), :look(6)] {
      var stream = ""
      match act {
        :detect(spots) => {
          for spot in spots {
            id = model.detected.size
            expect send("rubin", "{id} 61000 {10 + spot} 0\n") == "OK {id}\n"
            model.detected.push(spot)
            stream.add(model.check(id))
          }

          expect receive("ann") == stream
        }
        :watch(spots) => {
          model.watched = Set.of(spots)
          expect upload("ann", model.watched.map(spot => "at-{spot} {10 + spot} 0 1\n").join(""))
            == "OK {model.watched.size}\n"
        }
        :look(count) => {
          ids = copy range_of(model.detected.size).last_items(min(count, 4))
          for id in ids { stream.add(model.check(id)) }
          expect send("ann", "LOOKBACK {count}\n") == "{stream}LOOKED {ids.size}\n"
        }
        :reconnect => {
          close("ann")
          if is_standing {
            expect open("ann", "novae {model.sent.size}")
              == "OK {model.watched.size} {model.sent.size}\n"
          } else {
            subscribe("ann", "")
            model = Model { is_standing, detected: model.detected }
          }
        }
      }
    }
  })
}

test "look backs that race with detections and each other miss nothing, and repeat nothing" {
  with_broker(() => {
    expect send("rubin", detection_lines(0, 3)).count("OK") == 3
    open_with("star 10 0 1\n")
    subscribe("plain", "star 10 0 1\n")
    subscribe("bo", "star 10 0 1\n", "bo")
    connect_observatory("rubin-2")
    set_disk_fault(:slow(each(1ms, 20ms)))
    replies = simulate(
      only: [],
      () => tasks.map(
        [
          ("ann", "LOOKBACK 9\nLOOKBACK 9\n"),
          ("plain", "LOOKBACK 9\nLOOKBACK 9\n"),
          ("rubin", "3 61000 10 0\n"),
          ("rubin-2", "4 61000 10 0\n"),
        ],
        ((connection, text)) => send(connection, text),
      ),
    )

    expect replies[2..] == ["OK 3\n", "OK 4\n"]
    wait(1s)
    accepted = [0, 1, 2] + matched_ids(receive("bo"))
    expect accepted.sorted() == range_of(5)
    for i, connection in ["ann", "plain"] {
      stream = replies[i] + receive(connection)
      expect matched_ids(stream).sorted() == range_of(5) and stream.count("LOOKED") == 2

      // By each LOOKED n, she has had the first n that were accepted.
      var so_far = ""
      for line in stream.lines() {
        so_far.add("{line}\n")
        n = line.strip_prefix("LOOKED ")?.to_int() else continue
        expect n >= 3 and accepted[..n].all(id => matched_ids(so_far).has(id))
      }
    }
  })
}
