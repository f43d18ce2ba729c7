// A detection reaches a subscriber at most once, however often it's reported.
import tasks
import server/scenarios { power_loss }
import ../main { History, Stop, restart_and_resubscribe, start_stopped_broker, with_broker }
import ./client { connect_observatory, receive, send, subscribe }
import ./streams { detection_lines, notice, notices }

with scenarios

test "a repeat reaches nobody, even after a new upload or a new connection" {
  with_broker(() => {
    subscribe("ann", "star 10 0 1\n")
    expect send("rubin", "1 61000 10 0\n1 61000 10 0\n") == "OK 1\nDUPLICATE 1\n"
    expect send("ann", "WATCHLIST\nstar 10 0 1\nEND\n") == notice(1, "star") + "OK 1\n"
    subscribe("ann-again", "star 10 0 1\n")

    expect send("rubin", "1 61001 10 0 corrected\n") == "DUPLICATE 1\n"
    expect receive("ann") == "" and receive("ann-again") == ""
  })
}

test "of the connections that report one detection at once, just one is first" {
  with_broker(() => {
    for i in 0..3 { connect_observatory("rubin-{i}") }
    replies = simulate(only: [], () => tasks.map_index(3, i => send("rubin-{i}", "1 61000 10 0\n")))
    expect replies.sorted() == ["DUPLICATE 1\n", "DUPLICATE 1\n", "OK 1\n"]
  })
}

test "an id is remembered through a power loss" {
  with_broker(() => {
    expect send("rubin", "1 61000 10 0\n") == "OK 1\n"
    power_loss()
    start_stopped_broker()
    connect_observatory("again")
    expect send("again", "1 61000 10 0\n") == "DUPLICATE 1\n"
  })
}

test "an id that has been forgotten is stale, and reaches nobody even after a restart" {
  with_broker(History { max_ids: 3 }, () => {
    subscribe("ann", "star 10 0 1\n")
    expect send("rubin", detection_lines(1, 6)) == "OK 1\nOK 2\nOK 3\nOK 4\nOK 5\n"
    expect receive("ann") == notices(1, 6, "star")
    refusals = "STALE 0\nSTALE 1\nSTALE 2\nDUPLICATE 3\nDUPLICATE 4\nDUPLICATE 5\n"
    expect send("rubin", detection_lines(0, 6)) == refusals
    expect receive("ann") == ""

    restart_and_resubscribe(each(Stop.all))
    expect send("rubin", detection_lines(0, 7)) == refusals + "OK 6\n"
    expect receive("ann") == notice(6, "star")
  })
}

type SmallId = Int where 0 <= it < 10
type FewIds = List<SmallId> where 1 <= it.size <= 6
type Event = batch(FewIds) | stop(Stop)
type Events = List<Event> where it.size <= 8

test "through any batches and restarts, just the ids that are new are sent" (events: Events) {
  with_broker(History { max_ids: 3 }, () => {
    subscribe("ann", "star 10 0 1\n")
    var accepted = List<Int>()
    for event in events {
      match event {
        :stop(stop) => restart_and_resubscribe(stop)
        :batch(ids) => {
          var lines = "", replies = "", stream = ""
          for id in ids {
            lines.add("{id} 61000 10 0\nnot a detection\n")
            forgotten = accepted.sorted()[..max(accepted.size - 3, 0)]
            if forgotten.any(other => other >= id) {
              replies.add("STALE {id}\n")
            } else if accepted.has(id) {
              replies.add("DUPLICATE {id}\n")
            } else {
              replies.add("OK {id}\n")
              stream.add(notice(id, "star"))
              accepted.push(id)
            }

            replies.add("ERR bad_fields\n")
          }

          expect send("rubin", lines) == replies
          expect receive("ann") == stream
        }
      }
    }
  })
}

test "whatever fails, a detection that's sent again reaches an astronomer at most once" {
  with_broker(() => {
    subscribe("ann", "star 10 0 1\n")
    first_reply = simulate(() => send("rubin", "1 61000 10 0\n"))
    before = receive("ann")

    power_loss()
    start_stopped_broker()
    connect_observatory("again")
    subscribe("ann-again", "star 10 0 1\n")
    second_reply = send("again", "1 61000 10 0\n")
    after = receive("ann-again")

    expect (before + after).count("MATCH") <= 1
    if first_reply == "OK 1\n" { expect second_reply == "DUPLICATE 1\n" }
    expect (second_reply, after) == ("OK 1\n", notice(1, "star"))
      or (second_reply, after) == ("DUPLICATE 1\n", "")
  })
}
