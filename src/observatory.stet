// The observatory's side of the protocol: each line is a detection, and gets one line in reply.
import tasks
import server/listener
import server/rules
import server/saved_state
import ./feed
import ./protocol { Detection, Problem, max_line_size }
import ./rota
import ./seen { Verdict }
import ./state { State, database, save_timeout }
import ./wire

// The lines that have already arrived are saved together, so that a flood needs few disk syncs.
const max_batch_size = 500

// After a batch, the standing lists get a moment to begin on it, or a flood would outrun them.
const max_pause_per_detection = 30us

type Report = valid(Detection) | invalid(Problem)

pub fn serve(edit connection: listener.Connection, max_ids: Size) {
  connection.idle_timeout = forever  // The telescope is silent all day.
  connection.send("OK\n")
  loop {
    connection.mark_idle()
    reports = read_batch(edit connection)

    // The subscribers are leaving, so an id that was used up now would reach nobody.
    if listener.is_draining() { fail listener.EndReason.draining }

    detections = reports.filter_map(report => if report is :valid(found) { found } else { none })
    verdicts = accept(detections, max_ids) catch e {
      Log.line("couldn't save the ids of {detections.size} detections: {e}")
      return connection.send("BYE down\n")
    }

    connection.send(replies(reports, verdicts))
    connection.flush()
    rota.wait_for_due_lists(max_pause_per_detection * detections.size)
  }
}

// Waits for one line, and takes any others that have arrived whole.
fn read_batch(edit connection: listener.Connection) -> List<Report> {
  var reports = List<Report>()
  loop {
    reports.push(parse_report(connection.read_line(max_line_size)))
    if reports.size == max_batch_size { return reports }

    // A read only takes in 4 KB, though more may have arrived.
    if not has_whole_line(connection) { wire.buffer_input(edit connection) }
    if not has_whole_line(connection) { return reports }
  }
}

// A line that's too long doesn't count. It ends the connection, so those before it are answered
// first.
fn has_whole_line(connection: listener.Connection) -> Bool {
  connection.buffered().first_items(max_line_size + 1).has('\n')
}

fn parse_report(line: [u8]) -> Report {
  detection = protocol.parse_detection(line) catch problem { return :invalid(problem) }
  :valid(detection)
}

// Publishes the detections that are fresh, and returns a verdict for each. Their ids are saved
// first, so a crash can lose a detection, but can't let it be published twice.
fn accept(detections: [Detection], max_ids: Size) -> List<Verdict> {
  // What's published is just what the save of these ids called fresh, and it's published once.
  claim before feed.publish(published) {
    not feed.publish called and any save_ids(ids, _) returned verdicts {
      ids == detections.map(detection => detection.id)
        and verdicts.size == detections.size
        and identical(published, fresh_ones(detections, verdicts))
    }
  }

  // The verdicts that the observatory is told are those, and it's only told after the publishing.
  claim save_ids.calls.size <= 1
  claim if succeeds { feed.publish returned _ and save_ids returned result }

  _pending = feed.Pending()
  verdicts = save_ids(detections.map(detection => detection.id), max_ids)
  var fresh = List<Detection>()
  for i, detection in detections {
    invariant identical(fresh, fresh_ones(detections[..i], verdicts))

    if verdicts[i] is :fresh { fresh.push(detection) }
  }

  feed.publish(fresh)
  verdicts
}

spec fn fresh_ones(detections: [Detection], verdicts: [Verdict]) -> [Detection] {
  range_list(0, min(detections.size, verdicts.size))
    .filter(i => verdicts[i] is :fresh)
    .map(i => detections[i])
}

// A shutdown waits for this, so that it doesn't cut off a detection whose id has been used up.
fn save_ids(ids: [Int], max_ids: Size) -> List<Verdict> {
  // The verdicts are those of these ids, and come from a change that was committed.
  claim if succeeds { result.size == ids.size }
  claim if succeeds {
    saved_state.Database<State>.change<List<Verdict>> returned result
  }

  claim if succeeds {
    any seen.Seen.admit_all(_, admitted, _) returned verdicts {
      admitted == ids and verdicts == result
    }
  }

  tasks.uncanceled(save_timeout, () => {
    database.change(rules.no_caller(), (saved, _) => saved.seen.admit_all(ids, max_ids))
  })
}

// `verdicts` has one for each valid report.
fn replies(reports: [Report], verdicts: [Verdict]) -> Text {
  var text = "", next = 0
  for report in reports {
    match report {
      :invalid(problem) => text.add("ERR {problem.name}\n")
      :valid(detection) => {
        text.add("{reply_word(verdicts[next])} {detection.id}\n")
        next += 1
      }
    }
  }

  text
}

table reply_word(verdict: Verdict) -> Str {
  :fresh     => "OK"
  :duplicate => "DUPLICATE"
  :stale     => "STALE"
}
