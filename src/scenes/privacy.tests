// Nobody else can see or change an astronomer's targets and lists.
import tasks
import server/scenarios { checkpoint, close, send_sigterm, start, wait }
import ../main { with_broker, with_stopped_broker }
import ./client {
  connect_observatory, open, read_to_end, receive, report, send, subscribe, upload, visit,
}
import ./streams { Spot, entry_lines }

with scenarios

// A few names and places, so that the two astronomers' lists often overlap.
type Name = vega | deneb
type Entry = target(Name, Spot) | wide(Name) | bad_line
type Entries = List<Entry> where it.size <= 4

// Only Bo's moves differ between the two worlds.
type Move =
  | ann_uploads(Entries)
  | bo_uploads(Entries, Entries)
  | bo_looks_back
  | detect(Spot)
  | repeat
  | ann_strays

type Moves = List<Move> where it.size <= 8

fn upload_text(entries: [Entry]) -> Text {
  lines = entries.map(entry => match entry {
    :target(name, spot) => "{name.name} {10 + spot} 0 1\n"
    :wide(name) => "{name.name} 11 0 7200\n"
    :bad_line => "bad\n"
  })

  "WATCHLIST\n{lines.join("")}END\n"
}

// Plays the moves on a broker with no past. Returns all that's sent to anyone but Bo, step by step,
// and all that's printed or logged.
fn seen_by_others(moves: [Move], is_second_world: Bool) -> List<Text> {
  folder = if is_second_world { "data/second" } else { "data/first" }
  start(["--listen", "127.0.0.1:8090", "--data", folder])
  connect_observatory("rubin")
  subscribe("ann", "vega 10 0 1\n")
  subscribe("bo", if is_second_world { "secret 10 0 1\nvega 11 0 1\n" } else { "" }, "bo")
  since = checkpoint()

  var heard = List<Text>()
  for id, move in moves + [:detect(0), :detect(1), :ann_strays, :ann_uploads([:bad_line])] {
    match move {
      :ann_uploads(entries) => heard.push(send("ann", upload_text(entries)))
      :bo_uploads(first, second) =>
        _ = send("bo", upload_text(if is_second_world { second } else { first }))
      :bo_looks_back => _ = send("bo", if is_second_world { "LOOKBACK 5\n" } else { "hello\n" })
      :detect(spot) => heard.push(send("rubin", "{id} 61000 {10 + spot} 0\n"))
      :repeat => heard.push(send("rubin", "0 61000 10 0\n"))
      :ann_strays => heard.push(send("ann", "END\nsecret\n"))
    }

    heard.push(receive("ann"))
  }

  heard.push(send("stranger", "SUBSCRIBE secret\n"))
  heard.push(since.output() + since.log_lines().join("\n").replace(folder, "FOLDER"))
  send_sigterm()
  for connection in ["rubin", "ann"] { heard.push(read_to_end(connection)) }

  for connection in ["rubin", "ann", "bo", "stranger"] { close(connection) }

  heard
}

test "nothing that anyone else is sent depends on an astronomer's targets or look backs" (
  moves: Moves,
) {
  with_stopped_broker(() => {
    first = seen_by_others(moves, false)
    expect first == seen_by_others(moves, true)
    expect first.any(text => text.starts_with("OK "))
    expect scenarios.count_files_containing("secret") == 0
  })
}

test "astronomers who act at once on lists of the same name each have their own" {
  with_broker(() => {
    streams = simulate(only: [], () => tasks.map(["ann", "bo"], name => {
      open(name, "novae 0", name) + upload(name, "{name}-star 10 0 1\n")
    }))

    expect streams.all(stream => stream == "OK 0 0\nOK 1\n")
    report(1)
    for name in ["ann", "bo"] { expect receive(name) == entry_lines(1, 1, 2, "{name}-star") }

    expect visit("novae 1", "bo") == "OK 1 1\n"
    expect send("plain", "SUBSCRIBE bo-0123456789abcdef\nDROP novae\n") == "OK\nDROPPED novae\n"
    expect send("ann", "LISTS\n") == "LISTS 1\nLIST novae 1 0 1\n"
    wait(3s)
    expect visit("novae 0") == "OK 1 1\n" + entry_lines(1, 1, 2, "ann-star")
  })
}
