// Builds the text that the scenes send and expect, and takes apart what they receive.

// A name so long that 300 notices don't fit in a connection's buffer.
pub const long_name = "x".repeat(900)

// One of a few places, at RA 10, 11 or 12, so that generated steps often meet.
pub type Spot = Int where 0 <= it < 3

pub fn range_of(count: Int) -> List<Int> { List.filled_by(count, i => i) }

// The detections with the ids from `from` up to `to`, all at RA 10, Dec 0.
pub fn detection_lines(from: Int, to: Int) -> Text {
  List.filled_by(to - from, i => "{from + i} 61000 10 0\n").join("")
}

// The notice for one of those detections, if just one target is there.
pub fn notice(id: Int, target: Str) -> Text {
  "MATCH 1 {id} 61000 10 0\nNEAREST {target} 0.000000\n"
}

pub fn notices(from: Int, to: Int, target: Str) -> Text {
  List.filled_by(to - from, i => notice(from + i, target)).join("")
}

// The entries from number `first` on, for the detections from `from` up to `to`.
pub fn entry_lines(first: Int, from: Int, to: Int, target: Str) -> Text {
  List.filled_by(to - from, i => "ENTRY {first + i}\n{notice(from + i, target)}").join("")
}

// The ids of the notices in a stream, in order.
pub fn matched_ids(stream: Str) -> List<Int> {
  stream.lines().filter_map(line => line.strip_prefix("MATCH ")?.words().get(1)?.to_int())
}

// The whole entries in a stream, by number, for a list whose notices have one match.
pub fn whole_entries(stream: Str) -> List<(Int, Text)> {
  var found = List<(Int, Text)>()
  for part in stream.split_text("ENTRY ").list()[1..] {
    pieces = part.split('\n').list()
    line_count = if pieces.get(1)?.starts_with("MISSED") == true { 1 } else { 2 }
    if pieces.size < line_count + 2 { break }
    number = pieces[0].to_int() else panic("that's not a number")
    found.push((number, pieces[1..1 + line_count].join("\n") + "\n"))
  }

  found
}

// Version n of a watchlist has n targets, whose names say which version they're from.
fn version_targets(version: Int) -> List<Text> {
  List.filled_by(version, i => "v{version}-{i}-{long_name}")
}

pub fn version_lines(version: Int) -> Text {
  version_targets(version).map(name => "{name} 10 0 1\n").join("")
}

// What a subscriber was sent: each notice's id and version, the other replies, and the total
// missed.
pub data Heard { notices: List<(Int, Int)> = [], replies: List<Text> = [], missed: Int = 0 }

// Expects each notice to be from the whole of the version that the latest OK before it named.
pub fn read_versions(stream: Str, first_version: Int) -> Heard {
  var heard = Heard {}, version = first_version
  all_lines = stream.lines()
  var lines = all_lines[..]
  while not lines.is_empty() {
    line = lines[0]
    lines = lines[1..]
    match line.words().list() {
      ["MISSED", count] => heard.missed += count.to_int() else panic("that's not a count")
      ["MATCH", count, id, ..] => {
        expect count == "{version}"
        for rank, name in version_targets(version) {
          expect lines[rank] == "{if rank == 0 { "NEAREST" } else { "ALSO" }} {name} 0.000000"
        }

        lines = lines[version..]
        heard.notices.push((id.to_int() else panic("that's not an id"), version))
      }
      ["OK", count] => {
        version = count.to_int() else panic("that's not a count")
        heard.replies.push(line)
      }
      else => heard.replies.push(line)
    }
  }

  heard
}
