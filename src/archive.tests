import system { FakeDisk }
import ./protocol

with Fs, Disk, FileInfo, FileControl = FakeDisk.new()

const archive = Archive { folder: "lists" }

fn stars(count: Int) -> List<Target> {
  List.filled_by(count, i => protocol.parse_target("star-{i} {i % 360} -5.5 2 {i} -0.1 2016"))
}

test "targets load just as they were saved" {
  targets = stars(each(0, 1, 256, 600))
  archive.save_targets(7, targets)
  Disk.restart(0)
  expect archive.load_targets(7, targets.size) == targets
}

test "a file of targets that's damaged or cut short isn't loaded" (at: u16, is_cut: Bool) {
  archive.save_targets(7, stars(3))
  var contents = io.read("lists/7.targets")
  place = Int(at) % contents.size
  if is_cut { contents.truncate(place) } else { contents[place] ^= 1 }
  io.save("lists/7.targets", contents)
  expect archive.load_targets(7, 3) fails error.Error(e) and e.exit_code() == 4
}

// Returns all that a reader is sent up to an entry.
fn read_through(from: Archive, history: History, edit cursor: Cursor, through: Int) -> Text {
  var stream = List<u8>()
  while cursor.next <= through {
    cursor = from.read_entries(1, history, cursor, through, part => stream.extend(part))
  }

  stream.utf8_lossy()
}

// What README.md says that a reader is sent, given the text of every entry that there has been.
fn expected_stream(texts: [Text], limits: Limits, next: Int, through: Int) -> Text {
  var kept = min(texts.size, limits.max_entries)
  while texts.last_items(kept).sum(text => text.size) > limits.max_bytes { kept -= 1 }

  var expired = 0, stream = ""
  for number in next..=through {
    if number <= texts.size - kept {
      expired += 1
    } else {
      stream.add("ENTRY {number}\n{texts[number - 1]}")
    }
  }

  if expired == 0 { stream } else { "EXPIRED {expired}\n{stream}" }
}

type Small = Int where 0 <= it < 10
type Sizes = List<Small> where 1 <= it.size <= 4
type Step = record(Sizes) | abandon(Sizes) | read_on(Small) | come_back(Small) | power_cut
type Steps = List<Step> where it.size <= 16

test "a reader is sent each entry that's kept, and a count of the rest" (steps: Steps) {
  // At the larger scale, entries span pages. At either, the largest size is too large to keep.
  scale = each(1, 1000)
  limits = Limits { max_entries: 5, max_bytes: 80 * scale, segment_bytes: 20 * scale }
  small = Archive { folder: "lists", limits }
  var history = History {}, texts = List<Text>(), cursor = Cursor { next: 1 }
  for turn, step in steps + [:read_on(0), :come_back(9)] {
    match step {
      :record(sizes) | :abandon(sizes) => {
        added = sizes.map(size => "{Char(u8(turn + 65))}".repeat(size * size * scale) + "\n")
        extended = small.append(1, history, added.map(text => Frozen.of(text)))
        if step is :record(_) {
          history = extended
          texts.append(added)
        }
      }
      :read_on(back) | :come_back(back) => {
        if step is :come_back(_) { cursor = Cursor { next: max(texts.size - back, 0) + 1 } }
        through = if step is :read_on(_) { texts.size - back / 3 } else { texts.size }
        expected = expected_stream(texts, limits, cursor.next, through)
        expect read_through(small, history, edit cursor, through) == expected
      }
      :power_cut => Disk.restart(0)
    }

    expect history.newest() == texts.size and history.segments.size <= 6
  }
}

test "an entry is read whole wherever a page ends" {
  texts: List<Text> = ["a".repeat(page_size - each(0..12)), "bb", "c"]
  history = archive.append(1, History {}, texts.map(text => Frozen.of(text)))
  var cursor = Cursor { next: each(1..=3) }
  expected = expected_stream(texts, archive.limits, cursor.next, 3)
  expect read_through(archive, history, edit cursor, 3) == expected
}

type Harm = change | cut_short | zero_fill | remove_bytes | insert_bytes

fn Harm.apply(self, edit contents: List<u8>, at: Int, count: Size) {
  end = min(at + count, contents.size)
  match self {
    :change => contents[at] ^= u8(count)
    :cut_short => contents.truncate(at)
    :zero_fill => {
      for i in at..end { contents[i] = 0 }
    }
    :remove_bytes => contents.remove_range(at, end)
    :insert_bytes => {
      for _ in 0..count { contents.insert(at, 'x') }
    }
  }
}

// Expects each entry from `next` on to be sent as it was saved, or counted. Returns the latter.
fn expired_numbers(stream: Str, texts: [Text], next: Int) -> List<Int> {
  var rest = stream, number = next, expired = List<Int>()
  while not rest.is_empty() {
    line = rest.cut('\n').0
    if line.strip_prefix("EXPIRED ")?.to_int() is some(count) {
      expired.append(List.filled_by(count, i => number + i))
      number += count
      rest = rest[line.size + 1..]
    } else {
      entry = "ENTRY {number}\n{texts[number - 1]}"
      expect rest.starts_with(entry)
      number += 1
      rest = rest[entry.size..]
    }
  }

  expect number == texts.size + 1
  expired
}

type Saves = List<Sizes> where 1 <= it.size <= 4

test "whatever harm a file comes to, it only costs the entries nearby, and none is sent changed" (
  before: Saves,
  after: Saves,
  harm: Harm,
  spot: u32,
  count: Small,
) {
  scale = each(1, 500)
  small = Archive { folder: "lists", limits: Limits { segment_bytes: 100 * scale } }
  var history = History {}, texts = List<Text>(), at_risk = (0, 0)
  for turn, sizes in before + after {
    added =
      List.filled_by(sizes.size, i => "{texts.size + i}{"n".repeat(sizes[i] * sizes[i] * scale)}\n")
    history = small.append(1, history, added.map(text => Frozen.of(text)))
    texts.append(added)
    if turn != before.size - 1 { continue }

    (start, end) = history.segment_of(history.segments[Int(spot) % history.segments.size])
    path = small.segment_file(1, start)
    var contents = io.read(path)
    harm.apply(edit contents, Int(spot) / 4 % contents.size, 1 + count * count)
    io.save(path, contents)
    at_risk = (start.number, end.number)
  }

  for next in 1..=texts.size {
    var cursor = Cursor { next }
    expired = expired_numbers(read_through(small, history, edit cursor, texts.size), texts, next)
    expect expired.all(number => at_risk.0 <= number < at_risk.1)
    expect expired.sum(number => texts[number - 1].size) <= small.limits.segment_bytes
    if harm is :change { expect expired.size <= 1 }
  }
}

fn save(history: History, texts: [Text]) -> History {
  archive.append(1, history, texts.map(text => Frozen.of(text)))
}

fn read_from(history: History, next: Int) -> Text {
  var cursor = Cursor { next }
  read_through(archive, history, edit cursor, history.newest())
}

test "an older broker's entries are sent unless they're cut short, and later ones are checked" {
  (size, expected) = each(
    (12, "ENTRY 1\na\nENTRY 2\nb\nEXPIRED 1\n"),
    (11, "ENTRY 1\na\nEXPIRED 2\n"),
    (7, "ENTRY 1\na\nEXPIRED 2\n"),
    (0, "EXPIRED 3\n"),
  )
  contents: List<u8> = [0, 0, 0, 2, 'a', '\n', 0, 0, 0, 2, 'b', '\n']
  io.make_folders("lists")
  io.save("lists/1-1.entries", contents[..size])
  history =
    save(History { segments: [Place {}], end: Place { number: 3, offset: 4 } }, ["c\n", "d\n"])
  io.save("lists/1-3.entries", io.read("lists/1-3.entries").replace("c\n", "x\n"))
  expect read_from(history, 1) == "{expected}ENTRY 4\nd\n"
}

test "a list that an older broker left with entries but no files counts them as expired" {
  bare = History { end: Place { number: 3, offset: 60_000_000 } }
  expect read_from(bare, 1) == "EXPIRED 2\n"
  expect read_from(save(bare, ["c\n"]), 1) == "EXPIRED 2\nENTRY 3\nc\n"
}

test "another list's file doesn't pass for this one's" {
  history = save(History {}, ["mine\n"])
  _ = archive.append(2, History {}, [Frozen.of("hers\n")])
  io.rename("lists/2-1.entries", "lists/1-1.entries")
  expect read_from(history, 1) == "EXPIRED 1\n"
}

test "a large entry that's changed while it's being sent goes no further" {
  history = save(History {}, ["a".repeat(3 * page_size) + "old\n"])
  expect archive.read_entries(1, history, Cursor { next: 1 }, 1, part => {
    expect not part.contains("new")
    file = io.open_to_write("lists/1-1.entries")
    file.write_at(file.size() - 4, "new")
  }) fails error.Error(_)
}
