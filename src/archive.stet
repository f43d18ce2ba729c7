// The files that hold the standing lists' targets and entries, which are too large for the store's
// memory.
//
// A file is written and synced first, and only counts once a list's record names it.
import bytes { Bytes }
import crc
import error
import io
import tasks
import ./entries { History, Limits, Place }
import ./lists { StandingList }
import ./target { Target }

const targets_per_block = 256

// Entries are read this much at a time, since a burst may leave every reader holding a page.
const page_size = 16 << 10

// In a segment, each entry's text comes after its size.
const header_size = 4

pub data Archive { folder: Path, limits: Limits = Limits {} }

// `next` is the number of the entry that's due to a reader, and `known` is the nearest place before
// it that has been found.
pub data Cursor { next: Int, known: Place = Place {} }

// A file of targets is a series of these, each after its size and its checksum.
data Block { targets: List<Target> }

Block is Bytes { is_saved = true }

fn Archive.targets_file(self, version: Int) -> Path { "{@folder}/{version}.targets" }

fn Archive.segment_file(self, list_id: Int, start: Place) -> Path {
  "{@folder}/{list_id}-{start.number}.entries"
}

fn damaged(file: io.File) -> error.Error {
  error.with_subject(error.failed("a standing list's file is damaged", :damaged, :app), file.name)
}

pub fn Archive.save_targets(self, version: Int, targets: [Target]) fails io.Error {
  claim if succeeds { io.File.sync returned _ }
  claim before io.File.write_at(_, _, _) { io.File.sync never called }

  io.make_folders(@folder)
  path = @targets_file(version)
  file = io.open_to_write(path)
  var at = 0
  for chunk in targets.chunks(targets_per_block) {
    if not tasks.yield_now() { fail io.error(path, :canceled) }
    block = bytes.encode(Block { targets: copy chunk })
    framed = concat([u32(block.size).be_bytes(), crc.crc32(0, block).be_bytes(), block])
    file.write_at(at, framed)
    at += framed.size
  }

  file.sync()
}

pub fn Archive.load_targets(self, version: Int, count: Size) -> List<Target> {
  var targets = List<Target>()
  if count == 0 { return targets }  // A new list has no file.

  targets.reserve(count)
  file = io.open(@targets_file(version))
  var at = 0
  while targets.size < count {
    (block, size) = read_block(file, at) else fail damaged(file)
    targets.extend(block.targets)
    at += size
  }

  targets
}

// Returns the block and the bytes that it takes, or none if it's damaged.
fn read_block(file: io.File, at: Int) -> (Block, Int)? {
  header = try file.read_exact(at, 8)
  size = Int(try header.be32(0))
  if size > file.size() - at - header.size { return none }
  block = try file.read_exact(at + header.size, size)
  if header.be32(4) != crc.crc32(0, block) { return none }
  (try bytes.try_decode<Block>(block), header.size + size)
}

// Where an entry is in the file of the segment that begins at `start`.
fn file_position(start: Place, place: Place) -> Int {
  place.offset - start.offset + header_size * (place.number - start.number)
}

// Writes entries after those of `history`, and returns the history that would include them. It
// overwrites any that were written before but never recorded.
pub fn Archive.append(self, list_id: Int, history: History, texts: [Frozen<Text>]) -> History {
  if texts.is_empty() { return history }
  extended = history.extended(texts.map(text => text.size), @limits)
  start = extended.segments.last() else return extended
  is_new = start == history.end
  if is_new { io.make_folders(@folder) }
  file = io.open_to_write(@segment_file(list_id, start), create: is_new)

  // After a failed sync, bytes can only be saved again once they've been cut off.
  var at = file_position(start, history.end), framed = List<u8>()
  if file.size() < at { fail damaged(file) }
  file.resize(at)

  // Small entries share a write, and a large one isn't copied.
  for text in texts {
    framed.extend(u32(text.size).be_bytes())
    if text.size <= page_size {
      framed.extend(text.value)
    } else {
      file.write_at(at, framed)
      file.write_at_yielding(at + framed.size, text.value)
      at += framed.size + text.size
      framed.clear()
    }
  }

  file.write_at(at, framed)
  file.sync()
  extended
}

// What a segment has from one entry on. It stays readable even if the segment is then removed.
type Tail { file: io.File, from: Int, size: Int }

fn Archive.open_tail(self, list_id: Int, history: History, place: Place) -> Tail {
  (start, end) = history.segment_of(place)
  Tail {
    file: io.open(@segment_file(list_id, start)),
    from: file_position(start, place),
    size: file_position(place, end),
  }
}

// Reads a page, or up to `end` if that comes first.
fn Tail.read_page(self, at: Int, end: Int) -> List<u8> {
  if end > @size { fail damaged(@file) }
  @file.read_exact(@from + at, min(page_size, end - at)) else fail damaged(@file)
}

// Returns the place of the first entry that's due and still kept, or else the history's end.
fn Archive.seek(self, list_id: Int, history: History, cursor: Cursor) -> Place {
  var place = history.search_from(cursor.next, cursor.known), page = List<u8>(), at = 0
  while place.number < cursor.next or not @limits.keep(place, history.end) {
    if page.size - at < header_size {
      tail = @open_tail(list_id, history, place)
      (page, at) = (tail.read_page(0, tail.size), 0)
    }

    size = Int(page.be32(at) else panic("a tail has at least one entry"))
    place = place.after(size)
    at += header_size + size
  }

  place
}

// Passes `send` about a page of what's due to a reader, up to entry `through`, and returns her new
// cursor. Together its calls give whole entries, after an EXPIRED for any that have gone.
pub fn Archive.read_entries<E>(
  self,
  list_id: Int,
  history: History,
  cursor: Cursor,
  through: Int,
  send: fn([u8]) fails E,
) -> Cursor fails E | io.Error | error.Error {
  require cursor.next <= through <= history.newest()

  var place = @seek(list_id, history, cursor), text = List<u8>()
  if place.number > through {
    send("EXPIRED {through + 1 - cursor.next}\n")
    return Cursor { ..cursor, next: through + 1 }
  }

  if place.number > cursor.next { text.extend("EXPIRED {place.number - cursor.next}\n") }
  tail = @open_tail(list_id, history, place)
  page = tail.read_page(0, tail.size)
  var at = 0
  while place.number <= through and page.be32(at) is some(size) {
    end = at + header_size + Int(size)
    text.extend("ENTRY {place.number}\n")
    text.extend(page[at + header_size..min(end, page.size)])
    place = place.after(Int(size))
    at = end
  }

  // The last entry may go on past the page.
  page_end = page.size
  _ = take page
  send(text)
  for from in page_end..at by page_size { send(tail.read_page(from, at)) }

  Cursor { next: place.number, known: place }
}

pub fn Archive.file_names(self) -> List<Text> {
  io.list_names(@folder) catch io.Error { reason: :missing, .. } { [] }
}

// Removes those of the named files that none of these lists needs.
pub fn Archive.remove_unneeded(self, names: [Text], lists: [StandingList]) {
  versions = Set.of(lists.map(list => list.version) + lists.filter_map(list => list.draft))
  oldest = Map.of(lists, list => (list.id, list.history.start().number))
  unneeded = names.filter(name => is_unneeded(name, versions, oldest))
  for name in unneeded { io.remove("{@folder}/{name}", durable: false) }
  if not unneeded.is_empty() { io.sync(@folder) }
}

// `oldest` has the number that each list's oldest segment begins at. A name that isn't one of the
// archive's is left alone.
fn is_unneeded(name: Str, versions: Set<Int>, oldest: Map<Int, Int>) -> Bool {
  if name.strip_suffix(".targets")?.to_int() is some(version) { return not versions.has(version) }
  (list_id, first) = (name.strip_suffix(".entries") else return false).cut('-')
  id = list_id.to_int() else return false
  number = first?.to_int() else return false
  number < (oldest.get(id) else return true)
}
