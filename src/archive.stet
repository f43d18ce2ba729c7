// The files that hold the standing lists' targets and entries, which are too large for the store's
// memory.
//
// A file is written and synced first, and only counts once a list's record names it.
import bytes { Bytes }
import crc
import error
import io
import tasks
import ./entries { History, Limits, Place }
import ./lists { StandingList }
import ./segment { Reader, Segment, damaged, page_size }
import ./target { Target }

const targets_per_block = 256

pub data Archive { folder: Path, limits: Limits = Limits {} }

// `next` is the number of the entry that's due to a reader, and `known` is how far the search
// for it has got. If that's beyond it, those between have gone.
pub data Cursor { next: Int, known: Place = Place {} }

// What's about to be sent to a reader. `next` is the number of the entry that's due after it.
type Page { next: Int, text: List<u8> = [] }

// A file of targets is a series of these, each after its size and its checksum.
data Block { targets: List<Target> }

Block is Bytes { is_saved = true }

fn Archive.targets_file(self, version: Int) -> Path { "{@folder}/{version}.targets" }

fn Archive.segment_file(self, list_id: Int, start: Place) -> Path {
  "{@folder}/{list_id}-{start.number}.entries"
}

pub fn Archive.save_targets(self, version: Int, targets: [Target]) fails io.Error {
  claim if succeeds { io.File.sync returned _ }
  claim before io.File.write_at(_, _, _) { io.File.sync never called }

  io.make_folders(@folder)
  path = @targets_file(version)
  file = io.open_to_write(path)
  var at = 0
  for chunk in targets.chunks(targets_per_block) {
    if not tasks.yield_now() { fail io.error(path, :canceled) }
    block = bytes.encode(Block { targets: copy chunk })
    framed = concat([u32(block.size).be_bytes(), crc.crc32(0, block).be_bytes(), block])
    file.write_at(at, framed)
    at += framed.size
  }

  file.sync()
}

pub fn Archive.load_targets(self, version: Int, count: Size) -> List<Target> {
  var targets = List<Target>()
  if count == 0 { return targets }  // A new list has no file.

  targets.reserve(count)
  file = io.open(@targets_file(version))
  var at = 0
  while targets.size < count {
    (block, size) = read_block(file, at) else fail damaged(file)
    targets.extend(block.targets)
    at += size
  }

  targets
}

// Returns the block and the bytes that it takes, or none if it's damaged.
fn read_block(file: io.File, at: Int) -> (Block, Int)? {
  header = try file.read_exact(at, 8)
  size = Int(try header.be32(0))
  if size > file.size() - at - header.size { return none }
  block = try file.read_exact(at + header.size, size)
  if header.be32(4) != crc.crc32(0, block) { return none }
  (try bytes.try_decode<Block>(block), header.size + size)
}

fn Archive.segment_of(self, list_id: Int, history: History, place: Place) -> Segment {
  (start, end) = history.segment_of(place)
  path = @segment_file(list_id, start)
  Segment { path, list_id, start, end, has_checksums: history.has_checksum(start) }
}

// Writes entries after those of `history`, and returns the history that would include them. It
// overwrites any that were written before but never recorded.
pub fn Archive.append(self, list_id: Int, history: History, texts: [Frozen<Text>]) -> History {
  var extended = history, rest = texts
  while not rest.is_empty() {
    count = @limits.count_for_segment(rest.map(text => text.size))
    extended = @append_to_one_segment(list_id, extended, rest[..count])
    rest = rest[count..]
  }

  extended
}

fn Archive.append_to_one_segment(
  self,
  list_id: Int,
  history: History,
  texts: [Frozen<Text>],
) -> History {
  sizes = texts.map(text => text.size)
  reopened = if history.segment_with_room(sizes.sum(), @limits) is some(start) {
    @segment_of(list_id, history, start).reopen()
  } else {
    none
  }

  extended = history.extended(sizes, @limits, begins_segment: reopened is none)
  last = @segment_of(list_id, extended, history.end)
  if reopened is none { io.make_folders(@folder) }
  last.write(reopened else io.open_to_write(last.path), history.end, texts)
  extended
}

// Passes `send` up to a page of what's due to a reader, or one larger entry, and returns her new
// cursor. Together its calls give whole entries, up to `through`, and an EXPIRED for any that have
// gone or are damaged.
pub fn Archive.read_entries<E>(
  self,
  list_id: Int,
  history: History,
  from: Cursor,
  through: Int,
  send: fn([u8]) fails E,
) -> Cursor fails E | io.Error | error.Error {
  require from.next <= through <= history.newest()

  // An entry's text is only passed on once all of it has been checked.
  claim before Reader.each_page(_, sent, size, _) {
    last Reader.check(_, checked) returned found and checked == sent and found == size
  }

  var page = Page { next: from.next }, place = history.search_from(from.next, from.known)
  if place.number <= through {
    var reader = Reader(@segment_of(list_id, history, place))
    while @seek_due(edit reader, edit place, history, page.next, through) is some(size)
        and page.has_room(size) {
      page.add_entry(edit reader, place, size, send)
      place = place.after(size)
    }
  }

  if place.number > through { page.expire_before(through + 1) }
  send(page.text)
  Cursor { next: page.next, known: place }
}

// Moves `place` on to the first whole entry from `first` to `last` that's still kept, and returns
// its size. Returns none if the segment has no such entry.
fn Archive.seek_due(
  self,
  edit reader: Reader,
  edit place: Place,
  history: History,
  first: Int,
  last: Int,
) -> Int? {
  while reader.seek_whole(edit place, last) is some(size) {
    if place.number >= first and @limits.keep(place, history.end) { return size }
    place = place.after(size)
  }

  none
}

fn Page.has_room(self, size: Int) -> Bool { @text.is_empty() or @text.size + size <= page_size }

// Moves on to an entry, and counts any that were due before it as expired.
fn Page.expire_before(edit self, number: Int) {
  if number != @next { @text.extend("EXPIRED {number - @next}\n") }
  @next = number
}

// Adds the entry that the reader has just checked.
fn Page.add_entry<E>(
  edit self,
  edit reader: Reader,
  place: Place,
  size: Int,
  send: fn([u8]) fails E,
) fails E | io.Error | error.Error {
  @expire_before(place.number)
  @text.extend("ENTRY {place.number}\n")
  reader.each_page(place, size, part => {
    // An entry may be 50 MB, and many readers may be sent one at once. So one that's larger than a
    // page is sent on as it's read, and only its latest part is held.
    if size > page_size { send(replace(edit @text, [])) }
    @text.extend(part)
  })

  @next += 1
}

pub fn Archive.file_names(self) -> List<Text> {
  io.list_names(@folder) catch io.Error { reason: :missing, .. } { [] }
}

// Removes those of the named files that none of these lists needs.
pub fn Archive.remove_unneeded(self, names: [Text], lists: [StandingList]) {
  versions = Set.of(lists.map(list => list.version) + lists.filter_map(list => list.draft))
  oldest = Map.of(lists, list => (list.id, list.history.start().number))
  unneeded = names.filter(name => is_unneeded(name, versions, oldest))
  for name in unneeded { io.remove("{@folder}/{name}", durable: false) }
  if not unneeded.is_empty() { io.sync(@folder) }
}

// `oldest` has the number that each list's oldest segment begins at. A name that isn't one of the
// archive's is left alone.
fn is_unneeded(name: Str, versions: Set<Int>, oldest: Map<Int, Int>) -> Bool {
  if name.strip_suffix(".targets")?.to_int() is some(version) { return not versions.has(version) }
  (list_id, first) = (name.strip_suffix(".entries") else return false).cut('-')
  id = list_id.to_int() else return false
  number = first?.to_int() else return false
  number < (oldest.get(id) else return true)
}
