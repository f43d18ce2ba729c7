// The file that holds some consecutive entries of a standing list.
//
// Each entry's text comes after a header with its size, its index in the file and a checksum. The
// checksum also covers where the entry belongs, so it can't pass for another. An older broker's
// headers have just the size.
import crc
import error
import io
import tasks
import ./entries { Place }

// Entries are read this much at a time, since a burst may leave every reader holding a page.
pub const page_size = 16 << 10

pub data Segment { path: Path, list_id: Int, start: Place, end: Place, has_checksums: Bool }

// `page` has the file's bytes from `page_at` on. `sums` has the running checksum after each page of
// the entry that was checked last.
pub type Reader {
  pub readonly segment: Segment,
  file: io.File,
  page: List<u8> = [],
  page_at: Int = 0,
  sums: List<u32> = [],
}

pub fn damaged(file: io.File) -> error.Error {
  error.with_subject(error.failed("a standing list's file is damaged", :damaged, :app), file.name)
}

fn Segment.header_size(self) -> Int {
  if @has_checksums { 12 } else { 4 }
}

// Where an entry's header is in the file.
fn Segment.position(self, place: Place) -> Int {
  place.offset - @start.offset + @header_size() * (place.number - @start.number)
}

// What an entry's checksum starts from.
fn Segment.first_sum(self, place: Place) -> u32 {
  var sum = u32(0)
  for field in [@list_id, place.number, place.offset] {
    sum = crc.crc32c(sum, u64(field).be_bytes())
  }

  sum
}

// Opens the file to add to it. Returns none if it has been cut short, or has gone.
pub fn Segment.reopen(self) -> io.File? {
  file: io.File? = some(
    io.open_to_write(@path, create: false)
  ) catch io.Error { reason: :missing, .. } {
    none
  }

  if file is some(found) and found.size() >= @position(@end) { return file }
  Log.line("a standing list's file is damaged or missing, so its entries go on in another: {@path}")
  none
}

// Writes entries from `first` on, over any that were written before but never recorded.
pub fn Segment.write(self, file: io.File, first: Place, texts: [Frozen<Text>]) {
  require @has_checksums

  // After a failed sync, bytes can only be saved again once they've been cut off.
  var place = first, at = @position(first), framed = List<u8>()
  file.resize(at)

  // Small entries share a write, and a large one isn't copied.
  for text in texts {
    framed.put_be32(u32(text.size))
    framed.put_be32(u32(place.number - @start.number))
    framed.put_be32(crc.crc32c(@first_sum(place), text.value))
    if text.size <= page_size {
      framed.extend(text.value)
    } else {
      file.write_at(at, framed)
      file.write_at_yielding(at + framed.size, text.value)
      at += framed.size + text.size
      framed.clear()
    }

    place = place.after(text.size)
  }

  file.write_at(at, framed)
  file.sync()
}

// It stays readable even if the file is then removed.
pub fn Reader.new(segment: Segment) -> Reader { Reader { segment, file: io.open(segment.path) } }

// Makes sure that the page has these bytes. Returns false if the file ends too soon.
fn Reader.load(edit self, at: Int, size: Int) -> Bool {
  if at < @page_at or at + size > @page_at + @page.size {
    _ = tasks.yield_now()
    @page.grow_to(min(page_size, @segment.position(@segment.end) - at), 0)
    count = @file.read_at(at, edit @page[..])
    @page.truncate(count)
    @page_at = at
  }

  at + size <= @page_at + @page.size
}

fn Reader.loaded(self, at: Int, size: Int) -> [u8] { @page[at - @page_at..][..size] }

// Adds up to a page of the file to a checksum. Returns none if the file ends too soon.
fn Reader.add_to_sum(edit self, sum: u32, at: Int, size: Int) -> u32? {
  if @load(at, size) { crc.crc32c(sum, @loaded(at, size)) } else { none }
}

// Moves `place` past any damage, and returns the size of the whole entry that's there. Returns none
// once it's past the entry `last`, or at the segment's end.
pub fn Reader.seek_whole(edit self, edit place: Place, last: Int) -> Int? {
  while place.number <= last and place != @segment.end {
    if @check(place) is some(size) { return size }
    place = @pass_damage(place)
  }

  none
}

// Returns the size of the entry at `place`, or none if it has been changed or cut short.
fn Reader.check(edit self, place: Place) -> Int? {
  (at, header_size, end) = (@segment.position(place), @segment.header_size(), @segment.end)
  if not @load(at, header_size) { return none }
  header = @loaded(at, header_size)
  (size, index, saved_sum) = (Int(try header.be32(0)), header.be32(4), header.be32(8))
  next = place.after(size)
  if next.offset > end.offset or (next.number == end.number and next != end) { return none }

  var sum = @segment.first_sum(place)
  @sums.clear()
  for from in 0..size by page_size {
    sum = try @add_to_sum(sum, at + header_size + from, min(page_size, size - from))
    @sums.push(sum)
  }

  is_as_saved = saved_sum == sum and index == u32(place.number - @segment.start.number)
  if is_as_saved or not @segment.has_checksums { size } else { none }
}

// Passes on the text of the entry that has just been checked, a page at a time. A large one has to
// be read again, so this fails at any page that has changed since.
pub fn Reader.each_page<E>(edit self, place: Place, size: Int, f: fn([u8]) fails E)
    fails E | io.Error | error.Error {
  at = @segment.position(place) + @segment.header_size()
  var sum = @segment.first_sum(place)
  for from in 0..size by page_size {
    part_size = min(page_size, size - from)
    sum = @add_to_sum(sum, at + from, part_size) else fail damaged(@file)
    if sum != @sums[from / page_size] { fail damaged(@file) }
    f(@loaded(at + from, part_size))
  }
}

// Returns the place of the first whole entry after a damaged one, or else the segment's end.
fn Reader.pass_damage(edit self, place: Place) -> Place {
  next = @find_after(place) else @segment.end
  Log.line("entries {place.number} to {next.number - 1} count as expired: {damaged(@file)}")
  next
}

// The damaged entry's size can't be trusted, so this looks for a header at each byte.
fn Reader.find_after(edit self, place: Place) -> Place? {
  (start, end, header_size) = (@segment.start, @segment.end, @segment.header_size())
  if not @segment.has_checksums or place.number + 1 == end.number { return none }
  for at in @segment.position(place) + header_size..=@segment.position(end) - header_size {
    if not @load(at, header_size) { break }
    index = Int(try @loaded(at, header_size).be32(4))
    found = Place { number: start.number + index, offset: start.offset + at - header_size * index }
    if place.number < found.number < end.number
        and found.offset >= place.offset
        and @check(found) is not none {
      return found
    }
  }

  none
}
