// Which of a standing list's entries are kept, and where. Their text is in the archive.

// Tests pass smaller numbers. A segment has at most `segment_bytes` of text, or else just one
// entry, which limits what damage to one file can cost.
pub data Limits {
  max_entries: Size = 100_000,
  max_bytes: Size = 50_000_000,
  segment_bytes: Size = 1_000_000,
}

// The start of an entry. `offset` counts the text of all the entries before it, kept or not.
pub data Place { number: Int = 1, offset: Int = 0 }

pub fn Place.after(self, size: Int) -> Place {
  Place { number: @number + 1, offset: @offset + size }
}

// A segment is a file of consecutive entries. `segments` has the start of each, oldest first, and
// `end` is where the next entry will start. The entries from `checked_from` on have checksums,
// which an older broker didn't write. That broker could also leave entries with no segments at all.
pub data History { segments: List<Place> = [], end: Place = Place {}, checked_from: Int? = none }

pub fn History.newest(self) -> Int { @end.number - 1 }

// Where its oldest segment begins, or else where its next one will.
pub fn History.start(self) -> Place { @segments.first() else @end }

pub fn Limits.keep(self, place: Place, end: Place) -> Bool {
  end.number - place.number <= @max_entries and end.offset - place.offset <= @max_bytes
}

// Returns how many of these entries can begin a segment together.
pub fn Limits.count_for_segment(self, sizes: [Int]) -> Int {
  var total = 0
  for count, size in sizes {
    total += size
    if count > 0 and total > @segment_bytes { return count }
  }

  sizes.size
}

pub fn History.has_checksum(self, place: Place) -> Bool {
  @checked_from is some(first) and place.number >= first
}

// Returns the start of the last segment, if that can take this much more text.
pub fn History.segment_with_room(self, bytes: Int, limits: Limits) -> Place? {
  start = try @segments.last()
  fits = @end.offset - start.offset + bytes <= limits.segment_bytes
  if fits and @has_checksum(start) { start } else { none }
}

// Returns the history with entries of these sizes added, all in its last segment.
pub fn History.extended(self, sizes: [Int], limits: Limits, begins_segment: Bool) -> History {
  claim result.end.number == @end.number + sizes.size
    and result.end.offset == @end.offset + sizes.sum()

  end = Place { number: @end.number + sizes.size, offset: @end.offset + sizes.sum() }
  var segments = copy @segments
  if begins_segment { segments.push(@end) }
  while segments.size > 1 and not limits.keep(segments[1], end) { _ = segments.remove(0) }

  History { segments, end, checked_from: @checked_from else @end.number }
}

// Returns where to start looking for an entry, or for the oldest that's kept if it has gone.
// `known` is the place of any entry with none to be sent before it.
pub fn History.search_from(self, number: Int, known: Place) -> Place {
  start = @segments.last_where(start => start.number <= number) else @start()
  if known.number > start.number { known } else { start }
}

// Returns the start and the end of the segment that has an entry.
pub fn History.segment_of(self, place: Place) -> (Place, Place) {
  at = @segments.find_last_where(start => start.number <= place.number)
    else panic("an entry is only read if its segment is kept")
  (@segments[at], @segments.get(at + 1) else @end)
}
