// Which of a standing list's entries are kept, and where. Their text is in the archive.

// Tests pass smaller numbers. Once a segment has `segment_bytes` of text, the next one is begun.
pub data Limits {
  max_entries: Size = 100_000,
  max_bytes: Size = 50_000_000,
  segment_bytes: Size = 1 << 20,
}

// The start of an entry. `offset` counts the text of all the entries before it, kept or not.
pub data Place { number: Int = 1, offset: Int = 0 }

pub fn Place.after(self, size: Int) -> Place {
  Place { number: @number + 1, offset: @offset + size }
}

// A segment is a file of consecutive entries. `segments` has the start of each, oldest first, and
// `end` is where the next entry will start.
pub data History { segments: List<Place> = [], end: Place = Place {} }

pub fn History.newest(self) -> Int { @end.number - 1 }

// Where its oldest segment begins, or else where its next one will.
pub fn History.start(self) -> Place { @segments.first() else @end }

pub fn Limits.keep(self, place: Place, end: Place) -> Bool {
  end.number - place.number <= @max_entries and end.offset - place.offset <= @max_bytes
}

// Returns the history with entries of these sizes added. They all go in its last segment, unless it
// has none, since the newest is itself too large to keep.
pub fn History.extended(self, sizes: [Int], limits: Limits) -> History {
  claim result.end.number == @end.number + sizes.size
    and result.end.offset == @end.offset + sizes.sum()

  newest_size = sizes.last() else return self
  end = Place { number: @end.number + sizes.size, offset: @end.offset + sizes.sum() }
  if newest_size > limits.max_bytes { return History { segments: [], end } }

  var segments = copy @segments
  has_room = segments.last() is some(start) and @end.offset - start.offset < limits.segment_bytes
  if not has_room { segments.push(@end) }
  while segments.size > 1 and not limits.keep(segments[1], end) { _ = segments.remove(0) }

  History { segments, end }
}

// Returns where to start looking for an entry, or for the oldest that's kept if it has gone.
// `known` is the place of any entry up to that one.
pub fn History.search_from(self, number: Int, known: Place) -> Place {
  start = @segments.last_where(start => start.number <= number) else @start()
  if known.number > start.number { known } else { start }
}

// Returns the start and the end of the segment that has an entry.
pub fn History.segment_of(self, place: Place) -> (Place, Place) {
  at = @segments.find_last_where(start => start.number <= place.number)
    else panic("an entry is only read if its segment is kept")
  (@segments[at], @segments.get(at + 1) else @end)
}
