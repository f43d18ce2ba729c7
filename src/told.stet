// The detections that a subscriber has been told of, by their positions in the feed, so that a look
// back doesn't repeat one. It takes a bit for each detection that the feed holds.

// `words` has 64 positions each. Those before `first_word` have been forgotten.
pub type Told { first_word: Size = 0, words: List<u64> = [] }

pub fn Told.new() -> Told { Told {} }

// The memory that it takes, allowing for that to be rounded up.
pub fn Told.bytes(self) -> Int { 9 * @words.size }

fn bit_of(position: Size) -> u64 { u64(1) << (position % 64) }

// A position that has been forgotten counts as told, since losing is better than repeating.
pub fn Told.has(self, position: Size) -> Bool {
  at = position / 64 - @first_word
  at < 0 or (at < @words.size and (@words[at] & bit_of(position)) != 0)
}

pub fn Told.add(edit self, position: Size) {
  claim every other: Size { @has(other) == (other == position or (old self).has(other)) }

  at = position / 64 - @first_word
  if at < 0 { return }
  @words.grow_to(at + 1, 0)
  @words[at] |= bit_of(position)
}

// Frees the memory for detections that nothing will ask about again.
pub fn Told.forget_before(edit self, position: Size) {
  // Nothing stops being told, and only an earlier position can start to be.
  claim every other: Size {
    if (old self).has(other) { @has(other) }
  }

  claim every other: Size {
    if other >= position { @has(other) == (old self).has(other) }
  }

  count = position / 64 - @first_word
  if count <= 0 { return }
  @words.remove_range(0, min(count, @words.size))
  @first_word += count
}
