// The ids of past detections. They're saved, so that a repeat is recognized even after a restart.
import server/store

pub const max_remembered = 1_000_000

pub type Verdict = fresh | duplicate | stale

// `ids` has the highest ids that were admitted. To make room, the lowest is forgotten, and from
// then on every id up to that one is refused. `accepted` counts the fresh ones, so that a standing
// list can tell how many it missed in a crash.
pub type Seen {
  ids: store.Table<Int, Bool> = store.Table(),
  highest_forgotten: Int = -1,
  pub readonly accepted: Int = 0,
}

pub Seen is store.Tables

pub fn Seen.new() -> Seen { Seen {} }

pub fn Seen.count(self) -> Size { @ids.size() }

pub fn Seen.refuses(self, id: Int) -> Bool { id <= @highest_forgotten or @ids.has(id) }

pub fn Seen.admit(edit self, id: Int, capacity: Size) -> Verdict {
  // An id is fresh unless it's refused. After that it's refused for good.
  claim (result is :fresh) == not (old self).refuses(id)
  claim @refuses(id)
  claim every other: Int {
    if (old self).refuses(other) { @refuses(other) }
  }

  // It's only called a duplicate if it was had before, and no other id is taken to have been had.
  claim if result is :duplicate { (old @ids).has(id) }
  claim if result is :stale { id <= old @highest_forgotten }
  claim every other: Int {
    if @ids.has(other) { other == id or (old @ids).has(other) }
  }

  claim @highest_forgotten >= old @highest_forgotten
  claim @accepted == old @accepted + Int(result is :fresh)

  if id <= @highest_forgotten { return :stale }
  if @ids.has(id) { return :duplicate }

  @ids.insert(id, true)
  @accepted += 1
  if @ids.size() > capacity {
    for lowest in @ids.all().limit(1).keys() {
      @ids.remove(lowest)
      @highest_forgotten = max(@highest_forgotten, lowest)
    }
  }

  :fresh
}

// Returns a verdict for each id, in order.
pub fn Seen.admit_all(edit self, ids: [Int], capacity: Size) -> List<Verdict> {
  claim result.size == ids.size
  claim @accepted == old @accepted + result.count(verdict => verdict is :fresh)

  // No id is fresh twice, whether in one batch or in two.
  claim every i in 0..ids.size {
    if result[i] is :fresh { not (old self).refuses(ids[i]) and not ids[..i].has(ids[i]) }
  }

  // And an id is fresh unless it has been had, or is below one that was forgotten.
  claim every i in 0..ids.size {
    match result[i] {
      :fresh => true
      :duplicate => (old @ids).has(ids[i]) or ids[..i].has(ids[i])
      :stale => ids[i] <= @highest_forgotten
    }
  }

  claim every id in ids { @refuses(id) }
  claim every other: Int {
    if (old self).refuses(other) { @refuses(other) }
  }

  var verdicts = List<Verdict>()
  for at, id in ids {
    invariant every other: Int {
      if @ids.has(other) { (old @ids).has(other) or ids[..at].has(other) }
    }

    verdicts.push(@admit(id, capacity))
  }

  verdicts
}
