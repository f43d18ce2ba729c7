// The saved record of each standing list, and the rules for changing it.
import tasks
import server/store
import ./entries { History }
import ./progress { Progress }
import ./protocol { Goodbye }
import ./state { database }

const max_lists = 8  // for each astronomer

pub const have_changed = tasks.Notify.new()
const news = tasks.Notify.new()

// `owner` is the name that goes with her token.
pub data Key { owner: Text, name: Text }

pub data StandingList {
  id: Int,        // names its segments
  last: Int = 0,  // the highest LAST that she has given
  version: Int,   // the id of its targets, which changes with each upload
  target_count: Size = 0,
  draft: Int? = none,  // the version that an upload is saving
  progress: Progress,  // `history` has the entries for all the detections up to here
  history: History = History {},
}

// An id is never used again, even after its list has been dropped.
pub type Lists { rows: store.Table<(Text, Text), StandingList> = store.Table(), last_id: Int = 0 }

pub Lists is store.Tables

pub fn Lists.new() -> Lists { Lists {} }

fn Key.row(self) -> (Text, Text) { (@owner, @name) }

// Woken when the list has changed, or its connection has to go.
pub fn Key.news(self) -> tasks.Notify { news.derive_from_text("{@owner} {@name}") }

// Returns the list as it is on disk.
pub fn find(key: Key) -> StandingList? { database.state().lists.get(key) }

pub fn Lists.get(self, key: Key) -> StandingList? { @rows.get(key.row()) }

spec fn Lists.at(self, key: Key) -> StandingList? { @rows.row((key.owner, key.name)) }

// Each change below claims this, so that one astronomer's can't reach another's list.
spec fn Lists.keeps_others(self, before: Lists, key: Key) -> Bool {
  @rows.differs_only_at(before.rows, (key.owner, key.name))
}

// Returns why she can't open the list with this LAST, if she can't.
pub fn Lists.refusal(self, key: Key, last: Size) -> Goodbye? {
  if @get(key) is some(list) {
    return if list.last <= last <= list.history.newest() { none } else { :bad_position }
  }

  if last > 0 { return :bad_position }
  if @rows.count_under(key.owner) >= max_lists { :too_many_lists } else { none }
}

fn Lists.new_id(edit self) -> Int {
  @last_id += 1
  @last_id
}

// Creates the list at `start` if it's new, and abandons any upload to it. Returns why not, if it's
// refused.
pub fn Lists.open(edit self, key: Key, last: Size, start: Progress) -> Goodbye? {
  claim @keeps_others(old self, key)
  claim if result is not none { identical(self, old self) }

  // She can go on from any entry since the last that she named, and the list is otherwise as it
  // was.
  claim if (old self).at(key) is some(had) {
    (result is none) == (had.last <= last <= had.history.newest())
      and (result is not none or @at(key) == StandingList { ..had, last, draft: none })
  }

  if @refusal(key, last) is some(reason) { return reason }
  var list = @get(key) else StandingList { id: @new_id(), version: @new_id(), progress: start }
  list.last = last
  list.draft = none
  @rows.put(key.row(), list)
  none
}

// Returns the version to save the new targets under.
pub fn Lists.begin_upload(edit self, key: Key) -> Int {
  claim @keeps_others(old self, key)
  claim if (old self).at(key) is some(had) { @at(key) == StandingList { ..had, draft: result } }

  version = @new_id()
  _ = @rows.update(key.row(), list => { list.draft = version })
  version
}

// Puts the saved targets in the old ones' place. Returns the list as it then is, or none if the
// upload had been abandoned.
pub fn Lists.finish_upload(edit self, key: Key, version: Int, target_count: Size) -> StandingList? {
  claim @keeps_others(old self, key)
  claim if result is none { identical(self, old self) }

  // The targets are replaced whole, and the entries and the progress stay as they were.
  claim if (old self).at(key) is some(had) and had.draft == version {
    result == @at(key) and result == StandingList { ..had, version, target_count, draft: none }
  } else {
    result is none
  }

  list = try @get(key)
  if list.draft != version { return none }
  replaced = StandingList { ..list, version, target_count, draft: none }
  @rows.put(key.row(), replaced)
  replaced
}

pub fn Lists.abandon_upload(edit self, key: Key, version: Int) {
  claim @keeps_others(old self, key)

  _ = @rows.update(key.row(), list => {
    if list.draft == version { list.draft = none }
  })
}

// Whether both have the same targets and entries, and have checked the same detections. A look back
// adds entries without making progress.
pub fn StandingList.is_level_with(self, other: StandingList) -> Bool {
  @version == other.version and @progress == other.progress and @history == other.history
}

// Saves what a watcher found, going on from `basis`. Returns false if that's out of date.
pub fn Lists.record(
  edit self,
  key: Key,
  basis: StandingList,
  progress: Progress,
  history: History,
) -> Bool {
  claim @keeps_others(old self, key)
  claim if not result { identical(self, old self) }

  // Entries and progress are saved together, and never twice for the same detections.
  claim if (old self).at(key) is some(had)
      and had.version == basis.version
      and had.progress == basis.progress
      and had.history == basis.history {
    result and @at(key) == StandingList { ..had, progress, history }
  } else {
    not result
  }

  list = @get(key) else return false
  if not list.is_level_with(basis) { return false }
  @rows.put(key.row(), StandingList { ..list, progress, history })
  true
}

// Returns whether `basis` is up to date. It uses up an id so as to write something. Once that's on
// disk, no earlier change that seemed to fail can turn up after a crash.
pub fn Lists.make_certain(edit self, key: Key, basis: StandingList) -> Bool {
  claim identical(@rows, old @rows)

  _ = @new_id()
  @get(key) is some(list) and list.is_level_with(basis)
}

// Returns false if there's no such list.
pub fn Lists.drop(edit self, key: Key) -> Bool {
  claim @keeps_others(old self, key) and @at(key) is none

  existed = @rows.has(key.row())
  @rows.remove(key.row())
  existed
}

// Returns her lists, in the byte order of their names.
pub fn Lists.owned_by(self, owner: Str) -> List<(Text, StandingList)> {
  @rows.all().under(owner).to_list().map((((_, name), list)) => (name, list))
}

pub fn Lists.count(self) -> Size { @rows.size() }

pub fn Lists.keys(self) -> List<Key> {
  @rows.all().keys().map(((owner, name)) => Key { owner, name })
}

pub fn Lists.ids(self) -> Set<Int> { Set.of(@rows.all().values().map(list => list.id)) }

pub fn Lists.all(self) -> List<(Key, StandingList)> {
  @rows.all().to_list().map((((owner, name), list)) => (Key { owner, name }, list))
}
