// The saved record of each standing list, and the rules for changing it.
import tasks
import server/store
import ./entries { History }
import ./protocol { Goodbye }
import ./state { database }

const max_lists = 8  // for each astronomer

const news = tasks.Notify.new()

// `owner` is the name that goes with her token.
pub data Key { owner: Text, name: Text }

pub data StandingList {
  id: Int,        // names its segments
  last: Int = 0,  // the highest LAST that she has given
  version: Int,   // the id of its targets, which changes with each upload
  target_count: Size = 0,
  draft: Int? = none,  // the version that an upload is saving
  history: History = History {},
}

// An id is never used again, even after its list has been dropped.
pub type Lists { rows: store.Table<(Text, Text), StandingList> = store.Table(), last_id: Int = 0 }

pub Lists is store.Tables

pub fn Lists.new() -> Lists { Lists {} }

fn Key.row(self) -> (Text, Text) { (@owner, @name) }

// Woken when the list has changed, or its connection has to go.
pub fn Key.news(self) -> tasks.Notify { news.derive_from_text("{@owner} {@name}") }

// Returns the list as it is on disk.
pub fn find(key: Key) -> StandingList? { database.state().lists.get(key) }

pub fn Lists.get(self, key: Key) -> StandingList? { @rows.get(key.row()) }

// Returns why she can't open the list with this LAST, if she can't.
pub fn Lists.refusal(self, key: Key, last: Size) -> Goodbye? {
  if @get(key) is some(list) {
    return if list.last <= last <= list.history.newest() { none } else { :bad_position }
  }

  if last > 0 { return :bad_position }
  if @rows.count_under(key.owner) >= max_lists { :too_many_lists } else { none }
}

fn Lists.new_id(edit self) -> Int {
  @last_id += 1
  @last_id
}

// Creates the list if it's new, and abandons any upload to it. Returns why not, if it's refused.
pub fn Lists.open(edit self, key: Key, last: Size) -> Goodbye? {
  if @refusal(key, last) is some(reason) { return reason }
  var list = @get(key) else StandingList { id: @new_id(), version: @new_id() }
  list.last = last
  list.draft = none
  @rows.put(key.row(), list)
  none
}

// Returns the version to save the new targets under.
pub fn Lists.begin_upload(edit self, key: Key) -> Int {
  version = @new_id()
  _ = @rows.update(key.row(), list => { list.draft = version })
  version
}

// Puts the saved targets in the old ones' place. Returns the list as it then is, or none if the
// upload had been abandoned.
pub fn Lists.finish_upload(edit self, key: Key, version: Int, target_count: Size) -> StandingList? {
  list = try @get(key)
  if list.draft != version { return none }
  replaced = StandingList { ..list, version, target_count, draft: none }
  @rows.put(key.row(), replaced)
  replaced
}

// Returns false if there's no such list.
pub fn Lists.drop(edit self, key: Key) -> Bool {
  existed = @rows.has(key.row())
  @rows.remove(key.row())
  existed
}

// Returns her lists, in the byte order of their names.
pub fn Lists.owned_by(self, owner: Str) -> List<(Text, StandingList)> {
  @rows.all().under(owner).to_list().map((((_, name), list)) => (name, list))
}
