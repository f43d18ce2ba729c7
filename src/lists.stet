// The saved record of each standing list, and the rules for changing it.
import tasks
import server/store
import ./protocol { Goodbye }
import ./state { database }

const max_lists = 8  // for each astronomer

const news = tasks.Notify.new()

// `owner` is the name that goes with her token.
pub data Key { owner: Text, name: Text }

// `last` is the highest LAST that she has given.
pub data StandingList { last: Int = 0, target_count: Size = 0, newest: Int = 0 }

pub type Lists { rows: store.Table<(Text, Text), StandingList> = store.Table() }

pub Lists is store.Tables

pub fn Lists.new() -> Lists { Lists {} }

fn Key.row(self) -> (Text, Text) { (@owner, @name) }

// Woken when the list has changed, or its connection has to go.
pub fn Key.news(self) -> tasks.Notify { news.derive_from_text("{@owner} {@name}") }

// Returns the list as it is on disk.
pub fn find(key: Key) -> StandingList? { database.state().lists.get(key) }

pub fn Lists.get(self, key: Key) -> StandingList? { @rows.get(key.row()) }

// Returns why she can't open the list with this LAST, if she can't.
pub fn Lists.refusal(self, key: Key, last: Size) -> Goodbye? {
  if @get(key) is some(list) {
    return if list.last <= last <= list.newest { none } else { :bad_position }
  }

  if last > 0 { return :bad_position }
  if @rows.count_under(key.owner) >= max_lists { :too_many_lists } else { none }
}

// Creates the list if it's new. Returns why not, if it's refused.
pub fn Lists.open(edit self, key: Key, last: Size) -> Goodbye? {
  if @refusal(key, last) is some(reason) { return reason }
  var list = @get(key) else StandingList {}
  list.last = last
  @rows.put(key.row(), list)
  none
}

// Returns false if there's no such list.
pub fn Lists.drop(edit self, key: Key) -> Bool {
  existed = @rows.has(key.row())
  @rows.remove(key.row())
  existed
}

// Returns her lists, in the byte order of their names.
pub fn Lists.owned_by(self, owner: Str) -> List<(Text, StandingList)> {
  @rows.all().under(owner).to_list().map((((_, name), list)) => (name, list))
}
