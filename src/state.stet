// Everything that the store saves.
import tasks
import server/rules
import server/saved_state
import server/store
import ./lists { Key, Lists }
import ./rota
import ./seen { Seen }

pub const save_timeout = 30s

pub data State { seen: Seen = Seen(), lists: Lists = Lists() }

// The ids were once the whole state, so they keep the names that older data folders have.
pub State is store.Tables { seen as store.flat }

pub State is saved_state.Stored {
  fn rules(_before: State, _after: State, edit _tx: saved_state.Tx) {}
}

pub const database = saved_state.Database<State>.new()

// Changes the list `key`. Returns once that's on disk, even at a shutdown. If it fails, it may
// still have been saved. One that `frees_room` is allowed even if the disk or the memory is full.
pub fn change_lists<T: Copy + Owned>(
  key: Key,
  frees_room: Bool = false,
  change: pure fn(edit Lists) -> T,
) -> T {
  outcome = tasks.uncanceled(save_timeout, () => {
    database.change(rules.no_caller(), (state, tx) => {
      if frees_room { tx.allow_when_full() }
      change(edit state.lists)
    })
  })

  rota.Shared.call(key)
  key.news().wake_all()
  lists.have_changed.wake_all()
  outcome
}
