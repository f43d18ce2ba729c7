// Removes the archive's files once no list needs them: those of a list that was dropped, targets
// that were replaced or never confirmed, and segments whose entries have all expired.
import tasks
import ./archive { Archive }
import ./lists
import ./seats
import ./state { database }

// It sweeps after any change to a list, but no sooner and no later than these.
const min_pause = 1s
const max_pause = 60s

// Runs until it's canceled.
pub fn run(archive: Archive) {
  loop {
    lists.have_changed.watch(changes => {
      sweep(archive) catch e {
        if not tasks.is_canceled() {
          Log.line("couldn't remove the files of old standing lists: {e}")
        }
      }

      _ = changes.wait(max_pause)
    })

    if tasks.sleep(min_pause) is not :woke { return }
  }
}

fn sweep(archive: Archive) {
  // The files are listed first, so that each one's id is already in a record if it ever will be.
  names = archive.file_names()
  saved = database.state().lists.all()
  archive.remove_unneeded(names, saved.map(((_, list)) => list))

  // An upload was cut off if its connection has gone. Its file is removed by the next sweep.
  for (key, list) in saved {
    if list.draft is some(version) and not seats.is_open(key) {
      state.change_lists(key, frees_room: true, now => now.abandon_upload(key, version))
    }
  }
}
