// An astronomer's lines. All that's the same on a plain connection and a standing list is done
// here, and the rest is handed back as a job.
import server/listener
import ./housekeeping
import ./index { Index }
import ./lists { Key }
import ./protocol { LookBackCount }
import ./target { Target }
import ./upload { Refusal, Upload }
import ./wire { tell }

// What each kind of connection does in its own way, and replies to itself.
pub type Job = replace_watchlist(Frozen<Index>) | look_back(LookBackCount)

pub type Commands { owner: Text, upload: Upload? = none }

pub fn Commands.new(owner: Str) -> Commands { Commands { owner } }

// The targets of the upload that this line ends, unless it ends none or one that was refused.
pub spec fn Commands.ended_by(self, line: [u8]) -> List<Target>? {
  upload = try @upload
  if line.trim() == "END" and upload.refusal is none { upload.targets } else { none }
}

// Returns none if the line needs nothing more.
pub fn Commands.read(edit self, edit connection: listener.Connection, line: [u8]) -> Job? {
  // Only the END of a good upload gives a watchlist. That has just its targets, and no reply yet.
  claim if (old self).ended_by(line) is some(targets) {
    tell never called
      and (fails
        or (result is some(:replace_watchlist(watchlist))
          and is_permutation(watchlist.targets, targets)))
  } else {
    fails or result is not some(:replace_watchlist(_))
  }

  if line.trim() == "END" and @upload.take() is some(upload) {
    return end_upload(edit connection, upload)
  }

  if edit @upload is some(upload) {
    upload.add_if_room(line)
    return none
  }

  @run_command(edit connection, line)
}

fn end_upload(edit connection: listener.Connection, take upload: Upload) -> Job? {
  watchlist = upload.into_index(edit connection) catch Refusal(refusal) {
    tell(edit connection, "ERR {refusal.problem.name} {refusal.line_number}\n")
    return none
  }

  :replace_watchlist(watchlist)
}

fn Commands.run_command(edit self, edit connection: listener.Connection, line: [u8]) -> Job? {
  command = protocol.parse_command(line) catch problem {
    tell(edit connection, "ERR {problem.name}\n")
    return none
  }

  match command {
    :watchlist => @upload = Upload()
    :look_back(count) => return :look_back(count)
    :lists => tell(edit connection, housekeeping.describe_lists(@owner))
    :drop(name) => tell(edit connection, housekeeping.drop(Key { owner: @owner, name }))
  }

  none
}
