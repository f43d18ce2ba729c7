// A watchlist that's still arriving. It has no effect until it's whole.
import cores
import server/listener
import ./index { Index }
import ./memory
import ./protocol { Problem }
import ./target { Target }

pub const max_targets = 1_000_000

const bytes_per_target = 128  // in an index, apart from its name

// The first line that was wrong. The line after WATCHLIST is number 1.
pub data Refusal { problem: Problem, line_number: Int }

pub type Upload {
  pub readonly targets: List<Target> = [],
  bytes: Int = 0,
  line_count: Int = 0,
  pub readonly refusal: Refusal? = none,
  room: memory.Room? = none,  // for indexing the targets so far
}

pub fn Upload.new() -> Upload { Upload {} }

// While the index is built, the targets are also on a helper thread, and in its result.
fn Upload.memory_to_index(self) -> Size { 2 * @bytes }

// Adds a line, and grows the room to what it will take to index the upload.
pub fn Upload.add_if_room(edit self, line: [u8]) {
  @room = none  // so that the old room doesn't count against the new
  @room = memory.for_watchlist(@memory_to_index())
  @add_line(line, @room is not none)
}

// After a bad line, the rest are only counted, so that the client gets one reply, at the end.
fn Upload.add_line(edit self, line: [u8], has_memory: Bool) {
  // A line is never passed over: it adds its target, or the whole upload is refused for good.
  claim if old @refusal is not none { @refusal == old @refusal }
  claim if @refusal is none {
    protocol.parse_target(line) returns target and identical(@targets, old @targets + [target])
  }

  // A good line that there's room for isn't refused.
  claim if old @refusal is none and has_memory and (old @targets).size < max_targets {
    if protocol.parse_target(line) returns _ { @refusal is none }
  }

  @line_count += 1
  if @refusal is not none { return }
  @add_target(line, has_memory) catch problem {
    @refusal = Refusal { problem, line_number: @line_count }
    @targets = []
    @bytes = 0
  }
}

fn Upload.add_target(edit self, line: [u8], has_memory: Bool) fails Problem {
  target = protocol.parse_target(line)
  if @targets.size == max_targets { fail Problem.too_many_targets }
  if not has_memory { fail Problem.full }
  @bytes += bytes_per_target + target.name.size * 3 / 2  // A name's memory is rounded up.
  @targets.push(target)
}

fn Upload.finish(take self) -> List<Target> fails Refusal {
  claim fails == (old @refusal is not none)
  claim if succeeds { identical(result, old @targets) }

  if @refusal is some(refusal) { fail refusal }
  take @targets
}

// Indexes the targets on a helper thread, in the room that was kept for that. It may take seconds,
// so the client is first sent any replies that were held back.
pub fn Upload.into_index(take self, edit connection: listener.Connection) -> Frozen<Index>
    fails Refusal | listener.EndReason {
  claim (fails Refusal(_)) == (old @refusal is not none)
  claim if succeeds { is_permutation(result.targets, old @targets) }

  _room = @room.take()
  targets = @finish()
  connection.flush()
  cores.compute(() => Frozen.of(Index(targets))) else fail listener.EndReason.draining
}
