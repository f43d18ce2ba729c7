// The files that hold the standing lists' targets, which are too large for the store's memory.
//
// A file is written and synced first, and only counts once a list's record names it.
import bytes { Bytes }
import crc
import error
import io
import tasks
import ./target { Target }

const targets_per_block = 256

pub data Archive { folder: Path }

// A file of targets is a series of these, each after its size and its checksum.
data Block { targets: List<Target> }

Block is Bytes { is_saved = true }

fn Archive.targets_file(self, version: Int) -> Path { "{@folder}/{version}.targets" }

fn damaged(path: Path) -> error.Error {
  error.with_subject(error.failed("a standing list's file is damaged", :damaged, :app), "{path}")
}

pub fn Archive.save_targets(self, version: Int, targets: [Target]) fails io.Error {
  io.make_folders(@folder)
  path = @targets_file(version)
  file = io.open_to_write(path)
  var at = 0
  for chunk in targets.chunks(targets_per_block) {
    if not tasks.yield_now() { fail io.error(path, :canceled) }
    block = bytes.encode(Block { targets: copy chunk })
    framed = concat([u32(block.size).be_bytes(), crc.crc32(0, block).be_bytes(), block])
    file.write_at(at, framed)
    at += framed.size
  }

  file.sync()
}

pub fn Archive.load_targets(self, version: Int, count: Size) -> List<Target> {
  var targets = List<Target>()
  if count == 0 { return targets }  // A new list has no file.

  targets.reserve(count)
  path = @targets_file(version)
  file = io.open(path)
  var at = 0
  while targets.size < count {
    (block, size) = read_block(file, at) else fail damaged(path)
    targets.extend(block.targets)
    at += size
  }

  targets
}

// Returns the block and the bytes that it takes, or none if it's damaged.
fn read_block(file: io.File, at: Int) -> (Block, Int)? {
  header = try file.read_exact(at, 8)
  size = Int(try header.be32(0))
  if size > file.size() - at - header.size { return none }
  block = try file.read_exact(at + header.size, size)
  if header.be32(4) != crc.crc32(0, block) { return none }
  (try bytes.try_decode<Block>(block), header.size + size)
}
