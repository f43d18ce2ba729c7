import system { FakeDisk }
import ./protocol

with Fs, Disk, FileInfo, FileControl = FakeDisk.new()

const archive = Archive { folder: "lists" }

fn stars(count: Int) -> List<Target> {
  List.filled_by(count, i => protocol.parse_target("star-{i} {i % 360} -5.5 2 {i} -0.1 2016"))
}

test "targets load just as they were saved" {
  targets = stars(each(0, 1, 256, 600))
  archive.save_targets(7, targets)
  Disk.restart(0)
  expect archive.load_targets(7, targets.size) == targets
}

test "a file of targets that's damaged or cut short isn't loaded" (at: u16, is_cut: Bool) {
  archive.save_targets(7, stars(3))
  var contents = io.read("lists/7.targets")
  place = Int(at) % contents.size
  if is_cut { contents.truncate(place) } else { contents[place] ^= 1 }
  io.save("lists/7.targets", contents)
  expect archive.load_targets(7, 3) fails error.Error(e) and e.exit_code() == 4
}
