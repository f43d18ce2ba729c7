// Creates standing lists and asks after them, each time on a connection of its own.
import tasks
import ./broker { colleague }
import ./client { Client, open, subscribe }

// Returns the connection, which is closed if it isn't kept.
pub fn create(name: Str, owner: Str = "ann") -> Client {
  var astronomer = open("{name} 0", owner)
  astronomer.expect_line("OK 0 0")
  astronomer
}

// Gives each of that many astronomers the lists `l0` to `l7`.
pub fn create_for_colleagues(astronomers: Int, targets_of: fn(Int) -> Text) {
  for n in 0..astronomers {
    for k in 0..8 { create("l{k}", colleague(n)).upload(targets_of(k)) }
  }
}

// Returns what LISTS says, without its first line.
pub fn list_lines(owner: Str = "ann") -> List<Text> {
  var astronomer = subscribe(owner)
  astronomer.send("LISTS\n")
  count = astronomer.read_line().strip_prefix("LISTS ")?.to_int() else panic("that's not LISTS")
  List.filled_by(count, _ => astronomer.read_line())
}

pub fn wait_for_list(line: Str, owner: Str = "ann") {
  for _ in 0..600 {
    if list_lines(owner).has(line) { return }
    _ = tasks.sleep(100ms)
  }

  panic("LISTS didn't come to say `{line}`")
}
