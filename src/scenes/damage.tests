// A standing list's files are changed, cut short or removed.
import server/scenarios { checkpoint, close, send_sigterm }
import ../main { start_stopped_broker, with_broker }
import ./client { connect_observatory, open_with, receive, report, visit }
import ./streams { entry_lines }

with scenarios

const first_segment: Text = "data/lists/1-1.entries"

// Gives Ann's list the entries 1 to 3, and shuts the broker down.
fn save_three_entries() -> List<u8> {
  open_with("secret 10 0 1\n")
  for id in 1..=3 { report(id) }
  expect receive("ann") == entry_lines(1, 1, 4, "secret")
  send_sigterm()
  close("rubin")
  scenarios.read_file_bytes(first_segment) else panic("it has entries")
}

test "an entry that has been changed is counted as expired" {
  with_broker(() => {
    var saved = save_three_entries()
    saved[(saved.find_bytes("2 61000 10 0") else panic("it was saved")) + 8] = '7'
    scenarios.write_file(first_segment, saved)
    since = checkpoint()
    start_stopped_broker()
    expect visit("novae 0")
      == "OK 1 3\n"
        + entry_lines(1, 1, 2, "secret")
        + "EXPIRED 1\n"
        + entry_lines(3, 3, 4, "secret")
    expect since.was_logged("damaged") and not since.was_logged("secret")
  })
}

test "a list whose entries were cut short goes on saving and sending new ones" {
  with_broker(() => {
    saved = save_three_entries()
    scenarios.write_file(first_segment, saved[..saved.size - 10])
    since = checkpoint()
    start_stopped_broker()
    connect_observatory("rubin")
    report(4)
    expect since.was_logged("damaged") and not since.was_logged("secret")

    newest = entry_lines(4, 4, 5, "secret")
    expect visit("novae 0") == "OK 1 4\n" + entry_lines(1, 1, 3, "secret") + "EXPIRED 1\n{newest}"
    expect visit("novae 3") == "OK 1 4\n{newest}"
  })
}

test "entries that can't be read aren't called expired, and don't hold up new ones" {
  with_broker(() => {
    saved = save_three_entries()
    scenarios.remove_file(first_segment)
    start_stopped_broker()
    connect_observatory("rubin")
    report(4)
    expect visit("novae 0") == "OK 1 4\nBYE down\n"
    if each(true, false) {
      scenarios.write_file(first_segment, saved)
      expect visit("novae 0") == "OK 1 4\n" + entry_lines(1, 1, 5, "secret")
    }

    expect visit("novae 3") == "OK 1 4\n" + entry_lines(4, 4, 5, "secret")
  })
}
