// Tries the built broker with its memory crowded by watchlists, uploads, notices and notes.
import net
import random
import settings
import server/listener
import ./client {
  astronomer_token, check, expect_line, night_size, observatory_token, read_line, report_at_center,
  sign_in, upload_grid, with_broker,
}

const longest_notes = " " + "n".repeat(1000)

// Astronomers take all the memory that they can get, and there's still room for a night, even with
// the longest notes.
fn run_with_memory_filled(port: net.Port) {
  sockets = List.filled_by(8, _ => net.connect("127.0.0.1", port))
  var observatory = sign_in(sockets[0], "PUBLISH {observatory_token}")
  var size = 1_000_000
  for socket in sockets[1..] {
    var astronomer = sign_in(socket, "SUBSCRIBE {astronomer_token}")
    loop {
      upload_grid(edit astronomer, size)
      line = read_line(edit astronomer)
      if line == "OK {size}" { break }
      refused_at = line.strip_prefix("ERR full ")?.to_int() else panic("got `{line}`")
      size = refused_at * 9 / 10
    }
  }

  report_at_center(edit observatory, 300_000, night_size)
  report_at_center(edit observatory, 600_000, night_size, longest_notes)
}

fn subscribe_all(sockets: [net.Conn]) -> List<listener.Connection> {
  List.filled_by(sockets.size, i => sign_in(sockets[i], "SUBSCRIBE {astronomer_token}"))
}

// Lines for targets that are all at RA 30, Dec 30.
fn pile(count: Int, name_size: Int) -> Text { "{"s".repeat(name_size)} 30 30 1\n".repeat(count) }

// Returns whether an upload was accepted. The only other answer is that memory is short.
fn read_verdict(edit astronomer: listener.Connection, count: Int) -> Bool {
  line = read_line(edit astronomer)
  check(line == "OK {count}" or line.starts_with("ERR full "), "an upload got `{line}`")
  line == "OK {count}"
}

// Returns whether the notice for a pile came. The only other answer is that it was missed.
fn read_pile_notice(edit astronomer: listener.Connection, id: Int, count: Int) -> Bool {
  line = read_line(edit astronomer)
  if line == "MISSED 1" { return false }
  check(line == "MATCH {count} {id} 61412.25 30 30", "detection {id} came as `{line}`")
  for _ in 0..count {
    check(read_line(edit astronomer).ends_with("s 0.000000"), "a bad match")
  }

  true
}

fn report_at_pile(edit observatory: listener.Connection, id: Int) {
  observatory.send("{id} 61412.25 30 30\n")
  expect_line(edit observatory, "OK {id}")
}

// Each of these uploads would fit alone. They're all open at once, and then end together.
fn crowd_with_uploads(port: net.Port) {
  sockets = List.filled_by(8, _ => net.connect("127.0.0.1", port))
  var astronomers = subscribe_all(sockets)
  for edit astronomer in astronomers { astronomer.send("WATCHLIST\n{pile(150_000, 1)}") }
  for edit astronomer in astronomers { astronomer.send("END\n") }

  var accepted = 0
  for edit astronomer in astronomers { accepted += Int(read_verdict(edit astronomer, 150_000)) }
  check(accepted > 0, "every upload was refused")
}

// One detection matches every target of eight large lists, and nobody reads until a night is over.
fn crowd_with_notices(port: net.Port, first: Int) {
  sockets = List.filled_by(9, _ => net.connect("127.0.0.1", port))
  var observatory = sign_in(sockets[0], "PUBLISH {observatory_token}")
  var astronomers = subscribe_all(sockets[1..])
  for edit astronomer in astronomers {
    astronomer.send("WATCHLIST\n{pile(19_000, 1000)}END\n")
    expect_line(edit astronomer, "OK 19000")
  }

  report_at_pile(edit observatory, first)
  report_at_center(edit observatory, first + 1, 28_000, longest_notes)
  var sent = 0
  for edit astronomer in astronomers {
    sent += Int(read_pile_notice(edit astronomer, first, 19_000))
  }

  check(sent > 0, "every notice was missed")
}

// A gigabyte has room to replace the largest list, and for a notice that names all of it.
fn send_largest_notice(port: net.Port, id: Int) {
  sockets = List.filled_by(2, _ => net.connect("127.0.0.1", port))
  var observatory = sign_in(sockets[0], "PUBLISH {observatory_token}")
  var astronomer = sign_in(sockets[1], "SUBSCRIBE {astronomer_token}")
  for _ in 0..2 {
    astronomer.send("WATCHLIST\n{pile(1_000_000, 12)}END\n")
    expect_line(edit astronomer, "OK 1000000")
  }

  report_at_pile(edit observatory, id)
  check(read_pile_notice(edit astronomer, id, 1_000_000), "the largest notice was missed")
}

// The sizes of an astronomer's watchlist, and of the upload that she has open, if any.
type Lists { watched: Int = 0, open: Int? = none }

// Astronomers begin and end uploads of any size, and are slow to read notices that name all of
// their targets. Whatever that comes to, nobody is cut off, and each is told what became of
// everything.
fn crowd_at_random(port: net.Port, first: Int) {
  var rng = random.new(first), lists = List.filled(8, Lists {})
  sockets = List.filled_by(9, _ => net.connect("127.0.0.1", port))
  var observatory = sign_in(sockets[0], "PUBLISH {observatory_token}")
  var astronomers = subscribe_all(sockets[1..])
  for id in first..first + 12 * 10_001 by 10_001 {
    var ending = List<Int>()
    for i in 0..8 {
      if rng.chance(0.3) { continue }
      if lists[i].open is not none {
        ending.push(i)
        continue
      }

      name_size = [1, 30, 300, 1000][rng.below(4)]
      count = 1 + rng.below(25_000_000 / (128 + name_size))
      astronomers[i].send("WATCHLIST\n{pile(count, name_size)}")
      lists[i].open = count
    }

    for i in ending { astronomers[i].send("END\n") }
    for i in ending {
      count = lists[i].open.take() else panic("it was open")
      if read_verdict(edit astronomers[i], count) { lists[i].watched = count }
    }

    report_at_pile(edit observatory, id)
    report_at_center(edit observatory, id + 1, 10_000, longest_notes)
    for i in 0..8 {
      if lists[i].watched > 0 {
        _ = read_pile_notice(edit astronomers[i], id, lists[i].watched)
      }
    }
  }
}

fn main() {
  port = settings.port("PORT") else panic("PORT isn't set")
  with_broker(port, "250000000", () => run_with_memory_filled(port))
  with_broker(port, "250000000", () => crowd_with_uploads(port))
  with_broker(port, "500000000", () => crowd_with_notices(port, 1_000_000))
  with_broker(port, "1000000000", () => send_largest_notice(port, 2_000_000))
  for first in [7_000_000, 8_000_000] {
    with_broker(port, "250000000", () => crowd_at_random(port, first))
  }
}
