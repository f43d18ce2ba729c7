// Tries the built broker with its memory crowded by watchlists, uploads, notices and notes.
import random
import ./helpers/broker { check, with_broker }
import ./helpers/client { Client, connect_observatory, subscribe }
import ./helpers/inputs { center, night_size, notes, pile }

const with_longest_notes = center + notes(1000)

// Every pile here is in this circle, and matches this sighting.
const circle = "30 30 1"
const at_pile = "61412.25 30 30"

// Astronomers take all the memory that they can get, and there's still room for a night, even with
// the longest notes.
fn run_with_memory_filled() {
  var observatory = connect_observatory(), astronomers = List.filled_by(7, _ => subscribe())
  var size = 1_000_000
  for edit astronomer in astronomers { size = astronomer.fill_memory(size) }

  observatory.report(center, 300_000, night_size)
  observatory.report(with_longest_notes, 600_000, night_size)
}

// Returns whether the notice for a pile came. The only other answer is that it was missed.
fn read_pile_notice(edit astronomer: Client, id: Int, count: Int) -> Bool {
  line = astronomer.read_line()
  if line == "MISSED 1" { return false }
  check(line == "MATCH {count} {id} {at_pile}", "detection {id} came as `{line}`")
  for _ in 0..count {
    check(astronomer.read_line().ends_with("x 0.000000"), "a bad match")
  }

  true
}

// Each of these uploads would fit alone. They're all open at once, and then end together.
fn crowd_with_uploads() {
  var astronomers = List.filled_by(8, _ => subscribe())
  for edit astronomer in astronomers { astronomer.send("WATCHLIST\n{pile(150_000, 1, circle)}") }
  for edit astronomer in astronomers { astronomer.send("END\n") }

  var accepted = 0
  for edit astronomer in astronomers { accepted += Int(astronomer.read_full_at(150_000) is none) }
  check(accepted > 0, "every upload was refused")
}

// One detection matches every target of eight large lists, and nobody reads until a night is over.
fn crowd_with_notices(first: Int) {
  var observatory = connect_observatory(), astronomers = List.filled_by(8, _ => subscribe())
  for edit astronomer in astronomers { astronomer.upload(pile(19_000, 1000, circle)) }

  observatory.report(at_pile, first)
  observatory.report(with_longest_notes, first + 1, 28_000)
  var sent = 0
  for edit astronomer in astronomers {
    sent += Int(read_pile_notice(edit astronomer, first, 19_000))
  }

  check(sent > 0, "every notice was missed")
}

// A gigabyte has room to replace the largest list, and for a notice that names all of it.
fn send_largest_notice(id: Int) {
  var observatory = connect_observatory(), astronomer = subscribe()
  for _ in 0..2 { astronomer.upload(pile(1_000_000, 12, circle)) }

  observatory.report(at_pile, id)
  check(read_pile_notice(edit astronomer, id, 1_000_000), "the largest notice was missed")
}

// The sizes of an astronomer's watchlist, and of the upload that she has open, if any.
type Lists { watched: Int = 0, open: Int? = none }

// Astronomers begin and end uploads of any size, and are slow to read notices that name all of
// their targets. Whatever that comes to, nobody is cut off, and each is told what became of
// everything.
fn crowd_at_random(first: Int) {
  var rng = random.new(first), lists = List.filled(8, Lists {})
  var observatory = connect_observatory(), astronomers = List.filled_by(8, _ => subscribe())
  for id in first..first + 12 * 10_001 by 10_001 {
    var ending = List<Int>()
    for i in 0..8 {
      if rng.chance(0.3) { continue }
      if lists[i].open is not none {
        ending.push(i)
        continue
      }

      name_size = [1, 30, 300, 1000][rng.below(4)]
      count = 1 + rng.below(25_000_000 / (128 + name_size))
      astronomers[i].send("WATCHLIST\n{pile(count, name_size, circle)}")
      lists[i].open = count
    }

    for i in ending { astronomers[i].send("END\n") }
    for i in ending {
      count = lists[i].open.take() else panic("it was open")
      if astronomers[i].read_full_at(count) is none { lists[i].watched = count }
    }

    observatory.report(at_pile, id)
    observatory.report(with_longest_notes, id + 1, 10_000)
    for i in 0..8 {
      if lists[i].watched > 0 {
        _ = read_pile_notice(edit astronomers[i], id, lists[i].watched)
      }
    }
  }
}

fn main() {
  with_broker("250000000", run_with_memory_filled)
  with_broker("250000000", crowd_with_uploads)
  with_broker("500000000", () => crowd_with_notices(1_000_000))
  with_broker("1000000000", () => send_largest_notice(2_000_000))
  for first in [7_000_000, 8_000_000] { with_broker("250000000", () => crowd_at_random(first)) }
}
