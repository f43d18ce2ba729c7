// Tries the built broker's standing lists at their largest, and through real kills.
import exec
import net
import settings
import tasks
import server/listener
import ./client {
  astronomer_token, at_center, check, create, expect_line, grid_place, list_lines, night_size,
  observatory_token, open, read_line, report_at_center, sign_in, start, stop, upload_grid,
  wait_for_list,
}

fn drop_all(port: net.Port) {
  socket = net.connect("127.0.0.1", port)
  var astronomer = sign_in(socket, "SUBSCRIBE {astronomer_token}")
  for line in list_lines(port) {
    name = line.words().get(1) else panic("that's not a list")
    astronomer.send("DROP {name}\n")
    expect_line(edit astronomer, "DROPPED {name}")
  }
}

fn report(port: net.Port, first: Int, count: Int, notes: Str = "") {
  socket = net.connect("127.0.0.1", port)
  var observatory = sign_in(socket, "PUBLISH {observatory_token}")
  report_at_center(edit observatory, first, count, notes)
}

fn report_one(port: net.Port, id: Int, place: Str) {
  socket = net.connect("127.0.0.1", port)
  var observatory = sign_in(socket, "PUBLISH {observatory_token}")
  observatory.send("{id} 61412.25 {place}\n")
  expect_line(edit observatory, "OK {id}")
}

fn kill(broker: exec.Child) { _ = exec.stop(broker, :kill, 10s) }

// The ticket's case 6.
fn overflow_by_count(port: net.Port) {
  create(port, "novae", "w 150 2 5\n")
  create(port, "quiet", "")
  report(port, 1001, 100_000)
  for id in 101_001..=101_005 { report_one(port, id, "150 2") }
  wait_for_list(port, "LIST novae 1 0 100005")

  socket = net.connect("127.0.0.1", port)
  var astronomer = open(socket, "novae 0")
  expect_line(edit astronomer, "OK 1 100005")
  expect_line(edit astronomer, "EXPIRED 5")
  for number in 6..=100_005 {
    for line in ["ENTRY {number}", "MATCH 1 {at_center(1000 + number)}", "NEAREST w 0.000000"] {
      expect_line(edit astronomer, line)
    }
  }

  check(list_lines(port).has("LIST quiet 0 0 0"), "an empty list has entries")
}

// What a reader has had whole.
type Received { last: Int, ids: Set<Int> = Set(), missed: Int = 0 }

// Reads on until `count` detections are accounted for.
fn Received.read_on(edit self, edit astronomer: listener.Connection, count: Int) {
  while @ids.size + @missed < count {
    expect_line(edit astronomer, "ENTRY {@last + 1}")
    line = read_line(edit astronomer)
    match line.words().list() {
      ["MISSED", missed] => @missed += missed.to_int() else panic("that's not a count")
      ["MATCH", "1", id, ..] => {
        expect_line(edit astronomer, "NEAREST w 0.000000")
        check(@ids.add(id.to_int() else panic("that's not an id")), "{id} came twice")
      }
      else => panic("got `{line}`")
    }

    @last += 1
  }
}

// The ticket's case 8. Returns the broker that it starts in the old one's place.
fn crash_in_a_flood(port: net.Port, broker: exec.Child) -> exec.Child {
  var received = Received { last: 100_005 }
  lines = List.filled_by(20_000, i => "{at_center(200_001 + i)}\n")
  sockets = List.filled_by(2, _ => net.connect("127.0.0.1", port))
  var astronomer = open(sockets[0], "novae {received.last}")
  expect_line(edit astronomer, "OK 1 100005")
  var observatory = sign_in(sockets[1], "PUBLISH {observatory_token}")
  observatory.send(lines[..8000].join(""))
  received.read_on(edit astronomer, 1000)
  kill(broker)

  restarted = start(port, "250000000")
  new_sockets = List.filled_by(2, _ => net.connect("127.0.0.1", port))
  var again = sign_in(new_sockets[0], "PUBLISH {observatory_token}")
  for chunk in lines.chunks(2000) {
    again.send(chunk.join(""))
    for _ in chunk { _ = read_line(edit again) }
  }

  var back = open(new_sockets[1], "novae {received.last}")
  check(read_line(edit back).starts_with("OK 1 "), "the list didn't open")
  received.read_on(edit back, 20_000)
  check(received.ids.size + received.missed == 20_000, "too many were called missed")
  restarted
}

// Entries of just 1,000 bytes each reach the limit on text at 50,000.
fn overflow_by_size(port: net.Port) {
  create(port, "wordy", "w 150 2 5\n")
  notes = " " + "n".repeat(999 - "MATCH 1 {at_center(300_000)}\nNEAREST w 0.000000\n".size)
  for first in 300_000..360_000 by 20_000 {
    report(port, first, 20_000, notes)
    wait_for_list(port, "LIST wordy 1 0 {first + 20_000 - 300_000}")
  }

  socket = net.connect("127.0.0.1", port)
  var astronomer = open(socket, "wordy 0")
  for line in [
    "OK 1 60000",
    "EXPIRED 10000",
    "ENTRY 10001",
    "MATCH 1 {at_center(310_000)}{notes}",
  ] {
    expect_line(edit astronomer, line)
  }
}

// Lists take all the memory that they can get. The largest comes first, so that it would no longer
// fit if it were uploaded again, and its name sorts last. Returns how many targets each has.
fn fill_memory(port: net.Port) -> List<Int> {
  var size = 1_000_000, sizes = List<Int>()
  for i in reverse 0..8 {
    socket = net.connect("127.0.0.1", port)
    var astronomer = open(socket, "full-{i} 0")
    expect_line(edit astronomer, "OK 0 0")
    loop {
      upload_grid(edit astronomer, size)
      line = read_line(edit astronomer)
      if line == "OK {size}" { break }
      size = (line.strip_prefix("ERR full ")?.to_int() else panic("got `{line}`")) * 19 / 20
    }

    sizes.insert(0, size)
  }

  sizes
}

// Each of those lists still matches, and there's still room for a night.
fn run_with_memory_filled(port: net.Port, sizes: [Int]) {
  report_one(port, 400_000, grid_place(0))
  for i, size in sizes { wait_for_list(port, "LIST full-{i} {size} 0 1") }
  report(port, 400_001, night_size, " " + "n".repeat(1000))
}

// A gigabyte has room to replace the largest list, and for a notice that names all of it.
fn save_largest(port: net.Port) {
  socket = net.connect("127.0.0.1", port)
  var astronomer = open(socket, "pile 0")
  expect_line(edit astronomer, "OK 0 0")
  for name in ["first-choice", "other-choice", "final-choice"] {
    astronomer.send("WATCHLIST\n{"{name} 30 30 1\n".repeat(1_000_000)}END\n")
    expect_line(edit astronomer, "OK 1000000")
  }
}

// Each of these notices is 27 MB, so only the latest is kept.
fn read_largest(port: net.Port) {
  for id in [700_000, 700_001] { report_one(port, id, "30 30") }
  wait_for_list(port, "LIST pile 1000000 0 2")

  socket = net.connect("127.0.0.1", port)
  var astronomer = open(socket, "pile 0")
  for line in ["OK 1000000 2", "EXPIRED 1", "ENTRY 2", "MATCH 1000000 700001 61412.25 30 30"] {
    expect_line(edit astronomer, line)
  }

  expect_line(edit astronomer, "NEAREST final-choice 0.000000")
  for _ in 1..1_000_000 { expect_line(edit astronomer, "ALSO final-choice 0.000000") }
  astronomer.send("hello\n")
  expect_line(edit astronomer, "ERR bad_command")
}

// Every search of this list checks a million fast stars, so it's minutes behind at a shutdown.
fn fall_behind(port: net.Port) {
  stars = List.filled_by(999_999, n => {
    "s {149.001 + F64(n % 1000) * 0.002} {1.001 + F64(n / 1000) * 0.002} 1 100000 0 2016\n"
  })

  create(port, "costly", "w 150 2 1\n{stars.join("")}")
  report(port, 800_000, 20_000)
}

fn expect_accounted_for(port: net.Port) {
  socket = net.connect("127.0.0.1", port)
  var astronomer = open(socket, "costly 0"), received = Received { last: 0 }
  check(read_line(edit astronomer).starts_with("OK 1000000 "), "the list didn't open")
  received.read_on(edit astronomer, 20_000)
  check(received.missed > 0 and received.ids.size + received.missed == 20_000, "a bad count")
}

// Drops every list, once the connections to them have certainly gone.
fn start_afresh(port: net.Port, broker: exec.Child, memory: Setting) -> exec.Child {
  stop(broker)
  fresh = start(port, memory)
  drop_all(port)
  fresh
}

fn main() {
  port = settings.port("PORT") else panic("PORT isn't set")
  var broker = start(port, "250000000")
  overflow_by_count(port)
  broker = crash_in_a_flood(port, broker)
  overflow_by_size(port)

  broker = start_afresh(port, broker, "250000000")
  sizes = fill_memory(port)
  kill(broker)
  broker = start(port, "250000000")
  run_with_memory_filled(port, sizes)

  broker = start_afresh(port, broker, "1000000000")
  save_largest(port)
  kill(broker)
  broker = start(port, "1000000000")
  read_largest(port)
  fall_behind(port)
  stop(broker)
  broker = start(port, "1000000000")
  expect_accounted_for(port)
  stop(broker)
}
