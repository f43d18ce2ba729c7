// Tries the built broker's standing lists at their largest, and through real kills.
import exec
import ./helpers/broker { check, kill, start, stop }
import ./helpers/client { Client, connect_observatory, open, subscribe }
import ./helpers/inputs { center, fast_stars, grid_place, night_size, notes }
import ./helpers/lists { create, list_lines, wait_for_list }

fn drop_all() {
  var astronomer = subscribe()
  for line in list_lines() {
    name = line.words().get(1) else panic("that's not a list")
    astronomer.send("DROP {name}\n")
    astronomer.expect_line("DROPPED {name}")
  }
}

// A list keeps its latest 100,000 entries, and counts the rest as expired.
fn overflow_by_count() {
  create("novae").upload("w 150 2 5\n")
  create("quiet").upload("")
  connect_observatory().report(center, 1001, 100_000)
  for id in 101_001..=101_005 { connect_observatory().report(center, id) }
  wait_for_list("LIST novae 1 0 100005")

  var astronomer = open("novae 0")
  astronomer.expect_lines(["OK 1 100005", "EXPIRED 5"])
  for number in 6..=100_005 { astronomer.expect_entry(number, 1000 + number, center, "w") }

  check(list_lines().has("LIST quiet 0 0 0"), "an empty list has entries")
}

// What a reader has had whole.
type Received { last: Int, ids: Set<Int> = Set(), missed: Int = 0 }

// Reads on until `count` detections are accounted for.
fn Received.read_on(edit self, edit astronomer: Client, count: Int) {
  while @ids.size + @missed < count {
    astronomer.expect_line("ENTRY {@last + 1}")
    line = astronomer.read_line()
    match line.words().list() {
      ["MISSED", missed] => @missed += missed.to_int() else panic("that's not a count")
      ["MATCH", "1", id, ..] => {
        astronomer.expect_line("NEAREST w 0.000000")
        check(@ids.add(id.to_int() else panic("that's not an id")), "{id} came twice")
      }
      else => panic("got `{line}`")
    }

    @last += 1
  }
}

// The broker is killed partway through a flood, which is then sent again. Each detection comes once
// or is counted as missed. Returns the broker that it starts in the old one's place.
fn crash_in_a_flood(broker: exec.Child) -> exec.Child {
  var received = Received { last: 100_005 }
  lines = List.filled_by(20_000, i => "{200_001 + i} {center}\n")
  var astronomer = open("novae {received.last}")
  astronomer.expect_line("OK 1 100005")
  var observatory = connect_observatory()
  observatory.send(lines[..8000].join(""))
  received.read_on(edit astronomer, 1000)
  kill(broker)

  restarted = start("250000000")
  var again = connect_observatory()
  for chunk in lines.chunks(2000) {
    again.send(chunk.join(""))
    for _ in chunk { _ = again.read_line() }
  }

  var back = open("novae {received.last}")
  check(back.read_line().starts_with("OK 1 "), "the list didn't open")
  received.read_on(edit back, 20_000)
  check(received.ids.size + received.missed == 20_000, "too many were called missed")
  restarted
}

// Entries of just 1,000 bytes each reach the limit on text at 50,000.
fn overflow_by_size() {
  create("wordy").upload("w 150 2 5\n")
  sighting = center + notes(999 - "MATCH 1 300000 {center}\nNEAREST w 0.000000\n".size)
  for first in 300_000..360_000 by 20_000 {
    connect_observatory().report(sighting, first, 20_000)
    wait_for_list("LIST wordy 1 0 {first + 20_000 - 300_000}")
  }

  var astronomer = open("wordy 0")
  astronomer.expect_lines(["OK 1 60000", "EXPIRED 10000"])
  astronomer.expect_entry(10_001, 310_000, sighting, "w")
}

// Lists take all the memory that they can get. The largest comes first, so that it would no longer
// fit if it were uploaded again, and its name sorts last. Returns how many targets each has.
fn create_full_lists() -> List<Int> {
  var size = 1_000_000, sizes = List<Int>()
  for i in reverse 0..8 {
    size = create("full-{i}").fill_memory(size)
    sizes.insert(0, size)
  }

  sizes
}

// Each of those lists still matches, and there's still room for a night.
fn run_with_memory_filled(sizes: [Int]) {
  connect_observatory().report("61412.25 {grid_place(0)}", 400_000)
  for i, size in sizes { wait_for_list("LIST full-{i} {size} 0 1") }
  connect_observatory().report(center + notes(1000), 400_001, night_size)
}

// A gigabyte has room to replace the largest list, and for a notice that names all of it.
fn save_largest() {
  var astronomer = create("pile")
  for name in ["first-choice", "other-choice", "final-choice"] {
    astronomer.upload("{name} 30 30 1\n".repeat(1_000_000))
  }
}

// Each of these notices is 27 MB, so only the latest is kept.
fn read_largest() {
  for id in [700_000, 700_001] { connect_observatory().report("61412.25 30 30", id) }
  wait_for_list("LIST pile 1000000 0 2")

  var astronomer = open("pile 0")
  astronomer.expect_lines(["OK 1000000 2", "EXPIRED 1", "ENTRY 2"])
  astronomer.expect_lines(["MATCH 1000000 700001 61412.25 30 30", "NEAREST final-choice 0.000000"])
  for _ in 1..1_000_000 { astronomer.expect_line("ALSO final-choice 0.000000") }
  astronomer.send("hello\n")
  astronomer.expect_line("ERR bad_command")
}

// Every search of this list checks a million fast stars, so it's minutes behind at a shutdown.
fn fall_behind() {
  create("costly").upload(fast_stars("w 150 2 1"))
  connect_observatory().report(center, 800_000, 20_000)
}

fn expect_accounted_for() {
  var astronomer = open("costly 0"), received = Received { last: 0 }
  check(astronomer.read_line().starts_with("OK 1000000 "), "the list didn't open")
  received.read_on(edit astronomer, 20_000)
  check(received.missed > 0 and received.ids.size + received.missed == 20_000, "a bad count")
}

// Drops every list, once the connections to them have certainly gone.
fn start_afresh(broker: exec.Child, memory: Setting) -> exec.Child {
  stop(broker)
  fresh = start(memory)
  drop_all()
  fresh
}

fn main() {
  var broker = start("250000000")
  overflow_by_count()
  broker = crash_in_a_flood(broker)
  overflow_by_size()

  broker = start_afresh(broker, "250000000")
  sizes = create_full_lists()
  kill(broker)
  broker = start("250000000")
  run_with_memory_filled(sizes)

  broker = start_afresh(broker, "1000000000")
  save_largest()
  kill(broker)
  broker = start("1000000000")
  read_largest()
  fall_behind()
  stop(broker)
  broker = start("1000000000")
  expect_accounted_for()
  stop(broker)
}
