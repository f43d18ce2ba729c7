// Tries the built broker with the longest look backs, and a notice that's too large to keep.
import ./helpers/broker { check, with_broker }
import ./helpers/client { connect_observatory, open, subscribe }
import ./helpers/inputs { on_equator, pile }
import ./helpers/lists { create, wait_for_list }

const sighting = on_equator(60)

// The longest look back finds every match, and the same one again finds none.
fn look_back_plainly() {
  var astronomer = subscribe()
  astronomer.upload("z 60 0 5\n")
  astronomer.send("LOOKBACK 200000\nLOOKBACK 0\n")
  for id in 450_001..=650_000 { astronomer.expect_notice(id, sighting, "z") }
  astronomer.expect_lines(["LOOKED 200000", "ERR bad_count"])

  astronomer.send("LOOKBACK 200000\n")
  astronomer.expect_line("LOOKED 200000")
}

// This makes twice the entries that a list keeps, so she may be too slow for the first half.
fn look_back_standing() {
  create("late").upload("z 60 0 5\n")
  var astronomer = open("late 0"), next = 1
  astronomer.expect_line("OK 1 0")
  astronomer.send("LOOKBACK 200000\nLOOKBACK 200000\n")
  while next <= 200_000 {
    line = astronomer.read_line()
    if line.strip_prefix("EXPIRED ")?.to_int() is some(count) {
      next += count
      check(next <= 100_001, "one of the latest 100,000 entries expired")
    } else {
      check(line == "ENTRY {next}", "expected entry {next}, but got `{line}`")
      astronomer.expect_notice(450_000 + next, sighting, "z")
      next += 1
    }
  }

  for _ in 0..2 { astronomer.expect_line("LOOKED 200000") }
}

// There's memory to compose this notice, but at 55 MB it's too large to keep. It expires nothing,
// and a look back doesn't retry it.
fn miss_oversized() {
  create("big").upload("x 100 0 5\n" + pile(60_000, 900, "110 0 5"))
  connect_observatory().report(on_equator(100), 700_001)
  connect_observatory().report(on_equator(110), 700_002)
  wait_for_list("LIST big 60001 0 2")

  var astronomer = open("big 0")
  astronomer.send("LOOKBACK 2\n")
  astronomer.expect_line("OK 60001 2")
  astronomer.expect_entry(1, 700_001, on_equator(100), "x")
  astronomer.expect_lines(["ENTRY 2", "MISSED 1", "LOOKED 2"])
}

fn main() {
  with_broker("1000000000", () => {
    connect_observatory().report(sighting, 400_001, 250_000)
    look_back_plainly()
    look_back_standing()
    miss_oversized()
  })
}
