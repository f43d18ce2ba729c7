// Tries the built broker with the longest look backs, and a notice that's too large to keep.
import net
import settings
import server/listener
import ./client {
  astronomer_token, check, create, expect_line, open, read_line, report, sign_in, start, stop,
  wait_for_list,
}

fn expect_notice(edit astronomer: listener.Connection, id: Int) {
  expect_line(edit astronomer, "MATCH 1 {id} 61412 60 0")
  expect_line(edit astronomer, "NEAREST z 0.000000")
}

// The ticket's case 7, and then the same look back again.
fn look_back_plainly(port: net.Port) {
  socket = net.connect("127.0.0.1", port)
  var astronomer = sign_in(socket, "SUBSCRIBE {astronomer_token}")
  astronomer.send("WATCHLIST\nz 60 0 5\nEND\n")
  expect_line(edit astronomer, "OK 1")
  astronomer.send("LOOKBACK 200000\nLOOKBACK 0\n")
  for id in 450_001..=650_000 { expect_notice(edit astronomer, id) }
  for line in ["LOOKED 200000", "ERR bad_count"] { expect_line(edit astronomer, line) }

  astronomer.send("LOOKBACK 200000\n")
  expect_line(edit astronomer, "LOOKED 200000")
}

// This makes twice the entries that a list keeps, so she may be too slow for the first half.
fn look_back_standing(port: net.Port) {
  create(port, "late", "z 60 0 5\n")
  socket = net.connect("127.0.0.1", port)
  var astronomer = open(socket, "late 0"), next = 1
  expect_line(edit astronomer, "OK 1 0")
  astronomer.send("LOOKBACK 200000\nLOOKBACK 200000\n")
  while next <= 200_000 {
    line = read_line(edit astronomer)
    if line.strip_prefix("EXPIRED ")?.to_int() is some(count) {
      next += count
      check(next <= 100_001, "one of the latest 100,000 entries expired")
    } else {
      check(line == "ENTRY {next}", "expected entry {next}, but got `{line}`")
      expect_notice(edit astronomer, 450_000 + next)
      next += 1
    }
  }

  for _ in 0..2 { expect_line(edit astronomer, "LOOKED 200000") }
}

// The ticket's case 8. There's memory to compose this notice, which is 55 MB.
fn miss_oversized(port: net.Port) {
  create(port, "big", "x 100 0 5\n" + "{"n".repeat(900)} 110 0 5\n".repeat(60_000))
  report(port, 700_001, 700_001, 100)
  report(port, 700_002, 700_002, 110)
  wait_for_list(port, "LIST big 60001 0 2")

  socket = net.connect("127.0.0.1", port)
  var astronomer = open(socket, "big 0")
  astronomer.send("LOOKBACK 2\n")
  expected = "OK 60001 2\nENTRY 1\nMATCH 1 700001 61412 100 0\nNEAREST x 0.000000\nENTRY 2\nMISSED 1\nLOOKED 2"
  for line in expected.lines() { expect_line(edit astronomer, line) }
}

fn main() {
  port = settings.port("PORT") else panic("PORT isn't set")
  broker = start(port, "1000000000")
  report(port, 400_001, 650_000, 60)
  look_back_plainly(port)
  look_back_standing(port)
  miss_oversized(port)
  stop(broker)
}
