// The observatory's lines, and the replies to them.
import server/scenarios { checkpoint, set_disk_fault, write_bytes_until }
import ../main { with_broker }
import ./client { connect_observatory, report, send }

with scenarios

test "each line from the observatory is answered in order" {
  with_broker(() => {
    expect send("rubin", "2 61000 10 0\n3 61000 10 91\n1 61000 10 0\r\n2 61000 10 0\n")
      == "OK 2\nERR bad_dec\nOK 1\nDUPLICATE 2\n"
  })
}

test "a line that's too long ends the connection, after the ones before it are answered" {
  with_broker(() => {
    expect send("rubin", "1 61000 10 0\n{"x".repeat(1025)}\n") == "OK 1\nBYE too_long\n"
  })
}

test "a burst of the longest lines needs few disk syncs" {
  with_broker(() => {
    report(0)
    set_disk_fault(:slow(50ms))
    lines = List.filled_by(200, i => "{1 + i} 61000 10 0 {"n".repeat(1000)}\n").join("")
    since = checkpoint()
    reply = write_bytes_until("rubin", lines, 60s, so_far => so_far.bytes().ends_with("OK 200\n"))
    expect reply.bytes().utf8_lossy().count("OK") == 200
    expect checkpoint().at - since.at < 1000
  })
}

test "a detection that can't be saved can be sent again" {
  with_broker(() => {
    set_disk_fault(:full)
    expect send("rubin", "1 61000 10 0\n") == "BYE down\n"
    set_disk_fault(:ok)
    connect_observatory("again")
    expect send("again", "1 61000 10 0\n") == "OK 1\n"
  })
}

test "a detection that's refused for its text doesn't use up its id" {
  with_broker(() => {
    mark = each("\u{200F}", "\u{2028}", "\u{2029}")
    expect send("rubin", "4000003 61412 122 0 a{mark}\n") == "ERR bad_text\n"
    expect send("rubin", "4000003 61412 122 0\n") == "OK 4000003\n"
  })
}
