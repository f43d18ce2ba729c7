// Creating a standing list, opening it again, and taking it over.
import tasks
import server/scenarios { close, power_loss, set_disk_fault }
import ../main { start_stopped_broker, with_broker }
import ./client { open, open_with, read_to_end, receive, send, subscribe, visit }
import ./streams { detection_lines, entry_lines, long_name }

with scenarios

test "a list's name and LAST have to be well formed" {
  with_broker(() => {
    for list in ["no.vae 0", "növae 0", "{"n".repeat(33)} 0", "novae", "novae 0 0"] {
      expect visit(list) == "BYE bad_greeting\n"
    }

    for last in ["-1", "+0", "0.0", "x"] { expect visit("novae {last}") == "BYE bad_greeting\n" }
    for last in ["1", "9".repeat(18), "9".repeat(30)] {
      expect visit("novae {last}") == "BYE bad_position\n"
    }

    expect visit("novae 0", "rubin") == "BYE denied\n"
    expect visit("{"n".repeat(32)} 0") == "OK 0 0\n" and visit("aZ-9_ 00") == "OK 0 0\n"
  })
}

test "an astronomer has eight lists at most, even after a power loss" {
  with_broker(() => {
    expect visit("refused 1") == "BYE bad_position\n"
    for name in ["a", "A", "b", "c", "d", "e", "f", "g"] { expect visit("{name} 0") == "OK 0 0\n" }
    power_loss()
    start_stopped_broker()
    expect visit("refused 0") == "BYE too_many_lists\n"
    expect visit("a 0") == "OK 0 0\n" and visit("h 0", "bo") == "OK 0 0\n"
  })
}

test "with eight lists open, she can take one over, but can't create a ninth" {
  with_broker(() => {
    expect open("novae", "novae 0") == "OK 0 0\n"
    for i in 2..=8 { expect open("l{i}", "l{i} 0") == "OK 0 0\n" }
    expect open("again", "l8 0") == "OK 0 0\n" and read_to_end("l8") == "BYE replaced\n"
    close("l2")
    expect visit("l9 0") == "BYE too_many_lists\n"
    lines = List.filled_by(7, i => "LIST l{i + 2} 0 0 0\n").join("")
    expect send("again", "LISTS\n") == "LISTS 8\n{lines}LIST novae 0 0 0\n"
  })
}

test "of the connections that open one list at once, just one stays" {
  with_broker(() => {
    replies = simulate(only: [], () => tasks.map_index(3, i => open("ann-{i}", "novae 0")))
    streams = List.filled_by(3, i => {
      if replies[i].contains("BYE") { replies[i] } else { replies[i] + receive("ann-{i}") }
    })

    expect streams.count(stream => stream == "OK 0 0\n") == 1
    expect streams.count(stream => stream == "OK 0 0\nBYE replaced\n") == 2
  })
}

test "a stalled link holds up neither the list nor a takeover, at the limit of connections" {
  with_broker(() => {
    for i in 0..7 { subscribe("plain-{i}", "") }
    open_with("{long_name} 10 0 1\n")
    expect send("rubin", detection_lines(0, 300)).count("OK") == 300
    expect visit("novae 298") == "OK 1 300\n" + entry_lines(299, 298, 300, long_name)
    expect send("plain-0", "DROP novae\n") == "DROPPED novae\n"
    subscribe("plain-7", "")

    stream = read_to_end("ann")
    expect stream == entry_lines(1, 0, stream.count("ENTRY"), long_name) + "BYE replaced\n"
  })
}

test "a list that can't be saved isn't opened" {
  with_broker(() => {
    set_disk_fault(:full)
    expect visit("novae 0") == "BYE down\n"
    set_disk_fault(:ok)
    expect visit("novae 0") == "OK 0 0\n"
  })
}
