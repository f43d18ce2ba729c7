// An astronomer's lines are read the same way on either kind of connection.
import server/scenarios
import ../main { with_broker }
import ./client { open, send, subscribe, upload }

with scenarios

// Gives Bo the connection "bo", of each kind in turn.
fn connect_either_way() {
  if each(true, false) {
    subscribe("bo", "", "bo")
  } else {
    expect open("bo", "t 0", "bo") == "OK 0 0\n"
  }
}

test "a command may have spaces round it, and in an upload only a lone END is one" {
  with_broker(() => {
    connect_either_way()
    expect send("bo", " WATCHLIST \r\nEND 120 0 5\nWATCHLIST 120 0.001 5\n\tEND\r\n") == "OK 2\n"
    expect upload("bo", "a 121 0 5\n\n") == "ERR bad_fields 2\n"
    expect upload("bo", "WATCHLIST\n") == "ERR bad_fields 1\n"
    for line in ["END\n", "\n", "WATCHLIST now\n"] {
      expect send("bo", line) == "ERR bad_command\n"
    }
  })
}

test "a target with a line separator, or a mark that changes the direction of text, is refused" {
  with_broker(() => {
    connect_either_way()
    for mark in ["\u{200E}", "\u{2028}"] {
      expect upload("bo", "a{mark} 121 0 5\n") == "ERR bad_text 1\n"
    }
  })
}
