// What a plain subscriber is sent for a detection.
import server/scenarios
import ../main { with_broker }
import ./client { open, receive, report, send, subscribe, upload }
import ./streams { notice }

with scenarios

test "each subscriber hears of its own targets, from the time that it uploads them" {
  with_broker(() => {
    report(1)
    subscribe("ann", "star 10 0 1\n")
    subscribe("bo", "galaxy 10 0.01 60\nwrap 359.9999 0 1\n", "bo")
    expect send("rubin", "2 61000 10 0\n3 61000 50 0\n4 61000 0.0001 0 g=19.5\n")
      == "OK 2\nOK 3\nOK 4\n"
    expect receive("ann") == notice(2, "star")
    expect receive("bo")
      == "MATCH 1 2 61000 10 0\nNEAREST galaxy 36.000000\nMATCH 1 4 61000 0.0001 0 g=19.5\nNEAREST wrap 0.720000\n"
  })
}

test "a detection with very many matches lists them all" {
  with_broker(() => {
    names = List.filled_by(1001, i => i.zero_pad(4))
    subscribe("ann", names.map(name => "{name} 10 0 1\n").join(""))
    report(1)
    others = names[1..].map(name => "ALSO {name} 0.000000\n").join("")
    expect receive("ann") == "MATCH 1001 1 61000 10 0\nNEAREST 0000 0.000000\n{others}"
  })
}

test "a list that's costly to search gives the same notices as any other" {
  with_broker(() => {
    subscribe("ann", "beside 10 0.0003 1\n".repeat(20_000) + "star 10 0 1\n")
    expect send("rubin", "1 61000 10 -0.0003\n2 61000 10 0\n") == "OK 1\nOK 2\n"
    expect receive("ann") == notice(2, "star")
  })
}

test "a subscriber that stops reading holds nobody up, and loses nothing when it carries on" {
  with_broker(() => {
    name = "x".repeat(900)
    subscribe("stalled", "{name} 10 0 1\n")
    subscribe("bo", "star 10 0 1\n", "bo")
    ids = List.filled_by(300, id => id)
    expect send("rubin", ids.map(id => "{id} 61000 10 0\n").join("")).count("OK") == 300
    expect receive("bo") == ids.map(id => notice(id, "star")).join("")
    report(300)
    expect receive("bo") == notice(300, "star")

    expect receive("stalled") == (ids + [300]).map(id => notice(id, name)).join("")
  })
}

test "a notice or an entry has the observatory's own words, up to the longest line" {
  with_broker(() => {
    targets = "END 120 0 5\nWATCHLIST 120 0.001 5\n"
    subscribe("plain", targets, "bo")
    expect open("t", "t 0", "bo") == "OK 0 0\n" and upload("t", targets) == "OK 2\n"
    found = "NEAREST END 0.000000\nALSO WATCHLIST 3.600000\n"

    expect send("rubin", "004000001 61412 120 0\n4000001 61412 120 0\n")
      == "OK 4000001\nDUPLICATE 4000001\n"
    first = "MATCH 2 004000001 61412 120 0\n{found}"
    expect receive("plain") == first

    longest = "4000002 61412 120 0 {"n".repeat(1004)}"
    expect longest.size == 1024 and send("rubin", "{longest}\n") == "OK 4000002\n"
    second = "MATCH 2 {longest}\n{found}"
    expect receive("plain") == second
    expect receive("t") == "ENTRY 1\n{first}ENTRY 2\n{second}"
  })
}
