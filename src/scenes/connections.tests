// Signing in, and the limit on an astronomer's connections.
import server/scenarios { close, send_sigterm, wait, write_bytes }
import ../main { History, restart_and_resubscribe, with_broker }
import ./client { observatory_token, open, read_to_end, receive, report, send, subscribe, visit }
import ./streams { notice }

with scenarios

test "a stranger can't report a detection, or use up its id" {
  with_broker(() => {
    (greeting, goodbye) = each(("PUBLISH guess\n", "BYE denied\n"), ("", "BYE bad_greeting\n"))
    reply = write_bytes("stranger", "{greeting}1 61000 10 0\n", 1s)
    expect reply.bytes() == goodbye.bytes and reply.is_closed()
    expect send("rubin", "1 61000 10 0\n") == "OK 1\n"
  })
}

test "a token is only good for its own side" {
  with_broker(() => {
    expect send("a", "PUBLISH ann-0123456789abcdef\n") == "BYE denied\n"
    expect send("b", "SUBSCRIBE {observatory_token}\n") == "BYE denied\n"

    subscribe("ann", "star 10 0 1\n")
    expect send("ann", "1 61000 10 0\n") == "ERR bad_command\n"
    report(1)
  })
}

test "an astronomer has eight connections at most, which leaves room for others" {
  with_broker(() => {
    for i in 0..8 { subscribe("ann-{i}", "") }
    expect send("ninth", "SUBSCRIBE ann-0123456789abcdef\n") == "BYE too_many_connections\n"
    subscribe("bo", "", "bo")

    close("ann-0")
    subscribe("ann-again", "")
  })
}

test "plain and standing connections share a limit, at which a list can still be taken over" {
  with_broker(() => {
    for i in 0..7 { subscribe("ann-{i}", "") }
    expect open("first", "novae 0") == "OK 0 0\n"
    expect send("ninth", "SUBSCRIBE ann-0123456789abcdef\n") == "BYE too_many_connections\n"
    expect visit("other 0") == "BYE too_many_connections\n"
    expect visit("novae 1") == "BYE bad_position\n" and visit("novae 0", "bo") == "OK 0 0\n"
    expect receive("first") == ""

    expect open("second", "novae 0") == "OK 0 0\n"
    expect read_to_end("first") == "BYE replaced\n"
    expect visit("other 0") == "BYE too_many_connections\n"
    close("second")
    expect visit("other 0") == "OK 0 0\n"
  })
}

test "an astronomer's connections don't count against her after a crash" {
  with_broker(History { max_ids: 3 }, () => {
    subscribe("ann", "star 10 0 1\n")
    for _ in 0..8 { restart_and_resubscribe(:crash) }
  })
}

test "connections last through a silent day, and are told of a shutdown" {
  with_broker(() => {
    subscribe("ann", "star 10 0 1\n")
    wait(14h)
    report(1)
    expect receive("ann") == notice(1, "star")
    send_sigterm()
    expect receive("ann") == "BYE shutdown\n"
  })
}
